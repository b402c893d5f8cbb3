import ./driver { start }
import ./keystrokes { down, to_addition }

test "in a short window, the field that Enter would add can be seen" {
  var driver = start((80, 12))
  expect driver.highlight_after("f" + to_addition(:installment_count))
    .contains("[Installment count]")
}

test "in every list and window, each choice can be seen in its turn" {
  set_time_limit(120s)
  var small = start((each(40, 80), each(6..=20))), large = start((50, 24))

  // The deletions leave fields to flag.
  var keys = "xxxx" + each("f", "r", "b", "!", "c", "m", "S")
  for step in 0..22 {
    chosen = large.highlight_after(keys).first_bytes(12)
    expect not chosen.is_blank() and small.highlight_after(keys).starts_with(chosen)
    keys = if step % 2 == 0 { "j" } else { down }
  }
}
