import ./sketch { Seed, nested }
import ./starter

test "a template reads back as it was saved" (seeds: List<(u8, Seed)>, only: Sale, width: Width) {
  saved = Template { width, outline: nested(seeds), sales: [only] }
  expect from_json(saved.to_json()) == saved
}

test "a template from before there was double width opens with no marks" {
  source = json.encode(starter.first_template).replace(`,"is_double":false`, "")
  expect not source.contains("double") and from_json(source) == starter.first_template
  expect not starter.first_outline.entries.any(entry => entry.is_double())
}

// Returns why the starter's template is refused after this edit by hand.
fn refusal(old_text: Str, new_text: Str) -> Text {
  _ = from_json(json.encode(starter.first_template).replace(old_text, new_text)) catch e {
    return "{e}"
  }

  "accepted"
}

test "a file that would break a rule is refused" {
  expect refusal(`"width":32`, `"width":17`).contains("width")
  expect refusal(`"total":4.75`, `"total":10000000000.00`).contains("sales[0].total")
  expect refusal(`"total":4.75`, `"total":4.755`).contains("sales[0].total")
  expect refusal(`"depth":2`, `"depth":3`).contains("deeper than the blocks around it")
  expect refusal(`[{"text":"Thank you!"}]`, "[]").contains("at least one cell")
  expect refusal(`"field":"tip"`, `"field":"gratuity"`).contains("field")
  expect refusal(`"width":32`, `"width":32,"logo":1`).contains("isn't known")
}
