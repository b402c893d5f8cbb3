// Lemmas about why one sale can stand for all of its kind.
part of risk

spec fn is_alike(first: Sample, second: Sample) -> Bool {
  Kind.of(first.sale) == Kind.of(second.sale) and first.recipient == second.recipient
}

// This would fail if a condition or a requirement went by something that a kind leaves out.
proof fn alike_samples_agree(outline: Outline, example: Sample) {
  claim every sample: Sample {
    every field: Field {
      if is_alike(example, sample) {
        is_left_out(outline, example, field) == is_left_out(outline, sample, field)
      }
    }
  }
}
