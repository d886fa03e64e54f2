test "each refusal has a sentence of its own, which is also how it's printed" {
  refusal = each(Refusal.all)
  expect not message(refusal).is_blank()
  expect Refusal.all.count(other => message(other) == message(refusal)) == 1
  expect "{refusal}" == message(refusal)
}
