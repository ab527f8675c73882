test "an amount is printed to the cent, with commas between its thousands" (amount: Money) {
  cents = i128(amount.units).abs()
  expected = "{Int(cents / 100).with_commas()}.{Int(cents % 100).zero_pad(2)}"
  expect amount_text(amount) == if amount < 0 { "-{expected}" } else { expected }
}
