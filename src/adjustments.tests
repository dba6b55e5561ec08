import ./account { Money }

test "an amount is printed as money is" (money: Money) {
  expect amount_of(Cost { amount: money }).number() == money.text()
}
