fn split(amount: Money, quantities: [Quantity]) -> Text? {
  account = Account([Cost { amount }], quantities.map(quantity => some(Usage { quantity })))
  (try account.shares).map(share => share.amount.text()).join(" ")
}

test "odd cents go to the largest remainders, and then to the earliest shares" {
  expect split(1, [1, 1, 1]) == "0.34 0.33 0.33"
  expect split(1, [1, 2]) == "0.33 0.67"
  expect split(0.01, [0, 0.5, 0.5]) == "0.00 0.01 0.00"
}

test "a credit is split as the same charge would be" {
  expect split(-1, [1, 1, 1]) == "-0.34 -0.33 -0.33"
}

test "the largest amounts and quantities don't overflow" {
  most = Quantity.units(Int.max_value())
  expect split(Money.units(Int.max_value()), [most, most])
    == "46116860184273879.04 46116860184273879.03"
}

test "with no usage, only a total of zero can be spread" {
  expect split(5, [0, 0]) is none
  expect split(0, [0, 0]) == "0.00 0.00"
}

test "a total waits for every cost, and a spread for all usage" {
  expect Account([Cost { amount: 1 }, none], [Usage { quantity: 1 }]).total is none

  account = Account([Cost { amount: 1 }, Cost { amount: 2 }], [Usage { quantity: 1 }, none])
  expect account.total == Cost { amount: 3 } and account.shares is none
}

test "estimated usage marks every share, but not the total" {
  usage: List<Usage?> = [Usage { quantity: 1 }, Usage { quantity: 1, is_estimated: true }]
  account = Account([Cost { amount: 2 }], usage)
  expect account.total == Cost { amount: 2 }
  expect account.shares == List.filled(2, Cost { amount: 1, is_estimated: true })
}

test "a saved spread is refused if it's out of proportion, or was never made" {
  usage: List<Usage?> = [Usage { quantity: 1 }, Usage { quantity: 2 }]
  saved = json.encode(Account([Cost { amount: 900 }], usage))
  expect json.decode<Account>(saved) succeeds

  shifted = saved.replace("300.00", "300.01").replace("600.00", "599.99")
  expect json.decode<Account>(shifted) fails json.Error { .. }

  unspread = saved.cut_text(`"shares"`).0 + `"shares":null}`
  expect json.decode<Account>(unspread) fails json.Error { .. }
}

test "the largest amounts and quantities can be read back" {
  most = some(Usage { quantity: Quantity.units(Int.max_value()) })
  amount = Money.units(each(Int.max_value(), -Int.max_value(), 1))
  account = Account([Cost { amount }], List.filled(each(1, 2, 1000), most))
  expect json.decode<Account>(json.encode(account)) == account
}
