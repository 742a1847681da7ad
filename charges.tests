const prices = Charges { rent: 7000, meals: 4000, care: 3000 }

test "the ceiling limits care and nothing else" {
  expect prices.under_ceiling(2660) == Charges { rent: 7000, meals: 4000, care: 2660 }
  expect prices.under_ceiling(3001) == prices
}

test "care is reduced first, then meals, then rent" {
  expect prices.within_means(14_000) == prices
  expect prices.within_means(13_999) == Charges { rent: 7000, meals: 4000, care: 2999 }
  expect prices.within_means(10_999) == Charges { rent: 7000, meals: 3999, care: 0 }
  expect prices.within_means(6999) == Charges { rent: 6999, meals: 0, care: 0 }
  expect prices.within_means(0) == Charges { rent: 0, meals: 0, care: 0 }
}

test "days away take their share off meals and care, rounded in the resident's favor" {
  expect prices.for_days(31, 31, 31) == prices
  expect prices.for_days(31, 30, 31) == Charges { rent: 7000, meals: 3870, care: 2903 }
  expect prices.for_days(30, 15, 30) == Charges { rent: 7000, meals: 2000, care: 1500 }
  expect prices.for_days(28, 0, 28) == Charges { rent: 7000, meals: 0, care: 0 }
}

test "rent has days of its own, and is rounded down too" {
  expect prices.for_days(20, 10, 30) == Charges { rent: 4666, meals: 1333, care: 1000 }
}

test "the invoice fee is reduced before anything else, and not by the ceiling or the days" {
  on_paper = Charges { ..prices, invoice_fee: 45 }
  expect on_paper.within_means(14_045) == on_paper
  expect on_paper.within_means(14_044) == Charges { ..prices, invoice_fee: 44 }
  expect on_paper.within_means(13_999) == Charges { ..prices, care: 2999, invoice_fee: 0 }
  expect on_paper.under_ceiling(0).for_days(1, 0, 30).invoice_fee == 45
}
