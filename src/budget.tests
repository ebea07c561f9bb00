fn paise_in(text: Str) -> Int? { Budget.read(text)?.amount.units }

test paise_in {
  "0"                 => 0
  "007"               => 700
  "500.5"             => 50_050
  "4500.01"           => 450_001
  "1,000"             => 100_000
  "30,999.99"         => 3_099_999
  "2,50,000"          => 25_000_000
  "9999999999.99"     => 999_999_999_999
  "9,99,99,99,999.99" => 999_999_999_999
}

test "an amount that's negative, or 1,000 crore or more, is refused" {
  expect Budget.read(each("-1", "-0", "10000000000", "10,00,00,00,000", "99999999999999999999999"))
    is none
}

test "commas are refused anywhere but where the report has them" {
  expect Budget.read(
    each(
      "100,200",
      "1,00",
      "2,50000",
      "250,000.00",
      "1000,000",
      ",100",
      "100,",
      "1,,000",
      "0,500",
      "01,000",
      "1,000.0,0",
      "1.0,",
      ",",
    )
  ) is none
}

test "only digits, with at most two decimal places, are an amount" {
  expect Budget.read(
    each(
      "",
      ".",
      ".5",
      "5.",
      "1.500",
      "1.001",
      "1.2.3",
      "+5",
      " 5",
      "5 ",
      "1e3",
      "1_000",
      "₹5",
      "५",
      "5L",
    )
  ) is none
}

test "any budget is read as the report prints it, or without its commas" (budget: Budget) {
  expect Budget.read("{budget}") == budget
  expect Budget.read("{budget}".replace(",", "")) == budget
}

test "a comma that's added or left out is refused, unless none remains" (budget: Budget) {
  text = "{budget}"
  for at in 0..text.size {
    expect Budget.read("{text[..at]},{text[at..]}") is none
    if text[at] == ',' and text.count(",") > 1 {
      expect Budget.read(text[..at] + text[at + 1..]) is none
    }
  }
}
