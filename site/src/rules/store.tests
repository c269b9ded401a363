test parse_price {
  "12.5", "."   => 12.50
  "$.99", "."   => 0.99
  "$1,000", "." => 1000
  "$１２", "."  => 12
  "$12,50", "," => 12.50
  "12.50", ","  => 12.50
  "12,50", "."  => none
  "1,5", "."    => none
  "1,0000", "." => none
  "1.000", ","  => none
  "1,000", ","  => none
  "12.505", "." => none
  "$", "."      => none
  "$$5", "."    => none
  "5$", "."     => none
}

test "every price reads back, with or without a dollar sign" {
  for cents in 1..=100_000 {
    price = Usd.units(cents)
    expect parse_price(price.text(), ".") == price and parse_price("${price}", ".") == price
  }
}
