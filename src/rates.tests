import ./scope { cover }

fn price(territory: Str, first: Str, last: Str) -> Amount {
  Rates { country_year: 100, world_year: 250 }.price(cover(territory, first, last))
}

test price {
  "GB", "2028-01-01", "2028-01-01"              => 100
  "GB", "2028-01-01", "2032-12-31"              => 500
  "GB", "2028-01-01", "2033-01-01"              => 600
  "GB", "2028-02-29", "2029-02-28"              => 100
  "FR,GB", "2028-07-01", "2029-06-30"           => 200
  "FR,GB,US", "2028-07-01", "2029-06-30"        => 250
  "world except GB", "2028-07-01", "2029-06-30" => 250
}

test "the dearest rate for the longest scope is still an amount" {
  dearest = Rates { country_year: 1_000_000, world_year: 1_000_000 }
  expect dearest.price(cover("world", "0001-01-01", "9999-12-31")) == 9_999_000_000
}
