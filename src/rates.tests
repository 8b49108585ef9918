import ./scope { cover }

fn price(territory: Str, first: Str, last: Str) -> Amount {
  Rates { country_year: 100, world_year: 250 }.price(cover(territory, first, last))
}

test price {
  "GB", "2028-01-01", "2028-01-01"              => 100
  "GB", "2028-01-01", "2032-12-31"              => 500
  "GB", "2028-01-01", "2033-01-01"              => 600
  "GB", "2028-02-29", "2029-02-28"              => 100
  "FR,GB", "2028-07-01", "2029-06-30"           => 200
  "FR,GB,US", "2028-07-01", "2029-06-30"        => 250
  "world except GB", "2028-07-01", "2029-06-30" => 250
}

test "the dearest rate for the longest scope is still an amount" {
  dearest = Rates { country_year: 1_000_000, world_year: 1_000_000 }
  expect dearest.price(cover("world", "0001-01-01", "9999-12-31")) == 9_999_000_000
}

fn fees(use: Scope, parts: [Scope]) -> List<Amount> {
  Rates { country_year: 100, world_year: 250 }.fees(use, parts)
}

test "a year is charged once for each country that any part has in it, up to the world's rate" {
  use = cover("FR,GB,IE,US", "2028-01-01", "2028-12-31")
  spring = cover("FR,GB", "2028-03-01", "2028-05-31")
  expect fees(use, [spring, cover("GB", "2028-09-01", "2028-09-30")]) == [133.33, 66.67]
  expect fees(use, [spring, cover("IE,US", "2028-09-01", "2028-09-30")]) == [125, 125]
}

test "a year that no part is in costs nothing" {
  use = cover("GB", "2028-01-01", "2030-12-31")
  parts = ["2028-01-01", "2030-01-01", "2030-12-31"].map(day => cover("GB", day, day))
  expect fees(use, parts) == [66.67, 66.66, 66.67]
}

test "the years of a use from 29 February begin on that day, or else on 1 March" {
  use = cover("GB", "2028-02-29", "2032-12-31")
  for (one, other, total) in [
    ("2028-02-29", "2029-02-28", 100),
    ("2029-02-28", "2029-03-01", 200),
    ("2031-03-01", "2032-02-28", 100),
    ("2032-02-28", "2032-02-29", 200),
  ] {
    expect fees(use, [cover("GB", one, one), cover("GB", other, other)]).sum().units == total * 100
  }
}

test "the dearest rate can be shared over the longest use" {
  use = cover("world", "0001-01-01", "9999-12-31")
  parts = scope.gaps(use, [cover("GB", "5000-06-01", "5000-06-30")])
  dearest = Rates { country_year: 1_000_000, world_year: 1_000_000 }
  expect dearest.fees(use, parts) == [4_999_000_099.99, 999_800.02, 4_999_000_099.99]
}
