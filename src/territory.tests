pub fn territory(text: Str) -> Territory { Territory.read(text) else panic("not a territory") }

fn reread(text: Str) -> Text? { Territory.read(text).map(found => found.text()) }

test reread {
  "GB"                 => "GB"
  "IE, GB,IE"          => "GB,IE"
  "world"              => "world"
  "world except US,CA" => "world except CA,US"
  "UK"                 => none
  "EU"                 => none
  "gb"                 => none
  ""                   => none
  "GB,"                => none
  "world except "      => none
  "world,GB"           => none
}

fn rest(whole: Str, part: Str) -> Text? {
  territory(whole).without(territory(part)).map(left => left.text())
}

test rest {
  "FR,GB", "GB,US"                     => "FR"
  "GB", "world"                        => none
  "world", "GB"                        => "world except GB"
  "world", "world except US"           => "US"
  "world except US", "world except FR" => "FR"
}

test "a territory reads back from its text" (places: [Bool; place_count]) {
  if not places.has(true) { return }  // A territory can't be empty.
  expect Territory.read(Territory { places }.text()) == Territory { places }
}

test "no list of countries adds up to the world" {
  every_country = territory(codes.join(","))
  expect every_country.country_count() == 250
  expect territory("world").without(every_country) is not none
}

expect territory("world except GB").overlaps(territory("GB,FR"))
expect not territory("world except GB").overlaps(territory("GB"))
