// Where a picture may appear. A territory is written as "GB", "GB,IE", "world" or
// "world except US,CA".

// ISO 3166-1's codes, and Kosovo's. Any other is refused, or rights for "UK" or "EU" could be sold
// over someone's exclusive rights for "GB" or "FR".
const code_table: Str = """
  AD AE AF AG AI AL AM AO AQ AR AS AT AU AW AX AZ BA BB BD BE BF BG BH BI BJ BL BM BN BO BQ BR BS
  BT BV BW BY BZ CA CC CD CF CG CH CI CK CL CM CN CO CR CU CV CW CX CY CZ DE DJ DK DM DO DZ EC EE
  EG EH ER ES ET FI FJ FK FM FO FR GA GB GD GE GF GG GH GI GL GM GN GP GQ GR GS GT GU GW GY HK HM
  HN HR HT HU ID IE IL IM IN IO IQ IR IS IT JE JM JO JP KE KG KH KI KM KN KP KR KW KY KZ LA LB LC
  LI LK LR LS LT LU LV LY MA MC MD ME MF MG MH MK ML MM MN MO MP MQ MR MS MT MU MV MW MX MY MZ NA
  NC NE NF NG NI NL NO NP NR NU NZ OM PA PE PF PG PH PK PL PM PN PR PS PT PW PY QA RE RO RS RU RW
  SA SB SC SD SE SG SH SI SJ SK SL SM SN SO SR SS ST SV SX SY SZ TC TD TF TG TH TJ TK TL TM TN TO
  TR TT TV TW TZ UA UG UM US UY UZ VA VC VE VG VI VN VU WF WS XK YE YT ZA ZM ZW
  """

const codes: List<Text> = code_table.words().map(code => Text(code))

const place_of_code: Map<Text, Int> =
  Map.of_pairs(List.filled_by(codes.size, at => (codes[at], at)))

// A place is a country's position in `codes`, or else `elsewhere`, which stands for all that has no
// code. Only a worldwide territory has that, so no list of countries adds up to the world.
const elsewhere = 250
pub const place_count = 251
pub type Place = Int where 0 <= it < place_count

expect codes.size == elsewhere

pub type Territory { places: [Bool; place_count] } where places.has(true)

pub fn Territory.has(self, place: Place) -> Bool { @places[place] }

pub spec fn Territory.first_place(self) -> Int {
  claim 0 <= result < place_count and @has(result)

  @places.find(true) else 0
}

pub fn Territory.is_worldwide(self) -> Bool { @places[elsewhere] }

pub fn Territory.country_count(self) -> Int { @places[..elsewhere].count(has => has) }

pub fn Territory.overlaps(self, other: Territory) -> Bool {
  claim result == any place: Place { @has(place) and other.has(place) }

  for place in 0..place_count {
    if @has(place) and other.has(place) { return true }
  }

  false
}

pub spec fn Territory.is_within(self, other: Territory) -> Bool {
  every place: Place { not @has(place) or other.has(place) }
}

// So a part of a territory never has a higher rate than all of it.
pub proof fn has_no_more_countries(part: Territory, whole: Territory) {
  require part.is_within(whole)
  claim part.country_count() <= whole.country_count()
  claim if part.is_worldwide() { whole.is_worldwide() }
}

pub fn Territory.union(self, other: Territory) -> Territory {
  claim every place: Place { result.has(place) == (@has(place) or other.has(place)) }

  var places = [false; place_count]
  for place in 0..place_count { places[place] = @has(place) or other.has(place) }
  Territory { places }
}

// Returns none if nothing is left.
pub fn Territory.without(self, other: Territory) -> Territory? {
  claim every place: Place {
    (result is some(rest) and rest.has(place)) == (@has(place) and not other.has(place))
  }

  var places = [false; place_count]
  for place in 0..place_count { places[place] = @has(place) and not other.has(place) }
  if places.has(true) { Territory { places } } else { none }
}

pub Territory is Shown, FromText {
  misfit = `must be "world", country codes such as "GB,IE", or "world except" and such codes`

  fn text(self) -> Text {
    // A worldwide territory lists the countries that it lacks.
    var listed = List<Str>()
    for place, code in codes {
      if @has(place) != @is_worldwide() { listed.push(code) }
    }

    list = listed.join(",")
    if not @is_worldwide() { list } else if list == "" { "world" } else { "world except {list}" }
  }

  fn read(text: Str) -> Territory? {
    if text == "world" { return Territory { places: [true; place_count] } }
    is_worldwide = text.starts_with("world except ")
    var places = [is_worldwide; place_count]
    for code in text.trim_prefix("world except ").split(',') {
      places[try place_of_code.get(code.trim())] = not is_worldwide
    }

    Territory { places }
  }
}
