// The illustrator's usual prices for a medium, which drafted quotes start from.
import json { Json }
import sql { Row }
import ./day { Day }
import ./money { Amount, Total }
import ./scope { Scope }
import ./territory { Territory }

// The longest scope lasts under 10,000 years, so its price at this rate is still an Amount.
pub type YearlyFee = Total where 0 <= it <= 1_000_000

// What a year costs, in one country and in the whole world.
pub data Rates { country_year: YearlyFee, world_year: YearlyFee }
pub Rates is Json
pub Rates is Row

// Each year that's begun is charged in full.
pub fn Rates.price(self, scope: Scope) -> Amount {
  @yearly(scope.territory) * years_begun(scope.starts_on, scope.ends_on)
}

// No list of countries costs more than the world.
fn Rates.yearly(self, territory: Territory) -> YearlyFee {
  if territory.is_worldwide() { return @world_year }
  min(@country_year * territory.country_count(), @world_year)
}

// Returns a fee for each of these parts of a use. They're priced alone, unless that comes to more
// than their price year by year, which is then shared among them.
pub fn Rates.fees(self, use: Scope, parts: [Scope]) -> List<Amount> {
  proved require every part in parts { part.territory.is_within(use.territory) }
  claim result.size == parts.size
  claim result.sum() <= @price(use)
  claim every at, fee in result { fee <= @price(parts[at]) }

  alone = parts.map(part => @price(part))
  together = @year_by_year(use, parts)
  if together < alone.sum() { money.apportion(together, alone) } else { alone }
}

// Charges each of the use's years once, for all the places that `parts` have on any of its days.
fn Rates.year_by_year(self, use: Scope, parts: [Scope]) -> Amount {
  proved require every part in parts { part.territory.is_within(use.territory) }
  claim result <= @price(use)

  var years: List<Territory?> = List.filled(years_begun(use.starts_on, use.ends_on), none)
  for part in parts {
    invariant are_within(years, use.territory)

    first = years_begun(use.starts_on, part.starts_on) - 1
    for year in first..years_begun(use.starts_on, part.ends_on) {
      invariant are_within(years, use.territory)

      years[year] = years[year]?.union(part.territory) else part.territory
    }
  }

  prove every year in years {
    if year is some(places) { @yearly(places) <= @yearly(use.territory) }
  } by {
    if year is some(places) { territory.has_no_more_countries(places, use.territory) }
  }

  years.sum(year => if year is some(places) { @yearly(places) } else { 0 })
}

spec fn are_within(years: [Territory?], whole: Territory) -> Bool {
  every year in years {
    if year is some(places) { places.is_within(whole) }
  }
}

// A year from 29 February begins again on 1 March, unless it's a leap year.
fn years_begun(since: Day, by: Day) -> Int {
  (first, last) = (since.date(), by.date())
  has_reached_anniversary = (last.month, last.day) >= (first.month, first.day)
  Int(last.year) - first.year + if has_reached_anniversary { 1 } else { 0 }
}
