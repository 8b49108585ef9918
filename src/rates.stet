// The illustrator's usual prices for a medium, which drafted quotes start from.
import json { Json }
import sql { Row }
import ./money { Amount, Total }
import ./scope { Scope }

// The longest scope lasts under 10,000 years, so its price at this rate is still an Amount.
pub type YearlyFee = Total where 0 <= it <= 1_000_000

// What a year costs, in one country and in the whole world.
pub data Rates { country_year: YearlyFee, world_year: YearlyFee }
pub Rates is Json
pub Rates is Row

// Each year that's begun is charged in full, and no list of countries costs more than the world.
pub fn Rates.price(self, scope: Scope) -> Amount {
  yearly: Total = if scope.territory.is_worldwide() {
    @world_year
  } else {
    min(@country_year * scope.territory.country_count(), @world_year)
  }

  yearly * years_begun(scope)
}

fn years_begun(scope: Scope) -> Int {
  (first, last) = (scope.starts_on.date(), scope.ends_on.date())
  has_reached_anniversary = (last.month, last.day) >= (first.month, first.day)
  Int(last.year) - first.year + if has_reached_anniversary { 1 } else { 0 }
}
