// What a permission allows or a use needs: one medium, in a territory, for a run of days.
import json { Json }
import sql { Row }
import ./day { Day }
import ./territory { Place, Territory }

// A name such as book_cover. Each medium is separate, and none includes another.
pub type Medium = Text
  where 1 <= it.size <= 50 and it.bytes.all(c => c is 'a'..='z' | '0'..='9' | '_')

// It includes both its first day and its last.
pub data Scope { medium: Medium, territory: Territory, starts_on: Day, ends_on: Day }
  where starts_on <= ends_on, "can't end before it starts"

pub Scope is Json
pub Scope is Row

// The smallest thing that can be licensed. The rules about rights are stated for each of these.
pub data Spot { medium: Medium, place: Place, day: Day }

pub spec fn Scope.includes(self, spot: Spot) -> Bool {
  @medium == spot.medium and @territory.has(spot.place) and @starts_on <= spot.day <= @ends_on
}

// This shows that a scope is never empty.
pub spec fn Scope.first_spot(self) -> Spot {
  Spot { medium: @medium, place: @territory.first_place(), day: @starts_on }
}

pub spec fn covers(scopes: [Scope], spot: Spot) -> Bool {
  any scope in scopes { scope.includes(spot) }
}

pub fn Scope.overlaps(self, other: Scope) -> Bool {
  claim result == any spot: Spot { @includes(spot) and other.includes(spot) }

  // If they share any day, they share the later of their first days.
  prove every place: Place {
    spot = Spot { medium: @medium, place, day: max(@starts_on, other.starts_on) }
    @includes(spot) == (@territory.has(place) and other.starts_on <= @ends_on)
  }

  @starts_on <= other.ends_on
    and other.starts_on <= @ends_on
    and @medium == other.medium
    and @territory.overlaps(other.territory)
}

// Returns the parts of `wanted` that none of `held` includes, in order of time. No two of them
// share a day, so there are at most two for each scope in `held`, and one more.
pub fn gaps(wanted: Scope, held: [Scope]) -> List<Scope> {
  claim every spot: Spot {
    covers(result, spot) == (wanted.includes(spot) and not covers(held, spot))
  }

  claim every gap in result { gap.territory.is_within(wanted.territory) }

  var found = List<Scope>()
  add_gaps(edit found, wanted, held.filter(taken => taken.medium == wanted.medium))
  prove every gap in found {
    every place: Place {
      if gap.territory.has(place) { covers(found, Spot { ..gap.first_spot(), place }) }
    }
  }

  found
}

// Takes away the places that are held on all of `wanted`'s days. If any are held on only some, it
// goes on to each half of those days. So a scope is looked at a few times for each halving, however
// many others there are.
fn add_gaps(edit found: List<Scope>, wanted: Scope, held: [Scope]) {
  proved require every taken in held { taken.medium == wanted.medium }
  claim every spot: Spot {
    covers(found, spot)
      == (covers(old found, spot) or (wanted.includes(spot) and not covers(held, spot)))
  }

  decreases Int(wanted.ends_on) - Int(wanted.starts_on)

  var territory = wanted.territory, on_some_days = List<Scope>()
  for at, taken in held {
    invariant on_some_days.is_empty() or wanted.starts_on < wanted.ends_on
    invariant every spot: Spot {
      (wanted.includes(spot) and not covers(held[..at], spot))
        == (Scope { ..wanted, territory }.includes(spot) and not covers(on_some_days, spot))
    }

    if taken.starts_on <= wanted.starts_on and wanted.ends_on <= taken.ends_on {
      territory = territory.without(taken.territory) else return
    } else if taken.starts_on <= wanted.ends_on and wanted.starts_on <= taken.ends_on {
      on_some_days.push(taken)
    }
  }

  rest = Scope { ..wanted, territory }
  if on_some_days.is_empty() { return add_piece(edit found, rest) }

  middle = Day((Int(rest.starts_on) + Int(rest.ends_on)).floor_div(2))

  // allow(deep-input): all the days that there are can only be halved 22 times.
  add_gaps(edit found, Scope { ..rest, ends_on: middle }, on_some_days)
  add_gaps(edit found, Scope { ..rest, starts_on: middle + 1 }, on_some_days)
}

// A piece that carries on from the last one joins it, so that it's shown and priced as one.
fn add_piece(edit pieces: List<Scope>, piece: Scope) {
  claim every spot: Spot {
    covers(pieces, spot) == (covers(old pieces, spot) or piece.includes(spot))
  }

  if pieces.last() is some(last)
      and last.ends_on + 1 == piece.starts_on
      and last.medium == piece.medium
      and last.territory == piece.territory {
    pieces[pieces.size - 1].ends_on = piece.ends_on
  } else {
    pieces.push(piece)
  }
}
