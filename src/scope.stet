// What a permission allows or a use needs: one medium, in a territory, for a run of days.
import json { Json }
import sql { Row }
import ./day { Day }
import ./territory { Place, Territory }

// A name such as book_cover. Each medium is separate, and none includes another.
pub type Medium = Text
  where 1 <= it.size <= 50 and it.bytes.all(c => c is 'a'..='z' | '0'..='9' | '_')

// It includes both its first day and its last.
pub data Scope { medium: Medium, territory: Territory, starts_on: Day, ends_on: Day }
  where starts_on <= ends_on, "can't end before it starts"

pub Scope is Json
pub Scope is Row

// The smallest thing that can be licensed. The rules about rights are stated for each of these.
pub data Spot { medium: Medium, place: Place, day: Day }

pub spec fn Scope.includes(self, spot: Spot) -> Bool {
  @medium == spot.medium and @territory.has(spot.place) and @starts_on <= spot.day <= @ends_on
}

// This shows that a scope is never empty.
pub spec fn Scope.first_spot(self) -> Spot {
  Spot { medium: @medium, place: @territory.first_place(), day: @starts_on }
}

pub spec fn covers(scopes: [Scope], spot: Spot) -> Bool {
  any scope in scopes { scope.includes(spot) }
}

pub fn Scope.overlaps(self, other: Scope) -> Bool {
  claim result == any spot: Spot { @includes(spot) and other.includes(spot) }

  // If they share any day, they share the later of their first days.
  prove every place: Place {
    spot = Spot { medium: @medium, place, day: max(@starts_on, other.starts_on) }
    @includes(spot) == (@territory.has(place) and other.starts_on <= @ends_on)
  }

  @starts_on <= other.ends_on
    and other.starts_on <= @ends_on
    and @medium == other.medium
    and @territory.overlaps(other.territory)
}

// Returns the parts of `wanted` that none of `held` includes, in order of time. No two of them
// share a day, so there are at most two for each scope in `held`, and one more.
pub fn gaps(wanted: Scope, held: [Scope]) -> List<Scope> {
  claim every spot: Spot {
    covers(result, spot) == (wanted.includes(spot) and not covers(held, spot))
  }

  var left: List<Scope> = [wanted]
  for taken in held { left = without(left, taken) }

  left
}

fn without(pieces: [Scope], taken: Scope) -> List<Scope> {
  claim every spot: Spot {
    covers(result, spot) == (covers(pieces, spot) and not taken.includes(spot))
  }

  var left = List<Scope>()
  for piece in pieces { add_remainder(edit left, piece, taken) }

  left
}

// Adds the days of `piece` before `taken`, its other places meanwhile, and its days afterward.
fn add_remainder(edit left: List<Scope>, piece: Scope, taken: Scope) {
  claim every spot: Spot {
    covers(left, spot)
      == (covers(old left, spot) or (piece.includes(spot) and not taken.includes(spot)))
  }

  if not piece.overlaps(taken) { return add_piece(edit left, piece) }

  starts_on = max(piece.starts_on, taken.starts_on)
  ends_on = min(piece.ends_on, taken.ends_on)
  if piece.starts_on < starts_on {
    add_piece(edit left, Scope { ..piece, ends_on: starts_on - 1 })
  }

  if piece.territory.without(taken.territory) is some(territory) {
    add_piece(edit left, Scope { medium: piece.medium, territory, starts_on, ends_on })
  }

  if ends_on < piece.ends_on {
    add_piece(edit left, Scope { ..piece, starts_on: ends_on + 1 })
  }
}

// A piece that carries on from the last one joins it, so that it's shown and priced as one.
fn add_piece(edit pieces: List<Scope>, piece: Scope) {
  claim every spot: Spot {
    covers(pieces, spot) == (covers(old pieces, spot) or piece.includes(spot))
  }

  if pieces.last() is some(last)
      and last.ends_on + 1 == piece.starts_on
      and last.medium == piece.medium
      and last.territory == piece.territory {
    pieces[pieces.size - 1].ends_on = piece.ends_on
  } else {
    pieces.push(piece)
  }
}
