// Which rights in a picture can be held side by side.
import sql { Row }
import ./scope { Scope, Spot }

// A client holds a right from when they accept its quote, whether or not they've paid yet.
pub data Right { client_id: Int, scope: Scope, is_exclusive: Bool }
pub Right is Row

fn Right.clashes_with(self, other: Right) -> Bool {
  @client_id != other.client_id
    and (@is_exclusive or other.is_exclusive)
    and @scope.overlaps(other.scope)
}

// No other client's right shares a spot with `wanted`, where either is exclusive.
pub spec fn is_free_for(client_id: Int, wanted: Scope, is_exclusive: Bool, held: [Right]) -> Bool {
  every other in held {
    if other.client_id != client_id and (is_exclusive or other.is_exclusive) {
      every spot: Spot { not (wanted.includes(spot) and other.scope.includes(spot)) }
    }
  }
}

pub fn can_grant(wanted: [Right], held: [Right]) -> Bool {
  claim result == every new in wanted {
    is_free_for(new.client_id, new.scope, new.is_exclusive, held)
  }

  wanted.all(new => not held.any(other => new.clashes_with(other)))
}

// Whether that client has all of it already. Only exclusive rights add up to an exclusive one.
pub fn is_held(wanted: Right, held: [Right]) -> Bool {
  claim result == every spot: Spot {
    if wanted.scope.includes(spot) {
      any own in held {
        own.client_id == wanted.client_id
          and own.scope.includes(spot)
          and (own.is_exclusive or not wanted.is_exclusive)
      }
    }
  }

  counted = held.filter(
    own => own.client_id == wanted.client_id and (own.is_exclusive or not wanted.is_exclusive)
  )
  missing = scope.gaps(wanted.scope, counted.map(own => own.scope))

  // A gap is never empty, so if there is one, some spot is missing.
  prove if missing.first() is some(gap) { scope.covers(missing, gap.first_spot()) }
  missing.is_empty()
}

// Whoever has a spot exclusively is the only client who has it.
spec fn respects_exclusives(rights: [Right]) -> Bool {
  every owner in rights {
    every other in rights {
      every spot: Spot {
        if owner.is_exclusive and owner.scope.includes(spot) and other.scope.includes(spot) {
          other.client_id == owner.client_id
        }
      }
    }
  }
}

pub proof fn granting_respects_exclusives(client_id: Int, wanted: List<Right>, held: List<Right>) {
  require respects_exclusives(held), every new in wanted { new.client_id == client_id }
  claim if can_grant(wanted, held) { respects_exclusives(held + wanted) }
}
