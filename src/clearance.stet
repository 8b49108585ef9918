// Compares a use with the permissions on a client's bill for that picture.
import json { Json }
import ./bill { PermissionLine }
import ./scope { Scope, Spot }

pub type Status = cleared | awaiting_payment | not_covered
pub Status is Json

pub data Clearance {
  status: Status,
  not_paid_for: List<Scope>,  // What no fully paid line covers.
  not_covered: List<Scope>,   // The part of that which no line covers, paid or not.
}

pub spec fn is_paid_for(permissions: [PermissionLine], spot: Spot) -> Bool {
  any permission in permissions {
    permission.scope.includes(spot)
      and not permission.line.is_void
      and permission.line.due_on is not none
      and permission.line.paid == permission.line.amount
  }
}

spec fn is_agreed(permissions: [PermissionLine], spot: Spot) -> Bool {
  any permission in permissions {
    permission.scope.includes(spot) and not permission.line.is_void
  }
}

pub fn assess(use: Scope, permissions: [PermissionLine]) -> Clearance {
  claim (result.status == :cleared) == every spot: Spot {
    if use.includes(spot) { is_paid_for(permissions, spot) }
  }

  claim (result.status == :not_covered)
    == any spot: Spot { use.includes(spot) and not is_agreed(permissions, spot) }
  claim every spot: Spot {
    scope.covers(result.not_paid_for, spot)
      == (use.includes(spot) and not is_paid_for(permissions, spot))
  }

  claim every spot: Spot {
    scope.covers(result.not_covered, spot)
      == (use.includes(spot) and not is_agreed(permissions, spot))
  }

  paid = permissions.filter(each => each.line.is_fully_paid()).map(each => each.scope)
  agreed = permissions.filter(each => not each.line.is_void).map(each => each.scope)
  (not_paid_for, not_covered) = (scope.gaps(use, paid), scope.gaps(use, agreed))

  // A gap is never empty, so if there is one, some spot is missing.
  prove if not_paid_for.first() is some(gap) { scope.covers(not_paid_for, gap.first_spot()) }
  prove if not_covered.first() is some(gap) { scope.covers(not_covered, gap.first_spot()) }

  status: Status = if not_paid_for.is_empty() {
    :cleared
  } else if not_covered.is_empty() {
    :awaiting_payment
  } else {
    :not_covered
  }

  Clearance { status, not_paid_for, not_covered }
}
