// The illustrator moves a permission's dates at no charge, as when a book comes out late.
import error
import json { Json }
import server/db { Tx }
import server/http
import server/verbs { Verbs }
import ./access { Illustrator, Party }
import ./bill { PermissionLine }
import ./billing { PermissionView, Summary }
import ./day { Day }
import ./permission_lines
import ./rights { Right }
import ./scope { Scope, Spot }

pub fn add_routes(edit router: http.Router<Text>) {
  // Comparing a full bill with 1,000 uses takes most of the usual 250 ms.
  router.with(http.Options { cpu: 5s }, group => {
    group.change("POST /bills/:id/move_permission", move_permission)
  })
}

data Move is Json { line: Int, starts_on: Day, ends_on: Day }
  where starts_on <= ends_on, "can't end before it starts"

fn move_permission(illustrator: Illustrator, edit tx: Tx, id: Int, move: Move) -> PermissionView {
  claim before save_dates(_, _, moved) { has_only_new_dates(moved, id, move) }
  claim before save_dates(_, _, moved) { may_be_held(moved, id) }
  claim before save_dates(_, _, moved) { leaves_uses_covered(moved, id) }

  (party, today) = (illustrator.party, day.today())
  summary = find_bill(edit tx, party, id)
  before = error.found(permission_lines.find(edit tx, party, id, move.line))
  if summary.canceled_on is not none { fail billing.as_error(:canceled) }

  after = move.applied_to(before, today)
  if after.scope != before.scope {
    check_rights_are_free(after, summary.client_id, access.rights_held(edit tx, summary.picture_id))
    standing = permission_lines.standing(edit tx, party, id)
    check_uses_stay_covered(before, after, standing, standing_uses(edit tx, party, summary), today)
    save_dates(edit tx, party, after)
  }

  billing.permission_view(after)
}

fn Move.applied_to(self, permission: PermissionLine, today: Day) -> PermissionLine {
  PermissionLine {
    ..permission,
    scope: Scope { ..permission.scope, starts_on: @starts_on, ends_on: @ends_on },
    was_in_use: permission.is_in_use(today),
  }
}

// ## Refusals

fn check_rights_are_free(moved: PermissionLine, client_id: Int, held: [Right]) {
  wanted = Right { client_id, scope: moved.scope, is_exclusive: moved.is_exclusive }
  if not rights.can_grant([wanted], held) {
    fail error.conflict("another client's rights are in the way", code: "rights_taken")
  }
}

fn check_uses_stay_covered(
  before: PermissionLine,
  after: PermissionLine,
  standing: [PermissionLine],
  used: [Scope],
  today: Day,
) {
  others = standing.filter(each => each.number != before.number).map(each => each.scope)
  if uncovers_use(before.scope, others + [after.scope], used, today) {
    fail error.conflict(
      "that would uncover a use's days so far. If it never ran, the art director withdraws it first",
      code: "uncovers_use",
    )
  }
}

// Whether a use has a place and a day, up to today, that's in `was` and in none of `kept`.
fn uncovers_use(was: Scope, kept: [Scope], used: [Scope], today: Day) -> Bool {
  claim result == any spot: Spot {
    spot.day <= today
      and scope.covers(used, spot)
      and was.includes(spot)
      and not scope.covers(kept, spot)
  }

  if today < was.starts_on { return false }
  lost = scope.gaps(Scope { ..was, ends_on: min(was.ends_on, today) }, kept)
  lost.any(gap => used.any(use => use.overlaps(gap)))
}

// ## Loading and saving

// The client's uses of the bill's picture that haven't been withdrawn.
fn standing_uses(edit tx: Tx, party: Party, summary: Summary) -> List<Scope> {
  tx.all<Scope>("""
    select medium, territory, starts_on, ends_on from {access.uses(party)}
    where picture_id = {summary.picture_id} and client_id = {summary.client_id}
      and withdrawn_on is null
    """)
}

fn find_bill(edit tx: Tx, party: Party, id: Int) -> Summary {
  error.found(tx.find<Summary>(access.bills(party), id))
}

// The first move sets the quoted dates aside, for the quote to show.
fn save_dates(edit tx: Tx, party: Party, moved: PermissionLine) {
  tx.must_change("""
    update {access.permissions(party)}
    set starts_on = {moved.scope.starts_on}, ends_on = {moved.scope.ends_on},
      quoted_starts_on = coalesce(quoted_starts_on, starts_on),
      quoted_ends_on = coalesce(quoted_ends_on, ends_on),
      was_in_use = {moved.was_in_use}
    where id = {moved.line.permission_id}
    """)
}

// ## What's claimed of the permission that's saved

// It's that line's permission, with the new dates. Nothing else differs, except that it's marked as
// in use if it's billed and its old first day has come.
spec fn has_only_new_dates(moved: PermissionLine, id: Int, move: Move) -> Bool {
  last permission_lines.find(_, _, bill_id, line) returned some(was)
    and last day.today() returned today
    and (bill_id, line) == (id, move.line)
    and moved == PermissionLine {
      ..was,
      scope: Scope { ..was.scope, starts_on: move.starts_on, ends_on: move.ends_on },
      was_in_use: was.was_in_use or (was.line.due_on is not none and was.scope.starts_on <= today),
    }
}

// It isn't a canceled right, and no other client's right is in its way.
spec fn may_be_held(moved: PermissionLine, id: Int) -> Bool {
  last find_bill(_, _, bill_id) returned own
    and last access.rights_held(_, picture_id) returned held
    and (bill_id, picture_id) == (id, own.picture_id)
    and own.canceled_on is none
    and rights.is_free_for(own.client_id, moved.scope, moved.is_exclusive, held)
}

// Each place and day that has come, of a use that it covered, is still covered by one of the
// client's permissions.
spec fn leaves_uses_covered(moved: PermissionLine, id: Int) -> Bool {
  last find_bill(_, _, _) returned own
    and last permission_lines.find(_, _, _, _) returned some(was)
    and last permission_lines.standing(_, _, bill_id) returned standing
    and last standing_uses(_, _, asked) returned used
    and last day.today() returned today
    and (bill_id, asked) == (id, own)
    and every spot: Spot {
      if spot.day <= today and scope.covers(used, spot) and was.scope.includes(spot) {
        moved.scope.includes(spot)
          or any other in standing { other.number != was.number and other.scope.includes(spot) }
      }
    }
}
