// The illustrator moves a permission's dates at no charge, as when a book comes out late.
import error
import json { Json }
import server/db { Tx }
import server/http
import server/verbs { Verbs }
import ./access { Illustrator, Party }
import ./billing { PermissionRow, PermissionView, Summary }
import ./day { Day }
import ./rights { Right }
import ./scope { Scope }

pub fn add_routes(edit router: http.Router<Text>) {
  router.change("POST /bills/:id/move_permission", move_permission)
}

data Move is Json { line: Int, starts_on: Day, ends_on: Day }
  where starts_on <= ends_on, "can't end before it starts"

fn move_permission(illustrator: Illustrator, edit tx: Tx, id: Int, move: Move) -> PermissionView {
  party = illustrator.party
  bill = error.found(tx.find<Summary>(access.bills(party), id))
  before = error.found(find_permission(edit tx, party, id, move.line))
  if bill.canceled_on is not none { fail billing.as_error(:canceled) }

  scope = Scope { ..before.scope, starts_on: move.starts_on, ends_on: move.ends_on }
  if scope == before.scope { return before.view() }

  wanted = Right { client_id: bill.client_id, scope, is_exclusive: before.is_exclusive }
  if not rights.can_grant([wanted], access.rights_held(edit tx, bill.picture_id)) {
    fail error.conflict("another client's rights are in the way", code: "rights_taken")
  }

  after = PermissionRow { ..before, scope }
  is_in_use = before.line.due_on is not none and before.scope.starts_on <= day.today()
  save_dates(edit tx, party, after, is_in_use)
  after.view()
}

fn find_permission(edit tx: Tx, party: Party, bill_id: Int, line: Int) -> PermissionRow? {
  tx.one<PermissionRow>("""
    select medium, territory, starts_on, ends_on, is_exclusive, line.*
    from {access.lines(party)} join {access.permissions(party)} on permission.id = permission_id
    where bill_id = {bill_id} and number = {line}
    """)
}

// The first move sets the quoted dates aside, for the quote to show. A permission that's in use is
// marked so, and goes on stopping a cancellation wherever it's moved.
fn save_dates(edit tx: Tx, party: Party, moved: PermissionRow, is_in_use: Bool) {
  tx.must_change("""
    update {access.permissions(party)}
    set starts_on = {moved.scope.starts_on}, ends_on = {moved.scope.ends_on},
      quoted_starts_on = coalesce(quoted_starts_on, starts_on),
      quoted_ends_on = coalesce(quoted_ends_on, ends_on),
      was_in_use = was_in_use or {is_in_use}
    where id = {moved.line.permission_id}
    """)
}
