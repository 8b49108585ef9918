// Art directors declare where a picture will appear. Whether a use is cleared is never stored: it's
// worked out from the bill each time, so it follows every payment and cancellation.
import error
import json { Json }
import sql { Row }
import server/db { Page, Tx }
import server/http { Created }
import server/owned
import server/row
import server/row_ids { Id }
import server/verbs { Verbs }
import ./access { Director, Illustrator, Party, Uses }
import ./bodies { NoBody }
import ./catalog
import ./clearance { Status }
import ./day { Day }
import ./drafts
import ./permission_lines
import ./quotes { Quote }
import ./rights { Right }
import ./scope { Scope, Spot }

pub fn add_routes(edit router: http.Router<Text>) {
  // A page of uses that each have hundreds of gaps takes most of a second.
  router.with(http.Options { cpu: 5s }, group => {
    group.change("POST /uses", declare)
    group.query("GET /uses", list_uses)
    group.query("GET /uses/:id", show_use)
    group.change("POST /uses/:id/withdraw", withdraw)
    group.change("POST /uses/:id/draft", draft_again)
  })
}

// For one picture and client.
const max_uses = 1000

data Use is Row {
  id: Id<Uses>,
  picture_id: Int,
  client_id: Int,
  description: Text?,
  scope: Scope,
  withdrawn_on: Day?,
}

data UseView is Json {
  id: Id<Uses>,
  picture_id: Int,
  client_id: Int,
  description: Text?,
  scope: Scope,
  withdrawn_on: Day?,
  status: Status,
  not_paid_for: List<Scope>,
  not_covered: List<Scope>,
  breaks_exclusivity: Bool?,  // Only the illustrator is told of other clients' rights.
}

UseView is row_ids.Searchable {
  skip scope
  skip not_paid_for
  skip not_covered
}

fn view(edit tx: Tx, party: Party, use: Use) -> UseView {
  claim if succeeds {
    last permission_lines.in_medium(_, _, picture_id, client_id, medium) returned found
      and (picture_id, client_id, medium) == (use.picture_id, use.client_id, use.scope.medium)
      and result.scope == use.scope
      and (result.status == :cleared) == every spot: Spot {
        if use.scope.includes(spot) { clearance.is_paid_for(found, spot) }
      }
  }

  // What an art director is shown doesn't come from other clients' rights.
  claim if not party.is_illustrator() { access.rights_held never called }

  permissions =
    permission_lines.in_medium(edit tx, party, use.picture_id, use.client_id, use.scope.medium)
  found = clearance.assess(use.scope, permissions)
  UseView {
    id: use.id,
    picture_id: use.picture_id,
    client_id: use.client_id,
    description: use.description,
    scope: use.scope,
    withdrawn_on: use.withdrawn_on,
    status: found.status,
    not_paid_for: found.not_paid_for,
    not_covered: found.not_covered,
    breaks_exclusivity: if party.is_illustrator() {
      breaks_exclusivity(edit tx, use)
    } else {
      none
    },
  }
}

fn breaks_exclusivity(edit tx: Tx, use: Use) -> Bool {
  needed = Right { client_id: use.client_id, scope: use.scope, is_exclusive: false }
  not rights.can_grant([needed], access.rights_held(edit tx, use.picture_id))
}

type Description = Text where it.char_count() <= 1000
data NewUse is Json { picture_id: Int, scope: Scope, description: Description? = none }

fn declare(director: Director, edit tx: Tx, new: NewUse) -> Created<UseView> {
  party = director.party
  catalog.check_picture(edit tx, party, new.picture_id)
  catalog.check_media(edit tx, party, [new.scope.medium])
  declared = row.required(
    tx.one<Int>("select count(*) from {access.uses(party)} where picture_id = {new.picture_id}")
  )
  if declared >= max_uses {
    fail error.conflict(
      "a client can declare {max_uses} uses of one picture",
      code: "too_many_uses",
    )
  }

  use = row.required(tx.execute_one<Use>("""
    insert into {access.uses(party)}
      (picture_id, client_id, description, medium, territory, starts_on, ends_on)
    values ({new.picture_id}, {party.client_id}, {new.description}, {new.scope.medium},
      {new.scope.territory}, {new.scope.starts_on}, {new.scope.ends_on})
    returning *
    """))

  // A use has to be recorded even if there's no room for its draft. It's still shown as not
  // covered.
  _ = tx.savepoint(same => {
    drafts.draft_quote(edit same, access.as_illustrator(), use.picture_id, use.client_id, use.scope)
  }) catch e {
    if e.client_code() != "too_many_permissions" { fail e }
  }

  Created(view(edit tx, party, use))
}

// For a use whose quote was discarded, declined or withdrawn, or whose rights have come free.
fn draft_again(illustrator: Illustrator, edit tx: Tx, id: Int, _: NoBody) -> Created<Quote> {
  use = error.found(tx.find<Use>(access.uses(illustrator.party), id))
  quote = drafts.draft_quote(edit tx, illustrator, use.picture_id, use.client_id, use.scope)
    else fail error.conflict("no part of that use is left to offer", code: "nothing_to_quote")
  Created(quote)
}

fn show_use(party: Party, edit tx: Tx, id: Int) -> UseView {
  use = error.found(tx.find<Use>(access.uses(party), id))
  view(edit tx, party, use)
}

// It's kept, so that the illustrator can still see what was declared.
fn withdraw(director: Director, edit tx: Tx, id: Int, _: NoBody) -> UseView {
  tx.must_change("""
    update {access.uses(director.party)} set withdrawn_on = coalesce(withdrawn_on, {day.today()})
    where id = {id}
    """)
  show_use(director.party, edit tx, id)
}

data Filter is http.Query { picture_id: Int? = none, status: Status? = none }

// A status is tested after the page has been read, so a page may be short, or empty, and not be the
// last.
fn list_uses(party: Party, edit tx: Tx, filter: Filter, paging: owned.Wanted<25>) -> Page<UseView> {
  var rows = access.uses(party)
  if filter.picture_id is some(picture_id) { rows = rows.where("picture_id = {picture_id}") }
  if filter.status is not none { rows = rows.where("withdrawn_on is null") }
  page = tx.page<Use>(rows, "id", paging.page())

  var items = page.items.map(use => view(edit tx, party, use))
  if filter.status is some(status) { items.retain(item => item.status == status) }
  Page { items, next: page.next }
}
