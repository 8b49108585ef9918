// The illustrator drafts a quote and sends it, and the client's art director answers it.
// quote_rules.stet says when they may.
import error
import json { AsText, Json }
import sql { Row }
import server/db { Page, Tx }
import server/http { Created }
import server/owned
import server/row
import server/row_ids { Id }
import server/verbs { Verbs }
import ./access { Director, Illustrator, Party, Quotes }
import ./bill { Bill }
import ./billing { Statement }
import ./bodies { NoBody }
import ./catalog
import ./clients
import ./day { Day }
import ./money { Amount }
import ./quote_rules
import ./scope { Scope }
import ./terms { Terms }

pub fn add_routes(edit router: http.Router<Text>) {
  router.change("POST /quotes", add_quote)
  router.query("GET /quotes", list_quotes)
  router.query("GET /quotes/:id", show_quote)
  router.change("PUT /quotes/:id", revise)
  router.change("DELETE /quotes/:id", discard)
  router.change("POST /quotes/:id/send", send)
  router.change("POST /quotes/:id/withdraw", withdraw)
  router.change("POST /quotes/:id/decline", decline)
  router.change("POST /quotes/:id/accept", accept)
}

// For one picture and client, in quotes that are open or accepted.
const max_permissions = 200

pub type Status = draft | sent | accepted | declined | withdrawn
pub Status is Json
Status is Row

pub data NewPermission is Json, Row { scope: Scope, is_exclusive: Bool, fee: Amount }
pub data Permission is Json, Row { id: Int, scope: Scope, is_exclusive: Bool, fee: Amount }

data Summary is Json, Row { id: Id<Quotes>, picture_id: Int, client_id: Int, status: Status }
data Saved is Row { summary: Summary, creation: AsText<Terms>? }

pub data Quote is Json {
  id: Id<Quotes>,
  picture_id: Int,
  client_id: Int,
  status: Status,
  creation: Terms?,
  permissions: List<Permission>,
}

pub Quote is row_ids.Searchable { skip permissions }

// A permission that has been moved is still shown here with the dates that were quoted.
fn show_quote(party: Party, edit tx: Tx, id: Int) -> Quote {
  Saved { summary, creation } = error.found(tx.find<Saved>(access.quotes(party), id))
  Quote {
    id: summary.id,
    picture_id: summary.picture_id,
    client_id: summary.client_id,
    status: summary.status,
    creation: creation?.value,
    permissions: tx.all<Permission>("""
      select id, medium, territory, is_exclusive, fee,
        coalesce(quoted_starts_on, starts_on) as starts_on,
        coalesce(quoted_ends_on, ends_on) as ends_on
      from {access.permissions(party)} where quote_id = {id} order by id
      """),
  }
}

data Filter is http.Query { picture_id: Int? = none, status: Status? = none }

fn list_quotes(
  party: Party,
  edit tx: Tx,
  filter: Filter,
  paging: owned.Wanted<100>,
) -> Page<Summary> {
  var rows = access.quotes(party)
  if filter.picture_id is some(picture_id) { rows = rows.where("picture_id = {picture_id}") }
  if filter.status is some(status) { rows = rows.where("status = {status}") }
  tx.page<Summary>(rows, "id", paging.page())
}

// Fails with 409 if the quote has another status.
fn find_when(edit tx: Tx, party: Party, id: Int, status: Status) -> Quote {
  quote = show_quote(party, edit tx, id)
  if quote.status != status {
    fail error.conflict("the quote's status is {quote.status}, not {status}", code: "wrong_status")
  }

  quote
}

fn set_status(edit tx: Tx, party: Party, take quote: Quote, status: Status) -> Quote {
  tx.must_change("update {access.quotes(party)} set status = {status} where id = {quote.id}")
  Quote { ..quote, status }
}

// ## Drafts

data Offer is Json { creation: Terms? = none, permissions: List<NewPermission> = [] }

pub data NewQuote is Json {
  picture_id: Int,
  client_id: Int,
  creation: Terms? = none,
  permissions: List<NewPermission> = [],
}

pub fn add_quote(illustrator: Illustrator, edit tx: Tx, new: NewQuote) -> Created<Quote> {
  catalog.check_picture(edit tx, illustrator.party, new.picture_id)
  clients.check_client(edit tx, illustrator.party, new.client_id)
  id = row.required(tx.execute_one<Int>("""
    insert into {access.quotes(illustrator.party)} (picture_id, client_id)
    values ({new.picture_id}, {new.client_id}) returning id
    """))
  Created(revise(illustrator, edit tx, id, Offer {
    creation: new.creation,
    permissions: new.permissions,
  }))
}

data Offered is Row { quote_id: Int, permission: NewPermission }

// Replaces all that a draft offers.
fn revise(illustrator: Illustrator, edit tx: Tx, id: Int, offer: Offer) -> Quote {
  party = illustrator.party
  draft = find_when(edit tx, party, id, :draft)
  if offer.creation is none and offer.permissions.is_empty() {
    fail error.bad_request("a quote needs a creation fee or a permission", code: "empty_quote")
  }

  catalog.check_media(edit tx, party, offer.permissions.map(each => each.scope.medium))
  creation = offer.creation.map(terms => AsText(terms))
  tx.must_change("update {access.quotes(party)} set creation = {creation} where id = {id}")
  tx.execute("delete from {access.permissions(party)} where quote_id = {id}")

  quoted = row.required(tx.one<Int>("""
    select count(*)
    from {access.permissions(party)} join {access.quotes(party)} on quote.id = quote_id
    where picture_id = {draft.picture_id} and client_id = {draft.client_id}
      and status in ('draft', 'sent', 'accepted')
    """))
  if quoted + offer.permissions.size > max_permissions {
    fail error.conflict(
      "a client can be quoted {max_permissions} permissions for one picture",
      code: "too_many_permissions",
    )
  }

  rows = offer.permissions.map(permission => Offered { quote_id: id, permission })
  _ = tx.insert_all(access.permissions(party), rows)
  show_quote(party, edit tx, id)
}

fn discard(illustrator: Illustrator, edit tx: Tx, id: Int, _: NoBody) {
  _ = find_when(edit tx, illustrator.party, id, :draft)
  tx.must_change("delete from {access.quotes(illustrator.party)} where id = {id}")
}

// ## Sending and answering

fn send(illustrator: Illustrator, edit tx: Tx, id: Int, _: NoBody) -> Quote {
  quote = find_when(edit tx, illustrator.party, id, :draft)
  quote_rules.check_available(edit tx, illustrator.party, quote)
  set_status(edit tx, illustrator.party, quote, :sent)
}

fn withdraw(illustrator: Illustrator, edit tx: Tx, id: Int, _: NoBody) -> Quote {
  take_off_offer(edit tx, illustrator.party, id, :withdrawn)
}

fn decline(director: Director, edit tx: Tx, id: Int, _: NoBody) -> Quote {
  take_off_offer(edit tx, director.party, id, :declined)
}

fn take_off_offer(edit tx: Tx, party: Party, id: Int, status: Status) -> Quote {
  quote = set_status(edit tx, party, find_when(edit tx, party, id, :sent), status)
  quote_rules.withdraw_licenses_left_alone(edit tx, party, quote)
  quote
}

// Puts the quote on the client's bill for the picture, and returns that.
fn accept(director: Director, edit tx: Tx, id: Int, _: NoBody) -> Statement {
  claim if succeeds { add_lines.calls.size == 1 }

  party = director.party
  quote = find_when(edit tx, party, id, :sent)
  quote_rules.check_available(edit tx, party, quote)
  existing = billing.find(edit tx, party, quote.picture_id, quote.client_id)
  quote_rules.check_commission_goes_first(edit tx, party, quote, has_bill: existing is not none)

  _ = set_status(edit tx, party, quote, :accepted)
  bill_id =
    existing else billing.open(edit tx, party, quote.picture_id, quote.client_id, quote.creation)
  billing.change(edit tx, party, bill_id, (bill, due_on) => add_lines(edit bill, quote, due_on))
}

fn add_lines(edit bill: Bill, quote: Quote, due_on: Day) {
  claim succeeds == (quote.permissions.is_empty() or not bill.is_canceled())
  claim if succeeds {
    bill.lines
      == (old bill).lines
        + quote.permissions.map(each => (old bill).permission_line(each.id, each.fee, due_on))
  }

  for permission in quote.permissions { bill.add_permission(permission.id, permission.fee, due_on) }
}
