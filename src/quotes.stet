// The illustrator drafts a quote and sends it, and the client's art director answers it.
import error
import json { AsText, Json }
import sql { Row }
import server/db { Page, Tx }
import server/http { Created }
import server/owned
import server/row
import server/row_ids { Id }
import server/verbs { Verbs }
import ./access { Director, Illustrator, Party, Quotes }
import ./catalog
import ./clients
import ./money { Amount }
import ./scope { Scope }
import ./terms { Terms }

pub fn add_routes(edit router: http.Router<Text>) {
  router.change("POST /quotes", add_quote)
  router.query("GET /quotes", list_quotes)
  router.query("GET /quotes/:id", show_quote)
  router.change("PUT /quotes/:id", revise)
  router.change("DELETE /quotes/:id", discard)
  router.change("POST /quotes/:id/send", send)
  router.change("POST /quotes/:id/withdraw", withdraw)
  router.change("POST /quotes/:id/decline", decline)
}

// For one picture and client, in quotes that are open or accepted.
const max_permissions = 200

type Status = draft | sent | accepted | declined | withdrawn
Status is Json
Status is Row

data Permission is Json, Row { scope: Scope, is_exclusive: Bool, fee: Amount }

data Summary is Json, Row { id: Id<Quotes>, picture_id: Int, client_id: Int, status: Status }
data Saved is Row { summary: Summary, creation: AsText<Terms>? }

data Quote is Json {
  id: Id<Quotes>,
  picture_id: Int,
  client_id: Int,
  status: Status,
  creation: Terms?,
  permissions: List<Permission>,
}

Quote is row_ids.Searchable { skip permissions }

fn show_quote(party: Party, edit tx: Tx, id: Int) -> Quote {
  Saved { summary, creation } = error.found(tx.find<Saved>(access.quotes(party), id))
  Quote {
    id: summary.id,
    picture_id: summary.picture_id,
    client_id: summary.client_id,
    status: summary.status,
    creation: creation?.value,
    permissions: tx.all<Permission>(
      "select * from {access.permissions(party)} where quote_id = {id} order by id"
    ),
  }
}

data Filter is http.Query { picture_id: Int? = none, status: Status? = none }

fn list_quotes(
  party: Party,
  edit tx: Tx,
  filter: Filter,
  paging: owned.Wanted<100>,
) -> Page<Summary> {
  var rows = access.quotes(party)
  if filter.picture_id is some(picture_id) { rows = rows.where("picture_id = {picture_id}") }
  if filter.status is some(status) { rows = rows.where("status = {status}") }
  tx.page<Summary>(rows, "id", paging.page())
}

// Fails with 409 if the quote has another status.
fn find_when(edit tx: Tx, party: Party, id: Int, status: Status) -> Quote {
  quote = show_quote(party, edit tx, id)
  if quote.status != status {
    fail error.conflict("the quote's status is {quote.status}, not {status}", code: "wrong_status")
  }

  quote
}

fn set_status(edit tx: Tx, party: Party, take quote: Quote, status: Status) -> Quote {
  tx.must_change("update {access.quotes(party)} set status = {status} where id = {quote.id}")
  Quote { ..quote, status }
}

// ## Drafts

data Offer is Json { creation: Terms? = none, permissions: List<Permission> = [] }

data NewQuote is Json {
  picture_id: Int,
  client_id: Int,
  creation: Terms? = none,
  permissions: List<Permission> = [],
}

fn add_quote(illustrator: Illustrator, edit tx: Tx, new: NewQuote) -> Created<Quote> {
  catalog.check_picture(edit tx, illustrator.party, new.picture_id)
  clients.check_client(edit tx, illustrator.party, new.client_id)
  id = row.required(tx.execute_one<Int>("""
    insert into {access.quotes(illustrator.party)} (picture_id, client_id)
    values ({new.picture_id}, {new.client_id}) returning id
    """))
  Created(revise(illustrator, edit tx, id, Offer {
    creation: new.creation,
    permissions: new.permissions,
  }))
}

data Offered is Row { quote_id: Int, permission: Permission }

// Replaces all that a draft offers.
fn revise(illustrator: Illustrator, edit tx: Tx, id: Int, offer: Offer) -> Quote {
  party = illustrator.party
  draft = find_when(edit tx, party, id, :draft)
  if offer.creation is none and offer.permissions.is_empty() {
    fail error.bad_request("a quote needs a creation fee or a permission", code: "empty_quote")
  }

  catalog.check_media(edit tx, party, offer.permissions.map(each => each.scope.medium))
  creation = offer.creation.map(terms => AsText(terms))
  tx.must_change("update {access.quotes(party)} set creation = {creation} where id = {id}")
  tx.execute("delete from {access.permissions(party)} where quote_id = {id}")

  quoted = row.required(tx.one<Int>("""
    select count(*) from {access.permissions(party)} join {access.quotes(party)} on quote.id = quote_id
    where picture_id = {draft.picture_id} and client_id = {draft.client_id}
      and status in ('draft', 'sent', 'accepted')
    """))
  if quoted + offer.permissions.size > max_permissions {
    fail error.conflict(
      "a client can be quoted {max_permissions} permissions for one picture",
      code: "too_many_permissions",
    )
  }

  rows = offer.permissions.map(permission => Offered { quote_id: id, permission })
  _ = tx.insert_all(access.permissions(party), rows)
  Quote { ..draft, creation: offer.creation, permissions: offer.permissions }
}

fn discard(illustrator: Illustrator, edit tx: Tx, id: Int) {
  _ = find_when(edit tx, illustrator.party, id, :draft)
  tx.must_change("delete from {access.quotes(illustrator.party)} where id = {id}")
}

// ## Sending and answering

fn send(illustrator: Illustrator, edit tx: Tx, id: Int) -> Quote {
  quote = find_when(edit tx, illustrator.party, id, :draft)
  set_status(edit tx, illustrator.party, quote, :sent)
}

fn withdraw(illustrator: Illustrator, edit tx: Tx, id: Int) -> Quote {
  quote = find_when(edit tx, illustrator.party, id, :sent)
  set_status(edit tx, illustrator.party, quote, :withdrawn)
}

fn decline(director: Director, edit tx: Tx, id: Int) -> Quote {
  quote = find_when(edit tx, director.party, id, :sent)
  set_status(edit tx, director.party, quote, :declined)
}
