// The routes that report, confirm, reject and refund a transfer, which is one sum of money for any
// number of a client's bills.
import error
import json { Json }
import server/db { Page, Tx }
import server/http { Created }
import server/owned
import server/row
import server/verbs { Verbs }
import ./access { Illustrator, Party }
import ./bodies { NoBody }
import ./clients
import ./credit
import ./day
import ./receipts { Part, Reference, Refund, Status }
import ./transfer { Transfer }

pub fn add_routes(edit router: http.Router<Text>) {
  router.query("GET /transfers", list_transfers)
  router.query("GET /transfers/:id", show_transfer)
  router.change("POST /transfers/:id/refunds", refund)

  // Nothing limits how many lines a transfer pays, and 100,000 can take a minute or two.
  router.with(http.Options { time_limit: 10m, cpu: 5s }, group => {
    group.change("POST /clients/:id/transfers", add_transfer)
    group.change("POST /transfers/:id/confirm", confirm)
    group.change("POST /transfers/:id/reject", reject)
  })
}

// For one client.
const max_unconfirmed = 100

type BillIds = List<Int> where it.size <= 200

data NewTransfer is Json { amount: Part, reference: Reference? = none, bill_ids: BillIds? = none }

// The illustrator can record a transfer too, and that needs no confirming.
fn add_transfer(party: Party, edit tx: Tx, id: Int, new: NewTransfer) -> Created<Transfer> {
  clients.check_client(edit tx, party, id)
  (client, bill_ids) = (party.for_client(id), new.bill_ids else [])
  own = tx.all<Int>("select id from {access.bills(client)} where id = any({bill_ids})")
  if not bill_ids.all(bill_id => own.has(bill_id)) { fail error.not_found() }
  if not party.is_illustrator() { check_room(edit tx, client) }
  check_is_new(edit tx, client, new)

  added = row.required(tx.execute_one<Transfer>("""
    insert into {access.transfers(client)} (client_id, amount, reference, bill_ids, reported_on)
    values ({id}, {new.amount}, {new.reference}, {own}::bigint[], {day.today()}) returning *
    """))
  Created(if party.is_illustrator() { count(edit tx, party, added) } else { added })
}

fn check_room(edit tx: Tx, client: Party) {
  unconfirmed = row.required(
    tx.one<Int>("select count(*) from {access.transfers(client)} where status = 'reported'")
  )
  if unconfirmed >= max_unconfirmed {
    fail error.conflict("too many transfers are waiting to be confirmed", code: "too_many_payments")
  }
}

fn check_is_new(edit tx: Tx, client: Party, new: NewTransfer) {
  reference = new.reference else return
  if reference.is_empty() { return }
  alike = row.required(tx.one<Int>("""
    select count(*) from {access.transfers(client)}
    where amount = {new.amount} and reference = {reference} and status <> 'rejected'
    """))
  if alike > 0 {
    fail error.conflict(
      "this client already has a transfer with that amount and reference",
      code: "duplicate_transfer",
    )
  }
}

fn show_transfer(party: Party, edit tx: Tx, id: Int) -> Transfer {
  error.found(tx.find<Transfer>(access.transfers(party), id))
}

data Filter is http.Query { client_id: Int? = none, status: Status? = none }

fn list_transfers(
  party: Party,
  edit tx: Tx,
  filter: Filter,
  paging: owned.Wanted<100>,
) -> Page<Transfer> {
  var rows = access.transfers(party)
  if filter.client_id is some(client_id) { rows = rows.where("client_id = {client_id}") }
  if filter.status is some(status) { rows = rows.where("status = {status}") }
  tx.page<Transfer>(rows, "id", paging.page())
}

fn confirm(illustrator: Illustrator, edit tx: Tx, id: Int, _: NoBody) -> Transfer {
  count(edit tx, illustrator.party, show_transfer(illustrator.party, edit tx, id))
}

fn count(edit tx: Tx, party: Party, before: Transfer) -> Transfer {
  proved require party.is_illustrator()

  if before.status != :reported { fail receipts.already(:transfer, before.status) }
  var after = copy before
  after.confirm()
  tx.save(access.transfers(party), before, after)

  // No other transfer has credit if there's anything to pay, so only this one goes by its bills.
  first = row.required(
    tx.one<List<Int>>("select bill_ids from {access.transfers(party)} where id = {after.id}")
  )
  credit.spend(edit tx, party, after.client_id, first)
  row.required(tx.find<Transfer>(access.transfers(party), after.id))
}

// This is for a transfer that never arrived, and for one that was confirmed and then bounced.
fn reject(illustrator: Illustrator, edit tx: Tx, id: Int, _: NoBody) -> Transfer {
  party = illustrator.party
  before = show_transfer(party, edit tx, id)
  if before.status == :rejected { fail receipts.already(:transfer, before.status) }
  with_credit = credit.lock_transfers_with_credit(edit tx, party, before.client_id)
  var after = copy before
  after.reject()
  tx.save(access.transfers(party), before, after)

  // The client's other transfers only pay once all of it is taken back, so that they go in order.
  credit.take_back(edit tx, party, after)
  if not with_credit.is_empty() { credit.spend(edit tx, party, after.client_id) }
  after
}

fn refund(illustrator: Illustrator, edit tx: Tx, id: Int, paid_back: Refund) -> Transfer {
  before = show_transfer(illustrator.party, edit tx, id)
  var after = copy before
  after.refund(paid_back.amount)
  tx.save(access.transfers(illustrator.party), before, after)
  after
}
