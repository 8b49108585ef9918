// The routes that report, confirm and reject a payment on one line, and that refund a bill.
import error
import json { Json }
import server/db { Page, Tx }
import server/http { Created }
import server/owned
import server/row
import server/verbs { Verbs }
import ./access { Illustrator, Party }
import ./billing { Statement }
import ./bodies { NoBody }
import ./day
import ./debts
import ./payment { LineNumber, Payment }
import ./receipts { Part, Reference, Refund, Status }

pub fn add_routes(edit router: http.Router<Text>) {
  router.change("POST /bills/:id/payments", add_payment)
  router.query("GET /payments", list_payments)
  router.change("POST /payments/:id/confirm", confirm)
  router.change("POST /payments/:id/reject", reject)
  router.change("POST /bills/:id/refunds", refund)
}

// For one line.
const max_unconfirmed = 100

data NewPayment is Json { line: LineNumber, amount: Part, reference: Reference? = none }

// The illustrator can record a payment too, and that needs no confirming.
fn add_payment(party: Party, edit tx: Tx, id: Int, new: NewPayment) -> Created<Payment> {
  (_, bill) = billing.load(edit tx, party, id)
  if new.line > bill.lines.size { fail error.not_found() }
  reported = debts.reported_among(edit tx, access.payments(party).where("bill_id = {id}"))

  // The illustrator can record more than a canceled bill owes, unless a report that awaits
  // confirming could be of the same money.
  may_overpay = party.is_illustrator() and bill.is_canceled() and reported.is_empty()
  if new.amount > debts.room(bill, new.line - 1, reported) and not may_overpay {
    fail billing.as_error(:more_than_owed)
  }

  unconfirmed = reported.first_where(each => each.line == new.line)?.count else 0
  if unconfirmed >= max_unconfirmed and not party.is_illustrator() {
    fail error.conflict("too many payments are waiting to be confirmed", code: "too_many_payments")
  }

  payment = row.required(tx.execute_one<Payment>("""
    insert into {access.payments(party)} (bill_id, line, amount, reference, reported_on)
    values ({id}, {new.line}, {new.amount}, {new.reference}, {day.today()}) returning *
    """))
  Created(if party.is_illustrator() { count(edit tx, party, payment) } else { payment })
}

fn confirm(illustrator: Illustrator, edit tx: Tx, id: Int, _: NoBody) -> Payment {
  payment = error.found(tx.find<Payment>(access.payments(illustrator.party), id))
  if payment.status != :reported { fail receipts.already(:payment, payment.status) }
  count(edit tx, illustrator.party, payment)
}

fn count(edit tx: Tx, party: Party, payment: Payment) -> Payment {
  proved require party.is_illustrator()

  confirmed = set_status(edit tx, party, payment, :confirmed)
  _ = billing.change(
    edit tx,
    party,
    payment.bill_id,
    (bill, _) => bill.receive(payment.line - 1, payment.amount),
  )
  confirmed
}

// This is for a payment that never arrived, and for one that was confirmed and then bounced.
fn reject(illustrator: Illustrator, edit tx: Tx, id: Int, _: NoBody) -> Payment {
  party = illustrator.party
  payment = error.found(tx.find<Payment>(access.payments(party), id))
  if payment.transfer_id is not none {
    fail error.conflict("only its whole transfer can be rejected", code: "part_of_transfer")
  }

  if payment.status == :rejected { fail receipts.already(:payment, payment.status) }
  rejected = set_status(edit tx, party, payment, :rejected)

  // A report has nothing to take back, but credit can now pay what was left for it.
  _ = billing.change(edit tx, party, payment.bill_id, (bill, _) => {
    if payment.status == :confirmed { bill.take_back(payment.line - 1, payment.amount) }
  })

  rejected
}

fn set_status(edit tx: Tx, party: Party, payment: Payment, status: Status) -> Payment {
  changed = Payment { ..payment, status }
  tx.save(access.payments(party), payment, changed)
  changed
}

data Filter is http.Query { bill_id: Int? = none, transfer_id: Int? = none, status: Status? = none }

fn list_payments(
  party: Party,
  edit tx: Tx,
  filter: Filter,
  paging: owned.Wanted<100>,
) -> Page<Payment> {
  var rows = access.payments(party)
  if filter.bill_id is some(bill_id) { rows = rows.where("bill_id = {bill_id}") }
  if filter.transfer_id is some(transfer_id) { rows = rows.where("transfer_id = {transfer_id}") }
  if filter.status is some(status) { rows = rows.where("status = {status}") }
  tx.page<Payment>(rows, "id", paging.page())
}

fn refund(illustrator: Illustrator, edit tx: Tx, id: Int, paid_back: Refund) -> Statement {
  billing.change(edit tx, illustrator.party, id, (bill, _) => bill.refund(paid_back.amount))
}
