// Pays a client's debts from what their confirmed transfers have left, and undoes that for a
// bounce.
import server/db { Tx }
import server/row
import ./access { Party }
import ./bill { Bill }
import ./billing
import ./day
import ./debts { Debt }
import ./money { Total }
import ./payment { NoId, Payment, UnsavedPayment }
import ./transfer { Transfer }

// Returns the ids of the transfers that it locked. A request that may spend credit calls this
// before it saves a bill, so that two of them can't deadlock.
pub fn lock_transfers_with_credit(edit tx: Tx, party: Party, client_id: Int) -> List<Int> {
  transfers = access.transfers(party.for_client(client_id))
  tx.all<Int>("select id from {transfers} where credit > 0 order by id for update")
}

// Pays all that the credit can, beginning with the bills in `first`. Call it once a request has
// saved anything that may leave more to pay.
pub fn spend(edit tx: Tx, party: Party, client_id: Int, first: [Int] = []) {
  client = party.for_client(client_id)
  transfers =
    tx.all<Transfer>("select * from {access.transfers(client)} where credit > 0 order by id")
  bills = billing.load_all(edit tx, client, owing(edit tx, client))
  var unpaid = debts.in_order(payable(edit tx, client, bills), Set.of(first))
  var payments = List<UnsavedPayment>(), unrepaid = to_repay(edit tx, client)
  today = day.today()
  for before in transfers {
    var after = copy before
    after.repay(edit unrepaid)
    for paid in after.pay(edit unpaid) {
      payments.push(UnsavedPayment {
        id: NoId {},
        bill_id: paid.bill_id,
        line: paid.line,
        amount: paid.amount,
        reference: after.reference,
        status: :confirmed,
        reported_on: today,
        transfer_id: after.id.value,
      })
    }

    tx.save(access.transfers(client), before, after)
  }

  _ = tx.insert_all(access.payments(client), payments)
  billing.save_money(edit tx, client, bills, with_payments(bills, payments))
}

// The account's own `to_repay`, which leaves out its bills'.
pub fn to_repay(edit tx: Tx, client: Party) -> Total {
  row.required(tx.one<Total>("""
    select coalesce(sum(refunded) filter (where status = 'rejected'), 0)
      - coalesce(sum(repaid) filter (where status = 'confirmed'), 0)
    from {access.transfers(client)}
    """))
}

// The ids of the bills that owe anything.
fn owing(edit tx: Tx, client: Party) -> List<Int> {
  tx.all<Int>("""
    select id from {access.bills(client)} where to_repay > 0
    union
    select bill_id from {access.lines(client)} where due_on is not null and paid < amount - credited
    """)
}

fn payable(edit tx: Tx, client: Party, bills: Map<Int, Bill>) -> List<Debt> {
  reported = debts.reported_among(edit tx, access.payments(client)).group_by(each => each.bill_id)
  var found = List<Debt>()
  for id, bill in bills {
    found.append(debts.on_bill(id, bill, reported.get(id) else []))
  }

  found
}

fn with_payments(take bills: Map<Int, Bill>, payments: [UnsavedPayment]) -> Map<Int, Bill> {
  for each in payments {
    edit bill = bills.get(each.bill_id) else panic("a payment is for one of these bills' debts")
    bill.receive(each.line - 1, each.amount) catch _ { panic("a debt fits its line") }
  }

  bills
}

// Rejects all of a transfer's payments, as if each had bounced.
pub fn take_back(edit tx: Tx, party: Party, transfer: Transfer) {
  client = party.for_client(transfer.client_id)
  payments = tx.execute_all<Payment>("""
    update {access.payments(client)} set status = 'rejected' where transfer_id = {transfer.id}
    returning *
    """)
  bills = billing.load_all(edit tx, client, Set.of(payments.map(each => each.bill_id)).keys())
  billing.save_money(edit tx, client, bills, without_payments(bills, payments))
}

fn without_payments(take bills: Map<Int, Bill>, payments: [Payment]) -> Map<Int, Bill> {
  for each in payments {
    edit bill = bills.get(each.bill_id) else panic("each payment's bill was loaded")
    bill.take_back(each.line - 1, each.amount)
  }

  bills
}
