// Pays a client's debts from what their confirmed transfers have left, and undoes that for a
// bounce.
import sql { Row }
import server/db { Tx }
import server/row
import server/row_ids { Id }
import ./access { Party, Transfers }
import ./bill { Bill }
import ./billing
import ./day { Day }
import ./debts { Debt, Reported }
import ./money { Total }
import ./receipts { Status }
import ./transfer { Transfer }

// The payment that a transfer makes on one line.
data Share is Row {
  transfer_id: Id<Transfers>,
  bill_id: Int,
  line: Int,
  amount: Total,
  reference: Text?,
  status: Status,
  reported_on: Day,
}

// Returns the ids of the transfers that it locked. A request that may spend credit calls this
// before it saves a bill, so that two of them can't deadlock.
pub fn lock_transfers_with_credit(edit tx: Tx, party: Party, client_id: Int) -> List<Int> {
  transfers = access.transfers(party.for_client(client_id))
  tx.all<Int>("select id from {transfers} where credit > 0 order by id for update")
}

// Pays all that the credit can, beginning with the bills in `first`. Call it once a request has
// saved anything that may leave more to pay.
pub fn spend(edit tx: Tx, party: Party, client_id: Int, first: [Int] = []) {
  client = party.for_client(client_id)
  transfers =
    tx.all<Transfer>("select * from {access.transfers(client)} where credit > 0 order by id")
  bills = billing.load_all(edit tx, client, owing(edit tx, client))
  var unpaid = debts.in_order(payable(edit tx, client, bills), Set.of(first))
  var shares = List<Share>(), unrepaid = to_repay(edit tx, client)
  today = day.today()
  for before in transfers {
    var after = copy before
    after.repay(edit unrepaid)
    for paid in after.pay(edit unpaid) {
      shares.push(Share {
        transfer_id: after.id,
        bill_id: paid.bill_id,
        line: paid.line,
        amount: paid.amount,
        reference: after.reference,
        status: :confirmed,
        reported_on: today,
      })
    }

    tx.save(access.transfers(client), before, after)
  }

  _ = tx.insert_all(access.payments(client), shares)
  billing.save_money(edit tx, client, bills, with_shares(bills, shares))
}

// The account's own `to_repay`, which leaves out its bills'.
pub fn to_repay(edit tx: Tx, client: Party) -> Total {
  row.required(tx.one<Total>("""
    select coalesce(sum(refunded) filter (where status = 'rejected'), 0)
      - coalesce(sum(repaid) filter (where status = 'confirmed'), 0)
    from {access.transfers(client)}
    """))
}

// The ids of the bills that owe anything.
fn owing(edit tx: Tx, client: Party) -> List<Int> {
  tx.all<Int>("""
    select id from {access.bills(client)} where to_repay > 0
    union
    select bill_id from {access.lines(client)} where due_on is not null and paid < amount - credited
    """)
}

fn payable(edit tx: Tx, client: Party, bills: Map<Int, Bill>) -> List<Debt> {
  reported = tx.all<Reported>("""
    select bill_id, line, sum(amount) as amount from {access.payments(client)}
    where status = 'reported' group by bill_id, line
    """)
    .group_by(each => each.bill_id)

  var found = List<Debt>()
  for id, bill in bills {
    found.append(debts.on_bill(id, bill, reported.get(id) else []))
  }

  found
}

fn with_shares(take bills: Map<Int, Bill>, shares: [Share]) -> Map<Int, Bill> {
  for share in shares {
    edit bill = bills.get(share.bill_id) else panic("a share is for one of these bills' debts")
    bill.receive(share.line - 1, share.amount) catch _ { panic("a debt fits its line") }
  }

  bills
}

// Rejects all of a transfer's payments, as if each had bounced.
pub fn take_back(edit tx: Tx, party: Party, transfer: Transfer) {
  client = party.for_client(transfer.client_id)
  shares = tx.execute_all<Share>("""
    update {access.payments(client)} set status = 'rejected' where transfer_id = {transfer.id}
    returning *
    """)
  bills = billing.load_all(edit tx, client, Set.of(shares.map(share => share.bill_id)).keys())
  billing.save_money(edit tx, client, bills, without_shares(bills, shares))
}

fn without_shares(take bills: Map<Int, Bill>, shares: [Share]) -> Map<Int, Bill> {
  for share in shares {
    edit bill = bills.get(share.bill_id) else panic("each share's bill was loaded")
    bill.take_back(share.line - 1, share.amount)
  }

  bills
}
