// What one client owes and is owed, over all of their bills. None of it is stored.
import json { Json }
import sql { Row }
import server/db { Page, Tx }
import server/http
import server/owned
import server/row
import server/verbs { Verbs }
import ./access { Party }
import ./clients
import ./credit
import ./day
import ./money { Total }
import ./overdue { UnpaidLine }

pub fn add_routes(edit router: http.Router<Text>) {
  router.query("GET /clients/:id/account", show_account)
  router.query("GET /clients/:id/unpaid", list_unpaid)
}

data Account is Json {
  owed: Total,
  overdue: Total,
  awaiting: Total,
  credit: Total,
  refund_due: Total,
  to_repay: Total,  // Refunds of transfers that have since bounced. The bills have their own.
}

data OfBills is Row { refund_due: Total, to_repay: Total }
data OfTransfers is Row { reported: Total, credit: Total }

fn show_account(party: Party, edit tx: Tx, id: Int) -> Account {
  clients.check_client(edit tx, party, id)
  (client, today) = (party.for_client(id), day.today())
  bills = row.required(tx.one<OfBills>("""
    select coalesce(sum(refund_due), 0) as refund_due, coalesce(sum(to_repay), 0) as to_repay
    from {access.bills(client)}
    """))
  reported = row.required(
    tx.one<Total>(
      "select coalesce(sum(amount), 0) from {access.payments(client)} where status = 'reported'"
    )
  )
  transfers = row.required(tx.one<OfTransfers>("""
    select coalesce(sum(amount) filter (where status = 'reported'), 0) as reported,
      coalesce(sum(credit), 0) as credit
    from {access.transfers(client)}
    """))
  to_repay = credit.to_repay(edit tx, client)

  Account {
    owed: owed_on(edit tx, overdue.unpaid_lines(client, today)) + bills.to_repay + to_repay,
    overdue: owed_on(edit tx, overdue.overdue_lines(client, today)),
    awaiting: reported + transfers.reported,
    credit: transfers.credit,
    refund_due: bills.refund_due,
    to_repay,
  }
}

fn owed_on(edit tx: Tx, lines: sql.Rows<UnpaidLine>) -> Total {
  row.required(tx.one<Total>("select coalesce(sum(owed), 0) from {lines}"))
}

fn list_unpaid(party: Party, edit tx: Tx, id: Int, paging: owned.Wanted<100>) -> Page<UnpaidLine> {
  clients.check_client(edit tx, party, id)
  overdue.oldest_first(edit tx, overdue.unpaid_lines(party.for_client(id), day.today()), paging)
}
