// The billed lines that are still owed, and those of them that are past their due date.
import json { Json }
import sql { Row }
import server/db { Page, Tx }
import server/http
import server/owned
import server/verbs { Verbs }
import ./access { Party }
import ./bill { Kind }
import ./day { Day }
import ./money { Total }

pub fn add_routes(edit router: http.Router<Text>) { router.query("GET /overdue", list_overdue) }

pub data UnpaidLine is Json, Row {
  bill_id: Int,
  line: Int,
  kind: Kind,
  client: Text,
  picture: Text,
  owed: Total,
  due_on: Day,
  days_late: Int,
}

pub fn unpaid_lines(party: Party, today: Day) -> sql.Rows<UnpaidLine> {
  """
    select bill_id, number as line, kind, client.name as client, picture.title as picture,
      amount - credited - paid as owed, due_on, greatest({today}::date - due_on, 0) as days_late
    from {access.lines(party)}
      join {access.bills(party)} on bill.id = bill_id
      join {access.clients(party)} on client.id = bill.client_id
      join {access.pictures(party)} on picture.id = bill.picture_id
    where due_on is not null and paid < amount - credited
    """
}

pub fn overdue_lines(party: Party, today: Day) -> sql.Rows<UnpaidLine> {
  unpaid_lines(party, today).where("due_on < {today}")
}

pub fn oldest_first(
  edit tx: Tx,
  lines: sql.Rows<UnpaidLine>,
  paging: owned.Wanted<100>,
) -> Page<UnpaidLine> {
  tx.page<UnpaidLine>(lines, "due_on, bill_id, line", paging.page())
}

// An art director sees their own client's.
fn list_overdue(party: Party, edit tx: Tx, paging: owned.Wanted<100>) -> Page<UnpaidLine> {
  oldest_first(edit tx, overdue_lines(party, day.today()), paging)
}
