// The lines that are still owed after their due date.
import json { Json }
import sql { Row }
import server/db { Page, Tx }
import server/http
import server/owned
import server/verbs { Verbs }
import ./access { Party }
import ./bill { Kind }
import ./day { Day }
import ./money { Total }

pub fn add_routes(edit router: http.Router<Text>) { router.query("GET /overdue", list_overdue) }

data OverdueLine is Json, Row {
  bill_id: Int,
  line: Int,
  kind: Kind,
  client: Text,
  picture: Text,
  owed: Total,
  due_on: Day,
  days_late: Int,
}

// The oldest come first. An art director sees their own client's.
fn list_overdue(party: Party, edit tx: Tx, paging: owned.Wanted<100>) -> Page<OverdueLine> {
  today = day.today()
  rows: sql.Rows<OverdueLine> = """
    select bill_id, number as line, kind, client.name as client, picture.title as picture,
      amount - credited - paid as owed, due_on, {today}::date - due_on as days_late
    from {access.lines(party)}
      join {access.bills(party)} on bill.id = bill_id
      join {access.clients(party)} on client.id = bill.client_id
      join {access.pictures(party)} on picture.id = bill.picture_id
    where due_on < {today} and paid < amount - credited
    """
  tx.page<OverdueLine>(rows, "due_on, bill_id, line", paging.page())
}
