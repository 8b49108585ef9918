// Loads and saves bills, and has the routes that show them and move a commission along.
import error
import json { AsText, Json }
import sql { Row }
import server/db { Page, Tx }
import server/http
import server/owned
import server/row
import server/row_ids
import server/verbs { Verbs }
import ./access { Director, Party }
import ./bill { Bill, Commission, Kind, Line, PermissionLine, Refusal }
import ./bodies { NoBody }
import ./clients
import ./credit
import ./day { Day }
import ./money { Amount, Total }
import ./permission_lines
import ./scope { Scope }
import ./terms { Stage, Terms }

pub fn add_routes(edit router: http.Router<Text>) {
  router.query("GET /bills", list_bills)
  router.query("GET /bills/:id", show_bill)
  router.query("GET /bills/:id/permissions", list_permissions)
  router.change("POST /bills/:id/approve_sketch", approve_sketch)
  router.change("POST /bills/:id/approve_final", approve_final)
  router.change("POST /bills/:id/cancel", cancel)
}

// ## Loading and saving

pub data Summary is Json, Row {
  id: Int,
  picture_id: Int,
  client_id: Int,
  stage: Stage?,
  canceled_on: Day?,
}

data BillRow is Row {
  summary: Summary,
  terms: AsText<Terms>?,
  refund_due: Total,
  refunded: Total,
  to_repay: Total,
}

// A bill's lines are numbered from 1.
data LineRow { bill_id: Int, number: Int, line: Line }
LineRow is Row { keyed_by = ["bill_id", "number"] }

fn BillRow.with_lines(self, take lines: List<Line>) -> Bill {
  commission = @terms.map(terms => Commission {
    terms: terms.value,
    stage: @summary.stage else panic("the table has a stage wherever it has terms"),
    canceled_on: @summary.canceled_on,
  })

  Bill.restore(commission, lines, @refund_due, @refunded, @to_repay)
}

pub fn load(edit tx: Tx, party: Party, id: Int) -> (Summary, Bill) {
  saved = error.found(tx.find<BillRow>(access.bills(party), id))
  lines = tx.all<Line>("select * from {access.lines(party)} where bill_id = {id} order by number")
  (saved.summary, saved.with_lines(lines))
}

// It takes two statements, however many bills there are.
pub fn load_all(edit tx: Tx, party: Party, ids: [Int]) -> Map<Int, Bill> {
  rows = tx.all<BillRow>("select * from {access.bills(party)} where id = any({ids}) order by id")
  lines = tx.all<LineRow>(
    "select * from {access.lines(party)} where bill_id = any({ids}) order by bill_id, number"
  ).group_by(each => each.bill_id)

  Map.of(rows, saved => {
    own = lines.get(saved.summary.id) else []
    (saved.summary.id, saved.with_lines(own.map(each => each.line)))
  })
}

fn save_row(edit tx: Tx, party: Party, id: Int, bill: Bill) {
  tx.must_change("""
    update {access.bills(party)}
    set stage = {bill.commission?.stage}, canceled_on = {bill.commission?.canceled_on},
      refund_due = {bill.refund_due}, refunded = {bill.refunded}, to_repay = {bill.to_repay}
    where id = {id}
    """)
}

// Saves the money that has been received or taken back since `load_all`. That changes nothing of a
// line but its `paid`, so one statement does all of a bill's lines.
pub fn save_money(edit tx: Tx, party: Party, before: Map<Int, Bill>, after: Map<Int, Bill>) {
  for id, bill in after {
    if before.get(id) == bill { continue }
    save_row(edit tx, party, id, bill)
    paid = bill.lines.map(line => line.paid)
    tx.execute("""
      update {access.lines(party)} set paid = ({paid}::numeric[])[number]
      where bill_id = {id} and paid <> ({paid}::numeric[])[number]
      """)
  }
}

fn save_lines(edit tx: Tx, party: Party, bill_id: Int, before: [Line], after: [Line]) {
  var added = List<LineRow>()
  for at, line in after {
    now = LineRow { bill_id, number: at + 1, line }
    if before.get(at) is some(was) {
      tx.save(access.lines(party), LineRow { ..now, line: was }, now)
    } else {
      added.push(now)
    }
  }

  _ = tx.insert_all(access.lines(party), added)
}

// Applies `action` to a bill and saves the result. It's given the due date for what it bills. The
// client's credit then pays what it can.
pub fn change(
  edit tx: Tx,
  party: Party,
  id: Int,
  action: pure fn(edit Bill, Day) fails Refusal,
) -> Statement {
  (summary, before) = load(edit tx, party, id)
  var after = copy before
  due_on = clients.due_date(edit tx, party, summary.client_id)
  action(edit after, due_on) catch refusal { fail as_error(refusal) }

  with_credit = credit.lock_transfers_with_credit(edit tx, party, summary.client_id)
  save_row(edit tx, party, id, after)
  save_lines(edit tx, party, id, before.lines, after.lines)
  if with_credit.is_empty() { return statement(summary, after) }

  credit.spend(edit tx, party, summary.client_id)
  show_bill(party, edit tx, id)
}

pub fn as_error(refusal: Refusal) -> error.Error {
  reason: error.Sentence = match refusal {
    :not_commissioned => "this client didn't commission the picture"
    :out_of_order => "the sketch is approved once, and then the final"
    :canceled => "this client has canceled the picture"
    :in_use => "a permission that's been billed has started, so it's too late to cancel"
    :more_than_owed => "that's more than is left to pay"
    :more_than_refund_due => "that's more than is owed back"
  }

  error.conflict(reason, code: "{refusal}")
}

// Returns the id of the client's bill for a picture, if they have one.
pub fn find(edit tx: Tx, party: Party, picture_id: Int, client_id: Int) -> Int? {
  tx.one<Int>("""
    select id from {access.bills(party)} where picture_id = {picture_id} and client_id = {client_id}
    """)
}

pub fn has_canceled(edit tx: Tx, party: Party, picture_id: Int, client_id: Int) -> Bool {
  id = find(edit tx, party, picture_id, client_id) else return false
  row.required(tx.find<Summary>(access.bills(party), id)).canceled_on is not none
}

// Returns the new bill's id.
pub fn open(edit tx: Tx, party: Party, picture_id: Int, client_id: Int, terms: Terms?) -> Int {
  opened = Bill.open(terms, clients.due_date(edit tx, party, client_id))
  id = row.required(tx.execute_one<Int>("""
    insert into {access.bills(party)} (picture_id, client_id, terms, stage)
    values ({picture_id}, {client_id}, {terms.map(agreed => AsText(agreed))},
      {opened.commission?.stage})
    returning id
    """))
  save_lines(edit tx, party, id, [], opened.lines)
  id
}

// ## Showing

pub data LineView {
  number: Int,
  kind: Kind,
  permission_id: Int?,
  amount: Amount,
  credited: Amount,
  paid: Amount,
  due_on: Day?,
  is_void: Bool,
}

spec fn LineView.line(self) -> Line {
  LineView { number: _, kind, permission_id, amount, credited, paid, due_on, is_void } = self
  Line { kind, permission_id, amount, credited, paid, due_on, is_void }
}

pub data Statement {
  id: Int,
  picture_id: Int,
  client_id: Int,
  stage: Stage?,
  canceled_on: Day?,
  total: Total,  // All that's agreed, whether or not it has been billed yet.
  paid: Total,
  owed: Total,  // What has been billed and not paid, and what's to repay.
  refund_due: Total,
  refunded: Total,
  to_repay: Total,
  lines: List<LineView>,
}

pub Statement is Json

fn statement(summary: Summary, bill: Bill) -> Statement {
  claim result.lines.size == bill.lines.size
  claim every at, shown in result.lines {
    shown.number == at + 1 and shown.line() == bill.lines[at]
  }

  claim result.total == bill.lines.sum(line => line.charge())
  claim result.paid + result.refund_due + result.refunded - result.to_repay == bill.received()
  claim result.to_repay == max(bill.refunded - bill.received(), 0)

  // A bill never hides a debt, in either direction.
  claim result.owed - result.refund_due
    == bill.lines.sum(line => if line.due_on is none { 0 } else { line.charge() })
      - (bill.received() - bill.refunded)

  var lines = List<LineView>()
  for at, line in bill.lines {
    Line { kind, permission_id, amount, credited, paid, due_on, is_void } = line
    lines.push(LineView {
      number: at + 1,
      kind,
      permission_id,
      amount,
      credited,
      paid,
      due_on,
      is_void,
    })
  }

  Statement {
    id: summary.id,
    picture_id: summary.picture_id,
    client_id: summary.client_id,
    stage: bill.commission?.stage,
    canceled_on: bill.commission?.canceled_on,
    total: bill.lines.sum(line => line.charge()),
    paid: bill.lines.sum(line => line.paid),
    owed: bill.owed(),
    refund_due: bill.refund_due,
    refunded: bill.refunded,
    to_repay: bill.to_repay,
    lines,
  }
}

fn show_bill(party: Party, edit tx: Tx, id: Int) -> Statement {
  (summary, bill) = load(edit tx, party, id)
  statement(summary, bill)
}

data Filter is http.Query { picture_id: Int? = none }

fn list_bills(
  party: Party,
  edit tx: Tx,
  filter: Filter,
  paging: owned.Wanted<100>,
) -> Page<Summary> {
  var rows = access.bills(party)
  if filter.picture_id is some(picture_id) { rows = rows.where("picture_id = {picture_id}") }
  tx.page<Summary>(rows, "id", paging.page())
}

pub data PermissionView is Json { line: Int, scope: Scope, is_exclusive: Bool, is_paid_for: Bool }
pub PermissionView is row_ids.Searchable { skip scope }

pub fn permission_view(permission: PermissionLine) -> PermissionView {
  PermissionView {
    line: permission.number,
    scope: permission.scope,
    is_exclusive: permission.is_exclusive,
    is_paid_for: permission.line.is_fully_paid(),
  }
}

// What the client holds, without having to declare a use.
fn list_permissions(party: Party, edit tx: Tx, id: Int) -> Page<PermissionView> {
  _ = error.found(tx.find<Summary>(access.bills(party), id))
  standing = permission_lines.standing(edit tx, party, id)
  Page { items: standing.map(each => permission_view(each)), next: none }
}

// ## Stages

fn approve_sketch(director: Director, edit tx: Tx, id: Int, _: NoBody) -> Statement {
  change(edit tx, director.party, id, (bill, due_on) => bill.approve(:sketch_approved, due_on))
}

fn approve_final(director: Director, edit tx: Tx, id: Int, _: NoBody) -> Statement {
  change(edit tx, director.party, id, (bill, due_on) => bill.approve(:final_approved, due_on))
}

fn cancel(director: Director, edit tx: Tx, id: Int, _: NoBody) -> Statement {
  (party, today) = (director.party, day.today())
  permissions = permission_lines.standing(edit tx, party, id)
  change(edit tx, party, id, (bill, due_on) => bill.cancel(permissions, today, due_on))
}
