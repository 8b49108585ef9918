// Sends the database writes that no route would, as another program or a later bug might.
import keys
import sql
import server/scenarios
import server/test_db
import ./main
import ./studio {
  agree, cancel_bill, cover, new_client, new_picture, open_studio, permission, rule_against,
  send_quote, usual_terms, with_server,
}

with scenarios
with Keys, keys.KeyChecks = studio.secrets()

test "a canceled right can't be made to stand again, over the client who has it now" {
  with_server(() => {
    ((ash, fox), birch) = (open_studio(), new_client("Birch"))
    exclusive = permission(cover("GB"), is_exclusive: true)
    bill = agree(ash, fox, [exclusive], usual_terms)
    expect cancel_bill(ash, bill).status() == 200
    _ = agree(birch, fox, [exclusive])

    expect rule_against("update line set is_void = false where kind = 'permission'")
      == "void_line_stays_void"
    expect rule_against("update bill set canceled_on = null") == "bill_is_fixed"

    // The total would still be the share for the stage that the bill shows.
    expect rule_against("""
      with more as (update line set credited = 0 where kind <> 'permission')
      update bill set stage = 'final_approved' where id = {bill}
      """)
      == "bill_is_fixed"
  })
}

// Cancels the only bill, whose share has to be all of its creation fee.
fn rule_against_canceling(on: Str) -> Text? {
  rule_against("""
    with struck as (update line set is_void = true, credited = amount where kind = 'permission')
    update bill set canceled_on = {on}::text::date
    """)
}

test "a bill can't be canceled from the first day of a billed permission" {
  with_server(() => {
    (ash, fox) = open_studio()
    studio.finish(ash, agree(ash, fox, [permission(cover("GB", "2028-01-01"))], usual_terms))
    expect rule_against_canceling("2028-01-01") == "canceled_before_any_use"
    expect rule_against_canceling("2027-12-31") is none
  })
}

test "a bill can't be canceled once a permission has been in use, wherever that's moved" {
  with_server(() => {
    (ash, fox) = open_studio()
    bill = agree(ash, fox, [permission(cover("GB", "2020-01-01"))], usual_terms)
    studio.finish(ash, bill)
    expect studio.send_move(studio.illustrator(), bill, 4, "2090-01-01", "2094-12-31").status()
      == 200
    expect rule_against_canceling("2027-03-01") == "canceled_before_any_use"
    expect rule_against("update permission set was_in_use = false") == "use_is_never_undone"
  })
}

test "a right can't be moved to another picture or client, or swapped for another" {
  with_server(() => {
    ((ash, fox), birch, owl) = (open_studio(), new_client("Birch"), new_picture("Owl"))
    exclusive = permission(cover("GB"), is_exclusive: true)
    (for_ash, for_birch) =
      (agree(ash, fox, [exclusive]), agree(birch, owl, [exclusive], usual_terms))
    spare = send_quote(birch, fox, [permission(cover("FR"))])

    expect rule_against("update bill set picture_id = {fox} where id = {for_birch}")
      == "bill_is_fixed"
    expect rule_against("update bill set client_id = {birch.id} where id = {for_ash}")
      == "bill_is_fixed"
    expect rule_against("update bill set terms = null, stage = null") == "bill_is_fixed"
    expect rule_against("update line set bill_id = {for_ash} where number = 4") == "line_is_fixed"
    expect rule_against("""
      update line set permission_id = (select id from permission where quote_id = {spare})
      where number = 4
      """)
      == "line_is_fixed"
  })
}

test "a line keeps its place, its kind, its amount and its due date" {
  with_server(() => {
    (ash, fox) = open_studio()
    _ = agree(ash, fox, [], usual_terms)
    expect rule_against("update line set number = 9 where number = 1") == "line_is_fixed"
    expect rule_against("update line set kind = 'final'") == "line_is_fixed"
    expect rule_against("update line set amount = 0") == "line_is_fixed"
    expect rule_against("update line set due_on = due_on + 1") == "line_is_fixed"
    expect rule_against("update line set due_on = null") == "line_is_fixed"
  })
}

// Gives a quote this status, and puts its permission on a bill for this amount.
fn rule_against_line(quote: Int, status: Str, bill: Int, amount: Int) -> Text? {
  rule_against("""
    with answered as (update quote set status = {status} where id = {quote})
    insert into line (bill_id, number, kind, permission_id, amount, due_on)
    select {bill}, 9, 'permission', id, {amount}, '2027-03-31' from permission
    where quote_id = {quote}
    """)
}

test "a permission's line has the fee, the client and the picture of an accepted quote" {
  with_server(() => {
    ((ash, fox), birch, owl) = (open_studio(), new_client("Birch"), new_picture("Owl"))
    offered = [permission(cover("GB"), fee: 0)]
    (own, others) = (agree(ash, fox, offered), agree(birch, fox, offered))
    (for_owl, quote) = (agree(ash, owl, [], usual_terms), send_quote(ash, fox, offered))
    for (status, bill, amount) in [
      ("sent", own, 0),
      ("accepted", own, 1),
      ("accepted", others, 0),
      ("accepted", for_owl, 0),
    ] {
      expect rule_against_line(quote, status, bill, amount) == "line_is_as_quoted"
    }

    expect rule_against_line(quote, "accepted", own, 0) is none

    late = send_quote(ash, owl, offered)
    expect cancel_bill(ash, for_owl).status() == 200
    expect rule_against_line(late, "accepted", for_owl, 0) == "line_is_as_quoted"
  })
}

fn rule_against_moving(permission: Int, starts_on: Str, ends_on: Str) -> Text? {
  rule_against("""
    update permission
    set starts_on = {starts_on}::text::date, ends_on = {ends_on}::text::date,
      quoted_starts_on = coalesce(quoted_starts_on, starts_on),
      quoted_ends_on = coalesce(quoted_ends_on, ends_on)
    where id = {permission}
    """)
}

test "only a standing permission's dates can change, and its quote keeps the first ones" {
  with_server(() => {
    ((ash, fox), offered) = (open_studio(), [permission(cover("GB"))])
    _ = studio.illustrator().put("/media/poster", `{"country_year":1,"world_year":1}`)
    _ = (agree(ash, fox, offered), send_quote(ash, fox, [permission(cover("FR"))]))
    expect cancel_bill(ash, studio.new_job(ash)).status() == 200
    for id in [2, 3] {
      expect rule_against_moving(id, "2040-01-01", "2040-12-31") == "permission_only_moves"
    }

    expect rule_against("update permission set ends_on = ends_on + 1 where id = 1")
      == "permission_only_moves"

    quoted = ash.director.get("/quotes/1").body
    expect rule_against_moving(1, "2040-01-01", "2040-12-31") is none
    expect ash.director.get("/quotes/1").body == quoted
    for statement in is_not_a_move { expect rule_against(statement) == "permission_only_moves" }
  })
}

const is_not_a_move: List<sql.Sql> = [
  "update permission set quote_id = 2 where id = 1",
  "update permission set medium = 'poster' where id = 1",
  "update permission set territory = 'FR' where id = 1",
  "update permission set is_exclusive = true where id = 1",
  "update permission set fee = 0 where id = 1",
  "update permission set quoted_starts_on = starts_on where id = 1",
  "update permission set quoted_ends_on = null where id = 1",
]

test "a permission can't be moved onto another client's, if either is exclusive" {
  with_server(() => {
    ((ash, _), birch) = (open_studio(), new_client("Birch"))
    for (own, others, overlaps) in [
      ("GB", "FR,GB", true),
      ("GB", "FR", false),
      ("world", "world except GB", true),
      ("world except FR", "GB", true),
      ("world except GB", "GB", false),
      ("GB", "world except FR", true),
      ("GB", "world except GB", false),
    ] {
      for (is_own_exclusive, is_others_exclusive) in [
        (true, false),
        (false, true),
        (false, false),
      ] {
        (owl, later) = (new_picture("Owl"), cover(others, "2040-01-01", "2040-12-31"))
        bill = agree(ash, owl, [permission(cover(own), is_exclusive: is_own_exclusive)])
        _ = agree(birch, owl, [permission(later, is_exclusive: is_others_exclusive)])
        id = ash.director.get("/bills/{bill}").int_at("lines.0.permission_id")
        expect rule_against_moving(id, "2030-01-01", "2039-12-31") is none
        expect (rule_against_moving(id, "2030-01-01", "2040-01-01") == "moved_exclusive_rights")
          == (overlaps and (is_own_exclusive or is_others_exclusive))
      }
    }
  })
}

test "a transfer is its payments and what it has left, and only pays while it's confirmed" {
  with_server(() => {
    (ash, _) = open_studio()
    _ = (studio.new_job(ash), studio.record_transfer(ash, "400"))
    _ = studio.report_transfer(ash.director, ash, "10")
    for statement in breaks_a_transfer { expect rule_against(statement) == "transfer_adds_up" }
    expect rule_against("update transfer set credit = 100, refunded = 50 where id = 1") is none
  })
}

// Transfer 1 has paid 250 and has 150 left, and transfer 2 is reported.
const breaks_a_transfer: List<sql.Sql> = [
  "update transfer set credit = 150.01 where id = 1",
  "update transfer set credit = 0 where id = 1",
  "update transfer set repaid = 1 where id = 1",
  "update transfer set status = 'rejected', credit = 0 where id = 1",
  "with unpaid as (update line set paid = 0) update payment set status = 'rejected'",
  "update transfer set credit = 10 where id = 2",
  "update transfer set status = 'rejected', credit = 10 where id = 2",
  "update transfer set status = 'confirmed' where id = 2",
  "insert into payment (bill_id, line, amount, reported_on, transfer_id) values (1, 1, 1, now(), 2)",
]

test "a transfer can't pay another client's line" {
  with_server(() => {
    ((ash, _), birch) = (open_studio(), new_client("Birch"))
    (_, others) = (studio.new_job(ash), studio.new_job(birch))
    _ = studio.record_transfer(ash, "400")
    expect rule_against("""
      with spent as (update transfer set credit = 149),
        paid as (update line set paid = 1 where bill_id = {others} and number = 1)
      insert into payment (bill_id, line, amount, status, reported_on, transfer_id)
      values ({others}, 1, 1, 'confirmed', now(), 1)
      """)
      == "transfer_pays_own_bills"
    expect rule_against("""
      with moved as (update line set paid = 250 - paid where number = 1)
      update payment set bill_id = {others}
      """)
      == "payment_is_fixed"
    expect rule_against("update transfer set client_id = {birch.id}") == "transfer_is_fixed"
  })
}

const reported_300: sql.Sql = """
  insert into transfer (client_id, amount, reference, bill_ids, reported_on)
  values (1, 300, 'R1', array[]::bigint[], '2027-03-01')
  """

test "a new transfer can't repeat one that stands" {
  with_server(() => {
    _ = open_studio()
    expect rule_against(reported_300) is none
    expect rule_against(reported_300) == "transfer_counts_once"
    expect rule_against("update transfer set status = 'rejected'") is none
    expect rule_against(reported_300) is none
  })
}

// ## Rows that an older build saved

// Each such build is named for the first migration that it lacked. Migrations are only added at the
// end, so the number that it had never changes.
table OlderBuild               | migration_count: Size {
  without_canceled_before_use  | 22
  without_transfer_counts_once | 41
}

// The server runs the rest of the migrations as it starts.
fn with_rows_from(build: OlderBuild, rows: [sql.Sql], scene: fn()) {
  test_db.run(main.main, Migrations.steps[..build.migration_count], inserts: rows, scene)
}

test "transfers that were repeated before that was refused stay, and can still be answered" {
  with_rows_from(:without_transfer_counts_once, [old_bill[0], reported_300, reported_300], () => {
    for path in ["/transfers/1/confirm", "/transfers/2/confirm", "/transfers/1/reject"] {
      expect studio.illustrator().post(path, "").status() == 200
    }

    expect studio.listed("/transfers", "status credit") == ["rejected 0.00", "confirmed 300.00"]
  })
}

// It was canceled after its permission's five years, with 4,999.99 paid and 3,999.99 refunded.
const old_bill: List<sql.Sql> = [
  "insert into client (name, days_to_pay) values ('Ash', 30)",
  "insert into picture (title) values ('Fox')",
  "insert into medium values ('book_cover', 60, 200)",
  "insert into quote (picture_id, client_id) values (1, 1)",
  """
    insert into permission (quote_id, medium, territory, starts_on, ends_on, is_exclusive, fee)
    values (1, 'book_cover', 'GB', '2020-01-01', '2024-12-31', true, 5000)
    """,
  "update quote set status = 'accepted'",
  """
    insert into bill (picture_id, client_id, stage, terms) values (1, 1, 'final_approved', '\{
      "fee":1000, "billed_percent":\{"commissioned":100,"sketch_approved":0,"final_approved":0},
      "canceled_percent":\{"commissioned":100,"sketch_approved":100,"final_approved":100}}')
    """,
  """
    insert into line (bill_id, number, kind, permission_id, amount, due_on) values
      (1, 1, 'deposit', null, 1000, '2020-01-01'), (1, 2, 'sketch', null, 0, '2020-01-01'),
      (1, 3, 'final', null, 0, '2020-01-01'), (1, 4, 'permission', 1, 5000, '2020-01-01')
    """,
  """
    with sent as (
      insert into payment (bill_id, line, amount, status, reported_on)
      values (1, 4, 4999.99, 'confirmed', '2020-01-01')),
    paid as (update line set paid = 1000 where number = 1),
    struck as (update line set is_void = true, credited = amount where number = 4)
    update bill set canceled_on = '2025-01-01', refunded = 3999.99
    """,
]

test "a bill that was canceled in use before that was refused stays so, and can still change" {
  with_rows_from(:without_canceled_before_use, old_bill, () => {
    opened = studio.illustrator().get("/bills/1")
    expect opened.text_at("canceled_on") == "2025-01-01" and opened.json_at("to_repay") == "0.00"
    expect studio.illustrator().post("/payments/1/reject", "").status() == 200
    bounced = studio.illustrator().get("/bills/1")
    expect bounced.json_at("to_repay") == "3999.99" and bounced.json_at("owed") == "4999.99"
    paid = studio.illustrator().post("/clients/1/transfers", `{"amount":5000}`)
    expect paid.json_at("credit") == "0.01" and studio.shares(1) == ["1 1 4999.99"]
  })
}

test "a permission from before moves can be moved, and its quote reads as it did" {
  with_rows_from(:without_canceled_before_use, old_bill[..old_bill.size - 1], () => {
    caller = studio.illustrator()
    expect studio.send_move(caller, 1, 4, "2090-01-01", "2094-12-31").json_at("scope")
      == studio.job_scope()
    expect caller.get("/quotes/1").json_at("permissions.0.scope")
      == cover("GB", "2020-01-01", "2024-12-31")
    expect rule_against_canceling("2027-03-01") == "canceled_before_any_use"
  })
}
