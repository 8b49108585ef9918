import keys
import tasks
import server/scenarios { Reply }
import ./studio {
  Client, accept_quote, account, cancel_bill, fields, illustrator, listed, new_client, new_job,
  open_studio, pay, permission, record_transfer, report_payment, send_quote, shares, with_server,
}

with scenarios
with Keys, keys.KeyChecks = studio.secrets()

fn credits() -> List<Text> { listed("/transfers", "credit") }

test "credit pays a stage as it's billed, and a bounce, from the oldest transfer" {
  with_server(() => {
    (ash, _) = open_studio()
    bill = new_job(ash)
    (first, second) = (record_transfer(ash, "400"), record_transfer(ash, "700"))
    expect credits() == ["150.00", "700.00"]

    sketched = ash.director.post("/bills/{bill}/approve_sketch", "")
    expect fields(sketched, "lines.1.paid lines.2.paid owed") == "250.00 0.00 0.00"
    expect shares(first) == ["{bill} 1 250.00", "{bill} 2 150.00"]
    expect shares(second) == ["{bill} 2 100.00"]

    expect illustrator().post("/transfers/{first}/reject", "").status() == 200
    expect shares(second) == ["{bill} 2 100.00", "{bill} 1 250.00", "{bill} 2 150.00"]
    expect credits() == ["0.00", "200.00"]

    finished = ash.director.post("/bills/{bill}/approve_final", "")
    expect fields(finished, "lines.2.paid owed") == "200.00 600.00"
    expect account(ash, "credit") == "0.00"
  })
}

test "credit pays for a quote as it's accepted, but never for another client's" {
  with_server(() => {
    ((ash, fox), birch) = (open_studio(), new_client("Birch"))
    _ = record_transfer(ash, "400")
    _ = new_job(birch)
    expect account(birch, "owed credit") == "250.00 0.00"

    quote = send_quote(ash, fox, [permission(studio.job_scope())])
    expect fields(accept_quote(ash, quote), "paid owed") == "300.00 0.00"
    expect studio.declare_use(ash, fox, studio.job_scope()).text_at("status") == "cleared"
    commission = send_quote(ash, studio.new_picture("Owl"), [], studio.usual_terms)
    expect fields(accept_quote(ash, commission), "paid owed") == "100.00 150.00"
  })
}

test "credit pays a cancellation's line" {
  with_server(() => {
    (ash, fox) = open_studio()
    bill = studio.agree(ash, fox, [], studio.terms_with_first_share(40))
    id = record_transfer(ash, "500")
    expect fields(cancel_bill(ash, bill), "paid owed") == "400.00 0.00"
    expect shares(id) == ["{bill} 1 250.00", "{bill} 4 150.00"] and credits() == ["100.00"]
  })
}

test "credit pays what a payment's bounce leaves, with no regard to the transfer's bills" {
  with_server(() => {
    (ash, _) = open_studio()
    (a, b) = (new_job(ash), new_job(ash))
    payment = pay(ash, a, 1, "250")
    id = record_transfer(ash, "350", [b])
    expect illustrator().post("/payments/{payment}/reject", "").status() == 200
    expect shares(id) == ["{b} 1 250.00", "{a} 1 100.00"]
    expect account(ash, "owed credit") == "150.00 0.00"
  })
}

// Payment 1 reports 100 of the deposit, and transfer 1 is for all 250.
fn crossed_with_a_report() -> (Client, Int) {
  (ash, _) = open_studio()
  bill = new_job(ash)
  expect report_payment(ash.director, bill, 1, "100").status() == 201
  expect shares(record_transfer(ash, "250")) == ["{bill} 1 150.00"] and credits() == ["100.00"]
  (ash, bill)
}

test "a transfer leaves room for a report, which can then be confirmed" {
  with_server(() => {
    (ash, _) = crossed_with_a_report()
    expect illustrator().post("/payments/1/confirm", "").status() == 200
    expect account(ash, "owed credit") == "0.00 100.00"
  })
}

test "credit pays what a rejected report leaves" {
  with_server(() => {
    (ash, bill) = crossed_with_a_report()
    expect illustrator().post("/payments/1/reject", "").status() == 200
    expect shares(1) == ["{bill} 1 150.00", "{bill} 1 100.00"]
    expect account(ash, "owed credit") == "0.00 0.00"
  })
}

test "stages and a transfer at the same time spend each cent once, and leave none unspent" {
  with_server(() => {
    (ash, _) = open_studio()
    (a, b, c) = (new_job(ash), new_job(ash), new_job(ash))
    _ = record_transfer(ash, "850")
    statuses = tasks.map(
      [
        (ash.director, "/bills/{a}/approve_sketch", ""),
        (ash.director, "/bills/{b}/approve_sketch", ""),
        (illustrator(), "/clients/{ash.id}/transfers", `{"amount":500}`),
        (ash.director, "/bills/{c}/approve_sketch", ""),
      ],
      ((caller, path, body)) => caller.post(path, body).status(),
    )
    expect statuses == [200, 200, 201, 200]
    expect account(ash, "owed credit") == "150.00 0.00"
  })
}

// ## Refunds

fn refund(transfer: Int, amount: Str) -> Reply {
  illustrator().post("/transfers/{transfer}/refunds", "\{\"amount\":{amount}}")
}

fn reject(transfer: Int) -> Reply { illustrator().post("/transfers/{transfer}/reject", "") }

test "credit that was refunded is to repay once its transfer bounces, ahead of the lines" {
  with_server(() => {
    (ash, _) = open_studio()
    bill = new_job(ash)
    first = record_transfer(ash, "400")
    expect ash.director.post("/transfers/{first}/refunds", `{"amount":1}`).status() == 403
    expect refund(first, "150.01").text_at("code") == "more_than_credit"
    expect fields(refund(first, "150"), "credit refunded") == "0.00 150.00"
    expect fields(reject(first), "credit refunded") == "0.00 150.00"
    expect account(ash, "to_repay owed") == "150.00 400.00"

    second = studio.report_transfer(illustrator(), ash, "200", [bill])
    expect fields(second, "id repaid credit") == "2 150.00 0.00" and shares(2) == ["{bill} 1 50.00"]
    expect account(ash, "to_repay owed") == "0.00 200.00"

    expect fields(reject(2), "repaid") == "0.00"
    expect account(ash, "to_repay owed") == "150.00 400.00"
  })
}

test "other transfers' credit repays a bounced refund at once" {
  with_server(() => {
    (ash, _) = open_studio()
    for amount in ["100", "30", "200"] { _ = record_transfer(ash, amount) }
    expect refund(1, "80").status() == 200 and reject(1).status() == 200
    expect listed("/transfers", "credit repaid") == ["0.00 0.00", "0.00 30.00", "150.00 50.00"]

    expect reject(2).status() == 200
    expect listed("/transfers", "credit repaid") == ["0.00 0.00", "0.00 0.00", "120.00 80.00"]
    expect account(ash, "to_repay owed credit") == "0.00 0.00 120.00"
  })
}

test "a transfer that's reported or rejected has nothing to refund" {
  with_server(() => {
    (ash, _) = open_studio()
    _ = (studio.report_transfer(ash.director, ash, "100"), record_transfer(ash, "100"), reject(2))
    for id in [1, 2] {
      expect refund(id, "0.01").text_at("code") == "more_than_credit"
    }

    expect refund(3, "0.01").status() == 404 and refund(1, "0").status() == 400
  })
}

test "credit that's refunded as a stage is billed goes to one or the other" {
  with_server(() => {
    (ash, _) = open_studio()
    bill = new_job(ash)
    id = record_transfer(ash, "500")
    statuses = tasks.map(
      [
        (illustrator(), "/transfers/{id}/refunds", `{"amount":250}`),
        (ash.director, "/bills/{bill}/approve_sketch", ""),
      ],
      ((caller, path, body)) => caller.post(path, body).status(),
    )
    shown = account(ash, "owed credit")
    expect (statuses == [200, 200] and shown == "250.00 0.00")
      or (statuses == [409, 200] and shown == "0.00 0.00")
  })
}

test "a retry doesn't record, confirm, refund or reject a transfer twice" {
  set_time_limit(5m)
  with_server(() => {
    (ash, _) = open_studio()
    _ = (new_job(ash), studio.report_transfer(ash.director, ash, "50"))
    for (path, body, shown) in [
      ("/clients/{ash.id}/transfers", `{"amount":400}`, "0.00 150.00"),
      ("/transfers/1/confirm", "", "0.00 200.00"),
      ("/transfers/1/refunds", `{"amount":20}`, "0.00 180.00"),
      ("/transfers/1/reject", "", "0.00 130.00"),
    ] {
      caller = illustrator().with_header("idempotency-key", path.replace("/", "-"))
      _ = simulate(only: [:lost_reply], () => caller.post(path, body))
      expect caller.post(path, body).status() < 300
      expect account(ash, "owed credit") == shown
    }
  })
}
