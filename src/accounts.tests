import keys
import server/scenarios
import ./studio {
  account, cancel_bill, finished_job, illustrator, listed, new_client, new_job, open_studio, pay,
  report_payment, with_server,
}

with scenarios
with Keys, keys.KeyChecks = studio.secrets()

test "an account adds up one client's billed lines, and lists them by due date" {
  with_server(() => {
    ((ash, _), birch) = (open_studio(), new_client("Birch"))
    expect account(ash, "owed overdue awaiting refund_due") == "0.00 0.00 0.00 0.00"
    a = new_job(ash)
    _ = report_payment(birch.director, finished_job(birch), 1, "7")
    scenarios.move_clock(24h)
    b = new_job(ash)
    scenarios.move_clock(24h)
    expect ash.director.post("/bills/{a}/approve_sketch", "").status() == 200
    _ = (pay(ash, a, 2, "50"), report_payment(ash.director, b, 1, "20"))

    scenarios.move_clock(24h * 29)
    expect account(ash, "owed overdue awaiting") == "700.00 250.00 20.00"
    expect listed("/clients/{ash.id}/unpaid", "bill_id line owed days_late")
      == ["{a} 1 250.00 1", "{b} 1 250.00 0", "{a} 2 200.00 0"]
    expect ash.director.get("/clients/{ash.id}/unpaid").json_at("items.0")
      == ash.director.get("/overdue").json_at("items.0")
  })
}

test "an account shows what's owed back, and a bill's to_repay is owed but on no line" {
  with_server(() => {
    (ash, _) = open_studio()
    bill = new_job(ash)
    payment = pay(ash, bill, 1, "250")
    expect cancel_bill(ash, bill).status() == 200
    expect account(ash, "owed refund_due") == "0.00 150.00"

    expect illustrator().post("/bills/{bill}/refunds", `{"amount":150}`).status() == 200
    expect illustrator().post("/payments/{payment}/reject", "").status() == 200
    scenarios.move_clock(24h * 31)
    expect account(ash, "owed overdue refund_due") == "250.00 100.00 0.00"
    expect listed("/clients/{ash.id}/unpaid", "line owed") == ["1 100.00"]
  })
}

test "another client's account is as missing as one that doesn't exist" {
  with_server(() => {
    ((ash, _), birch) = (open_studio(), new_client("Birch"))
    for part in ["account", "unpaid"] {
      expect illustrator().get("/clients/{ash.id}/{part}").status() == 200
      expect illustrator().get("/clients/99/{part}").status() == 404
      expect birch.director.get("/clients/{ash.id}/{part}").status() == 404
    }
  })
}
