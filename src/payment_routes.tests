import keys
import tasks
import server/scenarios
import ./studio {
  agree, bill_fields, cancel_bill, cover, illustrator, open_studio, pay, permission, report_payment,
  rule_against, usual_terms, with_server, worded_refusal,
}

with scenarios
with Keys, keys.KeyChecks = studio.secrets()

test "a line is paid in parts, each of which counts once it's confirmed" {
  with_server(() => {
    (ash, fox) = open_studio()
    bill = agree(ash, fox, [], usual_terms)
    first = report_payment(ash.director, bill, 1, "100.50").int_at("id")
    expect bill_fields(bill, "owed") == "250.00"
    expect illustrator().get("/payments?status=reported").int_at("items.0.id") == first
    expect ash.director.post("/payments/{first}/confirm", "").status() == 403
    expect illustrator().post("/payments/{first}/confirm", "").text_at("status") == "confirmed"
    expect illustrator().post("/payments/{first}/confirm", "").status() == 409
    expect bill_fields(bill, "owed") == "149.50"

    expect report_payment(illustrator(), bill, 1, "149.50").text_at("status") == "confirmed"
    expect bill_fields(bill, "owed") == "0.00"
    expect ash.director.get("/payments?bill_id={bill}").int_at("items.size") == 2
    expect rule_against("update line set paid = 0") == "money_balances"
  })
}

test "nobody pays more than is owed, counting what they've reported" {
  with_server(() => {
    (ash, fox) = open_studio()
    bill = agree(ash, fox, [], usual_terms)
    expect report_payment(ash.director, bill, 1, "200").status() == 201
    expect report_payment(ash.director, bill, 1, "50.01").text_at("code") == "more_than_owed"
    expect report_payment(ash.director, bill, 2, "1").text_at("code") == "more_than_owed"
    expect report_payment(ash.director, bill, 4, "1").status() == 404
    for bad in ["0", "-1", "0.001"] {
      expect report_payment(ash.director, bill, 1, bad).status() == 400
    }
  })
}

test "a cancellation's line isn't paid twice while the rest awaits confirming" {
  with_server(() => {
    (ash, fox) = open_studio()
    bill = agree(ash, fox, [], usual_terms)
    _ = pay(ash, bill, 1, "250")
    _ = ash.director.post("/bills/{bill}/approve_sketch", "")
    expect cancel_bill(ash, bill).json_at("owed") == "350.00"

    // The second payment goes on the sketch's line, so line 4 still shows its 100 as owed.
    expect report_payment(ash.director, bill, 2, "250").status() == 201
    _ = pay(ash, bill, 4, "100")
    for payer in [ash.director, illustrator()] {
      expect report_payment(payer, bill, 4, "100").status() == 409
    }
  })
}

test "a payment that awaits confirming counts after a cancellation has voided its line" {
  with_server(() => {
    (ash, fox) = open_studio()
    bill = agree(ash, fox, [permission(cover("GB"))], usual_terms)
    studio.finish(ash, bill)
    _ = (pay(ash, bill, 1, "250"), pay(ash, bill, 2, "250"))
    expect report_payment(ash.director, bill, 4, "300").status() == 201
    expect cancel_bill(ash, bill).json_at("owed") == "500.00"

    expect report_payment(ash.director, bill, 3, "200.01").status() == 409
    statuses = tasks.map_index(3, _ => report_payment(ash.director, bill, 3, "100").status())
    expect statuses.sorted() == [201, 201, 409]
  })
}

// Returns a bill that was canceled for this share of 1,000, with nothing paid.
fn canceled_at_once(first_share: Int) -> (studio.Client, Int) {
  (ash, fox) = open_studio()
  bill = agree(ash, fox, [], studio.terms_with_first_share(first_share))
  expect cancel_bill(ash, bill).status() == 200
  (ash, bill)
}

test "the illustrator can record a check that crossed with the cancellation" {
  with_server(() => {
    (ash, bill) = canceled_at_once(first_share: 10)
    expect report_payment(ash.director, bill, 1, "250").text_at("code") == "more_than_owed"
    expect report_payment(illustrator(), bill, 1, "250").status() == 201
    expect bill_fields(bill, "total paid owed refund_due") == "100.00 100.00 0.00 150.00"
  })
}

test "one payment can settle a canceled bill, whichever of its lines it names" {
  with_server(() => {
    (ash, bill) = canceled_at_once(first_share: 40)
    expect bill_fields(bill, "owed lines.0.amount lines.3.amount") == "400.00 250.00 150.00"
    expect report_payment(ash.director, bill, 5, "400").status() == 404
    reported = report_payment(ash.director, bill, 2, "400")
    expect reported.status() == 201
    for payer in [ash.director, illustrator()] {
      expect report_payment(payer, bill, 2, "0.01").text_at("code") == "more_than_owed"
    }

    expect illustrator().post("/payments/{reported.int_at("id")}/confirm", "").status() == 200
    expect bill_fields(bill, "paid owed") == "400.00 0.00"
  })
}

test "a payment that's reported and recorded at once on a canceled bill is only taken once" {
  with_server(() => {
    (ash, bill) = canceled_at_once(first_share: 40)
    statuses = tasks.map(
      [ash.director, illustrator()],
      payer => report_payment(payer, bill, 1, "400").status(),
    )
    expect statuses.sorted() == [201, 409]
  })
}

test "a rejected payment doesn't count, even if it had been confirmed" {
  with_server(() => {
    (ash, fox) = open_studio()
    bill = agree(ash, fox, [], usual_terms)
    for id in [pay(ash, bill, 1, "200"), report_payment(ash.director, bill, 1, "50").int_at("id")] {
      expect illustrator().post("/payments/{id}/reject", "").text_at("status") == "rejected"
      expect illustrator().post("/payments/{id}/reject", "").status() == 409
      expect illustrator().post("/payments/{id}/confirm", "").status() == 409
      expect bill_fields(bill, "owed") == "250.00"
    }
  })
}

test "a payment or a transfer that has been answered says which it is, and how" {
  with_server(() => {
    (ash, fox) = open_studio()
    bill = agree(ash, fox, [permission(studio.job_scope())])
    _ = (report_payment(illustrator(), bill, 1, "100"), studio.record_transfer(ash, "100"))
    for kind in ["payment", "transfer"] {
      expect worded_refusal(illustrator().post("/{kind}s/1/confirm", ""))
        == "409 wrong_status: the {kind} has been confirmed already"
      expect illustrator().post("/{kind}s/1/reject", "").status() == 200
      expect worded_refusal(illustrator().post("/{kind}s/1/reject", ""))
        == "409 wrong_status: the {kind} has been rejected already"
    }
  })
}

test "payments at the same time can't overpay a line" {
  with_server(() => {
    (ash, fox) = open_studio()
    bill = agree(ash, fox, [], usual_terms)
    statuses = tasks.map_index(3, _ => report_payment(illustrator(), bill, 1, "100").status())
    expect statuses.sorted() == [201, 201, 409]
    expect bill_fields(bill, "owed") == "50.00"
  })
}

test "a retry doesn't pay twice, even if a reply is lost" {
  with_server(() => {
    (ash, fox) = open_studio()
    (bill, payer) =
      (agree(ash, fox, [], usual_terms), illustrator().with_header("idempotency-key", "k"))
    _ = simulate(only: [:lost_reply], () => report_payment(payer, bill, 1, "100"))
    expect report_payment(payer, bill, 1, "100").status() == 201
    expect bill_fields(bill, "owed") == "150.00"
  })
}

test "what a cancellation leaves over is refunded once" {
  with_server(() => {
    (ash, fox) = open_studio()
    bill = agree(ash, fox, [], usual_terms)
    _ = pay(ash, bill, 1, "250")
    path = "/bills/{bill}/refunds"
    expect illustrator().post(path, `{"amount":1}`).text_at("code") == "more_than_refund_due"
    expect cancel_bill(ash, bill).json_at("refund_due") == "150.00"

    expect ash.director.post(path, `{"amount":100}`).status() == 403
    partly = illustrator().post(path, `{"amount":100}`)
    expect partly.json_at("refund_due") == "50.00" and partly.json_at("refunded") == "100.00"
    expect illustrator().post(path, `{"amount":50.01}`).status() == 409
  })
}

// Returns a bill for 100 whose check for 250 has bounced, after 150 of that was refunded.
fn bounced_after_a_refund() -> (studio.Client, Int) {
  (ash, fox) = open_studio()
  bill = agree(ash, fox, [], usual_terms)
  payment = report_payment(illustrator(), bill, 1, "250").int_at("id")
  expect cancel_bill(ash, bill).status() == 200
  expect illustrator().post("/bills/{bill}/refunds", `{"amount":150}`).status() == 200
  expect illustrator().post("/payments/{payment}/reject", "").status() == 200
  (ash, bill)
}

test "a payment that bounces after a refund leaves that to repay, ahead of the lines" {
  with_server(() => {
    (_, bill) = bounced_after_a_refund()
    expect bill_fields(bill, "total paid refund_due refunded to_repay owed")
      == "100.00 0.00 0.00 150.00 150.00 250.00"
    expect report_payment(illustrator(), bill, 1, "200").status() == 201
    expect bill_fields(bill, "to_repay paid owed refunded") == "0.00 50.00 50.00 150.00"
  })
}

test "no program can put money on a line, or owe it back, while there's something to repay" {
  with_server(() => {
    (ash, bill) = bounced_after_a_refund()
    _ = pay(ash, bill, 1, "100")
    expect rule_against("update bill set to_repay = 0") == "money_balances"
    expect rule_against("update bill set to_repay = 150, refund_due = 100") == "money_balances"
    expect rule_against("""
      with moved as (update line set paid = 100 where number = 1) update bill set to_repay = 150
      """)
      == "money_balances"
  })
}

test "a client can pay what's to repay, though only lines are overdue" {
  with_server(() => {
    (ash, bill) = bounced_after_a_refund()
    scenarios.move_clock(24h * 31)
    _ = pay(ash, bill, 1, "100")
    expect bill_fields(bill, "to_repay paid owed") == "50.00 0.00 150.00"
    overdue = illustrator().get("/overdue")
    expect overdue.int_at("items.size") == 1 and overdue.json_at("items.0.owed") == "100.00"

    expect report_payment(ash.director, bill, 1, "150.01").text_at("code") == "more_than_owed"
    _ = pay(ash, bill, 1, "150")
    expect bill_fields(bill, "to_repay paid owed refund_due") == "0.00 100.00 0.00 0.00"
  })
}

test "a refund and a bounce at once leave the client owing whatever was refunded" {
  with_server(() => {
    (_, bill) = canceled_at_once(first_share: 10)
    payment = report_payment(illustrator(), bill, 1, "250").int_at("id")
    statuses = tasks.map(
      [("/bills/{bill}/refunds", `{"amount":150}`), ("/payments/{payment}/reject", "")],
      ((path, body)) => illustrator().post(path, body).status(),
    )
    shown = bill_fields(bill, "refunded to_repay owed")
    expect (statuses == [200, 200] and shown == "150.00 150.00 250.00")
      or (statuses == [409, 200] and shown == "0.00 0.00 100.00")
  })
}

test "a line takes 100 unconfirmed payments, and the illustrator can still record one" {
  with_server(() => {
    (ash, fox) = open_studio()
    bill = agree(ash, fox, [], usual_terms)
    studio.finish(ash, bill)
    for _ in 0..98 {
      expect report_payment(ash.director, bill, 1, "0.01").status() == 201
    }

    statuses = tasks.map_index(3, _ => report_payment(ash.director, bill, 1, "0.01").status())
    expect statuses.sorted() == [201, 201, 409]
    expect report_payment(ash.director, bill, 1, "0.01").text_at("code") == "too_many_payments"
    expect report_payment(ash.director, bill, 2, "0.01").status() == 201
    expect report_payment(illustrator(), bill, 1, "100").text_at("status") == "confirmed"

    // Either answer makes room for one more.
    for (id, answer) in [(1, "confirm"), (2, "reject")] {
      expect illustrator().post("/payments/{id}/{answer}", "").status() == 200
      expect report_payment(ash.director, bill, 1, "0.01").status() == 201
      expect report_payment(ash.director, bill, 1, "0.01").text_at("code") == "too_many_payments"
    }
  })
}
