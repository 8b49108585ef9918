import json
import keys
import tasks
import server/scenarios
import ./studio {
  Client, account, cancel_bill, fields, finished_job, illustrator, listed, new_client, new_job,
  open_studio, record_transfer, refusal, report_payment, report_transfer, shares, with_server,
}

with scenarios
with Keys, keys.KeyChecks = studio.secrets()

test "a reported transfer pays and reserves nothing, and awaits an answer" {
  with_server(() => {
    (ash, _) = open_studio()
    bill = finished_job(ash)
    reported = ash.director.post("/clients/{ash.id}/transfers", `{"amount":2000,"reference":"May"}`)
    expect reported.status() == 201
    expect reported.body
      == `{"id":1,"client_id":1,"amount":2000.00,"reference":"May","status":"reported",`
        + `"reported_on":"2027-03-01","credit":0.00,"refunded":0.00,"repaid":0.00}`
    expect ash.director.get("/transfers/1").body == reported.body
    expect report_payment(ash.director, bill, 1, "250").status() == 201
    expect account(ash, "owed awaiting") == "1300.00 2250.00"

    expect ash.director.post("/transfers/1/reject", "").status() == 403
    expect illustrator().post("/transfers/1/reject", "").text_at("status") == "rejected"
    expect illustrator().post("/transfers/1/reject", "").text_at("code") == "wrong_status"
    expect account(ash, "owed awaiting") == "1300.00 250.00"
  })
}

test "a transfer is limited as a payment is, and names up to 200 of the client's own bills" {
  with_server(() => {
    ((ash, _), birch) = (open_studio(), new_client("Birch"))
    (own, others) = (finished_job(ash), finished_job(birch))
    for bad in ["0", "-1", "0.001", "10000000000.01"] {
      expect report_transfer(ash.director, ash, bad).status() == 400
    }

    wordy = json.object().put("amount", 1).put("reference", "x".repeat(201)).finish()
    expect ash.director.post("/clients/{ash.id}/transfers", wordy).status() == 400
    expect report_transfer(ash.director, ash, "1", List.filled(201, own)).status() == 400
    expect report_transfer(ash.director, ash, "1", [own, others]).status() == 404
    expect report_transfer(ash.director, ash, "1", [99]).status() == 404
    expect listed("/transfers", "id").is_empty()
    expect report_transfer(ash.director, ash, "10000000000", List.filled(200, own)).status() == 201
  })
}

test "transfers are listed by client and status, and never to another client" {
  with_server(() => {
    ((ash, _), birch) = (open_studio(), new_client("Birch"))
    for client in [ash, birch, ash] { _ = report_transfer(client.director, client, "1") }
    expect illustrator().post("/transfers/1/reject", "").status() == 200
    expect listed("/transfers?client_id={ash.id}", "id") == ["1", "3"]
    expect listed("/transfers?status=reported", "id") == ["2", "3"]

    expect fields(birch.director.get("/transfers"), "items.size items.0.id") == "1 2"
    expect birch.director.get("/transfers?client_id={ash.id}").int_at("items.size") == 0
    expect birch.director.get("/transfers/1").status() == 404
    expect report_transfer(birch.director, ash, "1").status() == 404
  })
}

test "a client can have 100 reported transfers" {
  with_server(() => {
    ((ash, _), birch) = (open_studio(), new_client("Birch"))
    for _ in 0..98 {
      expect report_transfer(ash.director, ash, "1").status() == 201
    }

    statuses = tasks.map_index(3, _ => report_transfer(ash.director, ash, "1").status())
    expect statuses.sorted() == [201, 201, 409]
    expect report_transfer(ash.director, ash, "1").text_at("code") == "too_many_payments"
    expect report_transfer(birch.director, birch, "1").status() == 201
    expect report_transfer(illustrator(), ash, "1").text_at("status") == "confirmed"

    expect illustrator().post("/transfers/1/reject", "").status() == 200
    expect report_transfer(ash.director, ash, "1").status() == 201
  })
}

// ## The same transfer twice

test "a client's amount and reference count once, until that transfer is rejected" {
  with_server(() => {
    ((ash, _), birch) = (open_studio(), new_client("Birch"))
    expect report_transfer(ash.director, ash, "300", reference: "R1").status() == 201
    expect refusal(report_transfer(illustrator(), ash, "300", reference: "R1"))
      == "409 duplicate_transfer"
    expect illustrator().post("/transfers/1/confirm", "").status() == 200
    expect refusal(report_transfer(ash.director, ash, "300.00", reference: "R1"))
      == "409 duplicate_transfer"
    expect account(ash, "credit awaiting") == "300.00 0.00"

    expect report_transfer(illustrator(), ash, "200", reference: "R1").status() == 201
    expect report_transfer(illustrator(), ash, "300", reference: "R2").status() == 201
    for _ in 0..2 {
      expect report_transfer(illustrator(), ash, "300").status() == 201
    }

    expect report_transfer(illustrator(), birch, "300", reference: "R1").status() == 201
    expect illustrator().post("/transfers/1/reject", "").status() == 200
    expect report_transfer(illustrator(), ash, "300", reference: "R1").status() == 201
    expect account(ash, "credit") == "1400.00"
  })
}

test "a reference only matches exactly, and an empty one matches nothing" {
  with_server(() => {
    (ash, _) = open_studio()
    references = ["R1", "r1", "R1 ", "R_", " "]
    for reference in references[..] + ["", ""] {
      expect report_transfer(ash.director, ash, "300", reference: reference).status() == 201
    }

    for reference in references {
      expect refusal(report_transfer(ash.director, ash, "300", reference: reference))
        == "409 duplicate_transfer"
    }
  })
}

test "a transfer that's retried under its key gets its first reply" {
  with_server(() => {
    (ash, _) = open_studio()
    payer = each(ash.director, illustrator())
    (keyed, rekeyed) =
      (payer.with_header("idempotency-key", "k"), payer.with_header("idempotency-key", "other"))
    first = report_transfer(keyed, ash, "300", reference: "R1")
    again = report_transfer(keyed, ash, "300", reference: "R1")
    expect again.status() == 201 and again.body == first.body
    expect refusal(report_transfer(rekeyed, ash, "300", reference: "R1"))
      == "409 duplicate_transfer"
  })
}

test "every other refusal of a transfer comes before duplicate_transfer" {
  with_server(() => {
    (ash, _) = open_studio()
    for number in 0..100 {
      expect report_transfer(ash.director, ash, "1", reference: "R{number}").status() == 201
    }

    expect refusal(report_transfer(ash.director, ash, "1", reference: "R1"))
      == "409 too_many_payments"
    body = `{"amount":1,"reference":"R1","bill_ids":[9]}`
    expect illustrator().post("/clients/{ash.id}/transfers", body).status() == 404
  })
}

test "a transfer that's reported and recorded at once counts once" {
  with_server(() => {
    (ash, _) = open_studio()
    payers = [ash.director, illustrator(), illustrator()]
    statuses =
      tasks.map(payers, payer => report_transfer(payer, ash, "300", reference: "R1").status())
    expect statuses.sorted() == [201, 409, 409] and listed("/transfers", "amount") == ["300.00"]
  })
}

// ## What it pays

test "a transfer pays the bills that it names first, and is no other client's business" {
  with_server(() => {
    ((ash, _), birch) = (open_studio(), new_client("Birch"))
    (a, b, others) = (finished_job(ash), finished_job(ash), finished_job(birch))
    expect report_transfer(illustrator(), ash, "1400", [others]).status() == 404
    expect listed("/transfers", "id").is_empty()

    id = record_transfer(ash, "1400", [b])
    expect shares(id)
      == ["{b} 1 250.00", "{b} 2 250.00", "{b} 3 500.00", "{b} 4 300.00", "{a} 1 100.00"]
    expect account(birch, "owed") == "1300.00"
    for path in ["/transfers/{id}", "/clients/{ash.id}/account", "/clients/{ash.id}/unpaid"] {
      expect birch.director.get(path).status() == 404
    }

    expect report_transfer(birch.director, ash, "1").status() == 404
    expect birch.director.get("/payments?transfer_id={id}").int_at("items.size") == 0
    expect ash.director.post("/transfers/{id}/reject", "").status() == 403
  })
}

test "a transfer pays the earliest due date first" {
  with_server(() => {
    (ash, _) = open_studio()
    studio.skip_days(366)  // It's now 2028-03-01.
    a = new_job(ash)
    scenarios.move_clock(24h)
    b = new_job(ash)
    scenarios.move_clock(24h)
    expect ash.director.post("/bills/{a}/approve_sketch", "").status() == 200

    scenarios.move_clock(24h * 29)
    expect account(ash, "owed overdue") == "750.00 250.00"
    expect listed("/clients/{ash.id}/unpaid", "bill_id line due_on days_late")
      == ["{a} 1 2028-03-31 1", "{b} 1 2028-04-01 0", "{a} 2 2028-04-02 0"]
    expect shares(record_transfer(ash, "600")) == ["{a} 1 250.00", "{b} 1 250.00", "{a} 2 100.00"]
    expect account(ash, "overdue") == "0.00"
  })
}

test "a report keeps its bills and its reference until it's confirmed, and the rest is credit" {
  with_server(() => {
    (ash, _) = open_studio()
    (a, b) = (new_job(ash), new_job(ash))
    body = "\{\"amount\":600,\"reference\":\"May\",\"bill_ids\":[{b}]}"
    expect ash.director.post("/clients/{ash.id}/transfers", body).status() == 201
    expect ash.director.post("/transfers/1/confirm", "").status() == 403

    scenarios.move_clock(24h)
    expect fields(illustrator().post("/transfers/1/confirm", ""), "status credit reported_on")
      == "confirmed 100.00 2027-03-01"
    expect illustrator().post("/transfers/1/confirm", "").text_at("code") == "wrong_status"
    expect listed("/payments", "bill_id status reference transfer_id reported_on")
      == ["{b} confirmed May 1 2027-03-02", "{a} confirmed May 1 2027-03-02"]
    expect illustrator().post("/payments/1/reject", "").text_at("code") == "part_of_transfer"
    expect account(ash, "owed awaiting credit") == "0.00 0.00 100.00"
  })
}

test "a canceled bill leaves room for a report on any of its lines" {
  with_server(() => {
    (ash, _) = open_studio()
    bill = finished_job(ash)
    expect report_payment(ash.director, bill, 4, "300").status() == 201
    expect cancel_bill(ash, bill).json_at("owed") == "1000.00"
    expect shares(record_transfer(ash, "1000"))
      == ["{bill} 1 250.00", "{bill} 2 250.00", "{bill} 3 200.00"]

    expect illustrator().post("/payments/1/confirm", "").status() == 200
    expect account(ash, "owed credit refund_due") == "0.00 300.00 0.00"
  })
}

// ## Bounces

test "one transfer pays many lines and clears their uses, until it bounces" {
  with_server(() => {
    (ash, _) = open_studio()
    (a, b) = (finished_job(ash), finished_job(ash))
    for bill in [a, b] {
      picture = ash.director.get("/bills/{bill}").int_at("picture_id")
      expect studio.declare_use(ash, picture, studio.job_scope()).status() == 201
    }

    id = report_transfer(ash.director, ash, "2000").int_at("id")
    expect account(ash, "owed awaiting") == "2600.00 2000.00"
    expect listed("/uses", "status") == ["awaiting_payment", "awaiting_payment"]

    expect illustrator().post("/transfers/{id}/confirm", "").status() == 200
    expect shares(id) == [
      "{a} 1 250.00",
      "{a} 2 250.00",
      "{a} 3 500.00",
      "{a} 4 300.00",
      "{b} 1 250.00",
      "{b} 2 250.00",
      "{b} 3 200.00",
    ]
    expect listed("/uses", "status") == ["cleared", "awaiting_payment"]
    expect account(ash, "owed awaiting") == "600.00 0.00"
    expect listed("/clients/{ash.id}/unpaid", "bill_id line owed")
      == ["{b} 3 300.00", "{b} 4 300.00"]
    alone = illustrator().post("/payments/4/reject", "")
    expect alone.status() == 409 and alone.text_at("code") == "part_of_transfer"

    expect illustrator().post("/transfers/{id}/reject", "").text_at("status") == "rejected"
    expect listed("/payments?transfer_id={id}", "status") == List.filled(7, Text("rejected"))
    expect account(ash, "owed") == "2600.00"
    expect listed("/uses", "status") == ["awaiting_payment", "awaiting_payment"]
    again = illustrator().post("/transfers/{id}/confirm", "")
    expect again.status() == 409 and again.text_at("code") == "wrong_status"
  })
}

test "a bill's refund_due isn't credit, and its to_repay is paid on line 1" {
  with_server(() => {
    (ash, _) = open_studio()
    a = new_job(ash)
    id = record_transfer(ash, "250")
    expect cancel_bill(ash, a).status() == 200
    b = new_job(ash)
    expect account(ash, "owed refund_due credit") == "250.00 150.00 0.00"

    expect illustrator().post("/bills/{a}/refunds", `{"amount":150}`).status() == 200
    expect illustrator().post("/transfers/{id}/reject", "").status() == 200
    expect fields(ash.director.get("/bills/{a}"), "to_repay") == "150.00"
    expect account(ash, "owed to_repay") == "500.00 0.00"

    expect shares(record_transfer(ash, "300")) == ["{a} 1 250.00", "{b} 1 50.00"]
    expect fields(ash.director.get("/bills/{a}"), "paid to_repay owed") == "100.00 0.00 0.00"
  })
}

test "a bill that charges nothing can still be repaid by a transfer" {
  with_server(() => {
    (ash, fox) = open_studio()
    bill = studio.agree(ash, fox, [], studio.terms_with_first_share(0))
    id = record_transfer(ash, "250")
    expect cancel_bill(ash, bill).status() == 200
    expect illustrator().post("/bills/{bill}/refunds", `{"amount":250}`).status() == 200
    spare = record_transfer(ash, "300")

    expect illustrator().post("/transfers/{id}/reject", "").status() == 200
    expect shares(spare) == ["{bill} 1 250.00"] and account(ash, "owed credit") == "0.00 50.00"
  })
}

test "a transfer that's confirmed twice and rejected at once ends up paying nothing" {
  with_server(() => {
    (ash, _) = open_studio()
    _ = finished_job(ash)
    id = report_transfer(ash.director, ash, "2000").int_at("id")
    statuses = tasks.map(
      ["confirm", "confirm", "reject"],
      answer => illustrator().post("/transfers/{id}/{answer}", "").status(),
    )
    expect statuses is [200, 409, 200] | [409, 200, 200] | [409, 409, 200]
    expect account(ash, "owed awaiting credit") == "1300.00 0.00 0.00"
  })
}
