import json
import keys
import tasks
import server/scenarios
import ./studio {
  account, fields, finished_job, illustrator, listed, new_client, open_studio, report_payment,
  report_transfer, with_server,
}

with scenarios
with Keys, keys.KeyChecks = studio.secrets()

test "a reported transfer pays and reserves nothing, and awaits an answer" {
  with_server(() => {
    (ash, _) = open_studio()
    bill = finished_job(ash)
    reported = ash.director.post("/clients/{ash.id}/transfers", `{"amount":2000,"reference":"May"}`)
    expect reported.status() == 201
    expect reported.body
      == `{"id":1,"client_id":1,"amount":2000.00,"reference":"May","status":"reported",`
        + `"reported_on":"2027-03-01","credit":0.00,"refunded":0.00,"repaid":0.00}`
    expect ash.director.get("/transfers/1").body == reported.body
    expect report_payment(ash.director, bill, 1, "250").status() == 201
    expect account(ash, "owed awaiting") == "1300.00 2250.00"

    expect ash.director.post("/transfers/1/reject", "").status() == 403
    expect illustrator().post("/transfers/1/reject", "").text_at("status") == "rejected"
    expect illustrator().post("/transfers/1/reject", "").text_at("code") == "wrong_status"
    expect account(ash, "owed awaiting") == "1300.00 250.00"
  })
}

test "a transfer is limited as a payment is, and names up to 200 of the client's own bills" {
  with_server(() => {
    ((ash, _), birch) = (open_studio(), new_client("Birch"))
    (own, others) = (finished_job(ash), finished_job(birch))
    for bad in ["0", "-1", "0.001", "10000000000.01"] {
      expect report_transfer(ash.director, ash, bad).status() == 400
    }

    wordy = json.object().put("amount", 1).put("reference", "x".repeat(201)).finish()
    expect ash.director.post("/clients/{ash.id}/transfers", wordy).status() == 400
    expect report_transfer(ash.director, ash, "1", List.filled(201, own)).status() == 400
    expect report_transfer(ash.director, ash, "1", [own, others]).status() == 404
    expect report_transfer(ash.director, ash, "1", [99]).status() == 404
    expect listed("/transfers", "id").is_empty()
    expect report_transfer(ash.director, ash, "10000000000", List.filled(200, own)).status() == 201
  })
}

test "transfers are listed by client and status, and never to another client" {
  with_server(() => {
    ((ash, _), birch) = (open_studio(), new_client("Birch"))
    for client in [ash, birch, ash] { _ = report_transfer(client.director, client, "1") }
    expect illustrator().post("/transfers/1/reject", "").status() == 200
    expect listed("/transfers?client_id={ash.id}", "id") == ["1", "3"]
    expect listed("/transfers?status=reported", "id") == ["2", "3"]

    expect fields(birch.director.get("/transfers"), "items.size items.0.id") == "1 2"
    expect birch.director.get("/transfers?client_id={ash.id}").int_at("items.size") == 0
    expect birch.director.get("/transfers/1").status() == 404
    expect report_transfer(birch.director, ash, "1").status() == 404
  })
}

test "a client can have 100 reported transfers" {
  with_server(() => {
    ((ash, _), birch) = (open_studio(), new_client("Birch"))
    for _ in 0..98 {
      expect report_transfer(ash.director, ash, "1").status() == 201
    }

    statuses = tasks.map_index(3, _ => report_transfer(ash.director, ash, "1").status())
    expect statuses.sorted() == [201, 201, 409]
    expect report_transfer(ash.director, ash, "1").text_at("code") == "too_many_payments"
    expect report_transfer(birch.director, birch, "1").status() == 201

    expect illustrator().post("/transfers/1/reject", "").status() == 200
    expect report_transfer(ash.director, ash, "1").status() == 201
  })
}
