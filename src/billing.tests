import keys
import tasks
import server/scenarios { wait }
import ./studio {
  accept_quote, agree, cancel_bill, cover, finished_job, illustrator, new_client, new_job,
  open_studio, pay, permission, report_payment, rule_against, send_quote, usual_terms, with_server,
}

with scenarios
with Keys, keys.KeyChecks = studio.secrets()

test "each approval bills its stage" {
  with_server(() => {
    (ash, fox) = open_studio()
    path = "/bills/{agree(ash, fox, [permission(cover("GB"))], usual_terms)}"
    opened = ash.director.get(path)
    expect opened.json_at("total") == "1300.00" and opened.json_at("lines.0.amount") == "250.00"
    expect opened.text_at("lines.0.due_on") == "2027-03-31"
    expect not opened.json_at("lines.1").contains("due_on")

    expect ash.director.post("{path}/approve_final", "").text_at("code") == "out_of_order"
    expect illustrator().post("{path}/approve_sketch", "").status() == 403
    expect new_client("Birch").director.post("{path}/approve_sketch", "").status() == 404
    wait(24h)
    expect ash.director.post("{path}/approve_sketch", "").text_at("lines.1.due_on") == "2027-04-01"
    expect ash.director.post("{path}/approve_sketch", "").text_at("code") == "out_of_order"

    finished = ash.director.post("{path}/approve_final", "")
    expect finished.text_at("lines.3.due_on") == "2027-04-01"
    expect illustrator().get(path).body == finished.body
    expect ash.director.get("/bills?picture_id={fox}").text_at("items.0.stage") == "final_approved"
  })
}

test "a cancellation charges the share, and a payment that was on its way still counts" {
  with_server(() => {
    (ash, fox) = open_studio()
    bill = agree(ash, fox, [permission(cover("GB"))], usual_terms)
    late = report_payment(ash.director, bill, 1, "250").int_at("id")
    canceled = cancel_bill(ash, bill)
    expect canceled.json_at("total") == "100.00" and canceled.text_at("canceled_on") == "2027-03-01"
    expect cancel_bill(ash, bill).text_at("code") == "canceled"
    expect rule_against("update line set credited = 0") == "canceled_total"

    expect illustrator().post("/payments/{late}/confirm", "").status() == 200
    settled = ash.director.get("/bills/{bill}")
    expect settled.json_at("owed") == "0.00" and settled.json_at("refund_due") == "150.00"
  })
}

test "a cancellation frees the picture for other clients, and closes the bill" {
  with_server(() => {
    ((ash, fox), birch) = (open_studio(), new_client("Birch"))
    exclusive = permission(cover("GB"), is_exclusive: true)
    bill = agree(ash, fox, [exclusive], usual_terms)
    extra = send_quote(ash, fox, [permission(cover("FR"))])
    expect cancel_bill(ash, bill).status() == 200
    expect accept_quote(ash, extra).text_at("code") == "canceled"
    expect agree(birch, fox, [exclusive], usual_terms) != bill
  })
}

test "a picture can't be canceled from the day that a paid permission starts" {
  with_server(() => {
    (ash, fox) = open_studio()
    for (picture, starts_on, status) in [
      (fox, "2027-03-01", 409),
      (studio.new_picture("Owl"), "2027-03-02", 200),
    ] {
      bill = agree(ash, picture, [permission(cover("GB", starts_on))], usual_terms)
      studio.finish(ash, bill)
      _ = pay(ash, bill, 4, "300")
      expect cancel_bill(ash, bill).status() == status
    }
  })
}

fn exclusive_at_5000(starts_on: Str, ends_on: Str) -> Text {
  permission(cover("GB", starts_on, ends_on), 5000, is_exclusive: true)
}

test "a billed permission that has started stops a cancellation, however little is paid" {
  with_server(() => {
    (ash, _) = open_studio()
    for (starts_on, ends_on) in [("2020-01-01", "2024-12-31"), ("2027-03-01", "2032-02-29")] {
      for (reported, confirmed) in [("", ""), ("5000", ""), ("", "4999.99")] {
        bill = finished_job(ash, exclusive_at_5000(starts_on, ends_on))
        if reported != "" {
          expect report_payment(ash.director, bill, 4, reported).status() == 201
        }

        if confirmed != "" { _ = pay(ash, bill, 4, confirmed) }

        before = ash.director.get("/bills/{bill}").body
        refused = cancel_bill(ash, bill)
        expect refused.status() == 409 and refused.text_at("code") == "in_use"
        expect ash.director.get("/bills/{bill}").body == before
      }
    }
  })
}

test "a permission that isn't billed yet, or hasn't started, doesn't stop a cancellation" {
  with_server(() => {
    (ash, _) = open_studio()
    unbilled = new_job(ash, exclusive_at_5000("2020-01-01", "2024-12-31"))
    expect ash.director.post("/bills/{unbilled}/approve_sketch", "").status() == 200
    expect cancel_bill(ash, unbilled).json_at("total") == "600.00"

    unstarted = finished_job(ash, exclusive_at_5000("2090-01-01", "2094-12-31"))
    _ = pay(ash, unstarted, 4, "5000")
    canceled = cancel_bill(ash, unstarted)
    expect canceled.json_at("total") == "1000.00" and canceled.json_at("paid") == "1000.00"
    expect canceled.json_at("refund_due") == "4000.00"
  })
}

test "an approval and a cancellation at once charge the share for one stage or the other" {
  with_server(() => {
    (ash, fox) = open_studio()
    path = "/bills/{agree(ash, fox, [], usual_terms)}"
    statuses = tasks.map(
      ["approve_sketch", "cancel"],
      step => ash.director.post("{path}/{step}", "").status(),
    )
    total = ash.director.get(path).json_at("total")
    expect (statuses == [200, 200] and total == "600.00")
      or (statuses == [409, 200] and total == "100.00")
  })
}

test "a started permission is either billed or canceled, if both are asked for at once" {
  with_server(() => {
    (ash, _) = open_studio()
    path = "/bills/{new_job(ash, exclusive_at_5000("2020-01-01", "2024-12-31"))}"
    expect ash.director.post("{path}/approve_sketch", "").status() == 200
    statuses = tasks.map(
      ["approve_final", "cancel"],
      step => ash.director.post("{path}/{step}", "").status(),
    )
    total = ash.director.get(path).json_at("total")
    expect (statuses == [200, 409] and total == "6000.00")
      or (statuses == [409, 200] and total == "600.00")
  })
}

test "a bill lists the permissions that stand, and which are paid for" {
  with_server(() => {
    (ash, fox) = open_studio()
    bill = agree(ash, fox, [permission(cover("GB")), permission(cover("FR"))], usual_terms)
    studio.finish(ash, bill)
    _ = (pay(ash, bill, 4, "299"), pay(ash, bill, 5, "300"))
    held = ash.director.get("/bills/{bill}/permissions")
    expect held.json_at("items.0.is_paid_for") == "false"
      and held.json_at("items.1.is_paid_for") == "true"
    expect held.int_at("items.1.line") == 5 and held.json_at("items.1.scope") == cover("FR")

    // Having a bill for the same picture doesn't let another client see these.
    birch = new_client("Birch")
    own = agree(birch, fox, [permission(cover("US"))])
    expect birch.director.get("/bills/{bill}/permissions").status() == 404
    expect birch.director.get("/bills/{own}/permissions").int_at("items.size") == 1

    expect cancel_bill(ash, bill).status() == 200
    expect ash.director.get("/bills/{bill}/permissions").int_at("items.size") == 0
  })
}
