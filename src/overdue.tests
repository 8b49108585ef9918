import keys
import server/scenarios
import ./studio {
  agree, cancel_bill, illustrator, new_client, open_studio, pay, send_quote, skip_days, usual_terms,
  with_server,
}

with scenarios
with Keys, keys.KeyChecks = studio.secrets()

test "a line is overdue from the day after it's due until it's paid in full" {
  with_server(() => {
    (ash, fox) = open_studio()
    bill = agree(ash, fox, [], usual_terms)
    _ = pay(ash, bill, 1, "249.99")
    skip_days(30)
    expect illustrator().get("/overdue").int_at("items.size") == 0

    skip_days(1)
    expect illustrator().get("/overdue").json_at("items")
      == `[{"bill_id":1,"line":1,"kind":"deposit","client":"Ash","picture":"Fox",`
        + `"owed":0.01,"due_on":"2027-03-31","days_late":1}]`
    expect ash.director.get("/overdue").int_at("items.size") == 1
    expect new_client("Birch").director.get("/overdue").int_at("items.size") == 0

    _ = pay(ash, bill, 1, "0.01")
    expect illustrator().get("/overdue").int_at("items.size") == 0
  })
}

test "canceling doesn't put off what was overdue, and the oldest line comes first" {
  with_server(() => {
    (ash, fox) = open_studio()
    (later, sooner) = (
      send_quote(ash, studio.new_picture("Owl"), [], usual_terms),
      agree(ash, fox, [], usual_terms),
    )
    skip_days(5)
    expect studio.accept_quote(ash, later).status() == 200
    skip_days(35)
    expect cancel_bill(ash, sooner).status() == 200

    first = illustrator().get("/overdue?limit=1")
    expect first.json_at("items.0.owed") == "100.00" and first.int_at("items.0.days_late") == 10
    second = illustrator().get("/overdue?after={first.text_at("next")}")
    expect second.int_at("items.size") == 1 and second.text_at("items.0.picture") == "Owl"
  })
}
