import keys
import tasks
import server/scenarios { Reply }
import ./studio {
  accept_quote, agree, cancel_bill, cover, declare_use, fields, finish, finished_job, illustrator,
  job_scope, listed, new_client, new_job, new_picture, open_studio, pay, permission, refusal,
  send_move, send_quote, with_server,
}

with scenarios
with Keys, keys.KeyChecks = studio.secrets()

fn move(bill: Int, line: Int, starts_on: Str, ends_on: Str) -> Reply {
  send_move(illustrator(), bill, line, starts_on, ends_on)
}

fn read(path: Str) -> Text { illustrator().get(path).body }

fn drafts() -> List<Text> { listed("/quotes?status=draft", "id") }

test "uses go by the new dates, and the bill, its quote and a draft read as before" {
  with_server(() => {
    (ash, fox) = open_studio(country_year: 60, world_year: 200)
    bill = agree(ash, fox, [permission(job_scope())])
    _ = pay(ash, bill, 1, "300")
    later = cover("GB", "2090-07-01", "2095-06-30")
    expect declare_use(ash, fox, job_scope()).text_at("status") == "cleared"
    expect declare_use(ash, fox, later).text_at("status") == "not_covered"
    expect illustrator().get("/quotes/2").json_at("permissions.0.fee") == "60.00"

    paths = ["/bills/{bill}", "/payments", "/quotes", "/quotes/1", "/quotes/2"]
    before = paths.map(path => read(path))
    moved = move(bill, 1, "2090-07-01", "2095-06-30")
    expect moved.status() == 200 and fields(moved, "line is_paid_for") == "1 true"
    expect moved.json_at("scope") == later
    expect moved.body == ash.director.get("/bills/{bill}/permissions").json_at("items.0")

    expect listed("/uses", "status") == ["not_covered", "cleared"]
    expect ash.director.get("/uses/1").json_at("not_covered")
      == "[{cover("GB", "2090-01-01", "2090-06-30")}]"
    expect paths.map(path => read(path)) == before
  })
}

test "new drafts go by the new dates, and a payment clears those" {
  with_server(() => {
    (ash, fox) = open_studio(country_year: 60, world_year: 200)
    bill = agree(ash, fox, [permission(job_scope())])
    expect move(bill, 1, "2091-01-01", "2095-12-31").json_at("is_paid_for") == "false"

    (gained, lost) =
      (cover("GB", "2095-01-01", "2095-12-31"), cover("GB", "2090-01-01", "2090-12-31"))
    expect declare_use(ash, fox, gained).text_at("status") == "awaiting_payment"
    expect drafts().is_empty()
    expect declare_use(ash, fox, lost).text_at("status") == "not_covered"
    expect drafts() == ["2"]
    draft = illustrator().get("/quotes/2")
    expect draft.int_at("permissions.size") == 1 and draft.json_at("permissions.0.fee") == "60.00"
    expect draft.json_at("permissions.0.scope") == lost

    _ = studio.record_transfer(ash, "300")
    expect listed("/uses", "status") == ["cleared", "not_covered"]
  })
}

test "a permission that's moved before it's billed is billed with the final, at its fee" {
  with_server(() => {
    (ash, _) = open_studio()
    bill = new_job(ash)
    expect move(bill, 4, "2089-01-01", "2095-12-31").status() == 200
    waiting = ash.director.get("/bills/{bill}")
    expect fields(waiting, "total owed") == "1300.00 250.00"
    expect not waiting.json_at("lines.3").contains("due_on")

    finish(ash, bill)
    expect fields(ash.director.get("/bills/{bill}"), "amount due_on", under: "lines.3.")
      == "300.00 2027-03-31"
    expect ash.director.get("/bills/{bill}/permissions").json_at("items.0.scope")
      == cover("GB", "2089-01-01", "2095-12-31")
  })
}

test "a permission can be moved again and back, and no other moves with it" {
  with_server(() => {
    (ash, fox) = open_studio()
    offered = [permission(job_scope()), permission(cover("FR", "2090-01-01", "2094-12-31"))]
    bill = agree(ash, fox, offered)
    path = "/bills/{bill}/permissions"
    (at_first, quoted) = (illustrator().get(path), read("/quotes/1"))
    for _ in 0..2 {
      expect move(bill, 2, "2091-01-01", "2091-01-01").json_at("scope")
        == cover("FR", "2091-01-01", "2091-01-01")
      expect illustrator().get(path).json_at("items.0") == at_first.json_at("items.0")
    }

    expect move(bill, 2, "2090-01-01", "2094-12-31").status() == 200
    expect read(path) == at_first.body and read("/quotes/1") == quoted
  })
}

test "a move that's refused changes nothing" {
  with_server(() => {
    (ash, _) = open_studio()
    bill = new_job(ash)
    for line in [1, 5, 0, -1, 1 << 40] {
      expect move(bill, line, "2091-01-01", "2095-12-31").status() == 404
    }

    expect move(bill + 1, 4, "2091-01-01", "2095-12-31").status() == 404
    expect send_move(ash.director, bill, 4, "2091-01-01", "2095-12-31").status() == 403
    expect move(bill, 4, "2091-01-01", "2090-12-31").status() == 400
    expect move(bill, 4, "2090-02-30", "2094-12-31").status() == 400
    expect ash.director.get("/bills/{bill}/permissions").json_at("items.0.scope") == job_scope()

    expect cancel_bill(ash, bill).status() == 200
    expect refusal(move(bill, 4, "2091-01-01", "2095-12-31")) == "409 canceled"
    expect refusal(move(bill, 4, "2090-01-01", "2094-12-31")) == "409 canceled"
    expect move(bill, 1, "2091-01-01", "2095-12-31").status() == 404
  })
}

test "a move that's sent again under its key doesn't undo a later one" {
  with_server(() => {
    (ash, _) = open_studio()
    (bill, caller) = (new_job(ash), illustrator().with_header("idempotency-key", "k"))
    first = send_move(caller, bill, 4, "2091-01-01", "2095-12-31")
    latest = move(bill, 4, "2092-01-01", "2096-12-31")
    expect send_move(caller, bill, 4, "2091-01-01", "2095-12-31").body == first.body
    expect ash.director.get("/bills/{bill}/permissions").json_at("items.0") == latest.body
  })
}

// ## Other clients' rights

fn year_2095(is_exclusive: Bool) -> Text {
  permission(cover("GB", "2095-01-01", "2095-12-31"), is_exclusive: is_exclusive)
}

test "a permission can't be moved onto another client's days, if either is exclusive" {
  with_server(() => {
    ((ash, _), birch) = (open_studio(), new_client("Birch"))
    for (own, others) in [(true, true), (true, false), (false, true), (false, false)] {
      owl = new_picture("Owl")
      bill = agree(ash, owl, [permission(job_scope(), is_exclusive: own)])
      _ = agree(birch, owl, [year_2095(is_exclusive: others)])
      moved = move(bill, 1, "2090-01-02", "2095-01-01")
      if own or others {
        expect refusal(moved) == "409 rights_taken"
        expect ash.director.get("/bills/{bill}/permissions").json_at("items.0.scope") == job_scope()
      } else {
        expect moved.status() == 200
      }

      expect move(bill, 1, "2096-01-01", "2099-12-31").status() == 200
    }
  })
}

test "a quote and a move each say in their own words that the rights are taken" {
  with_server(() => {
    ((ash, fox), birch) = (open_studio(), new_client("Birch"))
    _ = agree(ash, fox, [permission(job_scope(), is_exclusive: true)])
    bill = agree(birch, fox, [year_2095(is_exclusive: false)])
    draft = studio.draft_quote(birch, fox, [permission(job_scope())]).int_at("id")
    expect studio.worded_refusal(illustrator().post("/quotes/{draft}/send", ""))
      == "409 rights_taken: some of those rights are no longer available"
    expect studio.worded_refusal(move(bill, 1, "2090-01-01", "2094-12-31"))
      == "409 rights_taken: another client's rights are in the way"
  })
}

test "an exclusive permission that's moved takes its new days from others, and frees the old" {
  with_server(() => {
    ((ash, fox), birch) = (open_studio(), new_client("Birch"))
    bill = agree(ash, fox, [permission(job_scope(), is_exclusive: true), year_2095(false)])
    on_offer = send_quote(birch, fox, [permission(cover("GB", "2096-01-01", "2096-12-31"))])
    expect move(bill, 1, "2092-01-01", "2096-12-31").status() == 200
    expect refusal(accept_quote(birch, on_offer)) == "409 rights_taken"
    _ = agree(birch, fox, [permission(cover("GB", "2090-01-01", "2090-12-31"), is_exclusive: true)])
    expect refusal(move(bill, 1, "2090-01-01", "2094-12-31")) == "409 rights_taken"

    _ = declare_use(birch, fox, cover("GB", "2091-01-01", "2091-12-31"))
    _ = declare_use(birch, fox, cover("GB", "2096-01-01", "2096-12-31"))
    expect listed("/uses", "breaks_exclusivity") == ["false", "true"] and drafts().size == 1
  })
}

test "of two moves and an acceptance that race for the same days, one gets them" {
  with_server(() => {
    ((ash, fox), birch, cedar) = (open_studio(), new_client("Birch"), new_client("Cedar"))
    bills = [
      agree(ash, fox, [permission(job_scope(), is_exclusive: true)]),
      agree(birch, fox, [permission(cover("GB"), is_exclusive: true)]),
    ]
    quote = send_quote(cedar, fox, [year_2095(false)])
    statuses = tasks.map_index(3, at => {
      bill = bills.get(at) else return accept_quote(cedar, quote).status()
      move(bill, 1, "2095-01-01", "2095-12-31").status()
    })

    expect statuses.sorted() == [200, 409, 409]
  })
}

// ## Days that have been used

fn since_2020(territory: Str) -> Text { cover(territory, "2020-01-01", "2094-12-31") }

fn all_of_2021(territory: Str) -> Text { cover(territory, "2021-01-01", "2021-12-31") }

test "a permission can't be moved off a day that has been used, until the use is withdrawn" {
  with_server(() => {
    (ash, fox) = open_studio()
    bill = agree(ash, fox, [permission(since_2020("GB"), is_exclusive: true)])
    _ = pay(ash, bill, 1, "300")
    expect declare_use(ash, fox, all_of_2021("GB")).text_at("status") == "cleared"

    refused = move(bill, 1, "2021-01-02", "2094-12-31")
    expect refusal(refused) == "409 uncovers_use" and refused.contains("withdraw")
    expect listed("/uses", "status") == ["cleared"]
    expect move(bill, 1, "2021-01-01", "2094-12-31").status() == 200
    expect ash.director.post("/uses/1/withdraw", "").status() == 200
    expect move(bill, 1, "2090-01-01", "2094-12-31").status() == 200
  })
}

test "a use keeps its days up to today, paid or not, unless another permission has them" {
  with_server(() => {
    (ash, fox) = open_studio()
    bill = agree(ash, fox, [permission(since_2020("GB"))])
    expect declare_use(ash, fox, since_2020("GB")).text_at("status") == "awaiting_payment"

    // Today is 2027-03-01.
    expect refusal(move(bill, 1, "2020-01-01", "2027-02-28")) == "409 uncovers_use"
    expect move(bill, 1, "2020-01-01", "2027-03-01").status() == 200
    _ = agree(ash, fox, [permission(since_2020("world"))])
    expect move(bill, 1, "2020-01-01", "2027-02-28").status() == 200
  })
}

test "a use holds a permission from its own first day, even one that isn't billed" {
  with_server(() => {
    (ash, fox) = open_studio()
    tomorrow = cover("GB", "2027-03-02")
    bill = agree(ash, fox, [permission(tomorrow)], studio.usual_terms)
    _ = declare_use(ash, fox, tomorrow)
    expect move(bill, 4, "2027-03-03", "2032-12-31").status() == 200
    expect move(bill, 4, "2027-03-02", "2032-12-31").status() == 200
    scenarios.move_clock(24h)
    expect refusal(move(bill, 4, "2027-03-03", "2032-12-31")) == "409 uncovers_use"
  })
}

test "only what a move takes from that client's uses of that picture stops it" {
  with_server(() => {
    ((ash, fox), birch, owl) = (open_studio(), new_client("Birch"), new_picture("Owl"))
    _ = illustrator().put("/media/poster", `{"country_year":1,"world_year":1}`)
    bill = agree(ash, fox, [permission(since_2020("FR,GB")), permission(all_of_2021("GB"))])
    for (client, picture) in [(birch, fox), (ash, owl)] {
      _ = agree(client, picture, [permission(since_2020("FR"))])
      _ = declare_use(client, picture, all_of_2021("FR"))
    }

    for scope in [
      all_of_2021("GB,US"),
      all_of_2021("FR").replace("book_cover", "poster"),
      cover("FR", "2019-01-01", "2019-12-31"),
    ] {
      expect declare_use(ash, fox, scope).status() == 201
    }

    expect move(bill, 1, "2090-01-01", "2094-12-31").status() == 200
    expect move(bill, 1, "2020-01-01", "2094-12-31").status() == 200

    // Birch's permission for France is no help to Ash.
    _ = declare_use(ash, fox, all_of_2021("FR,US"))
    expect refusal(move(bill, 1, "2090-01-01", "2094-12-31")) == "409 uncovers_use"
  })
}

test "rights_taken comes before uncovers_use" {
  with_server(() => {
    ((ash, fox), birch) = (open_studio(), new_client("Birch"))
    bill = agree(ash, fox, [permission(since_2020("GB"))])
    _ = (declare_use(ash, fox, all_of_2021("GB")), agree(birch, fox, [year_2095(true)]))
    expect refusal(move(bill, 1, "2095-01-01", "2095-12-31")) == "409 rights_taken"
  })
}

test "of two permissions that are moved off the same use at once, one stays" {
  with_server(() => {
    (ash, fox) = open_studio()
    bill = agree(ash, fox, [permission(since_2020("GB")), permission(since_2020("world"))])
    _ = declare_use(ash, fox, all_of_2021("GB"))
    statuses = tasks.map_index(2, at => move(bill, at + 1, "2090-01-01", "2094-12-31").status())
    expect statuses.sorted() == [200, 409] and listed("/uses", "status") == ["awaiting_payment"]
  })
}

// ## Canceling

test "a billed permission that's brought forward stops a cancellation from its new first day" {
  with_server(() => {
    (ash, _) = open_studio()
    for (starts_on, status) in [("2027-03-01", 409), ("2027-03-02", 200)] {
      bill = finished_job(ash)
      expect move(bill, 4, starts_on, "2032-12-31").status() == 200
      expect cancel_bill(ash, bill).status() == status
    }
  })
}

test "a billed permission that has started stops a cancellation, wherever it's moved" {
  with_server(() => {
    (ash, _) = open_studio()
    bill = finished_job(ash, permission(cover("GB", "2027-03-01")))
    for starts_on in ["2090-01-01", "2091-01-01"] {
      expect move(bill, 4, starts_on, "2094-12-31").status() == 200
      expect refusal(cancel_bill(ash, bill)) == "409 in_use"
    }
  })
}

test "a permission that's put off before it's both billed and started stops nothing" {
  with_server(() => {
    (ash, _) = open_studio()
    unbilled = new_job(ash, permission(cover("GB", "2020-01-01")))
    unstarted = finished_job(ash, permission(cover("GB", "2027-03-02")))
    for bill in [unbilled, unstarted] {
      expect move(bill, 4, "2090-01-01", "2094-12-31").status() == 200
    }

    finish(ash, unbilled)
    studio.skip_days(2)
    for bill in [unbilled, unstarted] { expect cancel_bill(ash, bill).status() == 200 }
  })
}

test "a permission is either brought into use or canceled, if both are asked for at once" {
  with_server(() => {
    (ash, _) = open_studio()
    bill = finished_job(ash)
    statuses = tasks.map_index(2, at => {
      if at == 0 {
        move(bill, 4, "2020-01-01", "2024-12-31").status()
      } else {
        cancel_bill(ash, bill).status()
      }
    })

    expect statuses.sorted() == [200, 409]
  })
}
