// These tests find each route by themselves, including any that's added later.
import keys
import server/access_test { Customer }
import server/request_search
import server/scenarios
import server/test_db
import ./studio {
  agree, cancel_bill, cover, declare_use, draft_quote, finish, illustrator, new_client, new_picture,
  pay, permission, send_quote, usual_terms, with_server,
}

with scenarios
with Keys, keys.KeyChecks = studio.secrets()

// Gives a client something at each step, so that the routes have requests that work.
fn set_up(name: Str) -> Customer {
  _ = illustrator().put("/media/book_cover", `{"country_year":100,"world_year":250}`)
  client = new_client(name)
  offered = [permission(cover("GB"))]

  // One transfer bounces after a refund. The next repays that, and its credit goes on the first
  // bill.
  bounced = studio.record_transfer(client, "5")
  _ = illustrator().post("/transfers/{bounced}/refunds", `{"amount":1}`)
  _ = illustrator().post("/transfers/{bounced}/reject", "")
  early = studio.report_transfer(client.director, client, "5").int_at("id")
  _ = illustrator().post("/transfers/{early}/confirm", "")

  fox = new_picture("{name}'s fox")
  bill = agree(client, fox, offered, usual_terms)
  finish(client, bill)
  _ = pay(client, bill, 1, "100")
  _ = client.director.post(
    "/bills/{bill}/payments",
    "\{\"line\":1,\"amount\":1,\"reference\":\"{name}'s check\"}",
  )
  for amount in 1..=2 {
    transfer = "\{\"amount\":{amount},\"reference\":\"{name}'s transfer\",\"bill_ids\":[{bill}]}"
    _ = client.director.post("/clients/{client.id}/transfers", transfer)
  }

  // The illustrator has to have seen those, for the test to find one to confirm.
  _ = illustrator().get("/transfers?client_id={client.id}&status=reported")

  use = declare_use(client, fox, cover("FR")).int_at("id")
  drafted = illustrator().get("/quotes?picture_id={fox}&status=draft").int_at("items.0.id")
  _ = illustrator().delete("/quotes/{drafted}")
  _ = illustrator().post("/uses/{use}/draft", "")
  _ = client.director.post(
    "/uses/{declare_use(client, fox, cover("GB")).int_at("id")}/withdraw",
    "",
  )
  extra = [permission(cover("DE"))]
  _ = client.director.post("/quotes/{send_quote(client, fox, extra)}/decline", "")
  _ = illustrator().post("/quotes/{send_quote(client, fox, extra)}/withdraw", "")

  // One bill has a refund due, and two are still waiting for an approval.
  canceled = agree(client, new_picture("{name}'s owl"), offered, usual_terms)
  _ = pay(client, canceled, 1, "250")
  _ = cancel_bill(client, canceled)
  _ = illustrator().post("/bills/{canceled}/refunds", `{"amount":1}`)
  slipped = agree(client, new_picture("{name}'s hare"), offered, usual_terms)
  _ = studio.send_move(illustrator(), slipped, 4, "2028-07-01", "2033-06-30")
  sketched = agree(client, new_picture("{name}'s wren"), offered, usual_terms)
  _ = client.director.post("/bills/{sketched}/approve_sketch", "")
  _ = send_quote(client, fox, extra)

  draft = draft_quote(client, new_picture("{name}'s secret"), offered).int_at("id")
  _ = illustrator().put("/quotes/{draft}", "\{\"permissions\":[{offered[0]}]}")

  // The test has the illustrator send the newest draft, and that mustn't be the secret one.
  _ = draft_quote(client, fox, [permission(cover("US"))])

  // By now several lines are overdue, and each of the client's lists has a second page.
  _ = illustrator().put("/media/poster", `{"country_year":100,"world_year":250}`)
  scenarios.move_clock(24h * 31)
  unpaid = "/clients/{client.id}/unpaid"
  for path in [
    "/bills",
    "/media",
    "/overdue",
    "/payments",
    "/pictures",
    "/quotes",
    "/transfers",
    "/uses",
    unpaid,
  ] {
    after = client.director.get("{path}?limit=1").text_at("next")
    expect client.director.get("{path}?after={after}").status() == 200
  }

  Customer {
    people: [client.director],
    staff: [illustrator()],
    staff_only: [
      "/directors/*",
      "/media/:name",
      "POST /quotes",
      "PUT DELETE /quotes/:id",
      "/quotes/:id/send",
      "/quotes/:id/withdraw",
      "/payments/:id/*",
      "/bills/:id/move_permission",
      "/bills/:id/refunds",
      "/transfers/:id/confirm",
      "/transfers/:id/reject",
      "/transfers/:id/refunds",
      "/uses/:id/draft",
    ],
    never_changes: [
      (
        [client.director],
        "select id, status, creation from quote where status = 'draft' and id = {draft}",
      ),
      ([client.director], "select * from permission where quote_id = {draft}"),
      (
        [client.director],
        "select * from permission where quote_id in (select id from quote where status <> 'draft')",
      ),
      ([client.director], "select * from medium"),
      ([client.director], "select * from payment where status <> 'reported'"),
      ([client.director], "select * from transfer where status <> 'reported'"),
    ],
    never_sees: [
      (
        [client.director],
        """
          select title from picture where id not in (
            select picture_id from quote where client_id = {client.id} and status <> 'draft')
          """,
      ),
    ],
  }
}

// To repeat a request as the other client, the test has to tell which record its id came from. It
// can't if a use has the same id as a transfer or a payment, so uses count from far above those.
fn with_distinct_use_ids(scene: fn()) {
  with_server(() => {
    studio.run_sql("select setval('declared_use_id_seq', 10000)")
    scene()
  })
}

test "each route keeps clients apart" {
  set_time_limit(10m)
  access_test.run(with_distinct_use_ids, set_up, [:shared("/media")], read_rows: test_db.rows)
}

test "no request breaks a rule or crashes" (seed: request_search.Seed) {
  set_time_limit(10m)
  request_search.run(with_server, seed, set_up, requests: 200)
}
