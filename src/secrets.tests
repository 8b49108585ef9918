// Plays each scene in two worlds that differ in something that Ash mustn't know. Ash has to get the
// same replies and refusals in both, byte for byte.
import keys
import server/scenarios { Reply }
import server/two_worlds
import ./studio {
  Client, accept_quote, agree, cover, declare_use, draft_quote, finish, illustrator, new_client,
  new_picture, open_studio, pay, permission, report_payment, report_transfer, run_sql, send_quote,
  usual_terms, with_server,
}

with scenarios
with Keys, keys.KeyChecks = studio.secrets()

// Ids come from counters, so their gaps do tell how many rows are hidden (README.md says so).
// This sets the counters alike in both worlds, so that any other difference shows.
fn level_ids() {
  run_sql("""
    select setval(name || '_id_seq', 2000) from unnest(array[
      'client', 'director', 'picture', 'quote', 'permission', 'bill', 'payment', 'declared_use',
      'transfer'
    ]) name
    """)
}

// Birch takes rights in the picture, pays, has one moved, declares a use and falls behind on
// another line. Cedar has credit, and a transfer that bounced after a refund.
fn do_others_business(birch: Client, picture: Int) {
  offered = [permission(cover("US"), is_exclusive: true), permission(cover("FR"))]
  bill = agree(birch, picture, offered)
  _ = pay(birch, bill, 1, "300")
  _ = studio.send_move(illustrator(), bill, 1, "2028-07-01", "2033-06-30")
  _ = report_payment(birch.director, bill, 2, "1")
  _ = report_transfer(birch.director, birch, "5", [bill])
  _ = declare_use(birch, picture, cover("GB"))
  _ = send_quote(birch, picture, [permission(cover("GB"), is_exclusive: true)])
  _ = send_quote(birch, new_picture("Birch's alone"), [], usual_terms)

  cedar = new_client("Cedar")
  bounced = studio.record_transfer(cedar, "50")
  _ = studio.record_transfer(cedar, "5000")
  _ = illustrator().post("/transfers/{bounced}/refunds", `{"amount":20}`)
  _ = illustrator().post("/transfers/{bounced}/reject", "")
}

// Ash is billed for a picture and licenses another, with some refusals along the way.
fn do_own_business(ash: Client, fox: Int, owl: Int) {
  commission = send_quote(ash, fox, [permission(cover("GB"), is_exclusive: true)], usual_terms)
  extra = send_quote(ash, fox, [permission(cover("FR"))])
  expect accept_quote(ash, extra).text_at("code") == "commission_first"
  bill = accept_quote(ash, commission).int_at("id")
  expect accept_quote(ash, extra).status() == 200
  _ = agree(ash, owl, [permission(cover("GB"))])
  _ = send_quote(ash, owl, [permission(cover("FR"))])

  finish(ash, bill)
  _ = pay(ash, bill, 4, "300")
  expect report_payment(ash.director, bill, 1, "251").status() == 409
  expect report_transfer(ash.director, ash, "7", [bill]).status() == 201
  _ = studio.record_transfer(ash, "20", [bill])
  for territory in ["GB", "US", "world"] {
    expect declare_use(ash, fox, cover(territory)).status() == 201
  }
}

// Tries each write on the first few ids, which are hidden in one world and missing in the other.
fn pry(ash: Client) {
  for id in 1..=5 {
    _ = declare_use(ash, id, cover("DE"))
    _ = report_payment(ash.director, id, 1, "1")
    _ = report_transfer(ash.director, ash, "1", [id])
    _ = studio.send_move(ash.director, id, 1, "2030-01-01", "2030-12-31")
    _ = ash.director.post("/bills/{id}/refunds", `{"amount":1}`)
    _ = ash.director.post("/clients/{id}/transfers", `{"amount":1}`)
    _ = ash.director.post("/transfers/{id}/refunds", `{"amount":1}`)
    _ = ash.director.delete("/quotes/{id}")
    _ = ash.director.put("/quotes/{id}", "\{\"creation\":{usual_terms}}")
    for path in [
      "/quotes/{id}/accept",
      "/quotes/{id}/decline",
      "/quotes/{id}/withdraw",
      "/bills/{id}/approve_sketch",
      "/bills/{id}/approve_final",
      "/bills/{id}/cancel",
      "/payments/{id}/confirm",
      "/transfers/{id}/confirm",
      "/transfers/{id}/reject",
      "/uses/{id}/withdraw",
      "/uses/{id}/draft",
    ] {
      _ = ash.director.post(path, "")
    }
  }
}

test "a client can't tell what's drafted, what the rates are, or what other clients have" {
  set_time_limit(20m)
  two_worlds.run(with_server, worlds => {
    (ash, fox) = open_studio()
    (owl, hare) = (new_picture("Owl"), new_picture("Hare"))
    _ = worlds.secretly(owner: illustrator(), outsiders: [ash.director], () => {
      _ = illustrator().put("/media/book_cover", `{"country_year":0,"world_year":1000000}`)
      _ = draft_quote(ash, hare, [], usual_terms)
      do_others_business(new_client("Birch"), fox)
      draft_quote(ash, owl, [permission(cover("DE"))], usual_terms)
    })

    level_ids()
    do_own_business(ash, fox, owl)
    pry(ash)
    scenarios.move_clock(24h * 31)
    worlds.also_get(["/quotes?status=draft", "/uses?status=not_covered", "/overdue?limit=1"])
  })
}

fn commission(rival: Client, picture: Int, offered: Text) -> Reply {
  accept_quote(rival, send_quote(rival, picture, [offered], usual_terms))
}

test "a client who is refused can't tell whose rights are in the way, or what they are" {
  set_time_limit(10m)
  two_worlds.run(with_server, worlds => {
    ((ash, fox), birch, cedar) = (open_studio(), new_client("Birch"), new_client("Cedar"))
    for_rights = send_quote(ash, fox, [permission(cover("FR,GB"), is_exclusive: true)])
    for_creation = send_quote(ash, fox, [], usual_terms)
    _ = worlds.secretly_either(
      owner: illustrator(),
      outsiders: [ash.director],
      () => commission(birch, fox, permission(cover("GB"), is_exclusive: true)),
      () => commission(cedar, fox, permission(cover("world except GB", "2030-01-01"), fee: 7)),
    )

    expect accept_quote(ash, for_rights).text_at("code") == "rights_taken"
    expect accept_quote(ash, for_creation).text_at("code") == "already_commissioned"
    expect declare_use(ash, fox, cover("GB")).text_at("status") == "not_covered"
    pry(ash)
  })
}

// The limit counts drafts, so a refusal would give them away.
test "a client can't tell that drafts have filled their quota" {
  with_server(() => {
    (ash, fox) = open_studio()
    _ = agree(ash, fox, [permission(cover("GB"))])
    with_room = declare_use(ash, fox, cover("FR"))
    offer = "\{\"permissions\":[{List.filled(199, permission(cover("US"))).join(",")}]}"
    expect illustrator().put("/quotes/2", offer).status() == 200
    expect illustrator().post("/uses/1/draft", "").text_at("code") == "too_many_permissions"

    without_room = declare_use(ash, fox, cover("FR"))
    expect without_room.status() == with_room.status()
    expect without_room.body == with_room.body.replace(`"id":1`, `"id":2`)
  })
}
