import keys
import tasks
import server/scenarios { Reply }
import ./studio {
  accept_quote, agree, cancel_bill, cover, declare_use, illustrator, new_client, open_studio, pay,
  permission, refusal, usual_terms, with_server,
}

with scenarios
with Keys, keys.KeyChecks = studio.secrets()

fn draft_count() -> Int {
  illustrator().get("/quotes?status=draft").int_at("items.size")
}

fn only_draft() -> Reply {
  expect draft_count() == 1
  id = illustrator().get("/quotes?status=draft").int_at("items.0.id")
  illustrator().get("/quotes/{id}")
}

test "a use gets a draft for just what's missing, and paying for that clears it" {
  with_server(() => {
    (ash, fox) = open_studio()
    bill = agree(ash, fox, [permission(cover("GB"))])
    _ = declare_use(ash, fox, cover("GB"))
    expect draft_count() == 0  // It's unpaid, but that needs no second quote.

    use = declare_use(ash, fox, cover("FR,GB")).int_at("id")
    draft = only_draft()
    expect draft.int_at("permissions.size") == 1
      and draft.json_at("permissions.0.scope") == cover("FR")
    expect draft.json_at("permissions.0.fee") == "500.00"
    expect ash.director.get("/quotes?status=draft").int_at("items.size") == 0

    expect illustrator().post("/quotes/{draft.int_at("id")}/send", "").status() == 200
    expect accept_quote(ash, draft.int_at("id")).int_at("id") == bill
    _ = (pay(ash, bill, 1, "300"), pay(ash, bill, 2, "500"))
    expect ash.director.get("/uses/{use}").text_at("status") == "cleared"
  })
}

test "a gap is drafted once, even if it's declared twice at once, until the draft is discarded" {
  with_server(() => {
    (ash, fox) = open_studio()
    _ = agree(ash, fox, [], usual_terms)
    declared = tasks.map_index(2, _ => declare_use(ash, fox, cover("FR")).int_at("id"))
    again = "/uses/{declared[0]}/draft"
    expect illustrator().post(again, "").text_at("code") == "nothing_to_quote"
    expect illustrator().delete("/quotes/{only_draft().int_at("id")}").status() == 204
    expect ash.director.post(again, "").status() == 403
    expect illustrator().post(again, "").json_at("permissions.0.scope") == cover("FR")
  })
}

test "a draft leaves out another client's exclusive right, which only the illustrator hears of" {
  with_server(() => {
    ((ash, fox), birch) = (open_studio(), new_client("Birch"))
    _ = agree(birch, fox, [permission(cover("US"), is_exclusive: true), permission(cover("FR"))])
    _ = agree(ash, fox, [permission(cover("GB"))])
    declared = declare_use(ash, fox, cover("world"))
    expect not declared.contains("exclusiv")
    expect declared.json_at("not_covered") == "[{cover("world except GB")}]"
    expect illustrator().get("/uses/{declared.int_at("id")}").json_at("breaks_exclusivity")
      == "true"
    expect only_draft().json_at("permissions.0.scope") == cover("world except GB,US")
  })
}

test "a client who canceled a picture gets no draft for it" {
  with_server(() => {
    (ash, fox) = open_studio()
    expect cancel_bill(ash, agree(ash, fox, [], usual_terms)).status() == 200
    expect declare_use(ash, fox, cover("GB")).text_at("status") == "not_covered"
    expect draft_count() == 0
  })
}

test "a client who used a picture and then canceled can't be quoted for that use" {
  with_server(() => {
    (ash, fox) = open_studio()
    exclusive = permission(cover("GB", "2020-01-01", "2030-12-31"), 5000, is_exclusive: true)
    bill = agree(ash, fox, [exclusive], usual_terms)
    used = cover("GB", "2026-01-01", "2026-12-31")
    expect declare_use(ash, fox, used).status() == 201
    expect ash.director.post("/bills/{bill}/approve_sketch", "").status() == 200
    expect cancel_bill(ash, bill).json_at("total") == "600.00"

    expect ash.director.get("/uses/1").text_at("status") == "not_covered"
    expect refusal(illustrator().post("/uses/1/draft", "")) == "409 nothing_to_quote"
    draft = studio.draft_quote(ash, fox, [permission(used)]).int_at("id")
    expect refusal(illustrator().post("/quotes/{draft}/send", "")) == "409 canceled"
  })
}

test "a withdrawn use keeps its draft, and can be drafted again" {
  with_server(() => {
    (ash, fox) = open_studio(country_year: 60, world_year: 200)
    _ = agree(ash, fox, [permission(studio.job_scope())])
    in_france = cover("FR", "2090-01-01", "2094-12-31")
    expect declare_use(ash, fox, in_france).status() == 201
    expect ash.director.post("/uses/1/withdraw", "").status() == 200
    expect illustrator().delete("/quotes/{only_draft().int_at("id")}").status() == 204

    again = illustrator().post("/uses/1/draft", "")
    expect again.status() == 201 and again.json_at("permissions.0.scope") == in_france
    expect studio.fields(again, "permissions.size permissions.0.fee") == "1 300.00"
  })
}

test "a use is recorded even if there's no room for its draft" {
  with_server(() => {
    (ash, fox) = open_studio()
    _ = agree(ash, fox, List.filled(200, permission(cover("GB"))))
    use = declare_use(ash, fox, cover("FR")).int_at("id")
    expect illustrator().get("/uses?status=not_covered").int_at("items.0.id") == use
    expect draft_count() == 0
    expect illustrator().post("/uses/{use}/draft", "").text_at("code") == "too_many_permissions"
  })
}

// Has a client who holds these declare a use, at rates of 60 and 200. Returns each drafted part.
fn drafted(held: [Text], use: Str) -> List<(Text, Text)> {
  (ash, fox) = open_studio(country_year: 60, world_year: 200)
  _ = agree(ash, fox, held.map(scope => permission(scope)))
  expect declare_use(ash, fox, use).status() == 201
  draft = only_draft()
  List.filled_by(
    draft.int_at("permissions.size"),
    at => (draft.json_at("permissions.{at}.scope"), draft.json_at("permissions.{at}.fee")),
  )
}

test "a year that's drafted in three parts is charged once" {
  with_server(() => {
    held = [cover("GB", "2028-04-01", "2028-09-30")]
    expect drafted(held, cover("world", "2028-01-01", "2028-12-31")) == [
      (cover("world", "2028-01-01", "2028-03-31"), "66.67"),
      (cover("world except GB", "2028-04-01", "2028-09-30"), "66.66"),
      (cover("world", "2028-10-01", "2028-12-31"), "66.67"),
    ]
  })
}

test "a draft's price year by year is shared in proportion to its parts' prices alone" {
  with_server(() => {
    held = [cover("GB", "2028-01-01", "2032-12-31")]
    expect drafted(held, cover("GB,IE", "2028-06-01", "2033-05-31")) == [
      (cover("IE", "2028-06-01", "2032-12-31"), "257.14"),
      (cover("GB,IE", "2033-01-01", "2033-05-31"), "102.86"),
    ]
  })
}

test "a draft keeps its parts' prices alone when those are lower" {
  with_server(() => {
    held = [cover("GB", "2028-01-01", "2028-06-30"), cover("GB", "2029-07-01", "2029-12-31")]
    expect drafted(held, cover("GB", "2028-01-01", "2029-12-31"))
      == [(cover("GB", "2028-07-01", "2029-06-30"), "60.00")]
  })
}
