import keys
import tasks
import server/scenarios { Reply }
import ./studio {
  Client, accept_quote, agree, cover, draft_quote, illustrator, job_scope, listed, new_client,
  open_studio, permission, refusal, rule_against, send_quote, usual_terms, with_server,
}

with scenarios
with Keys, keys.KeyChecks = studio.secrets()

test "a client sees a quote and its picture only once it's sent to them" {
  with_server(() => {
    ((ash, fox), birch) = (open_studio(), new_client("Birch"))
    id = draft_quote(ash, fox, [permission(cover("IE,GB"))], usual_terms).int_at("id")
    expect ash.director.get("/quotes/{id}").status() == 404
    expect ash.director.get("/pictures").int_at("items.size") == 0

    expect illustrator().post("/quotes/{id}/send", "").text_at("status") == "sent"
    seen = ash.director.get("/quotes/{id}")
    expect seen.json_at("creation.fee") == "1000.00"
    expect seen.json_at("permissions.0.scope") == cover("GB,IE")
    expect ash.director.get("/quotes?status=sent&picture_id={fox}").int_at("items.size") == 1
    expect ash.director.get("/pictures").int_at("items.size") == 1
    expect birch.director.get("/quotes/{id}").status() == 404
    expect birch.director.get("/pictures").int_at("items.size") == 0
  })
}

test "only a draft can be revised or discarded" {
  with_server(() => {
    (ash, fox) = open_studio()
    draft = draft_quote(ash, fox, [permission(cover("GB"))], usual_terms).int_at("id")
    offer = "\{\"permissions\":[{permission(cover("FR"), fee: 80)}]}"
    revised = illustrator().put("/quotes/{draft}", offer)
    expect revised.int_at("permissions.size") == 1 and not revised.contains("creation")
    expect illustrator().get("/quotes/{draft}").body == revised.body
    expect illustrator().delete("/quotes/{draft}").status() == 204

    sent = send_quote(ash, fox, [permission(cover("GB"))], usual_terms)
    expect illustrator().put("/quotes/{sent}", offer).status() == 409
    expect illustrator().delete("/quotes/{sent}").status() == 409
    expect rule_against("update permission set fee = 1") == "permission_only_moves"
    expect rule_against("delete from permission") == "permission_leaves_a_draft"
    expect rule_against("update quote set creation = null") == "sent_quote_is_fixed"
  })
}

test "a sent quote is declined or withdrawn once" {
  with_server(() => {
    (ash, fox) = open_studio()
    (first, second) = (send_quote(ash, fox, [], usual_terms), send_quote(ash, fox, [], usual_terms))
    expect illustrator().post("/quotes/{first}/decline", "").status() == 403
    expect ash.director.post("/quotes/{first}/decline", "").text_at("status") == "declined"
    expect illustrator().post("/quotes/{first}/withdraw", "").status() == 409
    expect illustrator().post("/quotes/{second}/withdraw", "").text_at("status") == "withdrawn"
    expect ash.director.post("/quotes/{second}/decline", "").status() == 409
  })
}

test "a quote that makes no sense is refused" {
  with_server(() => {
    (ash, fox) = open_studio()
    for bad in [
      permission(cover("UK")),
      permission(cover("GB", "2028-01-02", "2028-01-01")),
      permission(cover("GB").replace("book_cover", "mural")),
      permission(cover("GB"), fee: -1),
    ] {
      expect draft_quote(ash, fox, [bad]).status() == 400
    }

    expect draft_quote(ash, fox, []).text_at("code") == "empty_quote"
    expect draft_quote(ash, fox, [], usual_terms.replace("50", "49")).status() == 400
    expect draft_quote(ash, fox + 1, [], usual_terms).status() == 404
    too_many = List.filled(max_permissions + 1, permission(cover("GB")))
    expect draft_quote(ash, fox, too_many).text_at("code") == "too_many_permissions"
    expect illustrator().get("/quotes").int_at("items.size") == 0
  })
}

test "a picture is commissioned once" {
  with_server(() => {
    ((ash, fox), birch) = (open_studio(), new_client("Birch"))
    (for_ash, for_birch) =
      (send_quote(ash, fox, [], usual_terms), send_quote(birch, fox, [], usual_terms))
    expect accept_quote(birch, for_ash).status() == 404
    expect accept_quote(ash, for_ash).text_at("stage") == "commissioned"
    expect accept_quote(ash, for_ash).text_at("code") == "wrong_status"
    expect accept_quote(birch, for_birch).text_at("code") == "already_commissioned"
  })
}

test "a client's commission comes before their other permissions" {
  with_server(() => {
    (ash, fox) = open_studio()
    commission = send_quote(ash, fox, [], usual_terms)
    extra = send_quote(ash, fox, [permission(cover("FR"))])
    expect accept_quote(ash, extra).text_at("code") == "commission_first"
    expect accept_quote(ash, commission).int_at("lines.size") == 3
    expect accept_quote(ash, extra).int_at("lines.size") == 4

    owl = studio.new_picture("Owl")
    _ = agree(ash, owl, [permission(cover("FR"))])
    late = draft_quote(ash, owl, [], usual_terms).int_at("id")
    expect illustrator().post("/quotes/{late}/send", "").text_at("code") == "already_billed"
  })
}

// ## A commission that's declined or withdrawn

fn decline_quote(client: Client, quote: Int) -> Reply {
  client.director.post("/quotes/{quote}/decline", "")
}

fn quote_statuses() -> List<Text> { listed("/quotes", "status") }

test "a license is withdrawn with the commission that it was offered beside" {
  with_server(() => {
    (ash, fox) = open_studio(country_year: 60, world_year: 200)
    commission = send_quote(ash, fox, [], usual_terms)
    _ = studio.declare_use(ash, fox, job_scope())
    expect illustrator().post("/quotes/2/send", "").json_at("permissions.0.fee") == "300.00"

    (caller, verb, status) =
      each((ash.director, "decline", "declined"), (illustrator(), "withdraw", "withdrawn"))
    expect caller.post("/quotes/{commission}/{verb}", "").text_at("status") == status
    expect quote_statuses() == [status, "withdrawn"]
    expect refusal(accept_quote(ash, 2)) == "409 wrong_status"
    expect accept_quote(ash, send_quote(ash, fox, [], usual_terms)).json_at("total") == "1000.00"
  })
}

// Sends two commissions and a license, and drafts a second license. Their ids are 1 to 4.
fn offer_two_commissions(client: Client, picture: Int) {
  for _ in 0..2 { _ = send_quote(client, picture, [], usual_terms) }
  _ = send_quote(client, picture, [permission(job_scope())])
  _ = draft_quote(client, picture, [permission(job_scope())])
}

test "a license goes with the last commission on offer, and a draft can still be sent" {
  with_server(() => {
    (ash, fox) = open_studio()
    offer_two_commissions(ash, fox)
    expect decline_quote(ash, 1).status() == 200
    expect quote_statuses() == ["declined", "sent", "sent", "draft"]
    expect decline_quote(ash, 2).status() == 200
    expect quote_statuses() == ["declined", "declined", "withdrawn", "draft"]
    expect illustrator().post("/quotes/4/send", "").status() == 200
    expect accept_quote(ash, 4).json_at("total") == "300.00"
  })
}

test "a license stays on offer once another commission has been accepted" {
  with_server(() => {
    (ash, fox) = open_studio()
    offer_two_commissions(ash, fox)
    expect accept_quote(ash, 1).status() == 200 and decline_quote(ash, 2).status() == 200
    expect accept_quote(ash, 3).json_at("total") == "1300.00"
  })
}

test "only that client's quotes for that picture are withdrawn, and only with a commission" {
  with_server(() => {
    ((ash, fox), birch, owl) = (open_studio(), new_client("Birch"), studio.new_picture("Owl"))
    offered = [permission(job_scope())]
    for (client, picture) in [(ash, fox), (ash, owl), (birch, fox)] {
      _ = (send_quote(client, picture, [], usual_terms), send_quote(client, picture, offered))
    }

    expect illustrator().post("/quotes/1/withdraw", "").status() == 200
    expect quote_statuses() == ["withdrawn", "withdrawn", "sent", "sent", "sent", "sent"]

    (first, second) = (send_quote(ash, fox, offered), send_quote(ash, fox, offered))
    expect decline_quote(ash, first).status() == 200 and accept_quote(ash, second).status() == 200
  })
}

test "a license can't be accepted while both of its commissions are being taken off offer" {
  with_server(() => {
    (ash, fox) = open_studio()
    offer_two_commissions(ash, fox)
    answers = tasks.map_index(3, at => match at {
      0 => decline_quote(ash, 1).status()
      1 => illustrator().post("/quotes/2/withdraw", "").status()
      else => accept_quote(ash, 3).status()
    })

    expect answers == [200, 200, 409]
    expect quote_statuses() == ["declined", "withdrawn", "withdrawn", "draft"]
  })
}

// ## What the client holds already

test "a quote can't be accepted while a move has given the client all that it's for" {
  with_server(() => {
    (ash, fox) = open_studio(country_year: 60, world_year: 200)
    bill = agree(ash, fox, [permission(job_scope())])
    _ = studio.record_transfer(ash, "400")
    _ = studio.declare_use(ash, fox, cover("GB", "2090-07-01", "2095-06-30"))
    expect illustrator().post("/quotes/2/send", "").json_at("permissions.0.fee") == "60.00"

    expect studio.send_move(illustrator(), bill, 1, "2090-07-01", "2095-06-30").status() == 200
    expect refusal(accept_quote(ash, 2)) == "409 already_held"
    expect quote_statuses() == ["accepted", "sent"]
    expect ash.director.get("/bills/{bill}").json_at("total") == "300.00"
    expect studio.account(ash, "credit") == "100.00"

    expect studio.send_move(illustrator(), bill, 1, "2090-01-01", "2094-12-31").status() == 200
    expect accept_quote(ash, 2).json_at("total") == "360.00"
    expect studio.account(ash, "credit") == "40.00"
  })
}

test "a permission that's repeated within a quote, or partly held, is charged in full" {
  with_server(() => {
    (ash, fox) = open_studio()
    twice = send_quote(ash, fox, List.filled(2, permission(job_scope())))
    expect accept_quote(ash, twice).json_at("total") == "600.00"
    longer = send_quote(ash, fox, [permission(cover("GB", "2090-01-01", "2095-12-31"))])
    expect accept_quote(ash, longer).json_at("total") == "900.00"
  })
}

// Returns "sent", or the refusal.
fn try_sending(client: Client, picture: Int, permissions: [Text], terms: Str = "null") -> Text {
  id = draft_quote(client, picture, permissions, terms).int_at("id")
  reply = illustrator().post("/quotes/{id}/send", "")
  if reply.status() == 200 { reply.text_at("status") } else { refusal(reply) }
}

test "a quote can't be sent if it charges for a permission that the client has all of" {
  with_server(() => {
    (ash, fox) = open_studio()
    _ = agree(ash, fox, [permission(cover("GB", "2090-01-01", "2092-12-31"))])
    _ = agree(ash, fox, [permission(cover("GB", "2093-01-01", "2094-12-31"))])
    (held, france) = (permission(job_scope()), permission(job_scope().replace("GB", "FR")))
    expect try_sending(ash, fox, [held]) == "409 already_held"
    expect try_sending(ash, fox, [held, france]) == "409 already_held"
    expect try_sending(ash, fox, [france, held]) == "409 already_held"
    expect quote_statuses() == ["accepted", "accepted", "draft", "draft", "draft"]

    _ = illustrator().put("/media/poster", `{"country_year":1,"world_year":1}`)
    for offered in [
      permission(job_scope(), fee: 0),
      permission(job_scope(), is_exclusive: true),
      permission(cover("GB", "2090-01-01", "2095-01-01")),
      permission(cover("GB,IE", "2090-01-01", "2094-12-31")),
      held.replace("book_cover", "poster"),
    ] {
      expect try_sending(ash, fox, [offered]) == "sent"
    }

    expect try_sending(new_client("Birch"), fox, [held]) == "sent"
    expect try_sending(ash, studio.new_picture("Owl"), [held]) == "sent"
  })
}

test "an exclusive permission covers either kind, even before it's billed" {
  with_server(() => {
    (ash, fox) = open_studio()
    _ = agree(ash, fox, [permission(cover("world"), is_exclusive: true)], usual_terms)
    offered = permission(cover("GB"), is_exclusive: each(true, false))
    expect try_sending(ash, fox, [offered]) == "409 already_held"
  })
}

test "every other refusal of a quote comes before already_held" {
  with_server(() => {
    ((ash, fox), birch, held) = (open_studio(), new_client("Birch"), permission(cover("GB")))
    _ = agree(ash, fox, [held])
    expect try_sending(ash, fox, [held], usual_terms) == "409 already_billed"
    _ = agree(birch, fox, [permission(cover("FR"), is_exclusive: true)], usual_terms)
    expect try_sending(ash, fox, [held], usual_terms) == "409 already_commissioned"
    expect try_sending(ash, fox, [held, permission(cover("FR"))]) == "409 rights_taken"
  })
}

test "of three identical quotes that are accepted at once, one is billed" {
  with_server(() => {
    (ash, fox) = open_studio()
    _ = agree(ash, fox, [permission(cover("FR"), fee: 0)])
    sent = List.filled_by(3, _ => send_quote(ash, fox, [permission(job_scope())]))
    expect tasks.map(sent, id => accept_quote(ash, id).status()).sorted() == [200, 409, 409]
    expect studio.account(ash, "owed") == "300.00"
  })
}

// ## Other clients' rights

// Ash takes `first` after Birch was sent `second`. Returns whether Birch can still accept it.
fn can_both_accept(ash: Client, birch: Client, first: Text, second: Text) -> Bool {
  picture = studio.new_picture("Owl")
  quote = send_quote(birch, picture, [second])
  _ = agree(ash, picture, [first])
  reply = accept_quote(birch, quote)
  if reply.status() == 200 { return true }

  // The database refuses it too, if the route's check is skipped.
  expect reply.text_at("code") == "rights_taken"
  expect rule_against("""
    with accepted as (update quote set status = 'accepted' where id = {quote}),
    added as (
      insert into bill (picture_id, client_id) values ({picture}, {birch.id}) returning id)
    insert into line (bill_id, number, kind, permission_id, amount, due_on)
    select added.id, 1, 'permission', permission.id, fee, '2027-03-31'
    from added, permission where quote_id = {quote}
    """)
    == "exclusive_rights"
  false
}

test "two clients' rights can't overlap if either is exclusive" {
  with_server(() => {
    ((ash, _), birch) = (open_studio(), new_client("Birch"))
    _ = illustrator().put("/media/poster", `{"country_year":1,"world_year":1}`)
    for (first, second, do_overlap) in [
      (cover("GB,IE"), cover("FR,IE"), true),
      (cover("GB"), cover("FR"), false),
      (cover("world"), cover("FR"), true),
      (cover("FR,GB"), cover("world except GB"), true),
      (cover("world except GB"), cover("GB"), false),
      (cover("GB"), cover("world except GB"), false),
      (cover("world except GB"), cover("world except FR"), true),
      (cover("GB"), cover("GB", "2032-12-31", "2040-01-01"), true),
      (cover("GB"), cover("GB", "2033-01-01", "2040-01-01"), false),
      (cover("GB"), cover("GB").replace("book_cover", "poster"), false),
    ] {
      for (is_first_exclusive, is_second_exclusive) in [(true, false), (false, true)] {
        for_ash = permission(first, is_exclusive: is_first_exclusive)
        for_birch = permission(second, is_exclusive: is_second_exclusive)
        expect can_both_accept(ash, birch, for_ash, for_birch) == not do_overlap
      }
    }

    expect can_both_accept(ash, birch, permission(cover("GB")), permission(cover("GB")))
  })
}

test "an exclusive right stops a quote being sent to others, but not to its holder" {
  with_server(() => {
    ((ash, fox), birch) = (open_studio(), new_client("Birch"))
    _ = agree(ash, fox, [permission(cover("GB"), is_exclusive: true)], usual_terms)
    _ = agree(ash, fox, [permission(cover("world"))])
    draft = draft_quote(birch, fox, [permission(cover("GB"))]).int_at("id")
    expect illustrator().post("/quotes/{draft}/send", "").text_at("code") == "rights_taken"
  })
}

test "when three clients accept an exclusive right at once, one gets it" {
  with_server(() => {
    (ash, fox) = open_studio()
    rivals = [ash, new_client("Birch"), new_client("Cedar")]
    sent =
      rivals.map(rival => send_quote(rival, fox, [permission(cover("GB"), is_exclusive: true)]))
    statuses = tasks.map_index(3, at => accept_quote(rivals[at], sent[at]).status())
    expect statuses.sorted() == [200, 409, 409]
  })
}
