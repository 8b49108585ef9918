import keys
import tasks
import server/scenarios
import ./studio {
  agree, cancel_bill, cover, declare_use, finish, illustrator, job_scope, new_client, open_studio,
  pay, permission, report_payment, usual_terms, with_server,
}

with scenarios
with Keys, keys.KeyChecks = studio.secrets()

fn status_of(use: Int) -> Text { illustrator().get("/uses/{use}").text_at("status") }

test "a use is cleared by the last cent, for as long as that payment stands" {
  with_server(() => {
    (ash, fox) = open_studio()
    bill = agree(ash, fox, [permission(cover("GB"))])
    use = declare_use(ash, fox, cover("GB")).int_at("id")
    _ = pay(ash, bill, 1, "299.99")
    last = report_payment(ash.director, bill, 1, "0.01").int_at("id")
    expect status_of(use) == "awaiting_payment"
    expect illustrator().post("/payments/{last}/confirm", "").status() == 200
    expect status_of(use) == "cleared"
    expect illustrator().post("/payments/{last}/reject", "").status() == 200
    expect status_of(use) == "awaiting_payment"
  })
}

test "a use says which of its parts aren't paid for, and which nothing covers" {
  with_server(() => {
    (ash, fox) = open_studio()
    bill = agree(ash, fox, [permission(cover("GB")), permission(cover("FR"))])
    _ = pay(ash, bill, 1, "300")
    declared = declare_use(ash, fox, cover("FR,GB", ends_on: "2033-01-01"))
    extra_day = cover("FR,GB", "2033-01-01", "2033-01-01")
    expect declared.text_at("status") == "not_covered"
    expect declared.json_at("not_paid_for") == "[{cover("FR")},{extra_day}]"
    expect declared.json_at("not_covered") == "[{extra_day}]"
  })
}

test "what's paid for another client or picture clears nothing" {
  with_server(() => {
    ((ash, fox), birch, owl) = (open_studio(), new_client("Birch"), studio.new_picture("Owl"))
    _ = pay(ash, agree(ash, fox, [permission(cover("GB"))]), 1, "300")
    expect declare_use(birch, fox, cover("GB")).status() == 404

    for (client, picture) in [(birch, fox), (ash, owl)] {
      _ = agree(client, picture, [permission(cover("FR"), fee: 0)])
      expect status_of(declare_use(client, picture, cover("GB")).int_at("id")) == "not_covered"
    }
  })
}

test "permissions wait for the final and end with a cancellation, even if they're free" {
  with_server(() => {
    (ash, fox) = open_studio()
    bill = agree(ash, fox, [permission(cover("GB")), permission(cover("FR"), fee: 0)], usual_terms)
    declared = ["GB", "FR"].map(territory => declare_use(ash, fox, cover(territory)).int_at("id"))
    expect declared.all(use => status_of(use) == "awaiting_payment")
    finish(ash, bill)
    _ = pay(ash, bill, 4, "300")
    expect declared.all(use => status_of(use) == "cleared")
    expect cancel_bill(ash, bill).status() == 200
    expect declared.all(use => status_of(use) == "not_covered")
  })
}

test "uses are listed by status, which leaves out those that were withdrawn" {
  with_server(() => {
    (ash, fox) = open_studio()
    _ = agree(ash, fox, [permission(cover("GB"), fee: 0)])
    for territory in ["GB", "FR", "US"] { _ = declare_use(ash, fox, cover(territory)) }
    expect declare_use(ash, fox, cover("GB").replace("book_cover", "mural")).status() == 400
    expect ash.director.post("/uses/2/withdraw", "").text_at("withdrawn_on") == "2027-03-01"

    expect ash.director.get("/uses?picture_id={fox}").int_at("items.size") == 3
    uncovered = illustrator().get("/uses?status=not_covered")
    expect uncovered.int_at("items.size") == 1 and uncovered.int_at("items.0.id") == 3
  })
}

test "a client can declare 1,000 uses of a picture, whatever others have declared" {
  with_server(() => {
    ((ash, fox), birch, owl) = (open_studio(), new_client("Birch"), studio.new_picture("Owl"))
    for (client, picture) in [(ash, fox), (ash, owl), (birch, fox)] {
      _ = agree(client, picture, [permission(cover("GB"))])
    }

    studio.run_sql("""
      insert into declared_use (picture_id, client_id, medium, territory, starts_on, ends_on)
      select {fox}, {ash.id}, 'book_cover', 'GB', '2028-01-01', '2028-01-01'
      from generate_series(1, 998)
      """)
    statuses = tasks.map_index(3, _ => declare_use(ash, fox, cover("GB")).status())
    expect statuses.sorted() == [201, 201, 409]

    // A withdrawn use is kept, so it still counts.
    expect ash.director.post("/uses/1/withdraw", "").status() == 200
    expect declare_use(ash, fox, cover("FR")).text_at("code") == "too_many_uses"
    expect illustrator().get("/quotes?status=draft").int_at("items.size") == 0

    expect declare_use(ash, owl, cover("GB")).status() == 201
    expect declare_use(birch, fox, cover("GB")).status() == 201
  })
}

test "a use's description has up to 1,000 characters, however many bytes they take" {
  with_server(() => {
    (ash, fox) = open_studio()
    _ = agree(ash, fox, [permission(job_scope())])
    longest = "é".repeat(1000)
    expect declare_use(ash, fox, job_scope(), longest).status() == 201
    expect ash.director.get("/uses/1").text_at("description") == longest
    expect declare_use(ash, fox, job_scope(), "{longest}é").status() == 400
  })
}
