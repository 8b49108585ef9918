import keys
import server/scenarios { anonymous }
import ./studio { new_client, illustrator, with_server, with_token }

with scenarios
with Keys, keys.KeyChecks = studio.secrets()

test "only the illustrator adds a client" {
  with_server(() => {
    expect illustrator().post("/clients", `{"name":"Ash"}`).int_at("days_to_pay") == 30
    expect illustrator().post("/clients", `{"name":" "}`).status() == 400
    expect anonymous().post("/clients", `{"name":"Ash"}`).status() == 401
    expect with_token("eve", "a guess").post("/clients", `{"name":"Ash"}`).status() == 401
  })
}

test "an art director sees only their own client" {
  with_server(() => {
    (_, birch) = (new_client("Ash"), new_client("Birch"))
    expect illustrator().get("/clients").int_at("items.size") == 2
    expect illustrator().get("/directors").int_at("items.1.client_id") == birch.id
    seen = birch.director.get("/clients")
    expect seen.int_at("items.size") == 1 and seen.text_at("items.0.name") == "Birch"
    expect birch.director.get("/directors").status() == 403
    expect illustrator().post("/directors", `{"client_id":9,"name":"Cy"}`).status() == 404
  })
}

test "a token stops working once it's replaced or revoked" {
  with_server(() => {
    ash = new_client("Ash")
    expect ash.director.post("/directors/1/token", "").status() == 403
    renewed = with_token("Ash", illustrator().post("/directors/1/token", "").text_at("token"))
    expect ash.director.get("/clients").status() == 401
    expect renewed.get("/clients").status() == 200
    expect illustrator().delete("/directors/1/token").status() == 204
    expect renewed.get("/clients").status() == 401
  })
}

test "a token that's replaced twice under one key is new each time" {
  with_server(() => {
    _ = new_client("Ash")
    caller = illustrator().with_header("idempotency-key", "k")
    tokens = List.filled_by(2, _ => caller.post("/directors/1/token", "").text_at("token"))
    expect tokens[0] != tokens[1]
    expect tokens.map(token => with_token("Ash", token).get("/clients").status()) == [401, 200]
  })
}

test "a client has from 0 to 365 days to pay" {
  with_server(() => {
    for (days, status) in [(-1, 400), (0, 201), (365, 201), (366, 400)] {
      body = "\{\"name\":\"Ash\",\"days_to_pay\":{days}}"
      expect illustrator().post("/clients", body).status() == status
    }
  })
}
