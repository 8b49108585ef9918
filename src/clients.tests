import keys
import server/scenarios { anonymous }
import ./studio { illustrator, with_server, with_token }

with scenarios
with Keys, keys.KeyChecks = studio.secrets()

test "only the illustrator adds a client" {
  with_server(() => {
    expect illustrator().post("/clients", `{"name":"Ash"}`).int_at("days_to_pay") == 30
    expect illustrator().post("/clients", `{"name":" "}`).status() == 400
    expect anonymous().post("/clients", `{"name":"Ash"}`).status() == 401
    expect with_token("eve", "a guess").post("/clients", `{"name":"Ash"}`).status() == 401
  })
}
