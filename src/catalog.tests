import keys
import server/scenarios
import ./studio { illustrator, new_client, new_picture, with_server }

with scenarios
with Keys, keys.KeyChecks = studio.secrets()

test "only the illustrator adds a picture" {
  with_server(() => {
    _ = new_picture("Fox")
    expect new_client("Ash").director.post("/pictures", `{"title":"Owl"}`).status() == 403
    expect illustrator().get("/pictures").json_at("items") == `[{"id":1,"title":"Fox"}]`
  })
}

test "the illustrator sets a medium's rates, and art directors see only its name" {
  with_server(() => {
    (ash, rates) = (new_client("Ash"), `{"country_year":12.5,"world_year":90}`)
    expect illustrator().put("/media/web", `{"country_year":1,"world_year":2}`).status() == 204
    expect illustrator().put("/media/web", rates).status() == 204
    expect illustrator().put("/media/Web", rates).status() == 404
    expect illustrator().put("/media/web", `{"country_year":0.001,"world_year":2}`).status() == 400
    expect ash.director.put("/media/web", rates).status() == 403

    expect illustrator().get("/media").json_at("items.0.rates.country_year") == "12.50"
    expect ash.director.get("/media").json_at("items") == `[{"name":"web"}]`
  })
}
