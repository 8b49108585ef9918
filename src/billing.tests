import keys
import server/scenarios { wait }
import ./studio {
  agree, cover, illustrator, new_client, open_studio, permission, usual_terms, with_server,
}

with scenarios
with Keys, keys.KeyChecks = studio.secrets()

test "each approval bills its stage" {
  with_server(() => {
    (ash, fox) = open_studio()
    path = "/bills/{agree(ash, fox, [permission(cover("GB"))], usual_terms)}"
    opened = ash.director.get(path)
    expect opened.json_at("total") == "1300.00" and opened.json_at("lines.0.amount") == "250.00"
    expect opened.text_at("lines.0.due_on") == "2027-03-31"
    expect not opened.json_at("lines.1").contains("due_on")

    expect ash.director.post("{path}/approve_final", "").text_at("code") == "out_of_order"
    expect illustrator().post("{path}/approve_sketch", "").status() == 403
    expect new_client("Birch").director.post("{path}/approve_sketch", "").status() == 404
    wait(24h)
    expect ash.director.post("{path}/approve_sketch", "").text_at("lines.1.due_on") == "2027-04-01"
    expect ash.director.post("{path}/approve_sketch", "").text_at("code") == "out_of_order"

    finished = ash.director.post("{path}/approve_final", "")
    expect finished.text_at("lines.3.due_on") == "2027-04-01"
    expect illustrator().get(path).body == finished.body
    expect ash.director.get("/bills?picture_id={fox}").text_at("items.0.stage") == "final_approved"
  })
}
