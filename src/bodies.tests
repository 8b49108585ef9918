import keys
import server/scenarios
import ./studio {
  agree, declare_use, illustrator, job_scope, listed, new_job, open_studio, permission,
  report_transfer, with_server,
}

with scenarios
with Keys, keys.KeyChecks = studio.secrets()

test "a confirmation that names an amount is refused" {
  with_server(() => {
    (ash, fox) = open_studio()
    _ = agree(ash, fox, [permission(job_scope())])
    _ = (declare_use(ash, fox, job_scope()), report_transfer(ash.director, ash, "300"))

    expect illustrator().post("/transfers/1/confirm", `{"amount": 30}`).status() == 400
    expect listed("/transfers", "status") == ["reported"]
    expect listed("/uses", "status") == ["awaiting_payment"]
    expect illustrator().post("/transfers/1/confirm", `{}`).status() == 200
    expect listed("/uses", "status") == ["cleared"]
  })
}

test "a cancellation takes an empty object, and nothing else" {
  with_server(() => {
    (ash, _) = open_studio()
    bill = new_job(ash)
    path = "/bills/{bill}/cancel"
    for body in [`{"line": 4}`, `{"line":null}`, `{}{}`, `{`, "[]", "null", "4", `""`, " "] {
      expect ash.director.post(path, body).status() == 400
    }

    expect ash.director.post(path, "line=4", :form).status() == 400
    expect ash.director.call_with_bytes("POST", path, [0xff]).status() == 400
    expect ash.director.get("/bills/{bill}").json_at("total") == "1300.00"

    // curl's -d says that any body is a form.
    for body in ["", `{}`, " \{ }\r\n"] {
      for kind in [scenarios.BodyType.json, :form, :text] {
        expect ash.director.post("/bills/{new_job(ash)}/cancel", body, kind).status() == 200
      }
    }
  })
}
