import keys
import server/scenarios
import ./studio {
  agree, declare_use, illustrator, job_scope, listed, new_job, open_studio, permission,
  report_transfer, with_server,
}

with scenarios
with Keys, keys.KeyChecks = studio.secrets()

test "a confirmation that names an amount is refused" {
  with_server(() => {
    (ash, fox) = open_studio()
    _ = agree(ash, fox, [permission(job_scope())])
    _ = (declare_use(ash, fox, job_scope()), report_transfer(ash.director, ash, "300"))

    expect illustrator().post("/transfers/1/confirm", `{"amount": 30}`).status() == 400
    expect listed("/transfers", "status") == ["reported"]
    expect listed("/uses", "status") == ["awaiting_payment"]
    expect illustrator().post("/transfers/1/confirm", `{}`).status() == 200
    expect listed("/uses", "status") == ["cleared"]
  })
}

test "a body is refused after the caller, and before a missing row" {
  with_server(() => {
    (ash, _) = open_studio()
    (stranger, path) = (studio.with_token("eve", "a guess"), "/transfers/99/confirm")
    for (caller, status) in [(stranger, 401), (ash.director, 403), (illustrator(), 400)] {
      expect caller.post(path, `{"amount": 30}`).status() == status
    }

    expect illustrator().post(path, `{}`).status() == 404
  })
}

test "a cancellation takes an empty object, and nothing else" {
  with_server(() => {
    (ash, _) = open_studio()
    bill = new_job(ash)
    path = "/bills/{bill}/cancel"
    for body in [`{"line": 4}`, `{"line":null}`, `{}{}`, `{`, "[]", "null", "4", `""`, " "] {
      expect ash.director.post(path, body).status() == 400
    }

    expect ash.director.post(path, "line=4", :form).status() == 400
    expect ash.director.call_with_bytes("POST", path, [0xff]).status() == 400
    expect ash.director.get("/bills/{bill}").json_at("total") == "1300.00"

    // curl's -d says that any body is a form.
    for body in ["", `{}`, " \{ }\r\n"] {
      for kind in [scenarios.BodyType.json, :form, :text] {
        expect ash.director.post("/bills/{new_job(ash)}/cancel", body, kind).status() == 200
      }
    }
  })
}

// It finds the routes by itself, including any that's added later. A body is judged before the
// route's row is looked for, so none has to exist.
test "no write ignores a field that it's sent, or minds an empty object in place of no body" {
  with_server(() => {
    (ash, _) = open_studio()
    writes = scenarios.served_routes().filter(((method, _)) => method is not "GET" | "HEAD")
    expect writes.has(("POST", "/bills/:id/cancel"))

    var ignoring = List<Text>()
    for (method, pattern) in writes {
      path = pattern.replace(":id", "99").replace(":name", "poster")
      for caller in [illustrator(), ash.director] {
        bare = caller.call(method, path, "").status()
        if bare == 403 { continue }
        if bare != 400 { expect caller.call(method, path, `{}`).status() == bare }
        if caller.call(method, path, `{"unheard_of":1}`).status() != 400 {
          ignoring.push("{method} {pattern}")
        }
      }
    }

    expect ignoring == []
  })
}
