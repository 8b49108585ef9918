// What the scenes share. A scene runs the real server beside an empty database, on a simulated
// network and clock. The clock starts on 2027-03-01.
import json
import keys { FakeKeys }
import sql
import server/db { Schema }
import server/scenarios { Reply, TestClient, as_user }
import server/test_db
import ./database
import ./main

const illustrator_token: Str = "the illustrator's token for tests"

// The test database accepts any client, so its password is empty.
pub fn secrets() -> FakeKeys {
  FakeKeys.with_keys([("DATABASE_URL", "".bytes), ("ILLUSTRATOR_TOKEN", illustrator_token.bytes)])
}

pub fn with_server(scene: fn()) { test_db.run(main.main, database.Migrations.steps, scene) }

pub fn with_token(name: Str, token: Str) -> TestClient {
  as_user(name).with_header("authorization", "Bearer {token}")
}

pub fn illustrator() -> TestClient { with_token("illustrator", illustrator_token) }

// A client, and the art director who acts for it.
pub data Client { id: Int, director: TestClient }

pub fn new_client(name: Str, days_to_pay: Int = 30) -> Client {
  client = json.object().put("name", name).put("days_to_pay", days_to_pay).finish()
  id = illustrator().post("/clients", client).int_at("id")
  director = json.object().put("client_id", id).put("name", "{name}'s director").finish()
  director_id = illustrator().post("/directors", director).int_at("id")
  token = illustrator().post("/directors/{director_id}/token", "").text_at("token")
  Client { id, director: with_token(name, token) }
}

pub fn new_picture(title: Str) -> Int {
  illustrator().post("/pictures", json.object().put("title", title).finish()).int_at("id")
}

// Adds the client Ash, one picture and the medium book_cover.
pub fn open_studio(country_year: Int = 100, world_year: Int = 250) -> (Client, Int) {
  rates = json.object().put("country_year", country_year).put("world_year", world_year).finish()
  expect illustrator().put("/media/book_cover", rates).status() == 204
  (new_client("Ash"), new_picture("Fox"))
}

// A book cover's scope, as JSON.
pub fn cover(territory: Str, starts_on: Str = "2028-01-01", ends_on: Str = "2032-12-31") -> Text {
  json.object()
    .put("medium", "book_cover")
    .put("territory", territory)
    .put("starts_on", starts_on)
    .put("ends_on", ends_on)
    .finish()
}

pub fn permission(scope: Str, fee: Int = 300, is_exclusive: Bool = false) -> Text {
  "\{\"scope\":{scope},\"is_exclusive\":{is_exclusive},\"fee\":{fee}}"
}

pub const usual_terms: Str = """
  \{"fee":1000,
   "billed_percent":\{"commissioned":25,"sketch_approved":25,"final_approved":50},
   "canceled_percent":\{"commissioned":10,"sketch_approved":60,"final_approved":100}}
  """

// The usual terms, with another share for canceling before the sketch is approved.
pub fn terms_with_first_share(percent: Int) -> Text {
  usual_terms.replace(`"commissioned":10`, "\"commissioned\":{percent}")
}

pub fn draft_quote(
  client: Client,
  picture: Int,
  permissions: [Text],
  terms: Str = "null",
) -> Reply {
  illustrator().post(
    "/quotes",
    """
      \{"picture_id":{picture},"client_id":{client.id},"creation":{terms},
       "permissions":[{permissions.join(",")}]}
      """,
  )
}

// Returns the quote's id.
pub fn send_quote(client: Client, picture: Int, permissions: [Text], terms: Str = "null") -> Int {
  id = draft_quote(client, picture, permissions, terms).int_at("id")
  expect illustrator().post("/quotes/{id}/send", "").status() == 200
  id
}

pub fn accept_quote(client: Client, quote: Int) -> Reply {
  client.director.post("/quotes/{quote}/accept", "")
}

// Has the client accept a new quote, and returns their bill's id.
pub fn agree(client: Client, picture: Int, permissions: [Text], terms: Str = "null") -> Int {
  accept_quote(client, send_quote(client, picture, permissions, terms)).int_at("id")
}

// Approves the sketch and the final.
pub fn finish(client: Client, bill: Int) {
  for step in ["approve_sketch", "approve_final"] {
    expect client.director.post("/bills/{bill}/{step}", "").status() == 200
  }
}

pub fn cancel_bill(client: Client, bill: Int) -> Reply {
  client.director.post("/bills/{bill}/cancel", "")
}

// A commission of a new picture on the usual terms, whose line 4 is the `offered` permission.
// Returns its bill's id.
pub fn new_job(client: Client, offered: Text = permission(job_scope())) -> Int {
  agree(client, new_picture("Job"), [offered], usual_terms)
}

pub fn job_scope() -> Text { cover("GB", "2090-01-01", "2094-12-31") }

pub fn finished_job(client: Client, offered: Text = permission(job_scope())) -> Int {
  bill = new_job(client, offered)
  finish(client, bill)
  bill
}

pub fn send_move(caller: TestClient, bill: Int, line: Int, starts_on: Str, ends_on: Str) -> Reply {
  body = json.object().put("line", line).put("starts_on", starts_on).put("ends_on", ends_on)
  caller.post("/bills/{bill}/move_permission", body.finish())
}

pub fn refusal(reply: Reply) -> Text { "{reply.status()} {reply.text_at("code")}" }

// The same, with the words that the caller is given.
pub fn worded_refusal(reply: Reply) -> Text { "{refusal(reply)}: {reply.text_at("error")}" }

// Returns the fields with these names, with a space between each.
pub fn fields(reply: Reply, names: Str, under: Str = "") -> Text {
  names.words().map(name => reply.json_at("{under}{name}").replace("\"", "")).join(" ")
}

// The same for each item of a list.
pub fn listed(path: Str, names: Str) -> List<Text> {
  page = illustrator().get(path)
  List.filled_by(page.int_at("items.size"), at => fields(page, names, under: "items.{at}."))
}

pub fn bill_fields(bill: Int, names: Str) -> Text {
  fields(illustrator().get("/bills/{bill}"), names)
}

pub fn account(client: Client, names: Str) -> Text {
  fields(client.director.get("/clients/{client.id}/account"), names)
}

pub fn report_payment(payer: TestClient, bill: Int, line: Int, amount: Str) -> Reply {
  payer.post("/bills/{bill}/payments", "\{\"line\":{line},\"amount\":{amount}}")
}

// The client reports a payment and the illustrator confirms it. Returns its id.
pub fn pay(client: Client, bill: Int, line: Int, amount: Str) -> Int {
  id = report_payment(client.director, bill, line, amount).int_at("id")
  expect illustrator().post("/payments/{id}/confirm", "").status() == 200
  id
}

pub fn report_transfer(
  payer: TestClient,
  client: Client,
  amount: Str,
  bills: [Int] = [],
  reference: Str? = none,
) -> Reply {
  body = "\{\"amount\":{amount},\"bill_ids\":{bills}{text_field("reference", reference)}}"
  payer.post("/clients/{client.id}/transfers", body)
}

// The illustrator records a transfer. Returns its id.
pub fn record_transfer(client: Client, amount: Str, bills: [Int] = []) -> Int {
  report_transfer(illustrator(), client, amount, bills).int_at("id")
}

// A transfer's payments, each as its bill, its line and its amount.
pub fn shares(transfer: Int) -> List<Text> {
  listed("/payments?transfer_id={transfer}", "bill_id line amount")
}

pub fn declare_use(client: Client, picture: Int, scope: Str, description: Str? = none) -> Reply {
  body = "\{\"picture_id\":{picture},\"scope\":{scope}{text_field("description", description)}}"
  client.director.post("/uses", body)
}

// One more field for a JSON object, or nothing if there's no text.
fn text_field(name: Str, text: Str?) -> Text {
  if text is some(given) { ",\"{name}\":{json.quote(given)}" } else { "" }
}

// Sends the database a statement itself, to set up what no route could, or could quickly.
pub fn run_sql(statement: sql.Sql) {
  with db.Pool = db.new_pool(), db.Db = test_db.of_scene() {
    _ = db.execute(db.unchecked(statement))
  }
}

// Returns the database's rule that refuses a statement, or none if it goes through.
pub fn rule_against(statement: sql.Sql) -> Text? {
  run_sql(statement) catch e { return Text("{e}".trim_prefix("it broke the rule ")) }
  none
}

// Time passes quickest while the server is off.
pub fn skip_days(count: Int) {
  scenarios.kill()
  scenarios.wait(24h * count)
  scenarios.start([])
}
