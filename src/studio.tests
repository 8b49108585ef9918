// What the scenes share. A scene runs the real server beside an empty database, on a simulated
// network and clock. The clock starts on 2027-03-01.
import json
import keys { FakeKeys }
import server/db { Schema }
import server/scenarios { TestClient, as_user }
import server/test_db
import ./database
import ./main

const illustrator_token: Str = "the illustrator's token for tests"

// The test database accepts any client, so its password is empty.
pub fn secrets() -> FakeKeys {
  FakeKeys.with_keys([("DATABASE_URL", "".bytes), ("ILLUSTRATOR_TOKEN", illustrator_token.bytes)])
}

pub fn with_server(scene: fn()) { test_db.run(main.main, database.Migrations.steps, scene) }

pub fn with_token(name: Str, token: Str) -> TestClient {
  as_user(name).with_header("authorization", "Bearer {token}")
}

pub fn illustrator() -> TestClient { with_token("illustrator", illustrator_token) }

// A client, and the art director who acts for it.
pub data Client { id: Int, director: TestClient }

pub fn new_client(name: Str) -> Client {
  id = illustrator().post("/clients", json.object().put("name", name).finish()).int_at("id")
  director = json.object().put("client_id", id).put("name", "{name}'s director").finish()
  director_id = illustrator().post("/directors", director).int_at("id")
  token = illustrator().post("/directors/{director_id}/token", "").text_at("token")
  Client { id, director: with_token(name, token) }
}

pub fn new_picture(title: Str) -> Int {
  illustrator().post("/pictures", json.object().put("title", title).finish()).int_at("id")
}
