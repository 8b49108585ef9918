// The illustrator adds clients and their art directors, and hands out the directors' tokens.
import error
import json { Json }
import sql { Row }
import server/auth
import server/db { Page, Tx }
import server/http { Created }
import server/owned
import server/row
import server/row_ids { Id }
import server/verbs { Verbs }
import ./access { Clients, Directors, Illustrator, Party }
import ./bodies { NoBody }
import ./day { Day }

pub fn add_routes(edit router: http.Router<Text>) {
  router.change("POST /clients", add_client)
  router.query("GET /clients", list_clients)
  router.change("POST /directors", add_director)
  router.query("GET /directors", list_directors)

  // A token is never stored, so a retry can't be sent the same one. It gets a new one.
  router.change("POST /directors/:id/token", replace_token, key: :ignored)
  router.change("DELETE /directors/:id/token", revoke_token)
}

type Name = Text where not it.is_blank() and it.char_count() <= 200
type DaysToPay = Int where 0 <= it <= 365

data NewClient is Json { name: Name, days_to_pay: DaysToPay = 30 }
data Client is Json, Row { id: Id<Clients>, name: Text, days_to_pay: DaysToPay }

fn add_client(illustrator: Illustrator, edit tx: Tx, new: NewClient) -> Created<Client> {
  Created(row.required(tx.execute_one<Client>("""
    insert into {access.clients(illustrator.party)} (name, days_to_pay)
    values ({new.name}, {new.days_to_pay}) returning *
    """)))
}

fn list_clients(party: Party, edit tx: Tx, paging: owned.Wanted<100>) -> Page<Client> {
  tx.page<Client>(access.clients(party), "id", paging.page())
}

// Fails with 404 unless there's such a client, and the party may see it.
pub fn check_client(edit tx: Tx, party: Party, id: Int) {
  _ = error.found(tx.find<Client>(access.clients(party), id))
}

// When a line that's billed to this client today has to be paid.
pub fn due_date(edit tx: Tx, party: Party, id: Int) -> Day {
  day.today() + Day(error.found(tx.find<Client>(access.clients(party), id)).days_to_pay)
}

data NewDirector is Json { client_id: Int, name: Name }
data ArtDirector is Json, Row { id: Id<Directors>, client_id: Int, name: Text }

fn add_director(illustrator: Illustrator, edit tx: Tx, new: NewDirector) -> Created<ArtDirector> {
  check_client(edit tx, illustrator.party, new.client_id)
  Created(row.required(tx.execute_one<ArtDirector>("""
    insert into {access.directors(illustrator)} (client_id, name)
    values ({new.client_id}, {new.name}) returning *
    """)))
}

fn list_directors(
  illustrator: Illustrator,
  edit tx: Tx,
  paging: owned.Wanted<100>,
) -> Page<ArtDirector> {
  tx.page<ArtDirector>(access.directors(illustrator), "id", paging.page())
}

// The director's last token stops working.
fn replace_token(illustrator: Illustrator, edit tx: Tx, id: Int, _: NoBody) -> http.Response {
  token = auth.new_token()
  tx.must_change(
    "update {access.directors(illustrator)} set token_hash = {token.hash} where id = {id}"
  )
  http.json_with_token(201, "token", token)
}

fn revoke_token(illustrator: Illustrator, edit tx: Tx, id: Int, _: NoBody) {
  tx.must_change("update {access.directors(illustrator)} set token_hash = null where id = {id}")
}
