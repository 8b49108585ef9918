// Who is calling, and which rows they may reach. A statement takes each table from one of these
// functions, so a handler can't forget whose rows they are.

import keys
import sql
import server/auth
import server/http { Staff }
import server/row_ids
import server/tables

// ## Callers

// In order of rank, since the library knows a role by its number.
pub type Role = director | illustrator

pub type Illustrator = Staff<Text>

// The illustrator's token is a setting.
pub fn sign_in(request: http.SignInRequest, illustrator_token: keys.Key) -> auth.SignIn<Text> {
  proof = auth.verify_key("ILLUSTRATOR_TOKEN", request.bearer(), illustrator_token) catch e {
    return auth.key_unavailable(e)
  }

  auth.by_proof_lookup(proof, _ => :found("illustrator", Int(Role.illustrator)))
}

// ## Clients

pub type Clients {}
Clients is tables.Shared { name = "client" }

pub Clients is row_ids.Table {
  Key = Int
  fn column() -> row_ids.Column { Clients.whole().ids_in("id") }
}

pub fn clients(_: Illustrator) -> sql.Writable<Clients, sql.Everyone> { Clients.rows() }
