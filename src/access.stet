// Who is calling, and which rows they may reach. A statement takes each table from one of these
// functions, so a handler can't forget whose rows they are.

import error
import keys
import sql { Row }
import server/auth
import server/db { Tx }
import server/http { MaybeStaff, SignedIn, Staff }
import server/row_ids
import server/tables
import server/verbs
import ./rights { Right }

// ## Callers

// In order of rank, since the library knows a role by its number.
pub type Role = director | illustrator

data TokenOwner is Row { id: Int }

// The illustrator's token is a setting. An art director's is stored, as its hash.
pub fn sign_in(request: http.SignInRequest, illustrator_token: keys.Key) -> auth.SignIn<Text> {
  proof = auth.verify_key("ILLUSTRATOR_TOKEN", request.bearer(), illustrator_token) catch e {
    return auth.key_unavailable(e)
  }

  if proof is not none {
    return auth.by_proof_lookup(proof, _ => :found("illustrator", Int(Role.illustrator)))
  }

  auth.by_hash(request.bearer(), hash => {
    owner = Directors.whole().find_by_token<TokenOwner>("token_hash", hash) else return :unknown
    :found("{owner.id}", Int(Role.director))
  })
}

// Anyone who is signed in: one client's art director, or the illustrator, who has no client.
pub check Party { pub readonly client_id: Int? }

pub fn Party.is_illustrator(self) -> Bool { @client_id is none }

// Returns a party that reaches only this client's rows, as their own art director does.
pub fn Party.for_client(self, client_id: Int) -> Party {
  claim succeeds == (@client_id is none or @client_id == client_id)
  claim if succeeds { result.client_id == client_id }

  if @client_id is some(own) and own != client_id { fail error.not_found() }
  Party { client_id }
}

pub Party is verbs.Caller<Text> {
  checks = ["party"]
  fn admit(take by: MaybeStaff<Text>, _: (), edit tx: Tx) -> Party {
    if by.staff is not none { return Party { client_id: none } }
    Party { client_id: employer_of(edit tx, by.caller) }
  }
}

pub check Illustrator { pub readonly party: Party } where party.is_illustrator()

pub Illustrator is verbs.Caller<Text> {
  checks = ["illustrator"]
  fn admit(take _by: Staff<Text>, _: (), edit _tx: Tx) -> Illustrator {
    Illustrator { party: Party { client_id: none } }
  }
}

pub check Director { pub readonly party: Party } where not party.is_illustrator()

pub Director is verbs.Caller<Text> {
  checks = ["director"]
  fn admit(take by: MaybeStaff<Text>, _: (), edit tx: Tx) -> Director {
    if by.staff is not none {
      fail error.forbidden("only the client's art director can do that")
    }

    Director { party: Party { client_id: employer_of(edit tx, by.caller) } }
  }
}

// A declared use drafts a quote in the illustrator's name. package.stet lets only uses.stet call
// this.
pub fn as_illustrator() -> Illustrator { Illustrator { party: Party { client_id: none } } }

fn employer_of(edit tx: Tx, director: SignedIn<Text>) -> Int {
  id = director.id.to_int() else panic("sign_in gives an art director their row's id")
  tx.one<Int>("select client_id from {Directors.rows()} where id = {id} and token_hash is not null")
    else fail error.new(401, "that token has been revoked")
}

// ## Tables

pub type Rows<T> = sql.Writable<T, sql.Everyone>

pub type Clients {}
Clients is tables.Shared { name = "client" }

pub Clients is row_ids.Table {
  Key = Int
  fn column() -> row_ids.Column { Clients.whole().ids_in("id") }
}

pub fn clients(party: Party) -> Rows<Clients> {
  client_id = party.client_id else return Clients.rows()
  Clients.rows().where("id = {client_id}")
}

pub type Directors {}

Directors is tables.Shared {
  name = "director"
  fixed = ["client_id"]
}

pub Directors is row_ids.Table {
  Key = Int
  fn column() -> row_ids.Column { Directors.whole().ids_in("id") }
}

pub fn directors(_: Illustrator) -> Rows<Directors> { Directors.rows() }

pub type Media {}
Media is tables.Shared { name = "medium" }

pub fn media(_: Party) -> Rows<Media> { Media.rows() }

pub type Pictures {}
Pictures is tables.Shared { name = "picture" }

pub Pictures is row_ids.Table {
  Key = Int
  fn column() -> row_ids.Column { Pictures.whole().ids_in("id") }
}

// A client sees the pictures that they've been sent a quote for.
pub fn pictures(party: Party) -> Rows<Pictures> {
  if party.is_illustrator() { return Pictures.rows() }
  Pictures.rows().where("id in (select quote.picture_id from {quotes(party)})")
}

pub type Quotes {}

Quotes is tables.Shared {
  name = "quote"
  fixed = ["picture_id", "client_id"]
}

pub Quotes is row_ids.Table {
  Key = Int
  fn column() -> row_ids.Column { Quotes.whole().ids_in("id") }
}

pub fn quotes(party: Party) -> Rows<Quotes> {
  client_id = party.client_id else return Quotes.rows()
  Quotes.rows().where("client_id = {client_id} and status <> 'draft'")
}

pub type Permissions {}

Permissions is tables.Shared {
  name = "permission"
  fixed = ["quote_id", "medium", "territory", "is_exclusive", "fee"]
}

pub fn permissions(party: Party) -> Rows<Permissions> {
  if party.is_illustrator() { return Permissions.rows() }
  Permissions.rows().where("quote_id in (select quote.id from {quotes(party)})")
}

pub type Bills {}

Bills is tables.Shared {
  name = "bill"
  fixed = ["picture_id", "client_id", "terms"]
}

pub fn bills(party: Party) -> Rows<Bills> {
  client_id = party.client_id else return Bills.rows()
  Bills.rows().where("client_id = {client_id}")
}

pub type Lines {}

Lines is tables.Shared {
  name = "line"
  fixed = ["bill_id", "kind", "permission_id", "amount"]
}

pub fn lines(party: Party) -> Rows<Lines> {
  if party.is_illustrator() { return Lines.rows() }
  Lines.rows().where("bill_id in (select bill.id from {bills(party)})")
}

pub type Payments {}

Payments is tables.Shared {
  name = "payment"
  fixed = ["bill_id", "line", "amount", "transfer_id"]
}

pub Payments is row_ids.Table {
  Key = Int
  fn column() -> row_ids.Column { Payments.whole().ids_in("id") }
}

pub fn payments(party: Party) -> Rows<Payments> {
  if party.is_illustrator() { return Payments.rows() }
  Payments.rows().where("bill_id in (select bill.id from {bills(party)})")
}

pub type Transfers {}

Transfers is tables.Shared {
  name = "transfer"
  fixed = ["client_id", "amount"]
}

pub Transfers is row_ids.Table {
  Key = Int
  fn column() -> row_ids.Column { Transfers.whole().ids_in("id") }
}

pub fn transfers(party: Party) -> Rows<Transfers> {
  client_id = party.client_id else return Transfers.rows()
  Transfers.rows().where("client_id = {client_id}")
}

pub type Uses {}

Uses is tables.Shared {
  name = "declared_use"
  fixed = ["picture_id", "client_id"]
}

pub Uses is row_ids.Table {
  Key = Int
  fn column() -> row_ids.Column { Uses.whole().ids_in("id") }
}

pub fn uses(party: Party) -> Rows<Uses> {
  client_id = party.client_id else return Uses.rows()
  Uses.rows().where("client_id = {client_id}")
}

// ## Questions that cross clients
// An art director may be told that these stand in their way, but never whose they are.

pub fn is_commissioned(edit tx: Tx, picture_id: Int) -> Bool {
  commission = tx.one<Int>("""
    select id from {Bills.rows()}
    where picture_id = {picture_id} and terms is not null and canceled_on is null
    """)
  commission is not none
}

pub fn rights_held(edit tx: Tx, picture_id: Int) -> List<Right> {
  tx.all<Right>("""
    select client_id, medium, territory, starts_on, ends_on, is_exclusive
    from {Bills.rows()}
      join {Lines.rows()} on bill_id = bill.id
      join {Permissions.rows()} on permission.id = permission_id
    where picture_id = {picture_id} and not is_void
    """)
}
