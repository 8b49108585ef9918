// What the illustrator sells: pictures, and the media that they can be licensed for.
import error
import json { Json }
import sql { Row }
import server/db { Page, Tx }
import server/http { Created }
import server/owned
import server/row
import server/row_ids { Id }
import server/verbs { Verbs }
import ./access { Illustrator, Party, Pictures }
import ./rates { Rates }
import ./scope { Medium }

pub fn add_routes(edit router: http.Router<Text>) {
  router.change("POST /pictures", add_picture)
  router.query("GET /pictures", list_pictures)
  router.change("PUT /media/:name", set_medium)
  router.query("GET /media", list_media)
}

type Title = Text where not it.is_blank() and it.char_count() <= 200

data NewPicture is Json { title: Title }
data Picture is Json, Row { id: Id<Pictures>, title: Text }

fn add_picture(illustrator: Illustrator, edit tx: Tx, new: NewPicture) -> Created<Picture> {
  Created(
    row.required(
      tx.execute_one<Picture>(
        "insert into {access.pictures(illustrator.party)} (title) values ({new.title}) returning *"
      )
    )
  )
}

fn list_pictures(party: Party, edit tx: Tx, paging: owned.Wanted<100>) -> Page<Picture> {
  tx.page<Picture>(access.pictures(party), "id", paging.page())
}

// Fails with 404 unless there's such a picture, and the party may see it.
pub fn check_picture(edit tx: Tx, party: Party, id: Int) {
  _ = error.found(tx.find<Picture>(access.pictures(party), id))
}

fn set_medium(illustrator: Illustrator, edit tx: Tx, name: Medium, rates: Rates) {
  tx.execute("""
    insert into {access.media(illustrator.party)} (name, country_year, world_year)
    values ({name}, {rates.country_year}, {rates.world_year})
    on conflict (name) do update
    set country_year = excluded.country_year, world_year = excluded.world_year
    """)
}

data MediumRow is Row { name: Text, rates: Rates }
data MediumView is Json { name: Text, rates: Rates? }

// Art directors need the names, but the rates are the illustrator's own business.
fn list_media(party: Party, edit tx: Tx, paging: owned.Wanted<100>) -> Page<MediumView> {
  claim if succeeds and not party.is_illustrator() { result.items.all(item => item.rates is none) }

  page = tx.page<MediumRow>(access.media(party), "name", paging.page())
  items = page.items.map(medium => MediumView {
    name: medium.name,
    rates: if party.is_illustrator() { medium.rates } else { none },
  })

  Page { items, next: page.next }
}

pub fn check_media(edit tx: Tx, party: Party, names: [Text]) {
  known = tx.all<Text>("select name from {access.media(party)} where name = any({names})")
  if not names.all(name => known.has(name)) {
    fail error.bad_request("that isn't one of the illustrator's media", code: "unknown_medium")
  }
}

pub fn rates_for(edit tx: Tx, illustrator: Illustrator, medium: Medium) -> Rates {
  row.required(
    tx.one<Rates>("select * from {access.media(illustrator.party)} where name = {medium}")
  )
}
