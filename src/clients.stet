// The illustrator's clients.
import json { Json }
import sql { Row }
import server/db { Tx }
import server/http { Created }
import server/row
import server/row_ids { Id }
import server/verbs { Verbs }
import ./access { Clients, Illustrator }

pub fn add_routes(edit router: http.Router<Text>) { router.change("POST /clients", add_client) }

type Name = Text where not it.is_blank() and it.char_count() <= 200
type DaysToPay = Int where 0 <= it <= 365

data NewClient is Json { name: Name, days_to_pay: DaysToPay = 30 }
data Client is Json, Row { id: Id<Clients>, name: Text, days_to_pay: DaysToPay }

fn add_client(illustrator: Illustrator, edit tx: Tx, new: NewClient) -> Created<Client> {
  Created(row.required(tx.execute_one<Client>("""
    insert into {access.clients(illustrator)} (name, days_to_pay)
    values ({new.name}, {new.days_to_pay}) returning *
    """)))
}
