// One sum of money from a client, and what has become of it. Only this module can change a
// Transfer.
import json { Json }
import sql { Row }
import server/row_ids { Id }
import ./access { Transfers }
import ./day { Day }
import ./money { Amount }
import ./payments { Status }

pub type Transfer {
  pub readonly id: Id<Transfers>,
  pub readonly client_id: Int,
  pub readonly amount: Amount,
  pub readonly reference: Text?,
  pub readonly status: Status,
  pub readonly reported_on: Day,
  pub readonly credit: Amount,    // What it hasn't paid for anything yet.
  pub readonly refunded: Amount,  // Credit that was paid back.
  pub readonly repaid: Amount,    // What it paid of the account's to_repay.
}

pub Transfer is Json
pub Transfer is Row

pub fn Transfer.reject(edit self) { @status = :rejected }
