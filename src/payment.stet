// Money on one line of a bill, which came by itself or as part of a transfer.
import json { Json }
import sql { Row }
import server/row_ids { Id }
import ./access { Payments }
import ./day { Day }
import ./money { Amount }
import ./receipts { Status }

pub type LineNumber = Int where it >= 1

// Postgres gives a payment its id, so one that hasn't been saved has `NoId` in its place.
pub data PaymentWith<I> {
  id: I,
  bill_id: Int,
  line: LineNumber,
  amount: Amount,
  reference: Text?,
  status: Status,
  reported_on: Day,
  transfer_id: Int?,
}

pub PaymentWith<I: Json> is Json
pub PaymentWith<I: Row> is Row

pub data NoId {}
pub NoId is Row

pub type Payment = PaymentWith<Id<Payments>>
pub type UnsavedPayment = PaymentWith<NoId>
