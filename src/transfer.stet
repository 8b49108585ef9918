// One sum of money from a client, and what has become of it. Only this module can change a
// Transfer.
import error
import json { Json }
import sql { Row }
import server/row_ids { Id }
import ./access { Transfers }
import ./day { Day }
import ./debts { Debt }
import ./money { Amount, Total }
import ./payments { Status }

pub type Transfer {
  pub readonly id: Id<Transfers>,
  pub readonly client_id: Int,
  pub readonly amount: Amount,
  pub readonly reference: Text?,
  pub readonly status: Status,
  pub readonly reported_on: Day,
  pub readonly credit: Amount,    // What it hasn't paid for anything yet.
  pub readonly refunded: Amount,  // Credit that was paid back.
  pub readonly repaid: Amount,    // What it paid of the account's to_repay.
}

pub Transfer is Json
pub Transfer is Row

// All of it is credit until it's spent.
pub fn Transfer.confirm(edit self) {
  proved require @status == :reported

  @status = :confirmed
  @credit = @amount
}

// Pays what it can of the account's `to_repay`.
pub fn Transfer.repay(edit self, edit to_repay: Total) {
  require to_repay >= 0

  amount = min(to_repay, @credit)
  @credit -= amount
  @repaid += amount
  to_repay -= amount
}

// Pays the debts in order for as long as the credit lasts, and leaves the rest of them. Returns how
// much it paid of each.
pub fn Transfer.pay(edit self, edit debts: List<Debt>) -> List<Debt> {
  var paid = List<Debt>(), settled = 0
  while @credit > 0 and settled < debts.size {
    amount = min(debts[settled].amount, @credit)
    paid.push(Debt { ..debts[settled], amount })
    @credit -= amount
    debts[settled].amount -= amount
    if debts[settled].amount == 0 { settled += 1 }
  }

  debts.remove_range(0, settled)
  paid
}

// Records that the illustrator has paid back some of its credit.
pub fn Transfer.refund(edit self, amount: Amount) {
  if amount > @credit {
    fail error.conflict("that's more than the transfer has left", code: "more_than_credit")
  }

  @credit -= amount
  @refunded += amount
}

// What was refunded stays, since the client now has that to repay.
pub fn Transfer.reject(edit self) {
  @status = :rejected
  @credit = 0
  @repaid = 0
}
