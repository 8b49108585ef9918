// One sum of money from a client, and what has become of it. Only this module can change a
// Transfer.
import error
import json { Json }
import sql { Row }
import server/row_ids { Id }
import ./access { Transfers }
import ./day { Day }
import ./debts { Debt }
import ./money { Amount, Total }
import ./receipts { Status }

pub type Transfer {
  pub readonly id: Id<Transfers>,
  pub readonly client_id: Int,
  pub readonly amount: Amount,
  pub readonly reference: Text?,
  pub readonly status: Status,
  pub readonly reported_on: Day,
  pub readonly credit: Amount,    // What it hasn't paid for anything yet.
  pub readonly refunded: Amount,  // Credit that was paid back.
  pub readonly repaid: Amount,    // What it paid of the account's to_repay.
}
  claim @credit + @refunded + @repaid <= @amount
  claim @status == :confirmed or (@credit == 0 and @repaid == 0)
  claim @status != :reported or @refunded == 0

  claim every method { (@id, @client_id, @amount) == old (@id, @client_id, @amount) }
  claim every method except [confirm, reject] { @status == old @status }
  claim every method except [refund] { @refunded == old @refunded }

pub Transfer is Json
pub Transfer is Row

// What its confirmed payments have to add up to. Each function below says how it moves this.
spec fn Transfer.on_lines(self) -> Total {
  if @status == :confirmed { @amount - @credit - @refunded - @repaid } else { 0 }
}

// All of it is credit until it's spent.
pub fn Transfer.confirm(edit self) {
  proved require @status == :reported
  claim @status == :confirmed and @credit == @amount and @on_lines() == 0

  @status = :confirmed
  @credit = @amount
}

// Pays what it can of the account's `to_repay`.
pub fn Transfer.repay(edit self, edit to_repay: Total) {
  require to_repay >= 0
  claim @repaid - old @repaid == old to_repay - to_repay
  claim 0 <= to_repay <= old to_repay and (to_repay == 0 or @credit == 0)
  claim @on_lines() == (old self).on_lines()

  amount = min(to_repay, @credit)
  @credit -= amount
  @repaid += amount
  to_repay -= amount
}

// Pays the debts in order for as long as the credit lasts, and leaves the rest of them. Returns how
// much it paid of each.
pub fn Transfer.pay(edit self, edit debts: List<Debt>) -> List<Debt> {
  claim @on_lines() == (old self).on_lines() + result.sum(paid => paid.amount)
  claim @repaid == old @repaid
  claim if (old self).credit == 0 { result.is_empty() }
  claim @credit == 0 or debts.is_empty()

  // No debt is overpaid, and none is paid while an earlier one is short.
  claim result.size <= old debts.size
  claim every at, paid in result {
    was = (old debts)[at]
    paid == Debt { ..was, amount: paid.amount }
      and paid.amount <= was.amount
      and (paid.amount == was.amount or at == result.size - 1)
  }

  // What's left for the next transfer is exactly what this one didn't pay.
  claim debts.size <= old debts.size
  claim every at, was in old debts {
    paid: Total = result.get(at)?.amount else 0
    if debts.get(at - (old debts.size - debts.size)) is some(left) {
      left == Debt { ..was, amount: left.amount } and left.amount + paid == was.amount
    } else {
      paid == was.amount
    }
  }

  var paid = List<Debt>(), settled = 0
  while @credit > 0 and settled < debts.size {
    invariant paid.size == settled
      or (paid.size == settled + 1 and settled < debts.size and @credit == 0)
    invariant every at in 0..settled { debts[at].amount == 0 }
    invariant every at in paid.size..debts.size { debts[at] == (old debts)[at] }
    invariant every at, part in paid {
      was = (old debts)[at]
      part == Debt { ..was, amount: part.amount }
        and debts[at] == Debt { ..was, amount: debts[at].amount }
        and part.amount + debts[at].amount == was.amount
    }

    amount = min(debts[settled].amount, @credit)
    paid.push(Debt { ..debts[settled], amount })
    @credit -= amount
    debts[settled].amount -= amount
    if debts[settled].amount == 0 { settled += 1 }
  }

  debts.remove_range(0, settled)
  paid
}

// Records that the illustrator has paid back some of its credit.
pub fn Transfer.refund(edit self, amount: Amount) {
  claim succeeds == (amount <= old @credit)
  claim @refunded == old @refunded + if succeeds { amount } else { 0 }
  claim @on_lines() == (old self).on_lines() and @repaid == old @repaid

  if amount > @credit {
    fail error.conflict("that's more than the transfer has left", code: "more_than_credit")
  }

  @credit -= amount
  @refunded += amount
}

// What was refunded stays, since the client now has that to repay.
pub fn Transfer.reject(edit self) {
  claim @status == :rejected and @on_lines() == 0

  @status = :rejected
  @credit = 0
  @repaid = 0
}
