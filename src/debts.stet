// How much can still be paid on a client's lines, and the order in which a transfer pays them.
import sql { Row }
import server/db { Tx }
import ./access { Payments }
import ./bill { Bill }
import ./day { Day }
import ./money { Total }

type Sum = Total where it >= 0

// An amount that's to be paid on a line. Lines are numbered from 1.
pub data Debt { bill_id: Int, line: Int, due_on: Day, amount: Sum }

// What awaits confirming on one of a bill's lines.
pub data Reported { bill_id: Int, line: Int, amount: Sum, count: Int }
pub Reported is Row

pub fn reported_among(edit tx: Tx, payments: access.Rows<Payments>) -> List<Reported> {
  tx.all<Reported>("""
    select bill_id, line, sum(amount) as amount, count(*) as count from {payments}
    where status = 'reported' group by bill_id, line
    """)
}

// The most that can still be paid on the line at this position, by a payment or by a transfer.
// A canceled bill puts money on its oldest lines, whichever is named, so they all share one room.
pub fn room(bill: Bill, at: Size, reported: [Reported]) -> Total {
  require at < bill.lines.size

  if bill.is_canceled() {
    bill.owed() - reported.sum(each => each.amount)
  } else {
    bill.lines[at].owed() - reported.sum(each => if each.line == at + 1 { each.amount } else { 0 })
  }
}

// Each billed line takes all that it owes, as far as there's room.
pub fn on_bill(bill_id: Int, bill: Bill, reported: [Reported]) -> List<Debt> {
  // No line is paid before it's billed, or by more than it owes.
  claim every debt in result {
    bill.lines.get(debt.line - 1) is some(line)
      and debt.bill_id == bill_id
      and line.due_on == debt.due_on
      and 0 < debt.amount <= line.owed() + if debt.line == 1 { bill.to_repay } else { 0 }
  }

  claim every at in 1..result.size { result[at - 1].line < result[at].line }

  // Once these are paid, exactly what awaits confirming is left, or less if less was owed.
  claim every at, line in bill.lines {
    if not bill.is_canceled() {
      result.sum(debt => if debt.line == at + 1 { debt.amount } else { 0 }) == max(
        line.owed() - reported.sum(each => if each.line == at + 1 { each.amount } else { 0 }),
        0,
      )
    }
  }

  claim if bill.is_canceled() and bill.lines.first()?.due_on is not none {
    result.sum(debt => debt.amount) == max(bill.owed() - reported.sum(each => each.amount), 0)
  }

  var debts = List<Debt>(), taken: Total = 0
  for at, line in bill.lines {
    invariant every number in 1..=bill.lines.size {
      if not bill.is_canceled() {
        debts.sum(debt => if debt.line == number { debt.amount } else { 0 })
          == if number <= at {
            max(
              bill.lines[number - 1].owed()
                - reported.sum(each => if each.line == number { each.amount } else { 0 }),
              0,
            )
          } else {
            0
          }
      }
    }

    invariant taken == if bill.is_canceled() { debts.sum(debt => debt.amount) } else { 0 }
    invariant if bill.is_canceled() and bill.lines.first()?.due_on is not none {
      debts.sum(debt => debt.amount) == min(
        bill.lines[..at].sum(each => each.owed()) + if at > 0 { bill.to_repay } else { 0 },
        max(bill.owed() - reported.sum(each => each.amount), 0),
      )
    }

    due_on = line.due_on else continue
    owed = line.owed() + if at == 0 { bill.to_repay } else { 0 }
    if owed == 0 { continue }

    amount = min(owed, room(bill, at, reported) - taken)
    if amount > 0 {
      debts.push(Debt { bill_id, line: at + 1, due_on, amount })
      if bill.is_canceled() { taken += amount }  // It comes out of the next line's room too.
    }
  }

  debts
}

// The bills in `first` come before the others.
pub fn in_order(debts: [Debt], first: Set<Int>) -> List<Debt> {
  claim is_permutation(result, debts)
  claim every at in 1..result.size {
    (one, next) = (result[at - 1], result[at])
    if first.has(one.bill_id) == first.has(next.bill_id) {
      (Int(one.due_on), one.bill_id, one.line) <= (Int(next.due_on), next.bill_id, next.line)
    } else {
      first.has(one.bill_id)
    }
  }

  debts.sorted_by(debt => (not first.has(debt.bill_id), Int(debt.due_on), debt.bill_id, debt.line))
}
