// What a transfer can pay on a client's bills, and in which order.
import sql { Row }
import ./bill { Bill }
import ./day { Day }
import ./money { Total }

type Sum = Total where it >= 0

// An amount that's to be paid on a line. Lines are numbered from 1.
pub data Debt { bill_id: Int, line: Int, due_on: Day, amount: Sum }

// What awaits confirming on one of a bill's lines.
pub data Reported { bill_id: Int, line: Int, amount: Sum }
pub Reported is Row

// Each billed line takes all that it owes, but no more than an art director could report on it.
pub fn on_bill(bill_id: Int, bill: Bill, reported: [Reported]) -> List<Debt> {
  // No line is paid before it's billed, or by more than it owes.
  claim every debt in result {
    bill.lines.get(debt.line - 1) is some(line)
      and debt.bill_id == bill_id
      and line.due_on == debt.due_on
      and 0 < debt.amount <= line.owed() + if debt.line == 1 { bill.to_repay } else { 0 }
  }

  claim every at in 1..result.size { result[at - 1].line < result[at].line }

  // Once these are paid, exactly what awaits confirming is left, or less if less was owed.
  claim every at, line in bill.lines {
    if not bill.is_canceled() {
      result.sum(debt => if debt.line == at + 1 { debt.amount } else { 0 }) == max(
        line.owed() - reported.sum(each => if each.line == at + 1 { each.amount } else { 0 }),
        0,
      )
    }
  }

  claim if bill.is_canceled() and bill.lines.first()?.due_on is not none {
    result.sum(debt => debt.amount) == max(bill.owed() - reported.sum(each => each.amount), 0)
  }

  // A canceled bill has one limit for all of its lines.
  var room = bill.owed() - reported.sum(each => each.amount), debts = List<Debt>()
  for at, line in bill.lines {
    invariant every debt in debts { debt.line <= at }
    invariant every number in 1..=bill.lines.size {
      if not bill.is_canceled() {
        debts.sum(debt => if debt.line == number { debt.amount } else { 0 })
          == if number <= at {
            max(
              bill.lines[number - 1].owed()
                - reported.sum(each => if each.line == number { each.amount } else { 0 }),
              0,
            )
          } else {
            0
          }
      }
    }

    invariant room + debts.sum(debt => debt.amount)
      == bill.owed() - reported.sum(each => each.amount)
    invariant if bill.is_canceled() and bill.lines.first()?.due_on is not none {
      debts.sum(debt => debt.amount) == min(
        bill.lines[..at].sum(each => each.owed()) + if at > 0 { bill.to_repay } else { 0 },
        max(bill.owed() - reported.sum(each => each.amount), 0),
      )
    }

    due_on = line.due_on else continue
    amount = if bill.is_canceled() {
      min(line.owed() + if at == 0 { bill.to_repay } else { 0 }, room)
    } else {
      line.owed() - reported_on(reported, at + 1)
    }

    if amount > 0 {
      debts.push(Debt { bill_id, line: at + 1, due_on, amount })
      room -= amount
    }
  }

  debts
}

fn reported_on(reported: [Reported], line: Int) -> Total {
  reported.sum(each => if each.line == line { each.amount } else { 0 })
}

// The bills in `first` come before the others.
pub fn in_order(debts: [Debt], first: Set<Int>) -> List<Debt> {
  claim is_permutation(result, debts)
  claim every at in 1..result.size {
    (one, next) = (result[at - 1], result[at])
    if first.has(one.bill_id) == first.has(next.bill_id) {
      (Int(one.due_on), one.bill_id, one.line) <= (Int(next.due_on), next.bill_id, next.line)
    } else {
      first.has(one.bill_id)
    }
  }

  debts.sorted_by(debt => (not first.has(debt.bill_id), Int(debt.due_on), debt.bill_id, debt.line))
}
