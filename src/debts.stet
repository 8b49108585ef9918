// What a transfer can pay on a client's bills, and in which order.
import sql { Row }
import ./bill { Bill }
import ./day { Day }
import ./money { Total }

// An amount that's to be paid on a line. Lines are numbered from 1.
pub data Debt { bill_id: Int, line: Int, due_on: Day, amount: Total }

// What awaits confirming on one of a bill's lines.
pub data Reported { bill_id: Int, line: Int, amount: Total }
pub Reported is Row

// Each billed line takes all that it owes, but no more than an art director could report on it.
pub fn on_bill(bill_id: Int, bill: Bill, reported: [Reported]) -> List<Debt> {
  // A canceled bill has one limit for all of its lines.
  var room = bill.owed() - reported.sum(each => each.amount), debts = List<Debt>()
  for at, line in bill.lines {
    due_on = line.due_on else continue
    amount = if bill.is_canceled() {
      min(line.owed() + if at == 0 { bill.to_repay } else { 0 }, room)
    } else {
      line.owed() - reported_on(reported, at + 1)
    }

    if amount > 0 {
      debts.push(Debt { bill_id, line: at + 1, due_on, amount })
      room -= amount
    }
  }

  debts
}

fn reported_on(reported: [Reported], line: Int) -> Total {
  reported.sum(each => if each.line == line { each.amount } else { 0 })
}

// The bills in `first` come before the others.
pub fn in_order(debts: [Debt], first: Set<Int>) -> List<Debt> {
  debts.sorted_by(debt => (not first.has(debt.bill_id), Int(debt.due_on), debt.bill_id, debt.line))
}
