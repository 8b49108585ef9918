// What one client is charged for one picture. Only this module can change a Bill, and each of its
// functions has to keep the claims below that type.
import json { Json }
import sql { Row }
import ./day { Day }
import ./money { Amount, Total }
import ./terms { Stage, Terms }

pub table Kind | billed_at: Stage | is_creation: Bool {
  deposit      | :commissioned    | true
  sketch       | :sketch_approved | true
  final        | :final_approved  | true
  permission   | :final_approved  | false
}

pub Kind is Json
pub Kind is Row

// A line is on the bill from when it's agreed, and is billed when it gets its due date.
pub data Line {
  kind: Kind,
  permission_id: Int? = none,
  amount: Amount,
  paid: Amount = 0,
  due_on: Day? = none,
}

pub Line is Row

pub fn Line.owed(self) -> Total {
  if @due_on is none { 0 } else { @amount - @paid }
}

pub data Commission { terms: Terms, stage: Stage }

pub type Refusal = not_commissioned | out_of_order | more_than_owed | more_than_paid

// A client who only licenses a picture has no commission.
pub type Bill { pub readonly commission: Commission?, pub readonly lines: List<Line> }
  // The stages add up to the creation fee.
  claim if @commission is some(agreed) {
    @lines.sum(line => line.for_creation()) == agreed.terms.fee
  }

  // A line is billed when its stage has been reached, and not before. It's never overpaid.
  claim every line in @lines { line.fits(@commission) }

fn Line.for_creation(self) -> Total {
  if @kind.is_creation { @amount } else { 0 }
}

fn Line.fits(self, commission: Commission?) -> Bool {
  if @paid > @amount or (@due_on is none and @paid > 0) { return false }
  agreed = commission else return @due_on is not none and @kind == :permission
  (@due_on is not none) == (Int(@kind.billed_at) <= Int(agreed.stage))
}

pub spec fn Bill.received(self) -> Total { @lines.sum(line => line.paid) }

// Makes a Bill from its saved parts. It panics if another program has made them break a rule.
pub fn Bill.restore(commission: Commission?, take lines: List<Line>) -> Bill {
  require if commission is some(agreed) {
    lines.sum(line => line.for_creation()) == agreed.terms.fee
  }

  require every line in lines { line.fits(commission) }

  Bill { commission, lines }
}

// Opens a bill, with `terms` if the client is commissioning the picture. That bills the deposit.
pub fn Bill.open(terms: Terms?, due_on: Day) -> Bill {
  claim result.commission == terms.map(agreed => Commission { terms: agreed, stage: :commissioned })
  claim result.received() == 0

  agreed = terms else return Bill { commission: none, lines: [] }
  (deposit, sketch, final) = agreed.installments()
  Bill {
    commission: Commission { terms: agreed, stage: :commissioned },
    lines: [
      Line { kind: :deposit, amount: deposit, due_on },
      Line { kind: :sketch, amount: sketch },
      Line { kind: :final, amount: final },
    ],
  }
}

// A permission is billed at once, unless the client is still waiting for the picture.
pub fn Bill.add_permission(edit self, permission_id: Int, fee: Amount, due_on: Day) {
  claim @received() == (old self).received()

  is_waiting = @commission is some(agreed) and agreed.stage != :final_approved
  @lines.push(Line {
    kind: :permission,
    permission_id,
    amount: fee,
    due_on: if is_waiting { none } else { due_on },
  })
}

// Moves on to `stage`, which has to be the next one, and bills its lines.
pub fn Bill.approve(edit self, stage: Stage, due_on: Day) {
  claim succeeds == (old @commission is some(agreed) and Int(stage) == Int(agreed.stage) + 1)
  claim if succeeds { @commission?.stage == stage }
  claim @received() == (old self).received()

  // Nothing is billed twice: no line is added, and one that has been billed stays as it was.
  claim @lines.size == old @lines.size
  claim every at, line in old @lines {
    if line.due_on is not none { @lines[at] == line }
  }

  agreed = @commission else fail Refusal.not_commissioned
  if Int(stage) != Int(agreed.stage) + 1 { fail Refusal.out_of_order }

  @commission = Commission { ..agreed, stage }
  for edit line in @lines {
    if line.kind.billed_at == stage { line.due_on = due_on }
  }
}

// Puts a payment on the line at this position.
pub fn Bill.receive(edit self, at: Size, amount: Amount) {
  require at < @lines.size
  claim succeeds == (amount <= (old @lines)[at].owed())
  claim @received() == (old self).received() + if succeeds { amount } else { 0 }
  claim every other, line in old @lines {
    if other != at { @lines[other] == line }
  }

  if amount > @lines[at].owed() { fail Refusal.more_than_owed }
  @lines[at].paid += amount
}

// Undoes `receive`, for a payment that has bounced.
pub fn Bill.take_back(edit self, at: Size, amount: Amount) {
  require at < @lines.size
  claim @received() == (old self).received() - if succeeds { amount } else { 0 }
  claim every other, line in old @lines {
    if other != at { @lines[other] == line }
  }

  if amount > @lines[at].paid { fail Refusal.more_than_paid }
  @lines[at].paid -= amount
}
