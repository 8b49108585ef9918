// What one client is charged for one picture. Only this module can change a Bill, and each of its
// functions has to keep the claims below that type.
import json { Json }
import sql { Row }
import ./day { Day }
import ./money { Amount, Total }
import ./scope { Scope }
import ./terms { Stage, Terms }

// A cancellation's line has no stage, since it's billed when it's added.
pub table Kind | billed_at: Stage? | is_creation: Bool {
  deposit      | :commissioned     | true
  sketch       | :sketch_approved  | true
  final        | :final_approved   | true
  permission   | :final_approved   | false
  cancellation | none              | false
}

pub Kind is Json
pub Kind is Row

// A line is on the bill from when it's agreed, and is billed when it gets its due date.
pub data Line {
  kind: Kind,
  permission_id: Int? = none,
  amount: Amount,
  credited: Amount = 0,  // What a cancellation took off the amount.
  paid: Amount = 0,
  due_on: Day? = none,
  is_void: Bool = false,  // A cancellation struck it out, so it grants nothing.
}

pub Line is Row

pub fn Line.charge(self) -> Total {
  claim result + @credited == @amount

  @amount - @credited
}

pub fn Line.owed(self) -> Total {
  claim if @due_on is none { result == 0 } else { result + @paid + @credited == @amount }

  if @due_on is none { 0 } else { @charge() - @paid }
}

pub fn Line.is_fully_paid(self) -> Bool {
  not @is_void and @due_on is not none and @paid == @amount
}

// A permission, with the dates that it has now, and the line that charges for it.
pub data PermissionLine {
  bill_id: Int,
  number: Int,
  scope: Scope,
  is_exclusive: Bool,
  was_in_use: Bool,  // It was already in use when it was moved.
  line: Line,
}

pub PermissionLine is Row

// A permission is in use once it's billed and its first day has come, and no move undoes that.
pub fn PermissionLine.is_in_use(self, today: Day) -> Bool {
  @was_in_use or (@line.due_on is not none and @scope.starts_on <= today)
}

pub data Commission { terms: Terms, stage: Stage, canceled_on: Day? = none }

pub type Refusal =
  | not_commissioned
  | out_of_order
  | canceled
  | in_use
  | more_than_owed
  | more_than_refund_due

// A client who only licenses a picture has no commission.
pub type Bill {
  pub readonly commission: Commission?,
  pub readonly lines: List<Line>,
  pub readonly refund_due: Total = 0,
  pub readonly refunded: Total = 0,
  pub readonly to_repay: Total = 0,  // How far the refunds exceed the payments that still stand.
}
  // The stages add up to the creation fee.
  claim if @commission is some(agreed) {
    @lines.sum(line => line.for_creation()) == agreed.terms.fee
  }

  // A canceled picture's total charge is exactly the agreed share for the stage it reached.
  claim if @commission is some(agreed) and agreed.canceled_on is not none {
    @lines.sum(line => line.charge()) == agreed.terms.cancellation_total(agreed.stage)
  }

  claim every line in @lines { line.fits(@commission) }
  claim is_refund_fair(@commission, @lines, @refund_due)
  claim 0 <= @to_repay <= @refunded
  claim is_repaid_first(@commission, @lines, @refund_due, @to_repay)
  claim if @commission?.canceled_on is not none { is_paid_oldest_first(@lines) }

  // What was agreed is never rewritten, and a cancellation is final.
  claim every method {
    @lines.size >= old @lines.size and every at, was in old @lines { @lines[at].keeps(was) }
  }

  claim every method { @commission?.terms == (old @commission)?.terms }
  claim every method except [approve, cancel] { @commission == old @commission }
  claim every method {
    if (old self).is_canceled() { @commission == old @commission }
  }

  claim every method except [refund] { @refunded == old @refunded }
  claim every method {
    if fails { identical(self, old self) }
  }

// A line charges for the same thing for good. Its due date never moves, and if void it stays so.
spec fn Line.keeps(self, was: Line) -> Bool {
  (@kind, @permission_id, @amount) == (was.kind, was.permission_id, was.amount)
    and (was.due_on is none or @due_on == was.due_on)
    and (@is_void or not was.is_void)
}

fn Line.for_creation(self) -> Total {
  if @kind.is_creation { @amount } else { 0 }
}

// A line is never overpaid. It's billed when its stage has been reached, and not before. Only a
// cancellation takes anything off it.
fn Line.fits(self, commission: Commission?) -> Bool {
  if @paid > @charge() or (@due_on is none and @paid > 0) { return false }
  if commission?.canceled_on is not none { return @is_closed_out() }
  if @is_void or @credited > 0 { return false }
  agreed = commission else return @due_on is not none and @kind == :permission
  @kind.billed_at is some(stage) and (@due_on is not none) == (Int(stage) <= Int(agreed.stage))
}

// A cancellation voids every permission, and each stage that hadn't been billed.
fn Line.is_closed_out(self) -> Bool {
  if @kind == :permission or @due_on is none {
    @is_void and @charge() == 0
  } else {
    not @is_void and @charge() >= 0
  }
}

// Money is only owed back after a cancellation, and never while the client owes some.
fn is_refund_fair(commission: Commission?, lines: [Line], refund_due: Total) -> Bool {
  refund_due == 0
    or (refund_due > 0
      and commission?.canceled_on is not none
      and lines.all(line => line.owed() == 0))
}

// There's only something to repay after a cancellation, and while no money is anywhere else.
fn is_repaid_first(
  commission: Commission?,
  lines: [Line],
  refund_due: Total,
  to_repay: Total,
) -> Bool {
  to_repay == 0
    or (commission?.canceled_on is not none
      and refund_due == 0
      and lines.all(line => line.paid == 0))
}

// No line has any money on it while an earlier one is short.
fn is_paid_oldest_first(lines: [Line]) -> Bool {
  every at, line in lines {
    line.paid == 0 or every earlier in 0..at { lines[earlier].paid == lines[earlier].charge() }
  }
}

pub fn Bill.is_canceled(self) -> Bool { @commission?.canceled_on is not none }

pub fn Bill.owed(self) -> Total { @lines.sum(line => line.owed()) + @to_repay }

// Each function below says how it moves this, so no money is made up or lost.
pub spec fn Bill.received(self) -> Total {
  @lines.sum(line => line.paid) + @refund_due + @refunded - @to_repay
}

// Makes a Bill from its saved parts. It panics if another program has made them break a rule.
pub fn Bill.restore(
  commission: Commission?,
  take lines: List<Line>,
  refund_due: Total,
  refunded: Total,
  to_repay: Total,
) -> Bill {
  require if commission is some(agreed) {
    lines.sum(line => line.for_creation()) == agreed.terms.fee
  }

  require if commission is some(agreed) and agreed.canceled_on is not none {
    lines.sum(line => line.charge()) == agreed.terms.cancellation_total(agreed.stage)
  }

  require every line in lines { line.fits(commission) }
  require is_refund_fair(commission, lines, refund_due)
  require 0 <= to_repay <= refunded
  require is_repaid_first(commission, lines, refund_due, to_repay)
  require if commission?.canceled_on is not none { is_paid_oldest_first(lines) }
  claim result.commission == commission and result.lines == lines
  claim result.refund_due == refund_due and result.refunded == refunded
  claim result.to_repay == to_repay

  Bill { commission, lines, refund_due, refunded, to_repay }
}

// Opens a bill, with `terms` if the client is commissioning the picture. That bills the deposit.
pub fn Bill.open(terms: Terms?, due_on: Day) -> Bill {
  claim result.commission == terms.map(agreed => Commission { terms: agreed, stage: :commissioned })
  claim result.received() == 0
  claim if terms is none { result.lines.is_empty() }
  claim if terms is some(agreed) {
    result.lines == [
      Line { kind: :deposit, amount: agreed.installments().0, due_on },
      Line { kind: :sketch, amount: agreed.installments().1 },
      Line { kind: :final, amount: agreed.installments().2 },
    ]
  }

  agreed = terms else return Bill { commission: none, lines: [] }
  (deposit, sketch, final) = agreed.installments()
  Bill {
    commission: Commission { terms: agreed, stage: :commissioned },
    lines: [
      Line { kind: :deposit, amount: deposit, due_on },
      Line { kind: :sketch, amount: sketch },
      Line { kind: :final, amount: final },
    ],
  }
}

// A permission is billed at once, unless the client is still waiting for the picture.
pub spec fn Bill.permission_line(self, permission_id: Int, fee: Amount, due_on: Day) -> Line {
  unbilled = Line { kind: :permission, permission_id, amount: fee }
  match @commission?.stage {
    some(:commissioned) | some(:sketch_approved) => unbilled
    some(:final_approved) | none => Line { ..unbilled, due_on }
  }
}

pub fn Bill.add_permission(edit self, permission_id: Int, fee: Amount, due_on: Day) {
  claim succeeds == not (old self).is_canceled()
  claim if succeeds {
    @lines == old @lines + [@permission_line(permission_id, fee, due_on)]
  }

  claim @received() == (old self).received()

  if @is_canceled() { fail Refusal.canceled }
  is_waiting = @commission is some(agreed) and agreed.stage != :final_approved
  @lines.push(Line {
    kind: :permission,
    permission_id,
    amount: fee,
    due_on: if is_waiting { none } else { due_on },
  })
}

// Moves on to `stage`, which has to be the next one, and bills its lines.
pub fn Bill.approve(edit self, stage: Stage, due_on: Day) {
  claim succeeds
    == (old @commission is some(agreed)
      and agreed.canceled_on is none
      and Int(stage) == Int(agreed.stage) + 1)
  claim if succeeds { @commission?.stage == stage }
  claim @received() == (old self).received()

  // Nothing is billed twice: no line is added, and one that has been billed stays as it was.
  claim @lines.size == old @lines.size
  claim every at, line in old @lines {
    if line.due_on is not none { @lines[at] == line }
  }

  // The sketch bills its own line, and the final bills all that's left.
  claim every at, line in old @lines {
    if succeeds and line.due_on is none {
      is_billed = line.kind == :sketch or stage == :final_approved
      @lines[at] == if is_billed { Line { ..line, due_on } } else { line }
    }
  }

  agreed = @commission else fail Refusal.not_commissioned
  if @is_canceled() { fail Refusal.canceled }
  if Int(stage) != Int(agreed.stage) + 1 { fail Refusal.out_of_order }

  @commission = Commission { ..agreed, stage }
  for edit line in @lines {
    if line.kind.billed_at == stage { line.due_on = due_on }
  }
}

spec fn is_same_but_for_paid(lines: [Line], before: [Line]) -> Bool {
  lines.size == before.size
    and every at, was in before { lines[at] == Line { ..was, paid: lines[at].paid } }
}

// Puts a payment on the line at this position. Once the picture is canceled that line may be void,
// so the payment goes to what's to repay, and then to whatever is still charged.
pub fn Bill.receive(edit self, at: Size, amount: Amount) {
  require at < @lines.size
  claim succeeds == (@is_canceled() or amount <= (old @lines)[at].owed())
  claim @received() == (old self).received() + if succeeds { amount } else { 0 }
  claim is_same_but_for_paid(@lines, old @lines)
  claim if succeeds and not @is_canceled() { @lines[at].paid == (old @lines)[at].paid + amount }

  claim every other, line in old @lines {
    if other != at and not @is_canceled() { @lines[other] == line }
  }

  if @is_canceled() {
    @settle(@kept() + amount)
  } else {
    if amount > @lines[at].owed() { fail Refusal.more_than_owed }
    @lines[at].paid += amount
  }
}

// Undoes `receive`, for a payment that has bounced. Any money that was received can, whatever has
// been refunded since.
// allow(slow-guard): it goes through a canceled bill's lines anyway.
pub fn Bill.take_back(edit self, at: Size, amount: Amount) {
  require at < @lines.size
  require amount <= if @is_canceled() { @kept() + @refunded } else { @lines[at].paid }
  claim succeeds
  claim @received() == (old self).received() - amount
  claim is_same_but_for_paid(@lines, old @lines)
  claim if not @is_canceled() { @lines[at].paid == (old @lines)[at].paid - amount }

  claim every other, line in old @lines {
    if other != at and not @is_canceled() { @lines[other] == line }
  }

  if @is_canceled() { @settle(@kept() - amount) } else { @lines[at].paid -= amount }
}

// Records that the illustrator has paid back some of what a cancellation left over.
pub fn Bill.refund(edit self, amount: Amount) {
  claim succeeds == (amount <= old @refund_due)
  claim if succeeds { @refunded == old @refunded + amount }
  claim @lines == old @lines
  claim @received() == (old self).received()

  if amount > @refund_due { fail Refusal.more_than_refund_due }
  @refund_due -= amount
  @refunded += amount
}

// Brings the total charge to the agreed share, unless one of the bill's `permissions` is in use.
pub fn Bill.cancel(edit self, permissions: [PermissionLine], today: Day, due_on: Day) {
  claim succeeds
    == (old @commission is some(agreed)
      and agreed.canceled_on is none
      and every each in permissions {
        not each.was_in_use and (each.line.due_on is none or today < each.scope.starts_on)
      })

  claim if succeeds {
    @commission == (old @commission).map(was => Commission { ..was, canceled_on: today })
  }

  claim @received() == (old self).received()

  // Nobody gets out of paying for a permission that they've been billed for and may have used.
  claim every at, line in old @lines {
    has_started = any each in permissions {
      each.line == line and (each.scope.starts_on <= today or each.was_in_use)
    }

    if line.due_on is not none and has_started { @lines[at] == line }
  }

  // Canceling never puts off a debt. The lines keep their due dates, and a new one is only for
  // what's beyond the stages that were billed, which then stand in full.
  claim every at, line in old @lines { @lines[at].due_on == line.due_on }
  claim @lines.size <= old @lines.size + 1
  claim if @lines.get(old @lines.size) is some(added) {
    added == Line { kind: :cancellation, amount: added.amount, paid: added.paid, due_on }
      and added.amount > 0
  }

  claim if succeeds { is_credited_newest_first(@lines) }

  agreed = @commission else fail Refusal.not_commissioned
  if @is_canceled() { fail Refusal.canceled }
  if permissions.any(each => each.is_in_use(today)) { fail Refusal.in_use }

  kept = @kept()
  fee = credit_beyond(edit @lines, agreed.terms.cancellation_total(agreed.stage))
  if fee > 0 {
    @lines.push(Line { kind: :cancellation, amount: fee, due_on })
  }

  @refund_due = spread(edit @lines, kept)
  @commission = Commission { ..agreed, canceled_on: today }
}

// No line charges anything while an earlier one that still stands has been cut.
spec fn is_credited_newest_first(lines: [Line]) -> Bool {
  every at, line in lines {
    line.charge() == 0
      or every earlier in 0..at { lines[earlier].is_void or lines[earlier].credited == 0 }
  }
}

// The client's money that the illustrator has. It's negative if more than that has been refunded.
fn Bill.kept(self) -> Total { @lines.sum(line => line.paid) + @refund_due - @to_repay }

// Works out a canceled bill's money afresh from what the illustrator has kept.
fn Bill.settle(edit self, kept: Total) {
  proved require @is_canceled() and kept + @refunded >= 0

  @to_repay = max(-kept, 0)
  @refund_due = spread(edit @lines, max(kept, 0))
}

// Keeps the stages that were billed, up to `share`, and credits everything else. They keep their
// due dates, so canceling doesn't put off a debt. Returns the part of `share` that they don't
// reach.
fn credit_beyond(edit lines: List<Line>, share: Amount) -> Amount {
  claim lines.sum(line => line.charge()) + result == share
  claim lines.size == old lines.size
  claim every at, line in lines {
    line == Line { ..(old lines)[at], credited: line.credited, is_void: line.is_void }
      and line.is_closed_out()
  }

  claim is_credited_newest_first(lines)
  claim result == 0 or every line in lines { line.is_void or line.credited == 0 }

  var left = share
  for edit line in lines {
    line.is_void = line.kind == :permission or line.due_on is none
    charge: Amount = if line.is_void { 0 } else { min(line.amount, left) }
    line.credited = line.amount - charge
    left -= charge
  }

  left
}

// Pays the lines afresh from `kept`, oldest first, and returns what's left over.
fn spread(edit lines: List<Line>, kept: Total) -> Total {
  claim lines.sum(line => line.paid) + result == kept
  claim lines.sum(line => line.charge()) == (old lines).sum(line => line.charge())
  claim lines.size == old lines.size
  claim every at, line in lines {
    line == Line { ..(old lines)[at], paid: line.paid }
      and line.paid <= line.charge()
      and (result == 0 or line.paid == line.charge())
  }

  claim is_paid_oldest_first(lines)

  var left = kept
  for edit line in lines {
    line.paid = min(line.charge(), left)
    left -= line.paid
  }

  left
}
