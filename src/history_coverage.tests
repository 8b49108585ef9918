// Checks that the made-up histories reach each of the cases that matter. It only runs the model.
import ./history_making { Step, drafted_use, go_through }
import ./model { Model, Quote }

fn case_of(step: Step, before: Model, now: Model) -> Text {
  if step.answer == "more_than_owed" and step.action is :pay(id, number, amount) {
    bill = before.bills[id - 1]
    if amount <= before.left_on(bill, bill.lines[number - 1]) { return "more than the bill owes" }
  }

  if step.answer == "in_use" and step.action is :cancel(id) {
    in_use = before.in_use(before.bills[id - 1])
    if in_use.is_empty() { return "in use before a move" }
    if in_use.all(line => line.owed() > 0) { return "in use, unpaid" }
  }

  if step.action is :move(id, number, _, _) {
    if step.answer != "ok" { return "move: {step.answer}" }
    if before.holding(id, number) == now.holding(id, number) { return "move: the same dates" }
    (was, bill) = (before.in_use(before.bills[id - 1]), now.bills[id - 1])
    return if was.is_empty() and not now.in_use(bill).is_empty() { "move: into use" } else { "ok" }
  }

  if step.answer != "ok" {
    return if step.action is :accept(_) { "accept: {step.answer}" } else { step.answer }
  }

  match step.action {
    :declare(_, _) | :draft_again(_) => {
      use = drafted_use(step, before, now) else return "no draft"
      parts = now.quotes[now.quotes.size - 1].permissions.map(each => each.scope)
      rates = now.rates_for(use)
      (alone, together) =
        (parts.sum(part => rates.price(part)), rates.year_by_year(use.scope, parts))
      if alone < together { return "draft that's cheaper in parts" }
      "draft in {min(parts.size, 3)} parts{if together < alone { ", shared" } else { "" }}"
    }
    :withdraw(id) | :decline(id) if before.quotes[id - 1].creation is not none => {
      Quote { picture_id, client_id, status, .. } = now.quotes[id - 1]
      license = before.quotes_for(picture_id, client_id, ["sent"])
        .first_where(quote => quote.creation is none)
      "commission {status}, license {now.quotes[(license else return "ok").id - 1].status}"
    }
    :cancel(id) => {
      bill = now.bills[id - 1]
      is_cut = bill.lines.any(line => line.credited > 0 and not line.is_void)
      "cancel: {bill.stage else ""}, {if is_cut { "cut" } else { "in full" }}"
    }
    :pay(id, number, amount) => {
      bill = before.bills[id - 1]
      line = bill.lines[number - 1]
      if amount > before.payable(bill, line) { return "paid beyond the bill" }
      if amount <= before.left_on(bill, line) { return "ok" }
      if line.is_void { "paid on a void line" } else { "paid beyond the line" }
    }
    :confirm(id) | :reject(id) => {
      (was, payment) = (before.payments[id - 1], now.payments[id - 1])
      bill = now.bills[payment.bill_id - 1]
      is_void = bill.lines[payment.line - 1].is_void
      when = if is_void { "void" } else if bill.canceled_on is none { "open" } else { "canceled" }
      "{was.status} to {payment.status}: {if bill.refunded > 0 { "refunded" } else { when }}"
    }
    :wait_a_day if now.overdue_seen(1).size > 3 => "pages of overdue lines"
    else => "ok"
  }
}

// What the step did to the uses that had been declared.
fn use_cases(before: Model, now: Model) -> List<Text> {
  uses = now.uses_seen(none)
  before.uses_seen(none).flat_map(was => {
    use = uses[was.id - 1]
    ["{was.status} to {use.status}", "breaks exclusivity: {use.breaks_exclusivity == true}"]
  })
}

fn repayment_cases(before: Model, now: Model) -> List<Text> {
  before.bills.filter_map(bill => {
    (was, debt) = (bill.to_repay, now.bills[bill.id - 1].to_repay)
    if debt == was { return none }
    rise = if was == 0 { "begins" } else { "rises" }
    fall = if debt == 0 { "ends" } else { "falls" }
    "to repay: {if debt > was { rise } else { fall }}"
  })
}

const cases: Str = """
  accept: canceled; accept: rights_taken; accept: commission_first; accept: already_commissioned
  accept: not_found; already_billed; rights_taken; wrong_status; forbidden
  cancel: commissioned, cut; cancel: commissioned, in full; cancel: sketch_approved, cut
  cancel: sketch_approved, in full; cancel: final_approved, cut; cancel: final_approved, in full
  in_use; out_of_order; not_commissioned; more_than_owed; more_than_refund_due
  more than the bill owes; in use, unpaid
  to repay: begins; to repay: rises; to repay: falls; to repay: ends
  draft in 2 parts, shared; draft in 3 parts, shared; draft that's cheaper in parts
  paid beyond the bill; paid beyond the line; paid on a void line
  reported to confirmed: open; reported to confirmed: canceled; reported to confirmed: void
  reported to confirmed: refunded; reported to rejected: open; confirmed to rejected: open
  confirmed to rejected: canceled; confirmed to rejected: void; confirmed to rejected: refunded
  pages of overdue lines; no draft; draft in 1 parts; draft in 3 parts; nothing_to_quote
  not_covered to awaiting_payment; awaiting_payment to cleared; cleared to awaiting_payment
  awaiting_payment to not_covered; cleared to not_covered; breaks exclusivity: true
  move: forbidden; move: not_found; move: canceled; move: rights_taken; move: the same dates
  move: into use; in use before a move; not_covered to cleared
  commission declined, license withdrawn; commission withdrawn, license withdrawn
  commission declined, license sent; commission withdrawn, license sent
  already_held; accept: already_held; move: uncovers_use
  """

test "the histories reach each of the cases that matter" {
  set_time_limit(5m)
  var reached = Set<Text>()
  for seed in 0..128 {
    _ = go_through(seed, has_transfers: false, (step, before, now) => {
      reached.extend(
        use_cases(before, now) + repayment_cases(before, now) + [case_of(step, before, now)]
      )
    })
  }

  for case in cases.replace("\n", "; ").split_text("; ") { expect reached.has(case) }
}

fn cause_of(step: Step, before: Model) -> Str {
  match step.action {
    :transfer(_, _, _, _) | :confirm_transfer(_) => "arriving"
    :accept(_) => "a quote"
    :approve_sketch(_) | :approve_final(_) => "a stage"
    :cancel(_) => "a cancellation"
    :reject(id) if before.payments[id - 1].status == "reported" => "a rejected report"
    :reject(_) => "a payment's bounce"
    :reject_transfer(_) => "a transfer's bounce"
    else => "something else"
  }
}

fn transfer_cases(step: Step, before: Model, now: Model) -> List<Text> {
  if step.answer != "ok" { return [step.answer] }
  shares = now.payments[before.payments.size..].filter(each => each.transfer_id is not none)
  var found = shares.map(_ => "paid on {cause_of(step, before)}")
  for at, share in shares {
    bill = before.bills.get(share.bill_id - 1) else continue
    state = if bill.canceled_on is none { "open" } else { "canceled" }
    if bill.to_repay > 0 { found.push("a bill repaid") }
    if shares.any(other => other.transfer_id != share.transfer_id) {
      found.push("two transfers spent")
    }

    oldest = before.unpaid_seen(bill.client_id).first()
    if at == 0
        and oldest is some(line)
        and line.bill_id != bill.id
        and share.transfer_id is some(id) {
      named = now.named_bills[id - 1]
      if named.has(bill.id)
          and not named.has(line.bill_id)
          and cause_of(step, before) == "arriving" {
        found.push("a named bill first")
      }
    }

    if now.account(bill.client_id).credit > 0 and now.bills[bill.id - 1].owed > 0 {
      found.push("room left: {state}")
    }
  }

  for transfer in now.transfers {
    was = before.transfers.get(transfer.id - 1)?.repaid else 0
    if transfer.repaid > was { found.push("repaid on {cause_of(step, before)}") }
    if transfer.repaid < was { found.push("a repayment bounced") }
  }

  found
}

const cases_with_transfers: Str = """
  part_of_transfer; more_than_credit; paid on arriving; paid on a quote; paid on a stage
  paid on a cancellation; paid on a rejected report; paid on a payment's bounce
  paid on a transfer's bounce; a bill repaid; two transfers spent; a named bill first
  room left: open; room left: canceled; repaid on arriving; repaid on a transfer's bounce
  a repayment bounced; duplicate_transfer
  """

test "the histories with transfers reach each of the cases that matter" {
  set_time_limit(5m)
  var reached = Set<Text>()
  for seed in 0..128 {
    _ = go_through(seed, has_transfers: true, (step, before, now) => {
      reached.extend(transfer_cases(step, before, now))
    })
  }

  for case in cases_with_transfers.replace("\n", "; ").split_text("; ") { expect reached.has(case) }
  expect not reached.has("paid on something else")
}
