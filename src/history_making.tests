// Makes up histories of requests, each with the answer that the model gives it.
// history_playing.tests sends them to the server, and history_coverage.tests sees what they reach.
import random { Rng }
import ./model {
  Action, Area, Caller, Model, Money, Offer, Percents, Period, Rates, Scope, Terms, Use, Wanted,
}

const history_size = 120
pub const callers: List<Caller> = [none, 1, 2]

// How often each kind of action is tried. A history begins with only the first few, and takes in
// the others in this order.
table UsualKind  | weight: Size {
  draft          | 7
  revise         | 1
  discard        | 1
  set_rates      | 2
  send           | 12
  withdraw       | 1
  decline        | 1
  accept         | 11
  declare        | 6
  withdraw_use   | 1
  draft_again    | 2
  approve_sketch | 6
  approve_final  | 6
  cancel         | 3
  pay            | 22
  confirm        | 6
  reject         | 4
  refund         | 5
  wait_a_day     | 3
}

// A history with transfers has these too.
table TransferKind   | weight: Size {
  report             | 8
  confirm            | 3
  reject             | 5
  cancel_with_credit | 4
  refund             | 5
}

type Kind = usual(UsualKind) | transfer(TransferKind)

// Each kind is there as many times as its weight.
fn weighted_kinds(has_transfers: Bool) -> List<Kind> {
  usual = UsualKind.all.flat_map(kind => List.filled(kind.weight, Kind.usual(kind)))
  if not has_transfers { return usual }
  usual + TransferKind.all.flat_map(kind => List.filled(kind.weight, Kind.transfer(kind)))
}

// ## Actions

fn pick<T: Copy>(edit rng: Rng, items: [T]) -> T {
  rng.choice(items) else panic("there's something to pick")
}

fn any_fee(edit rng: Rng) -> Money {
  Money.units(pick(edit rng, [
    0,
    1,
    50,
    rng.below(100_000),
    rng.below(100_000),
    rng.below(100_000),
  ]))
}

fn any_scope(edit rng: Rng) -> Scope {
  (one, other) = (pick(edit rng, Period.all), pick(edit rng, Period.all))
  Scope {
    medium: model.media[if rng.chance(0.8) { 0 } else { 1 }],
    territory: pick(edit rng, Area.all).text,
    starts_on: min(one.first, other.first),
    ends_on: max(one.last, other.last),
  }
}

fn any_terms(edit rng: Rng) -> Terms {
  percents = List.filled_by(5, _ => pick(edit rng, [0, 100, rng.below(101), rng.below(101)]))
  (low, high) = (min(percents[0], percents[1]), max(percents[0], percents[1]))
  Terms {
    fee: any_fee(edit rng),
    billed_percent: Percents {
      commissioned: low,
      sketch_approved: high - low,
      final_approved: 100 - high,
    },
    canceled_percent: Percents {
      commissioned: percents[2],
      sketch_approved: percents[3],
      final_approved: percents[4],
    },
  }
}

fn any_offer(edit rng: Rng) -> Offer {
  has_creation = rng.chance(0.5)
  Offer {
    creation: if has_creation { any_terms(edit rng) } else { none },
    permissions: List.filled_by(rng.between(if has_creation { 0 } else { 1 }, 3), _ => Wanted {
      scope: any_scope(edit rng),
      is_exclusive: rng.chance(0.3),
      fee: any_fee(edit rng),
    }),
  }
}

fn any_picture(edit rng: Rng) -> Int {
  if rng.chance(0.75) { 1 } else { 2 }
}

// Usually `most`, or else a part of it, or a cent more or less.
fn any_amount(edit rng: Rng, most: Money) -> Money {
  all = most.units
  Money.units(max(pick(edit rng, [all, all, all, all, all - 1, all + 1, all / 3]), 1))
}

fn any_payment(edit rng: Rng, state: Model, id: Int) -> Action {
  bill = state.bills.get(id - 1) else return :pay(id, 1, 1)
  number = rng.between(1, bill.lines.size + 1)
  line = bill.lines.get(number - 1) else return :pay(id, number, 1)

  // A check for a line's whole amount may cross with a payment or a cancellation.
  most = if rng.chance(0.15) { line.amount } else { state.payable(bill, line) }
  :pay(id, number, any_amount(edit rng, most))
}

const references: List<Text?> = [none, "", "R1", "r1"]

// It's often a little more or less than what's owed, and sometimes far more. A few are copies of an
// earlier one, which may be the other client's.
fn any_transfer(edit rng: Rng, state: Model) -> Action {
  client = rng.between(1, 2)
  if rng.chance(0.15) and rng.choice(state.transfers) is some(earlier) {
    return :transfer(client, earlier.amount, [], earlier.reference)
  }

  most = state.account(client).owed + if rng.chance(0.4) { any_fee(edit rng) } else { 0 }
  :transfer(
    client,
    any_amount(edit rng, if rng.chance(0.3) { Money.units(most.units / 2) } else { most }),
    List.filled_by(rng.below(3), _ => rng.between(1, state.bills.size + 1)),
    pick(edit rng, references),
  )
}

fn any_transfer_action(edit rng: Rng, state: Model, kind: TransferKind) -> Action {
  id = rng.between(1, state.transfers.size + 1)
  match kind {
    :report => any_transfer(edit rng, state)
    :confirm => :confirm_transfer(id)
    :reject => :reject_transfer(id)

    // Few cancellations add a line, and fewer still while there's credit to pay it.
    :cancel_with_credit => {
      bill = rng.between(1, state.bills.size + 1)
      client = state.bills.get(bill - 1)?.client_id else 1
      if state.account(client).credit > 0 {
        :cancel(bill)
      } else {
        :transfer(client, 2000, [], none)
      }
    }
    :refund =>
      :refund_transfer(id, any_amount(edit rng, state.transfers.get(id - 1)?.credit else 0))
  }
}

fn any_usual_action(edit rng: Rng, state: Model, kind: UsualKind) -> Action {
  (quote, bill) = (rng.between(1, state.quotes.size + 1), rng.between(1, state.bills.size + 1))
  (payment, use) = (rng.between(1, state.payments.size + 1), rng.between(1, state.uses.size + 1))
  match kind {
    :draft => :draft(any_picture(edit rng), rng.between(1, 2), any_offer(edit rng))
    :revise => :revise(quote, any_offer(edit rng))
    :discard => :discard(quote)
    :set_rates => {
      rates = Rates { country_year: any_fee(edit rng), world_year: any_fee(edit rng) }
      :set_rates(pick(edit rng, model.media), rates)
    }
    :send => :send(quote)
    :withdraw => :withdraw(quote)
    :decline => :decline(quote)
    :accept => :accept(quote)
    :declare => :declare(any_picture(edit rng), any_scope(edit rng))
    :withdraw_use => :withdraw_use(use)
    :draft_again => :draft_again(use)
    :approve_sketch => :approve_sketch(bill)
    :approve_final => :approve_final(bill)
    :cancel => :cancel(bill)
    :pay => any_payment(edit rng, state, bill)
    :confirm => :confirm(payment)
    :reject => :reject(payment)
    :refund => :refund(bill, any_amount(edit rng, state.bills.get(bill - 1)?.refund_due else 0))
    :wait_a_day => :wait_a_day
  }
}

fn any_action(edit rng: Rng, state: Model, kind: Kind) -> Action {
  match kind {
    :usual(usual) => any_usual_action(edit rng, state, usual)
    :transfer(transfer) => any_transfer_action(edit rng, state, transfer)
  }
}

// ## Steps

pub data Step { caller: Caller, action: Action, answer: Text }

// Most requests at random would be from the wrong person, so this first picks how it should end.
fn any_step(edit rng: Rng, state: Model, kinds: [Kind]) -> Step {
  loop {
    ending = rng.below(10)
    for _ in 0..10 {
      kind = kinds[rng.below(kinds.size)]
      for _ in 0..20 {
        (caller, action) = (pick(edit rng, callers), any_action(edit rng, state, kind))
        answer = state.answer(caller, action)
        is_wanted = match answer {
          "ok" => ending < 8
          "forbidden" | "not_found" | "wrong_status" => ending == 8
          else => ending == 9
        }

        if is_wanted { return Step { caller, action, answer } }
      }
    }
  }
}

// It's usually the illustrator's, and usually for a line that's a permission's.
fn any_move(edit rng: Rng, state: Model) -> Step {
  id = rng.between(1, state.bills.size)
  lines = state.bills[id - 1].lines
  numbers = lines.filter(line => line.permission_id is not none).map(line => line.number)
  number = if numbers.is_empty() or rng.chance(0.1) {
    rng.between(0, lines.size + 1)
  } else {
    pick(edit rng, numbers)
  }

  Scope { starts_on, ends_on, .. } = any_scope(edit rng)
  caller = if rng.chance(0.1) { pick(edit rng, callers) } else { none }
  action = Action.move(id, number, starts_on, ends_on)
  Step { caller, action, answer: state.answer(caller, action) }
}

// Few cancellations would come after a move that took a commission's permissions out of use.
fn move_or_cancel(edit rng: Rng, state: Model) -> Step {
  put_off = state.bills.first_where(
    bill => bill.stage is not none and state.has_been_in_use(bill) and state.in_use(bill).is_empty()
  )
  if put_off is not some(bill) or rng.chance(0.5) { return any_move(edit rng, state) }
  (caller, action) = (bill.client_id, Action.cancel(bill.id))
  Step { caller, action, answer: state.answer(caller, action) }
}

// Calls `visit` with each step, and the model before and after it. Credit leaves little to pay line
// by line, so only some histories have transfers. Moves come between the other steps.
pub fn go_through(seed: Int, has_transfers: Bool, visit: fn(Step, Model, Model)) -> Model {
  kinds = weighted_kinds(has_transfers)
  var rng = random.new(seed), state = Model {}, steps_taken = 0
  while steps_taken < history_size {
    step = if not state.bills.is_empty() and rng.chance(0.08) {
      move_or_cancel(edit rng, state)
    } else {
      // Only the early kinds are tried at first, so that quotes pile up and compete.
      so_far = kinds.first_items(12 + steps_taken * 2)
      steps_taken += 1
      any_step(edit rng, state, so_far)
    }

    before = state
    if step.answer == "ok" { state.apply(step.caller, step.action) }
    visit(step, before, state)
  }

  state
}

// Returns the use that this step drafted a quote for, which is then the newest quote.
pub fn drafted_use(step: Step, before: Model, now: Model) -> Use? {
  if now.quotes.size == before.quotes.size { return none }
  match step.action {
    :declare(_, _) => now.uses.last()
    :draft_again(id) => now.uses[id - 1]
    else => none
  }
}
