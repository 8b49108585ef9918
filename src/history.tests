// Makes up histories of requests, and has the server and the model go through each side by side.
import json { Json }
import keys
import random { Rng }
import sim
import time { Date }
import server/scenarios { Reply, TestClient }
import ./model {
  Account, Action, Area, Bill, Caller, Holding, Model, Money, Offer, Overdue, Payment, Percents,
  Period, Place, Quote, Rates, Scope, Use, Terms, Transfer, Wanted,
}
import ./studio { illustrator, new_client, new_picture, with_server }

// ## Making a history

const history_size = 120
const callers: List<Caller> = [none, 1, 2]

fn pick<T: Copy>(edit rng: Rng, items: [T]) -> T {
  rng.choice(items) else panic("there's something to pick")
}

fn any_fee(edit rng: Rng) -> Money {
  Money.units(pick(edit rng, [
    0,
    1,
    50,
    rng.below(100_000),
    rng.below(100_000),
    rng.below(100_000),
  ]))
}

fn any_scope(edit rng: Rng) -> Scope {
  (one, other) = (pick(edit rng, Period.all), pick(edit rng, Period.all))
  Scope {
    medium: model.media[if rng.chance(0.8) { 0 } else { 1 }],
    territory: pick(edit rng, Area.all).text,
    starts_on: min(one.first, other.first),
    ends_on: max(one.last, other.last),
  }
}

fn any_terms(edit rng: Rng) -> Terms {
  percents = List.filled_by(5, _ => pick(edit rng, [0, 100, rng.below(101), rng.below(101)]))
  (low, high) = (min(percents[0], percents[1]), max(percents[0], percents[1]))
  Terms {
    fee: any_fee(edit rng),
    billed_percent: Percents {
      commissioned: low,
      sketch_approved: high - low,
      final_approved: 100 - high,
    },
    canceled_percent: Percents {
      commissioned: percents[2],
      sketch_approved: percents[3],
      final_approved: percents[4],
    },
  }
}

fn any_offer(edit rng: Rng) -> Offer {
  has_creation = rng.chance(0.5)
  Offer {
    creation: if has_creation { any_terms(edit rng) } else { none },
    permissions: List.filled_by(rng.between(if has_creation { 0 } else { 1 }, 3), _ => Wanted {
      scope: any_scope(edit rng),
      is_exclusive: rng.chance(0.3),
      fee: any_fee(edit rng),
    }),
  }
}

fn any_picture(edit rng: Rng) -> Int {
  if rng.chance(0.75) { 1 } else { 2 }
}

// Usually `most`, or else a part of it, or a cent more or less.
fn any_amount(edit rng: Rng, most: Money) -> Money {
  all = most.units
  Money.units(max(pick(edit rng, [all, all, all, all, all - 1, all + 1, all / 3]), 1))
}

fn any_payment(edit rng: Rng, state: Model, id: Int) -> Action {
  bill = state.bills.get(id - 1) else return :pay(id, 1, 1)
  number = rng.between(1, bill.lines.size + 1)
  line = bill.lines.get(number - 1) else return :pay(id, number, 1)

  // A check for a line's whole amount may cross with a payment or a cancellation.
  most = if rng.chance(0.15) { line.amount } else { state.payable(bill, line) }
  :pay(id, number, any_amount(edit rng, most))
}

const references: List<Text?> = [none, "", "R1", "r1"]

// It's often a little more or less than what's owed, and sometimes far more. A few are copies of an
// earlier one, which may be the other client's.
fn any_transfer(edit rng: Rng, state: Model) -> Action {
  client = rng.between(1, 2)
  if rng.chance(0.15) and rng.choice(state.transfers) is some(earlier) {
    return :transfer(client, earlier.amount, [], earlier.reference)
  }

  most = state.account(client).owed + if rng.chance(0.4) { any_fee(edit rng) } else { 0 }
  :transfer(
    client,
    any_amount(edit rng, if rng.chance(0.3) { Money.units(most.units / 2) } else { most }),
    List.filled_by(rng.below(3), _ => rng.between(1, state.bills.size + 1)),
    pick(edit rng, references),
  )
}

fn any_transfer_action(edit rng: Rng, state: Model, kind: Int) -> Action {
  id = rng.between(1, state.transfers.size + 1)
  match kind {
    0..=7 => any_transfer(edit rng, state)
    8..=10 => :confirm_transfer(id)
    11..=15 => :reject_transfer(id)

    // Few cancellations add a line, and fewer still while there's credit to pay it.
    16..=19 => {
      bill = rng.between(1, state.bills.size + 1)
      client = state.bills.get(bill - 1)?.client_id else 1
      if state.account(client).credit > 0 {
        :cancel(bill)
      } else {
        :transfer(client, 2000, [], none)
      }
    }
    else => :refund_transfer(id, any_amount(edit rng, state.transfers.get(id - 1)?.credit else 0))
  }
}

// `kind` is below 100, or 125 with transfers, and its ranges say how often each action is tried.
fn any_action(edit rng: Rng, state: Model, kind: Int) -> Action {
  if kind >= 100 { return any_transfer_action(edit rng, state, kind - 100) }
  (quote, bill) = (rng.between(1, state.quotes.size + 1), rng.between(1, state.bills.size + 1))
  (payment, use) = (rng.between(1, state.payments.size + 1), rng.between(1, state.uses.size + 1))
  match kind {
    0..=6 => :draft(any_picture(edit rng), rng.between(1, 2), any_offer(edit rng))
    7 => :revise(quote, any_offer(edit rng))
    8 => :discard(quote)
    9..=10 => {
      rates = Rates { country_year: any_fee(edit rng), world_year: any_fee(edit rng) }
      :set_rates(pick(edit rng, model.media), rates)
    }
    11..=22 => :send(quote)
    23 => :withdraw(quote)
    24 => :decline(quote)
    25..=35 => :accept(quote)
    36..=41 => :declare(any_picture(edit rng), any_scope(edit rng))
    42 => :withdraw_use(use)
    43..=44 => :draft_again(use)
    45..=50 => :approve_sketch(bill)
    51..=56 => :approve_final(bill)
    57..=59 => :cancel(bill)
    60..=81 => any_payment(edit rng, state, bill)
    82..=87 => :confirm(payment)
    88..=91 => :reject(payment)
    92..=96 => :refund(bill, any_amount(edit rng, state.bills.get(bill - 1)?.refund_due else 0))
    else => :wait_a_day
  }
}

data Step { caller: Caller, action: Action, answer: Text }

// Most requests at random would be from the wrong person, so this first picks how it should end.
// Only the early kinds of action are tried at first, so that quotes pile up and compete.
fn any_step(edit rng: Rng, state: Model, steps_taken: Int, kinds: Int) -> Step {
  loop {
    ending = rng.below(10)
    for _ in 0..10 {
      kind = rng.below(min(12 + steps_taken * 2, kinds))
      for _ in 0..20 {
        (caller, action) = (pick(edit rng, callers), any_action(edit rng, state, kind))
        answer = state.answer(caller, action)
        is_wanted = match answer {
          "ok" => ending < 8
          "forbidden" | "not_found" | "wrong_status" => ending == 8
          else => ending == 9
        }

        if is_wanted { return Step { caller, action, answer } }
      }
    }
  }
}

// It's usually the illustrator's, and usually for a line that's a permission's.
fn any_move(edit rng: Rng, state: Model) -> Step {
  id = rng.between(1, state.bills.size)
  lines = state.bills[id - 1].lines
  numbers = lines.filter(line => line.permission_id is not none).map(line => line.number)
  number = if numbers.is_empty() or rng.chance(0.1) {
    rng.between(0, lines.size + 1)
  } else {
    pick(edit rng, numbers)
  }

  Scope { starts_on, ends_on, .. } = any_scope(edit rng)
  caller = if rng.chance(0.1) { pick(edit rng, callers) } else { none }
  action = Action.move(id, number, starts_on, ends_on)
  Step { caller, action, answer: state.answer(caller, action) }
}

// Few cancellations would come after a move that took a commission's permissions out of use.
fn move_or_cancel(edit rng: Rng, state: Model) -> Step {
  put_off = state.bills.first_where(
    bill => bill.stage is not none and state.has_been_in_use(bill) and state.in_use(bill).is_empty()
  )
  if put_off is not some(bill) or rng.chance(0.5) { return any_move(edit rng, state) }
  (caller, action) = (bill.client_id, Action.cancel(bill.id))
  Step { caller, action, answer: state.answer(caller, action) }
}

// Calls `visit` with each step, and the model before and after it. Credit leaves little to pay line
// by line, so only some histories have transfers. Moves come between the other steps.
fn go_through(seed: Int, has_transfers: Bool, visit: fn(Step, Model, Model)) -> Model {
  var rng = random.new(seed), state = Model {}
  var steps_taken = 0
  while steps_taken < history_size {
    step = if not state.bills.is_empty() and rng.chance(0.08) {
      move_or_cancel(edit rng, state)
    } else {
      steps_taken += 1
      any_step(edit rng, state, steps_taken - 1, kinds: if has_transfers { 125 } else { 100 })
    }

    before = state
    if step.answer == "ok" { state.apply(step.caller, step.action) }
    visit(step, before, state)
  }

  state
}

// ## Playing it on the server

data Stage { directors: List<TestClient> }

fn Stage.client(self, caller: Caller) -> TestClient {
  @directors[(caller else return illustrator()) - 1]
}

fn set_stage() -> Stage {
  for medium in model.media {
    expect illustrator().put("/media/{medium}", `{"country_year":0,"world_year":0}`).status() == 204
  }

  for at in 0..model.picture_count { _ = new_picture("Picture {at + 1}") }
  Stage {
    directors: List.filled_by(
      2,
      at => new_client("Client {at + 1}", model.days_to_pay[at]).director,
    ),
  }
}

data NewQuote is Json {
  picture_id: Int,
  client_id: Int,
  creation: Terms?,
  permissions: List<Wanted>,
}

data NewUse is Json { picture_id: Int, scope: Scope }
data NewTransfer is Json { amount: Money, bill_ids: List<Int>, reference: Text? }

fn send(client: TestClient, action: Action) -> Reply {
  match action {
    :draft(picture_id, client_id, Offer { creation, permissions }) =>
      client.post("/quotes", json.encode(NewQuote { picture_id, client_id, creation, permissions }))
    :revise(id, offer) => client.put("/quotes/{id}", json.encode(offer))
    :discard(id) => client.delete("/quotes/{id}")
    :send(id) => client.post("/quotes/{id}/send", "")
    :withdraw(id) => client.post("/quotes/{id}/withdraw", "")
    :decline(id) => client.post("/quotes/{id}/decline", "")
    :accept(id) => client.post("/quotes/{id}/accept", "")
    :approve_sketch(id) => client.post("/bills/{id}/approve_sketch", "")
    :approve_final(id) => client.post("/bills/{id}/approve_final", "")
    :cancel(id) => client.post("/bills/{id}/cancel", "")
    :move(id, line, starts_on, ends_on) => studio.send_move(client, id, line, starts_on, ends_on)
    :pay(id, line, amount) => studio.report_payment(client, id, line, "{amount}")
    :confirm(id) => client.post("/payments/{id}/confirm", "")
    :reject(id) => client.post("/payments/{id}/reject", "")
    :refund(id, amount) => client.post("/bills/{id}/refunds", "\{\"amount\":{amount}}")
    :transfer(id, amount, bill_ids, reference) => client.post(
      "/clients/{id}/transfers",
      json.encode(NewTransfer { amount, bill_ids, reference }),
    )
    :confirm_transfer(id) => client.post("/transfers/{id}/confirm", "")
    :reject_transfer(id) => client.post("/transfers/{id}/reject", "")
    :refund_transfer(id, amount) => client.post("/transfers/{id}/refunds", "\{\"amount\":{amount}}")
    :declare(picture_id, scope) => client.post("/uses", json.encode(NewUse { picture_id, scope }))
    :withdraw_use(id) => client.post("/uses/{id}/withdraw", "")
    :draft_again(id) => client.post("/uses/{id}/draft", "")
    :set_rates(medium, rates) => client.put("/media/{medium}", json.encode(rates))
    :wait_a_day => {
      scenarios.move_clock(24h)
      client.get("/healthz")
    }
  }
}

fn answer_in(reply: Reply) -> Text {
  match reply.status() {
    200..=204 => "ok"
    403 => "forbidden"
    404 => "not_found"
    409 => reply.text_at("code")
    else => reply.body
  }
}

// A field that the model doesn't have is an error.
fn read<T: Json + Owned>(client: TestClient, path: Str) -> T {
  json.decode_strict<T>(client.get(path).body)
}

data Page<T> { items: List<T>, next: Text? }
Page<T: Json> is Json

// The pages are short, so that most lists need `after`.
fn list<T: Json + Owned + Copy>(client: TestClient, path: Str) -> List<T> {
  var items = List<T>(), after = ""
  loop {
    page = json.decode<Page<T>>(client.get("{path}?limit=3&after={after}").body)
    after = page.next else return items + page.items
    items.append(page.items)
  }
}

data Listed is Json { id: Int }

fn ids(client: TestClient, path: Str) -> List<Int> {
  list<Listed>(client, path).map(item => item.id)
}

// Compares the records that the last step changed.
fn Stage.expect_changes(self, before: Model, now: Model) {
  for quote in now.quotes_seen(none) {
    if not before.quotes.has(quote) {
      expect read<Quote>(illustrator(), "/quotes/{quote.id}") == quote
    }
  }

  for bill in now.bills {
    if not before.bills.has(bill) {
      expect read<Bill>(@client(bill.client_id), "/bills/{bill.id}") == bill
    }

    held = now.holdings(bill)
    if before.bills.get(bill.id - 1).map(was => before.holdings(was)) != held {
      expect read<Page<Holding>>(@client(bill.client_id), "/bills/{bill.id}/permissions").items
        == held
    }
  }

  for transfer in now.transfers {
    if not before.transfers.has(transfer) {
      expect read<Transfer>(@client(transfer.client_id), "/transfers/{transfer.id}") == transfer
    }
  }

  uses_before = before.uses_seen(none)
  for use in now.uses_seen(none) {
    if not uses_before.has(use) { expect read<Use>(illustrator(), "/uses/{use.id}") == use }
  }
}

fn Stage.expect_lists(self, now: Model) {
  for caller in callers {
    client = @client(caller)
    expect ids(client, "/pictures") == now.pictures_seen(caller)
    expect ids(client, "/quotes") == now.quotes_seen(caller).map(quote => quote.id)
    expect ids(client, "/bills") == now.bills_seen(caller).map(bill => bill.id)
    expect list<Payment>(client, "/payments") == now.payments_seen(caller)
    expect list<Overdue>(client, "/overdue") == now.overdue_seen(caller)
    expect list<Use>(client, "/uses") == now.uses_seen(caller)
    expect list<Transfer>(client, "/transfers") == now.transfers_seen(caller)
    id = caller else continue
    expect read<Account>(client, "/clients/{id}/account") == now.account(id)
    expect list<Overdue>(client, "/clients/{id}/unpaid") == now.unpaid_seen(id)
    expect_no_money_lost(client, id)
  }
}

// An account's balance is what the client has sent and not had back, less what they've been billed.
// This and the next only use the server's replies.
fn expect_no_money_lost(director: TestClient, id: Int) {
  bills = ids(director, "/bills").map(bill => read<Bill>(director, "/bills/{bill}"))
  (payments, transfers) =
    (list<Payment>(director, "/payments"), list<Transfer>(director, "/transfers"))
  sent = transfers.filter(each => each.status == "confirmed").sum(each => each.amount)
    + payments
      .filter(each => each.status == "confirmed" and each.transfer_id is none)
      .sum(each => each.amount)
  refunded = bills.sum(bill => bill.refunded) + transfers.sum(each => each.refunded)
  account = read<Account>(director, "/clients/{id}/account")
  expect account.credit + account.refund_due - account.owed
    == sent - refunded - bills.sum(bill => billed(bill))
}

// A client who has credit has nothing to repay, and no line on which they could report a cent.
fn expect_credit_spent(director: TestClient, id: Int) {
  account = read<Account>(director, "/clients/{id}/account")
  if account.credit == 0 or account.owed == 0 { return }
  expect account.to_repay == 0
  for bill in ids(director, "/bills") {
    for line in read<Bill>(director, "/bills/{bill}").lines {
      expect answer_in(studio.report_payment(director, bill, line.number, "0.01"))
        == "more_than_owed"
    }
  }
}

fn billed(bill: Bill) -> Money {
  bill.lines.filter(line => line.due_on is not none).sum(line => line.amount - line.credited)
}

// Whatever a line allows, a payment never takes what the client has sent past all that they've been
// billed, and a canceled bill refuses no other. Only the illustrator can go past that, on a
// canceled bill where no report could be of the same money. This only uses the server's replies,
// so it holds the model's rule to account too.
fn expect_fair_answer(caller: Caller, bill_id: Int, amount: Money, is_taken: Bool) {
  bill = read<Bill>(illustrator(), "/bills/{bill_id}")
  payments = read<Page<Payment>>(illustrator(), "/payments?bill_id={bill_id}")
  expect payments.next is none
  sent = payments.items.filter(each => each.status != "rejected").sum(each => each.amount)
  fits = sent - bill.refunded + (if is_taken { 0 } else { amount }) <= billed(bill)
  if bill.canceled_on is none {
    expect fits or not is_taken
  } else {
    is_certain = caller is none and payments.items.all(each => each.status != "reported")
    expect is_taken == (fits or is_certain)
  }
}

// What a move of a permission on this bill has to leave as it was, whether or not it's refused.
fn money_and_quotes(bill: Int) -> List<Text> {
  ["/bills/{bill}", "/payments?bill_id={bill}", "/quotes"].map(path => illustrator().get(path).body)
}

// Each place and period that has come, of each use that stands, that the server shows as covered.
fn covered_so_far(today: Date) -> List<(Int, Place, Period)> {
  var covered = List<(Int, Place, Period)>()
  for use in list<Use>(illustrator(), "/uses") {
    for place in Place.all {
      for period in Period.all {
        is_missing = use.not_covered.any(gap => gap.has(use.scope.medium, place, period))
        if use.withdrawn_on is none and period.first <= "{today}" and not is_missing {
          covered.push((use.id, place, period))
        }
      }
    }
  }

  covered
}

// Returns the use that this step drafted a quote for, which is then the newest quote.
fn drafted_use(step: Step, before: Model, now: Model) -> Use? {
  if now.quotes.size == before.quotes.size { return none }
  match step.action {
    :declare(_, _) => now.uses.last()
    :draft_again(id) => now.uses[id - 1]
    else => none
  }
}

// However a use is cut up, its draft costs no more than the whole of it.
fn expect_no_overcharge(use: Use, now: Model) {
  draft = read<Quote>(illustrator(), "/quotes/{now.quotes.size}")
  expect draft.permissions.sum(each => each.fee) <= now.rates_for(use).price(use.scope)
}

// The quotes that are on offer together with a commission for the same client and picture.
fn beside_a_commission(now: Model) -> List<Int> {
  sent = now.quotes.filter(quote => quote.status == "sent")
  commissions = sent
    .filter(quote => quote.creation is not none)
    .map(quote => (quote.client_id, quote.picture_id))
  sent.filter(quote => commissions.has((quote.client_id, quote.picture_id))).map(quote => quote.id)
}

// A reply shows its bill or its transfer as it is once credit has been spent.
fn expect_reply(reply: Reply, action: Action, now: Model) {
  if action is :accept(_) | :approve_sketch(_) | :approve_final(_) | :cancel(_) | :refund(_, _) {
    expect now.bills.has(json.decode_strict<Bill>(reply.body))
  }

  if action is :move(bill, line, _, _) {
    expect json.decode_strict<Holding>(reply.body) == now.holding(bill, line)
  }

  if action is :transfer(_, _, _, _)
      | :confirm_transfer(_)
      | :reject_transfer(_)
      | :refund_transfer(_, _) {
    expect now.transfers.has(json.decode_strict<Transfer>(reply.body))
  }
}

fn play(seed: Int, has_transfers: Bool) {
  with_server(() => {
    stage = set_stage()
    var offered_with_fee = Set<Int>()
    last = go_through(seed, has_transfers, (step, before, now) => {
      kept = if step.action is :move(bill, _, _, _) { money_and_quotes(bill) } else { [] }
      used = if step.action is :move(_, _, _, _) { covered_so_far(now.today) } else { [] }
      reply = send(stage.client(step.caller), step.action)
      if step.action is :move(bill, _, _, _) {
        expect money_and_quotes(bill) == kept
        expect Set.of(covered_so_far(now.today)).has_all(Set.of(used))
      }

      answer = answer_in(reply)
      if step.action is :pay(bill, _, amount) and answer is "ok" | "more_than_owed" {
        expect_fair_answer(step.caller, bill, amount, is_taken: answer == "ok")
      }

      // What was ever offered beside a creation fee can't be had without one.
      offered_with_fee.extend(beside_a_commission(before))
      if step.action is :accept(id) and answer == "ok" and offered_with_fee.has(id) {
        expect json.decode_strict<Bill>(reply.body).stage is not none
      }

      expect answer == step.answer
      if drafted_use(step, before, now) is some(use) { expect_no_overcharge(use, now) }
      if answer == "ok" { expect_reply(reply, step.action, now) }
      for id in 1..=2 {
        if answer == "ok" and now.transfers_seen(id).any(each => each.status == "confirmed") {
          expect_credit_spent(stage.client(id), id)
        }
      }

      stage.expect_changes(before, now)
      if step.action is :wait_a_day { stage.expect_lists(now) }
    })

    stage.expect_changes(Model {}, last)
    stage.expect_lists(last)
  })
}

test "the server agrees with a plain model" (seed: sim.Seed)
    with scenarios, Keys, keys.KeyChecks = studio.secrets() {
  set_time_limit(5m)
  play(seed, has_transfers: false)
}

test "the server agrees with a plain model of transfers" (seed: sim.Seed)
    with scenarios, Keys, keys.KeyChecks = studio.secrets() {
  set_time_limit(5m)
  play(seed, has_transfers: true)
}

// ## What the histories reach

fn case_of(step: Step, before: Model, now: Model) -> Text {
  if step.answer == "more_than_owed" and step.action is :pay(id, number, amount) {
    bill = before.bills[id - 1]
    if amount <= before.left_on(bill, bill.lines[number - 1]) { return "more than the bill owes" }
  }

  if step.answer == "in_use" and step.action is :cancel(id) {
    in_use = before.in_use(before.bills[id - 1])
    if in_use.is_empty() { return "in use before a move" }
    if in_use.all(line => line.owed() > 0) { return "in use, unpaid" }
  }

  if step.action is :move(id, number, _, _) {
    if step.answer != "ok" { return "move: {step.answer}" }
    if before.holding(id, number) == now.holding(id, number) { return "move: the same dates" }
    (was, bill) = (before.in_use(before.bills[id - 1]), now.bills[id - 1])
    return if was.is_empty() and not now.in_use(bill).is_empty() { "move: into use" } else { "ok" }
  }

  if step.answer != "ok" {
    return if step.action is :accept(_) { "accept: {step.answer}" } else { step.answer }
  }

  match step.action {
    :declare(_, _) | :draft_again(_) => {
      use = drafted_use(step, before, now) else return "no draft"
      parts = now.quotes[now.quotes.size - 1].permissions.map(each => each.scope)
      rates = now.rates_for(use)
      (alone, together) =
        (parts.sum(part => rates.price(part)), rates.year_by_year(use.scope, parts))
      if alone < together { return "draft that's cheaper in parts" }
      "draft in {min(parts.size, 3)} parts{if together < alone { ", shared" } else { "" }}"
    }
    :withdraw(id) | :decline(id) if before.quotes[id - 1].creation is not none => {
      Quote { picture_id, client_id, status, .. } = now.quotes[id - 1]
      license = before.quotes_for(picture_id, client_id, ["sent"])
        .first_where(quote => quote.creation is none)
      "commission {status}, license {now.quotes[(license else return "ok").id - 1].status}"
    }
    :cancel(id) => {
      bill = now.bills[id - 1]
      is_cut = bill.lines.any(line => line.credited > 0 and not line.is_void)
      "cancel: {bill.stage else ""}, {if is_cut { "cut" } else { "in full" }}"
    }
    :pay(id, number, amount) => {
      bill = before.bills[id - 1]
      line = bill.lines[number - 1]
      if amount > before.payable(bill, line) { return "paid beyond the bill" }
      if amount <= before.left_on(bill, line) { return "ok" }
      if line.is_void { "paid on a void line" } else { "paid beyond the line" }
    }
    :confirm(id) | :reject(id) => {
      (was, payment) = (before.payments[id - 1], now.payments[id - 1])
      bill = now.bills[payment.bill_id - 1]
      is_void = bill.lines[payment.line - 1].is_void
      when = if is_void { "void" } else if bill.canceled_on is none { "open" } else { "canceled" }
      "{was.status} to {payment.status}: {if bill.refunded > 0 { "refunded" } else { when }}"
    }
    :wait_a_day if now.overdue_seen(1).size > 3 => "pages of overdue lines"
    else => "ok"
  }
}

// What the step did to the uses that had been declared.
fn use_cases(before: Model, now: Model) -> List<Text> {
  uses = now.uses_seen(none)
  before.uses_seen(none).flat_map(was => {
    use = uses[was.id - 1]
    ["{was.status} to {use.status}", "breaks exclusivity: {use.breaks_exclusivity == true}"]
  })
}

fn repayment_cases(before: Model, now: Model) -> List<Text> {
  before.bills.filter_map(bill => {
    (was, debt) = (bill.to_repay, now.bills[bill.id - 1].to_repay)
    if debt == was { return none }
    rise = if was == 0 { "begins" } else { "rises" }
    fall = if debt == 0 { "ends" } else { "falls" }
    "to repay: {if debt > was { rise } else { fall }}"
  })
}

const cases: Str = """
  accept: canceled; accept: rights_taken; accept: commission_first; accept: already_commissioned
  accept: not_found; already_billed; rights_taken; wrong_status; forbidden
  cancel: commissioned, cut; cancel: commissioned, in full; cancel: sketch_approved, cut
  cancel: sketch_approved, in full; cancel: final_approved, cut; cancel: final_approved, in full
  in_use; out_of_order; not_commissioned; more_than_owed; more_than_refund_due
  more than the bill owes; in use, unpaid
  to repay: begins; to repay: rises; to repay: falls; to repay: ends
  draft in 2 parts, shared; draft in 3 parts, shared; draft that's cheaper in parts
  paid beyond the bill; paid beyond the line; paid on a void line
  reported to confirmed: open; reported to confirmed: canceled; reported to confirmed: void
  reported to confirmed: refunded; reported to rejected: open; confirmed to rejected: open
  confirmed to rejected: canceled; confirmed to rejected: void; confirmed to rejected: refunded
  pages of overdue lines; no draft; draft in 1 parts; draft in 3 parts; nothing_to_quote
  not_covered to awaiting_payment; awaiting_payment to cleared; cleared to awaiting_payment
  awaiting_payment to not_covered; cleared to not_covered; breaks exclusivity: true
  move: forbidden; move: not_found; move: canceled; move: rights_taken; move: the same dates
  move: into use; in use before a move; not_covered to cleared
  commission declined, license withdrawn; commission withdrawn, license withdrawn
  commission declined, license sent; commission withdrawn, license sent
  already_held; accept: already_held; move: uncovers_use
  """

test "the histories reach each of the cases that matter" {
  set_time_limit(5m)
  var reached = Set<Text>()
  for seed in 0..128 {
    _ = go_through(seed, has_transfers: false, (step, before, now) => {
      reached.extend(
        use_cases(before, now) + repayment_cases(before, now) + [case_of(step, before, now)]
      )
    })
  }

  for case in cases.replace("\n", "; ").split_text("; ") { expect reached.has(case) }
}

fn cause_of(step: Step, before: Model) -> Str {
  match step.action {
    :transfer(_, _, _, _) | :confirm_transfer(_) => "arriving"
    :accept(_) => "a quote"
    :approve_sketch(_) | :approve_final(_) => "a stage"
    :cancel(_) => "a cancellation"
    :reject(id) if before.payments[id - 1].status == "reported" => "a rejected report"
    :reject(_) => "a payment's bounce"
    :reject_transfer(_) => "a transfer's bounce"
    else => "something else"
  }
}

fn transfer_cases(step: Step, before: Model, now: Model) -> List<Text> {
  if step.answer != "ok" { return [step.answer] }
  shares = now.payments[before.payments.size..].filter(each => each.transfer_id is not none)
  var found = shares.map(_ => "paid on {cause_of(step, before)}")
  for at, share in shares {
    bill = before.bills.get(share.bill_id - 1) else continue
    state = if bill.canceled_on is none { "open" } else { "canceled" }
    if bill.to_repay > 0 { found.push("a bill repaid") }
    if shares.any(other => other.transfer_id != share.transfer_id) {
      found.push("two transfers spent")
    }

    oldest = before.unpaid_seen(bill.client_id).first()
    if at == 0
        and oldest is some(line)
        and line.bill_id != bill.id
        and share.transfer_id is some(id) {
      named = now.named_bills[id - 1]
      if named.has(bill.id)
          and not named.has(line.bill_id)
          and cause_of(step, before) == "arriving" {
        found.push("a named bill first")
      }
    }

    if now.account(bill.client_id).credit > 0 and now.bills[bill.id - 1].owed > 0 {
      found.push("room left: {state}")
    }
  }

  for transfer in now.transfers {
    was = before.transfers.get(transfer.id - 1)?.repaid else 0
    if transfer.repaid > was { found.push("repaid on {cause_of(step, before)}") }
    if transfer.repaid < was { found.push("a repayment bounced") }
  }

  found
}

const cases_with_transfers: Str = """
  part_of_transfer; more_than_credit; paid on arriving; paid on a quote; paid on a stage
  paid on a cancellation; paid on a rejected report; paid on a payment's bounce
  paid on a transfer's bounce; a bill repaid; two transfers spent; a named bill first
  room left: open; room left: canceled; repaid on arriving; repaid on a transfer's bounce
  a repayment bounced; duplicate_transfer
  """

test "the histories with transfers reach each of the cases that matter" {
  set_time_limit(5m)
  var reached = Set<Text>()
  for seed in 0..128 {
    _ = go_through(seed, has_transfers: true, (step, before, now) => {
      reached.extend(transfer_cases(step, before, now))
    })
  }

  for case in cases_with_transfers.replace("\n", "; ").split_text("; ") { expect reached.has(case) }
  expect not reached.has("paid on something else")
}
