// Has the server and the model go through each made-up history side by side.
import json { Json }
import keys
import sim
import time { Date }
import server/scenarios { Reply, TestClient }
import ./history_making { Step, callers, drafted_use, go_through }
import ./model {
  Account, Action, Bill, Caller, Holding, Model, Money, Offer, Overdue, Payment, Period, Place,
  Quote, Scope, Terms, Transfer, Use, Wanted,
}
import ./studio { illustrator, new_client, new_picture, with_server }

test "the server agrees with a plain model" (seed: sim.Seed)
    with scenarios, Keys, keys.KeyChecks = studio.secrets() {
  set_time_limit(5m)
  play(seed, has_transfers: false)
}

test "the server agrees with a plain model of transfers" (seed: sim.Seed)
    with scenarios, Keys, keys.KeyChecks = studio.secrets() {
  set_time_limit(5m)
  play(seed, has_transfers: true)
}

fn play(seed: Int, has_transfers: Bool) {
  with_server(() => {
    people = set_up()
    var offered_with_fee = Set<Int>()
    last = go_through(seed, has_transfers, (step, before, now) => {
      sender = people.client(step.caller)
      reply = match step.action {
        :move(bill, _, _, _) =>
          expect_harmless_move(bill, now.today, () => send(sender, step.action))
        else => send(sender, step.action)
      }

      people.expect_as_modeled(step, reply, before, now)
      offered_with_fee.extend(beside_a_commission(before))
      people.expect_no_harm(step, reply, before, now, offered_with_fee)
    })

    people.expect_changes(Model {}, last)
    people.expect_lists(last)
  })
}

// ## Talking to the server

data People { directors: List<TestClient> }

fn People.client(self, caller: Caller) -> TestClient {
  @directors[(caller else return illustrator()) - 1]
}

// Gives the server the media, pictures and clients that the model begins with.
fn set_up() -> People {
  for medium in model.media {
    expect illustrator().put("/media/{medium}", `{"country_year":0,"world_year":0}`).status() == 204
  }

  for at in 0..model.picture_count { _ = new_picture("Picture {at + 1}") }
  directors = List.filled_by(2, at => new_client("Client {at + 1}", model.days_to_pay[at]).director)
  People { directors }
}

data NewQuote is Json {
  picture_id: Int,
  client_id: Int,
  creation: Terms?,
  permissions: List<Wanted>,
}

data NewUse is Json { picture_id: Int, scope: Scope }
data NewTransfer is Json { amount: Money, bill_ids: List<Int>, reference: Text? }

fn send(client: TestClient, action: Action) -> Reply {
  match action {
    :draft(picture_id, client_id, Offer { creation, permissions }) =>
      client.post("/quotes", json.encode(NewQuote { picture_id, client_id, creation, permissions }))
    :revise(id, offer) => client.put("/quotes/{id}", json.encode(offer))
    :discard(id) => client.delete("/quotes/{id}")
    :send(id) => client.post("/quotes/{id}/send", "")
    :withdraw(id) => client.post("/quotes/{id}/withdraw", "")
    :decline(id) => client.post("/quotes/{id}/decline", "")
    :accept(id) => client.post("/quotes/{id}/accept", "")
    :approve_sketch(id) => client.post("/bills/{id}/approve_sketch", "")
    :approve_final(id) => client.post("/bills/{id}/approve_final", "")
    :cancel(id) => client.post("/bills/{id}/cancel", "")
    :move(id, line, starts_on, ends_on) => studio.send_move(client, id, line, starts_on, ends_on)
    :pay(id, line, amount) => studio.report_payment(client, id, line, "{amount}")
    :confirm(id) => client.post("/payments/{id}/confirm", "")
    :reject(id) => client.post("/payments/{id}/reject", "")
    :refund(id, amount) => client.post("/bills/{id}/refunds", "\{\"amount\":{amount}}")
    :transfer(id, amount, bill_ids, reference) => client.post(
      "/clients/{id}/transfers",
      json.encode(NewTransfer { amount, bill_ids, reference }),
    )
    :confirm_transfer(id) => client.post("/transfers/{id}/confirm", "")
    :reject_transfer(id) => client.post("/transfers/{id}/reject", "")
    :refund_transfer(id, amount) => client.post("/transfers/{id}/refunds", "\{\"amount\":{amount}}")
    :declare(picture_id, scope) => client.post("/uses", json.encode(NewUse { picture_id, scope }))
    :withdraw_use(id) => client.post("/uses/{id}/withdraw", "")
    :draft_again(id) => client.post("/uses/{id}/draft", "")
    :set_rates(medium, rates) => client.put("/media/{medium}", json.encode(rates))
    :wait_a_day => {
      scenarios.move_clock(24h)
      client.get("/healthz")
    }
  }
}

fn answer_in(reply: Reply) -> Text {
  match reply.status() {
    200..=204 => "ok"
    403 => "forbidden"
    404 => "not_found"
    409 => reply.text_at("code")
    else => reply.body
  }
}

// A field that the model doesn't have is an error.
fn read<T: Json + Owned>(client: TestClient, path: Str) -> T {
  json.decode_strict<T>(client.get(path).body)
}

data Page<T> { items: List<T>, next: Text? }
Page<T: Json> is Json

// The pages are short, so that most lists need `after`.
fn list<T: Json + Owned + Copy>(client: TestClient, path: Str) -> List<T> {
  var items = List<T>(), after = ""
  loop {
    page = json.decode<Page<T>>(client.get("{path}?limit=3&after={after}").body)
    after = page.next else return items + page.items
    items.append(page.items)
  }
}

data Listed is Json { id: Int }

fn ids(client: TestClient, path: Str) -> List<Int> {
  list<Listed>(client, path).map(item => item.id)
}

// ## Comparing with the model

fn People.expect_as_modeled(self, step: Step, reply: Reply, before: Model, now: Model) {
  expect answer_in(reply) == step.answer
  if step.answer == "ok" { expect_reply(reply, step.action, now) }
  @expect_changes(before, now)
  if step.action is :wait_a_day { @expect_lists(now) }
}

// A reply shows its bill or its transfer as it is once credit has been spent.
fn expect_reply(reply: Reply, action: Action, now: Model) {
  match action {
    :accept(_) | :approve_sketch(_) | :approve_final(_) | :cancel(_) | :refund(_, _) => {
      expect now.bills.has(json.decode_strict<Bill>(reply.body))
    }
    :move(bill, line, _, _) => {
      expect json.decode_strict<Holding>(reply.body) == now.holding(bill, line)
    }
    :transfer(_, _, _, _) | :confirm_transfer(_) | :reject_transfer(_) | :refund_transfer(_, _) => {
      expect now.transfers.has(json.decode_strict<Transfer>(reply.body))
    }
    else => {}
  }
}

// Compares the records that the last step changed.
fn People.expect_changes(self, before: Model, now: Model) {
  for quote in now.quotes_seen(none) {
    if not before.quotes.has(quote) {
      expect read<Quote>(illustrator(), "/quotes/{quote.id}") == quote
    }
  }

  for bill in now.bills {
    if not before.bills.has(bill) {
      expect read<Bill>(@client(bill.client_id), "/bills/{bill.id}") == bill
    }

    held = now.holdings(bill)
    if before.bills.get(bill.id - 1).map(was => before.holdings(was)) != held {
      expect read<Page<Holding>>(@client(bill.client_id), "/bills/{bill.id}/permissions").items
        == held
    }
  }

  for transfer in now.transfers {
    if not before.transfers.has(transfer) {
      expect read<Transfer>(@client(transfer.client_id), "/transfers/{transfer.id}") == transfer
    }
  }

  uses_before = before.uses_seen(none)
  for use in now.uses_seen(none) {
    if not uses_before.has(use) { expect read<Use>(illustrator(), "/uses/{use.id}") == use }
  }
}

fn People.expect_lists(self, now: Model) {
  for caller in callers {
    client = @client(caller)
    expect ids(client, "/pictures") == now.pictures_seen(caller)
    expect ids(client, "/quotes") == now.quotes_seen(caller).map(quote => quote.id)
    expect ids(client, "/bills") == now.bills_seen(caller).map(bill => bill.id)
    expect list<Payment>(client, "/payments") == now.payments_seen(caller)
    expect list<Overdue>(client, "/overdue") == now.overdue_seen(caller)
    expect list<Use>(client, "/uses") == now.uses_seen(caller)
    expect list<Transfer>(client, "/transfers") == now.transfers_seen(caller)
    id = caller else continue
    expect read<Account>(client, "/clients/{id}/account") == now.account(id)
    expect list<Overdue>(client, "/clients/{id}/unpaid") == now.unpaid_seen(id)
    expect_no_money_lost(client, id)
  }
}

// ## Harm that must never happen
// These judge the server's replies by themselves, so they also catch a mistake that the model
// shares.

// `offered_with_fee` has each quote that has ever been on offer beside a creation fee.
fn People.expect_no_harm(
  self,
  step: Step,
  reply: Reply,
  before: Model,
  now: Model,
  offered_with_fee: Set<Int>,
) {
  answer = answer_in(reply)
  match step.action {
    :pay(bill, _, amount) if answer is "ok" | "more_than_owed" =>
      expect_fair_answer(step.caller, bill, amount, is_taken: answer == "ok")
    :accept(id) if answer == "ok" and offered_with_fee.has(id) => expect_fee_not_skipped(reply)
    :declare(_, _) | :draft_again(_) if drafted_use(step, before, now) is some(use) =>
      expect_no_overcharge(use, now)
    else => {}
  }

  for id in 1..=2 {
    if answer == "ok" and now.transfers_seen(id).any(each => each.status == "confirmed") {
      expect_credit_spent(@client(id), id)
    }
  }
}

// An account's balance is what the client has sent and not had back, less what they've been billed.
fn expect_no_money_lost(director: TestClient, id: Int) {
  bills = ids(director, "/bills").map(bill => read<Bill>(director, "/bills/{bill}"))
  (payments, transfers) =
    (list<Payment>(director, "/payments"), list<Transfer>(director, "/transfers"))
  sent = transfers.filter(each => each.status == "confirmed").sum(each => each.amount)
    + payments
      .filter(each => each.status == "confirmed" and each.transfer_id is none)
      .sum(each => each.amount)
  refunded = bills.sum(bill => bill.refunded) + transfers.sum(each => each.refunded)
  account = read<Account>(director, "/clients/{id}/account")
  expect account.credit + account.refund_due - account.owed
    == sent - refunded - bills.sum(bill => billed(bill))
}

// A client who has credit has nothing to repay, and no line on which they could report a cent.
fn expect_credit_spent(director: TestClient, id: Int) {
  account = read<Account>(director, "/clients/{id}/account")
  if account.credit == 0 or account.owed == 0 { return }
  expect account.to_repay == 0
  for bill in ids(director, "/bills") {
    for line in read<Bill>(director, "/bills/{bill}").lines {
      expect answer_in(studio.report_payment(director, bill, line.number, "0.01"))
        == "more_than_owed"
    }
  }
}

fn billed(bill: Bill) -> Money {
  bill.lines.filter(line => line.due_on is not none).sum(line => line.amount - line.credited)
}

// Whatever a line allows, a payment never takes what the client has sent past all that they've been
// billed, and a canceled bill refuses no other. Only the illustrator can go past that, on a
// canceled bill where no report could be of the same money.
fn expect_fair_answer(caller: Caller, bill_id: Int, amount: Money, is_taken: Bool) {
  bill = read<Bill>(illustrator(), "/bills/{bill_id}")
  payments = read<Page<Payment>>(illustrator(), "/payments?bill_id={bill_id}")
  expect payments.next is none
  sent = payments.items.filter(each => each.status != "rejected").sum(each => each.amount)
  fits = sent - bill.refunded + (if is_taken { 0 } else { amount }) <= billed(bill)
  if bill.canceled_on is none {
    expect fits or not is_taken
  } else {
    is_certain = caller is none and payments.items.all(each => each.status != "reported")
    expect is_taken == (fits or is_certain)
  }
}

// Whether or not it's refused, a move changes no money and no quote, and uncovers no used day.
// Returns its reply.
fn expect_harmless_move(bill: Int, today: Date, move: fn() -> Reply) -> Reply {
  (kept, used) = (money_and_quotes(bill), covered_so_far(today))
  reply = move()
  expect money_and_quotes(bill) == kept
  expect Set.of(covered_so_far(today)).has_all(Set.of(used))
  reply
}

fn money_and_quotes(bill: Int) -> List<Text> {
  ["/bills/{bill}", "/payments?bill_id={bill}", "/quotes"].map(path => illustrator().get(path).body)
}

// Each place and period that has come, of each use that stands, that the server shows as covered.
fn covered_so_far(today: Date) -> List<(Int, Place, Period)> {
  var covered = List<(Int, Place, Period)>()
  for use in list<Use>(illustrator(), "/uses") {
    for place in Place.all {
      for period in Period.all {
        is_missing = use.not_covered.any(gap => gap.has(use.scope.medium, place, period))
        if use.withdrawn_on is none and period.first <= "{today}" and not is_missing {
          covered.push((use.id, place, period))
        }
      }
    }
  }

  covered
}

// However a use is cut up, its draft costs no more than the whole of it.
fn expect_no_overcharge(use: Use, now: Model) {
  draft = read<Quote>(illustrator(), "/quotes/{now.quotes.size}")
  expect draft.permissions.sum(each => each.fee) <= now.rates_for(use).price(use.scope)
}

// What was ever offered beside a creation fee can't be had without one.
fn expect_fee_not_skipped(accepted: Reply) {
  expect json.decode_strict<Bill>(accepted.body).stage is not none
}

// The quotes that are on offer together with a commission for the same client and picture.
fn beside_a_commission(now: Model) -> List<Int> {
  sent = now.quotes.filter(quote => quote.status == "sent")
  commissions = sent
    .filter(quote => quote.creation is not none)
    .map(quote => (quote.client_id, quote.picture_id))
  sent.filter(quote => commissions.has((quote.client_id, quote.picture_id))).map(quote => quote.id)
}
