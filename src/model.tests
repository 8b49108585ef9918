// A slow, plain model of the service. It's written from SPEC.md and NOTES.md, and calls none of the
// server's code. Its records have the fields of the replies, and each id is a position from 1.
import json { Json }
import time { Date }

pub type Money = Decimal(2)

fn percent_of(whole: Money, percent: Int) -> Money {
  Money.units((whole.units * percent * 2 + 100) / 200)
}

// ## Scopes
// Every scope is made of a few places and periods, so the model can try each in turn.

pub type Place = france | britain | others

pub table Area | text: Str            | places: [Place] {
  fr           | "FR"                 | [:france]
  gb           | "GB"                 | [:britain]
  both         | "FR,GB"              | [:france, :britain]
  neither      | "world except FR,GB" | [:others]
  not_gb       | "world except GB"    | [:france, :others]
  not_fr       | "world except FR"    | [:britain, :others]
  world        | "world"              | [:france, :britain, :others]
}

// A history begins on 2027-03-01, and lasts a few days.
pub table Period | first: Str   | last: Str {
  past           | "2026-03-03" | "2027-03-01"
  second         | "2027-03-02" | "2027-03-02"
  third          | "2027-03-03" | "2027-03-03"
  year           | "2027-03-04" | "2028-02-28"
  leap_day       | "2028-02-29" | "2028-02-29"
  years          | "2028-03-01" | "2031-03-03"
}

pub const media: List<Text> = ["book_cover", "poster"]

pub data Scope is Json { medium: Text, territory: Text, starts_on: Text, ends_on: Text }

pub fn Scope.has(self, medium: Str, place: Place, period: Period) -> Bool {
  @medium == medium
    and Area.all.any(area => area.text == @territory and area.places.has(place))
    and @starts_on <= period.first
    and period.last <= @ends_on
}

fn Scope.meets(self, other: Scope) -> Bool {
  Place.all.any(place => Period.all.any(period => {
    @has(@medium, place, period) and other.has(@medium, place, period)
  }))
}

// The parts of a scope that none of `held` has, each as long as its places stay the same.
fn Scope.without(self, held: [Permission]) -> List<Scope> {
  var parts = List<Scope>(), last_area: Area? = none
  for period in Period.all {
    places = Place.all.filter(place => {
      @has(@medium, place, period) and not held.any(each => each.scope.has(@medium, place, period))
    })

    area = Area.all.first_where(area => area.places == places)
    if area is some(missing) {
      if area != last_area {
        parts.push(Scope { ..self, territory: missing.text, starts_on: period.first })
      }

      parts[parts.size - 1].ends_on = period.last
    }

    last_area = area
  }

  parts
}

pub data Rates is Json { country_year: Money = 0, world_year: Money = 0 }

pub fn Rates.price(self, scope: Scope) -> Money {
  yearly: Money = match scope.territory {
    "FR" | "GB" => min(@country_year, @world_year)
    "FR,GB" => min(@country_year * 2, @world_year)
    else => @world_year
  }

  var price: Money = 0
  for year in 2026..=2031 {
    if scope.starts_on <= "{year}{scope.starts_on[4..]}" <= scope.ends_on { price += yearly }
  }

  price
}

// In a year with no 29 February, that anniversary still sorts between the right days.
pub fn Rates.year_by_year(self, use: Scope, parts: [Scope]) -> Money {
  var price: Money = 0
  for year in 2026..=2031 {
    (first, next) = ("{year}{use.starts_on[4..]}", "{year + 1}{use.starts_on[4..]}")
    territories = parts
      .filter(part => part.starts_on < next and first <= part.ends_on)
      .map(part => part.territory)
    countries = ["FR", "GB"].count(code => territories.any(territory => territory.contains(code)))
    price += if territories.any(territory => territory.starts_with("world")) {
      @world_year
    } else {
      min(@country_year * countries, @world_year)
    }
  }

  price
}

fn Rates.fee_for_part(self, use: Scope, parts: [Scope], at: Int) -> Money {
  (alone, together) = (parts.map(part => @price(part)), @year_by_year(use, parts))
  if alone.sum() <= together { return alone[at] }
  portion(together, alone[..at + 1].sum(), alone.sum())
    - portion(together, alone[..at].sum(), alone.sum())
}

fn portion(whole: Money, part: Money, out_of: Money) -> Money {
  Money.units((whole.units * part.units * 2 + out_of.units) / (out_of.units * 2))
}

// ## Records

pub data Percents { commissioned: Int, sketch_approved: Int, final_approved: Int }
pub data Terms is Json { fee: Money, billed_percent: Percents, canceled_percent: Percents }

pub data Wanted is Json { scope: Scope, is_exclusive: Bool, fee: Money }
pub data Offer is Json { creation: Terms?, permissions: List<Wanted> }
pub data Permission is Json { id: Int, scope: Scope, is_exclusive: Bool, fee: Money }

pub data Quote is Json {
  id: Int,
  picture_id: Int,
  client_id: Int,
  status: Text,
  creation: Terms? = none,
  permissions: List<Permission> = [],
}

pub data Line is Json {
  number: Int,
  kind: Text,
  permission_id: Int? = none,
  amount: Money,
  credited: Money = 0,
  paid: Money = 0,
  due_on: Date? = none,
  is_void: Bool = false,
}

pub fn Line.owed(self) -> Money {
  if @due_on is none { 0 } else { @amount - @credited - @paid }
}

pub data Bill is Json {
  id: Int,
  picture_id: Int,
  client_id: Int,
  stage: Text? = none,
  canceled_on: Date? = none,
  total: Money = 0,
  paid: Money = 0,
  owed: Money = 0,
  refund_due: Money = 0,
  refunded: Money = 0,
  to_repay: Money = 0,
  lines: List<Line> = [],
}

fn Bill.add_line(edit self, kind: Str, amount: Money, due_on: Date?, permission_id: Int? = none) {
  @lines.push(Line { number: @lines.size + 1, kind, permission_id, amount, due_on })
}

pub data Holding is Json { line: Int, scope: Scope, is_exclusive: Bool, is_paid_for: Bool }

pub data Payment is Json {
  id: Int,
  bill_id: Int,
  line: Int,
  amount: Money,
  reference: Text? = none,
  status: Text,
  reported_on: Date,
  transfer_id: Int? = none,
}

pub data Transfer is Json {
  id: Int,
  client_id: Int,
  amount: Money,
  reference: Text? = none,
  status: Text,
  reported_on: Date,
  credit: Money = 0,
  refunded: Money = 0,
  repaid: Money = 0,
}

pub data Account is Json {
  owed: Money,
  overdue: Money,
  awaiting: Money,
  credit: Money,
  refund_due: Money,
  to_repay: Money,
}

pub data Overdue is Json { bill_id: Int, line: Int, owed: Money, due_on: Date, days_late: Int }

pub data Use is Json {
  id: Int,
  picture_id: Int,
  client_id: Int,
  scope: Scope,
  withdrawn_on: Date? = none,
  status: Text = "",
  not_paid_for: List<Scope> = [],
  not_covered: List<Scope> = [],
  breaks_exclusivity: Bool? = none,
}

pub const days_to_pay: List<Int> = [2, 0]  // For each client.
pub const picture_count = 2

pub data Model {
  today: Date = Date { year: 2027, month: 3, day: 1 },
  quotes: List<Quote> = [],  // One that's been discarded stays here, with that as its status.
  permissions_made: Int = 0,
  moved: Map<Int, Scope> = Map(),  // By permission. Its quote has the scope that was quoted.
  ever_in_use: Set<Int> = Set(),   // The permissions that have been both billed and started.
  bills: List<Bill> = [],
  payments: List<Payment> = [],
  transfers: List<Transfer> = [],
  named_bills: List<List<Int>> = [],  // For each transfer.
  uses: List<Use> = [],               // Just what was declared. `uses_seen` works out the rest.
  rates: Map<Text, Rates> = Map(),
}

pub type Action =
  | draft(picture: Int, client: Int, offer: Offer)
  | revise(quote: Int, offer: Offer)
  | discard(quote: Int)
  | send(quote: Int)
  | withdraw(quote: Int)
  | decline(quote: Int)
  | accept(quote: Int)
  | approve_sketch(bill: Int)
  | approve_final(bill: Int)
  | cancel(bill: Int)
  | move(bill: Int, line: Int, starts_on: Text, ends_on: Text)
  | pay(bill: Int, line: Int, amount: Money)
  | confirm(payment: Int)
  | reject(payment: Int)
  | refund(bill: Int, amount: Money)
  | transfer(client: Int, amount: Money, bills: List<Int>, reference: Text?)
  | confirm_transfer(transfer: Int)
  | reject_transfer(transfer: Int)
  | refund_transfer(transfer: Int, amount: Money)
  | declare(picture: Int, scope: Scope)
  | withdraw_use(use: Int)
  | draft_again(use: Int)
  | set_rates(medium: Text, rates: Rates)
  | wait_a_day

// A client's id, or none for the illustrator.
pub type Caller = Int?

// ## Who sees what

pub fn Model.quotes_seen(self, caller: Caller) -> List<Quote> {
  @quotes.filter(quote => {
    quote.status != "discarded"
      and (caller is none or (caller == quote.client_id and quote.status != "draft"))
  })
}

pub fn Model.bills_seen(self, caller: Caller) -> List<Bill> {
  @bills.filter(bill => caller is none or caller == bill.client_id)
}

pub fn Model.payments_seen(self, caller: Caller) -> List<Payment> {
  @payments.filter(payment => @bills_seen(caller).any(bill => bill.id == payment.bill_id))
}

pub fn Model.transfers_seen(self, caller: Caller) -> List<Transfer> {
  @transfers.filter(transfer => caller is none or caller == transfer.client_id)
}

pub fn Model.account(self, client: Int) -> Account {
  (bills, transfers) = (@bills_seen(client), @transfers_seen(client))
  to_repay = transfers.filter(each => each.status == "rejected").sum(each => each.refunded)
    - transfers.filter(each => each.status == "confirmed").sum(each => each.repaid)
  Account {
    owed: bills.sum(bill => bill.owed) + to_repay,
    overdue: @overdue_seen(client).sum(line => line.owed),
    awaiting: bills.sum(bill => @sum_of("reported", bill.id))
      + transfers.filter(each => each.status == "reported").sum(each => each.amount),
    credit: transfers.sum(each => each.credit),
    refund_due: bills.sum(bill => bill.refund_due),
    to_repay,
  }
}

pub fn Model.overdue_seen(self, caller: Caller) -> List<Overdue> {
  @unpaid_seen(caller).filter(line => line.due_on < @today)
}

pub fn Model.unpaid_seen(self, caller: Caller) -> List<Overdue> {
  var unpaid = List<Overdue>()
  for bill in @bills_seen(caller) {
    for line in bill.lines {
      if line.due_on is some(due_on) and line.owed() > 0 {
        days_late = if due_on < @today { time.days_between(due_on, @today) } else { 0 }
        unpaid.push(Overdue {
          bill_id: bill.id,
          line: line.number,
          owed: line.owed(),
          due_on,
          days_late,
        })
      }
    }
  }

  unpaid.sorted_by(line => line.due_on)
}

pub fn Model.uses_seen(self, caller: Caller) -> List<Use> {
  var seen = @uses.filter(use => caller is none or caller == use.client_id)
  for edit use in seen {
    use.not_paid_for = use.scope.without(@paid_for(use.picture_id, use.client_id))
    use.not_covered = use.scope.without(@held(use.picture_id, use.client_id))
    use.status = if not use.not_covered.is_empty() {
      "not_covered"
    } else if use.not_paid_for.is_empty() {
      "cleared"
    } else {
      "awaiting_payment"
    }

    if caller is none {
      use.breaks_exclusivity = @others_exclusives(use).any(each => each.scope.meets(use.scope))
    }
  }

  seen
}

pub fn Model.pictures_seen(self, caller: Caller) -> List<Int> {
  List
    .filled_by(picture_count, at => at + 1)
    .filter(id => caller is none or @quotes_seen(caller).any(quote => quote.picture_id == id))
}

// ## Rights

fn Model.bill_for(self, picture: Int, client: Int) -> Bill? {
  @bills.first_where(bill => bill.picture_id == picture and bill.client_id == client)
}

fn Model.has_canceled(self, picture: Int, client: Int) -> Bool {
  @bill_for(picture, client)?.canceled_on is not none
}

pub fn Model.quotes_for(self, picture: Int, client: Int, statuses: [Str]) -> List<Quote> {
  @quotes.filter(quote => {
    quote.picture_id == picture and quote.client_id == client and statuses.has(quote.status)
  })
}

fn Model.held(self, picture: Int, client: Int) -> List<Permission> {
  if @has_canceled(picture, client) { return [] }
  @quotes_for(picture, client, ["accepted"])
    .flat_map(quote => quote.permissions)
    .map(quoted => Permission { ..quoted, scope: @moved.get(quoted.id) else quoted.scope })
}

pub fn Model.holdings(self, bill: Bill) -> List<Holding> {
  (held, paid) =
    (@held(bill.picture_id, bill.client_id), @paid_for(bill.picture_id, bill.client_id))
  bill.lines.filter_map(line => {
    each = try held.first_where(each => each.id == line.permission_id)
    Holding {
      line: line.number,
      scope: each.scope,
      is_exclusive: each.is_exclusive,
      is_paid_for: paid.has(each),
    }
  })
}

pub fn Model.holding(self, bill: Int, line: Int) -> Holding {
  @holdings(@bills[bill - 1]).first_where(each => each.line == line)
    else panic("that line is a permission's, and stands")
}

fn Model.paid_for(self, picture: Int, client: Int) -> List<Permission> {
  bill = @bill_for(picture, client) else return []
  @held(picture, client).filter(held => {
    bill.lines.any(
      line => line.permission_id == held.id and line.due_on is not none and line.paid == held.fee
    )
  })
}

// The lines of the permissions that have been billed and have started, by their dates today.
pub fn Model.in_use(self, bill: Bill) -> List<Line> {
  started =
    @held(bill.picture_id, bill.client_id).filter(each => each.scope.starts_on <= "{@today}")
  bill.lines.filter(
    line => line.due_on is not none and started.any(each => each.id == line.permission_id)
  )
}

pub fn Model.has_been_in_use(self, bill: Bill) -> Bool {
  bill.lines.any(line => line.permission_id is some(id) and @ever_in_use.has(id))
}

fn Model.held_by_others(self, picture: Int, client: Int) -> List<Permission> {
  @bills
    .filter(bill => bill.picture_id == picture and bill.client_id != client)
    .flat_map(bill => @held(picture, bill.client_id))
}

fn Model.is_taken(self, picture: Int, client: Int, scope: Scope, is_exclusive: Bool) -> Bool {
  @held_by_others(picture, client)
    .any(held => (is_exclusive or held.is_exclusive) and scope.meets(held.scope))
}

fn Model.holds_all_of(self, picture: Int, client: Int, new: Permission) -> Bool {
  own = @held(picture, client).filter(held => held.is_exclusive or not new.is_exclusive)
  new.scope.without(own).is_empty()
}

// Whether giving a line's permission this scope would uncover a day that has come, of a use that
// stands.
fn Model.uncovers_use(self, bill: Bill, line: Int, moved: Scope) -> Bool {
  now = @holdings(bill).map(each => each.scope)
  afterward = @holdings(bill).map(each => if each.line == line { moved } else { each.scope })
  uses = @uses.filter(use => {
    (use.picture_id, use.client_id) == (bill.picture_id, bill.client_id)
      and use.withdrawn_on is none
  })

  uses.any(use => Place.all.any(place => Period.all.any(period => {
    period.first <= "{@today}"
      and use.scope.has(use.scope.medium, place, period)
      and now.any(scope => scope.has(use.scope.medium, place, period))
      and not afterward.any(scope => scope.has(use.scope.medium, place, period))
  })))
}

fn Model.others_exclusives(self, use: Use) -> List<Permission> {
  @held_by_others(use.picture_id, use.client_id).filter(each => each.is_exclusive)
}

// What a draft for this use would offer.
fn Model.left_to_offer(self, use: Use) -> List<Wanted> {
  if @has_canceled(use.picture_id, use.client_id) { return [] }
  quoted = @quotes_for(use.picture_id, use.client_id, ["draft", "sent"])
  own = quoted.flat_map(quote => quote.permissions) + @held(use.picture_id, use.client_id)
  parts = use.scope.without(own + @others_exclusives(use))
  List.filled_by(parts.size, at => Wanted {
    scope: parts[at],
    is_exclusive: false,
    fee: @rates_for(use).fee_for_part(use.scope, parts, at),
  })
}

pub fn Model.rates_for(self, use: Use) -> Rates { @rates.get(use.scope.medium) else Rates {} }

// ## Money

fn Model.sum_of(self, status: Str, bill: Int, line: Int? = none) -> Money {
  @payments
    .filter(
      each => each.status == status and each.bill_id == bill and (line is none or line == each.line)
    )
    .sum(each => each.amount)
}

// The most that a client can still report on a line.
pub fn Model.payable(self, bill: Bill, line: Line) -> Money {
  if bill.canceled_on is none { return @left_on(bill, line) }
  bill.owed - @sum_of("reported", bill.id)
}

pub fn Model.left_on(self, bill: Bill, line: Line) -> Money {
  line.owed() - @sum_of("reported", bill.id, line.number)
}

// Works out a bill's money afresh from its payments.
fn Model.added_up(self, take bill: Bill) -> Bill {
  confirmed = @sum_of("confirmed", bill.id)
  bill.to_repay = max(bill.refunded - confirmed, 0)
  var left = max(confirmed - bill.refunded, 0)
  for edit line in bill.lines {
    line.paid = if bill.canceled_on is none {
      @sum_of("confirmed", bill.id, line.number)
    } else {
      min(left, line.amount - line.credited)
    }

    left -= line.paid
  }

  bill.total = bill.lines.sum(line => line.amount - line.credited)
  bill.paid = bill.lines.sum(line => line.paid)
  bill.owed = bill.lines.sum(line => line.owed()) + bill.to_repay
  bill.refund_due = left
  bill
}

// The first of these bills' lines that a transfer can pay, as its bill, its number and how much.
fn Model.next_to_pay(self, bills: [Bill]) -> (Int, Int, Money)? {
  var best: (Date, Int, Int, Money)? = none
  for bill in bills {
    for line in bill.lines {
      due_on = line.due_on else continue
      owed = line.owed() + if line.number == 1 { bill.to_repay } else { 0 }
      takes = min(owed, @payable(bill, line))
      if takes > 0 and (best is not some(other) or due_on < other.0) {
        best = (due_on, bill.id, line.number, takes)
      }
    }
  }

  best.map(found => (found.1, found.2, found.3))
}

// Makes one payment at a time, and looks at the bills afresh for the next.
fn Model.spend(edit self, id: Int, named: [Int]) {
  client = @transfers[id - 1].client_id
  repaid = min(@transfers[id - 1].credit, @account(client).to_repay)
  @transfers[id - 1].repaid += repaid
  @transfers[id - 1].credit -= repaid
  while @transfers[id - 1].credit > 0 {
    bills = @bills_seen(client)
    next = @next_to_pay(bills.filter(bill => named.has(bill.id))) else @next_to_pay(bills)
    (bill_id, line, takes) = next else return
    amount = min(takes, @transfers[id - 1].credit)
    @transfers[id - 1].credit -= amount
    @payments.push(Payment {
      id: @payments.size + 1,
      bill_id,
      line,
      amount,
      reference: @transfers[id - 1].reference,
      status: "confirmed",
      reported_on: @today,
      transfer_id: id,
    })

    @bills = @bills.map(bill => @added_up(bill))
  }
}

// ## Refusals

fn may_try(caller: Caller, action: Action) -> Bool {
  match action {
    :draft(_, _, _) | :revise(_, _) | :discard(_) | :send(_) | :withdraw(_) => caller is none
    :decline(_) | :accept(_) | :approve_sketch(_) | :approve_final(_) | :cancel(_) =>
      caller is not none
    :confirm(_) | :reject(_) | :refund(_, _) => caller is none
    :confirm_transfer(_) | :reject_transfer(_) | :refund_transfer(_, _) => caller is none
    :draft_again(_) | :set_rates(_, _) | :move(_, _, _, _) => caller is none
    :declare(_, _) | :withdraw_use(_) => caller is not none
    :pay(_, _, _) | :transfer(_, _, _, _) | :wait_a_day => true
  }
}

// Returns "ok", or the code of the refusal.
pub fn Model.answer(self, caller: Caller, action: Action) -> Text {
  if not may_try(caller, action) { return "forbidden" }
  match action {
    :draft(_, _, _) | :set_rates(_, _) | :wait_a_day => "ok"
    :revise(id, _) | :discard(id) | :send(id) | :withdraw(id) | :decline(id) | :accept(id) => {
      quote = @quotes_seen(caller).first_where(quote => quote.id == id) else return "not_found"
      @answer_for_quote(quote, action)
    }
    :approve_sketch(id) | :approve_final(id) | :cancel(id) => {
      bill = @bills_seen(caller).first_where(bill => bill.id == id) else return "not_found"
      @answer_for_stage(bill, action)
    }
    :move(id, number, starts_on, ends_on) => {
      bill = @bills.get(id - 1) else return "not_found"
      if bill.lines.get(number - 1)?.permission_id is none { return "not_found" }
      if bill.canceled_on is not none { return "canceled" }
      was = @holding(id, number)
      scope = Scope { ..was.scope, starts_on, ends_on }
      if @is_taken(bill.picture_id, bill.client_id, scope, was.is_exclusive) {
        "rights_taken"
      } else if @uncovers_use(bill, number, scope) {
        "uncovers_use"
      } else {
        "ok"
      }
    }
    :pay(id, number, amount) => {
      bill = @bills_seen(caller).first_where(bill => bill.id == id) else return "not_found"
      line = bill.lines.get(number - 1) else return "not_found"
      is_waiting = @payments.any(each => each.bill_id == id and each.status == "reported")
      if caller is none and bill.canceled_on is not none and not is_waiting { return "ok" }
      if amount <= @payable(bill, line) { "ok" } else { "more_than_owed" }
    }
    :confirm(id) | :reject(id) => {
      payment = @payments.get(id - 1) else return "not_found"
      if payment.transfer_id is not none and action is :reject(_) { return "part_of_transfer" }
      if payment.status == "reported" { return "ok" }
      if payment.status == "rejected" or action is :confirm(_) { "wrong_status" } else { "ok" }
    }
    :refund(id, amount) => {
      bill = @bills.get(id - 1) else return "not_found"
      if amount <= bill.refund_due { "ok" } else { "more_than_refund_due" }
    }
    :transfer(client, amount, bills, reference) => {
      is_own = bills.all(id => @bills.get(id - 1)?.client_id == client)
      if not is_own or (caller is not none and caller != client) { return "not_found" }
      if (reference else "") == "" { return "ok" }
      is_repeat = @transfers_seen(client).any(each => {
        each.status is "reported" | "confirmed"
          and (each.amount, each.reference) == (amount, reference)
      })

      if is_repeat { "duplicate_transfer" } else { "ok" }
    }
    :confirm_transfer(id) | :reject_transfer(id) => {
      status = (@transfers.get(id - 1) else return "not_found").status
      can_bounce = status == "confirmed" and action is :reject_transfer(_)
      if status == "reported" or can_bounce { "ok" } else { "wrong_status" }
    }
    :refund_transfer(id, amount) => {
      transfer = @transfers.get(id - 1) else return "not_found"
      if amount <= transfer.credit { "ok" } else { "more_than_credit" }
    }
    :declare(picture, _) => if @pictures_seen(caller).has(picture) { "ok" } else { "not_found" }
    :withdraw_use(id) => if @uses.get(id - 1)?.client_id == caller { "ok" } else { "not_found" }
    :draft_again(id) => {
      use = @uses.get(id - 1) else return "not_found"
      if @left_to_offer(use).is_empty() { "nothing_to_quote" } else { "ok" }
    }
  }
}

fn Model.answer_for_quote(self, quote: Quote, action: Action) -> Text {
  is_for_draft = action is :revise(_, _) | :discard(_) | :send(_)
  if quote.status != if is_for_draft { "draft" } else { "sent" } { return "wrong_status" }
  if action is not :send(_) | :accept(_) { return "ok" }

  (picture, client) = (quote.picture_id, quote.client_id)
  if @has_canceled(picture, client) { return "canceled" }
  if quote.permissions.any(new => @is_taken(picture, client, new.scope, new.is_exclusive)) {
    return "rights_taken"
  }

  has_bill = @bill_for(picture, client) is not none
  if quote.creation is none {
    is_offered = @quotes_for(picture, client, ["sent"]).any(other => other.creation is not none)
    return if action is :accept(_) and is_offered and not has_bill {
      "commission_first"
    } else if quote.permissions.any(new => new.fee > 0 and @holds_all_of(picture, client, new)) {
      "already_held"
    } else {
      "ok"
    }
  }

  is_commissioned = @bills.any(
    bill => bill.picture_id == picture and bill.stage is not none and bill.canceled_on is none
  )
  if is_commissioned { "already_commissioned" } else if has_bill { "already_billed" } else { "ok" }
}

fn Model.answer_for_stage(self, bill: Bill, action: Action) -> Text {
  stage = bill.stage else return "not_commissioned"
  if bill.canceled_on is not none { return "canceled" }
  if action is :cancel(_) {
    return if @has_been_in_use(bill) { "in_use" } else { "ok" }
  }

  needed = if action is :approve_sketch(_) { "commissioned" } else { "sketch_approved" }
  if stage == needed { "ok" } else { "out_of_order" }
}

// ## Changes

// Does what `answer` has allowed.
pub fn Model.apply(edit self, caller: Caller, action: Action) {
  match action {
    :draft(picture, client, offer) => @draft(picture, client, offer)
    :revise(id, offer) => @revise(id, offer)
    :discard(id) => @quotes[id - 1].status = "discarded"
    :send(id) => @quotes[id - 1].status = "sent"
    :withdraw(id) => @take_off_offer(id, "withdrawn")
    :decline(id) => @take_off_offer(id, "declined")
    :accept(id) => @accept(id)
    :approve_sketch(id) => @approve(id, "sketch_approved", ["sketch"])
    :approve_final(id) => @approve(id, "final_approved", ["final", "permission"])
    :cancel(id) => @cancel(id)
    :move(id, number, starts_on, ends_on) => {
      permission = @bills[id - 1].lines[number - 1].permission_id else panic("it's a permission")
      @moved[permission] = Scope { ..@holding(id, number).scope, starts_on, ends_on }
    }
    :pay(bill_id, line, amount) => {
      status = if caller is none { "confirmed" } else { "reported" }
      @payments.push(Payment {
        id: @payments.size + 1,
        bill_id,
        line,
        amount,
        status,
        reported_on: @today,
      })
    }
    :confirm(id) => @payments[id - 1].status = "confirmed"
    :reject(id) => @payments[id - 1].status = "rejected"
    :refund(id, amount) => @bills[id - 1].refunded += amount
    :transfer(client_id, amount, bills, reference) => {
      id = @transfers.size + 1
      @transfers.push(Transfer {
        id,
        client_id,
        amount,
        reference,
        status: "reported",
        reported_on: @today,
      })

      @named_bills.push(bills)
      if caller is none { @confirm_transfer(id) }
    }
    :confirm_transfer(id) => @confirm_transfer(id)
    :reject_transfer(id) => {
      @transfers[id - 1] = Transfer {
        ..@transfers[id - 1],
        status: "rejected",
        credit: 0,
        repaid: 0,
      }

      for edit payment in @payments {
        if payment.transfer_id == id { payment.status = "rejected" }
      }
    }
    :refund_transfer(id, amount) => {
      @transfers[id - 1].credit -= amount
      @transfers[id - 1].refunded += amount
    }
    :declare(picture_id, scope) => {
      client_id = caller else panic("only a client declares a use")
      @uses.push(Use { id: @uses.size + 1, picture_id, client_id, scope })
      @draft_for(@uses[@uses.size - 1])
    }
    :withdraw_use(id) => @uses[id - 1].withdrawn_on = @uses[id - 1].withdrawn_on else @today
    :draft_again(id) => @draft_for(@uses[id - 1])
    :set_rates(medium, rates) => @rates[medium] = rates
    :wait_a_day => @today = @days_from_now(1)
  }

  in_use = @bills.flat_map(bill => @in_use(bill))
  @ever_in_use.extend(in_use.filter_map(line => line.permission_id))
  @bills = @bills.map(bill => @added_up(bill))
  for id in 1..=@transfers.size {
    if @transfers[id - 1].credit > 0 { @spend(id, []) }
  }
}

fn Model.confirm_transfer(edit self, id: Int) {
  @transfers[id - 1].status = "confirmed"
  @transfers[id - 1].credit = @transfers[id - 1].amount
  @spend(id, @named_bills[id - 1])
}

fn Model.days_from_now(self, days: Int) -> Date {
  @today.plus_days(days) else panic("a history lasts a few days")
}

fn Model.due_date(self, client: Int) -> Date { @days_from_now(days_to_pay[client - 1]) }

fn Model.draft(edit self, picture_id: Int, client_id: Int, offer: Offer) {
  @quotes.push(Quote { id: @quotes.size + 1, picture_id, client_id, status: "draft" })
  @revise(@quotes.size, offer)
}

fn Model.draft_for(edit self, use: Use) {
  permissions = @left_to_offer(use)
  if permissions.is_empty() { return }
  @draft(use.picture_id, use.client_id, Offer { creation: none, permissions })
}

fn Model.revise(edit self, id: Int, offer: Offer) {
  var permissions = List<Permission>()
  for wanted in offer.permissions {
    @permissions_made += 1
    Wanted { scope, is_exclusive, fee } = wanted
    permissions.push(Permission { id: @permissions_made, scope, is_exclusive, fee })
  }

  @quotes[id - 1].creation = offer.creation
  @quotes[id - 1].permissions = permissions
}

fn Model.take_off_offer(edit self, id: Int, status: Str) {
  @quotes[id - 1].status = status
  Quote { picture_id, client_id, creation, .. } = @quotes[id - 1]
  if creation is none or @bill_for(picture_id, client_id) is not none { return }
  others = @quotes_for(picture_id, client_id, ["sent"])
  if others.any(other => other.creation is not none) { return }
  for other in others { @quotes[other.id - 1].status = "withdrawn" }
}

fn Model.accept(edit self, id: Int) {
  @quotes[id - 1].status = "accepted"
  Quote { picture_id, client_id, creation, permissions, .. } = @quotes[id - 1]
  due_on = @due_date(client_id)
  bill_id = @bill_for(picture_id, client_id)?.id else @bills.size + 1
  if bill_id > @bills.size { @bills.push(Bill { id: bill_id, picture_id, client_id }) }

  edit bill = @bills[bill_id - 1]
  if creation is some(terms) {
    deposit = percent_of(terms.fee, terms.billed_percent.commissioned)
    before_final = percent_of(terms.fee, 100 - terms.billed_percent.final_approved)
    bill.stage = "commissioned"
    bill.add_line("deposit", deposit, due_on)
    bill.add_line("sketch", before_final - deposit, none)
    bill.add_line("final", terms.fee - before_final, none)
  }

  is_delivered = bill.stage is none or bill.stage == "final_approved"
  for each in permissions {
    bill.add_line("permission", each.fee, if is_delivered { due_on } else { none }, each.id)
  }
}

fn Model.approve(edit self, id: Int, stage: Str, kinds: [Str]) {
  due_on = @due_date(@bills[id - 1].client_id)
  @bills[id - 1].stage = stage
  for edit line in @bills[id - 1].lines {
    if kinds.has(line.kind) { line.due_on = due_on }
  }
}

fn Model.cancel(edit self, id: Int) {
  Bill { picture_id, client_id, stage, .. } = @bills[id - 1]
  terms = @quotes_for(picture_id, client_id, ["accepted"]).filter_map(quote => quote.creation)[0]
  share = percent_of(terms.fee, match stage else "" {
    "commissioned" => terms.canceled_percent.commissioned
    "sketch_approved" => terms.canceled_percent.sketch_approved
    else => terms.canceled_percent.final_approved
  })

  due_on = @due_date(client_id)
  edit bill = @bills[id - 1]
  bill.canceled_on = @today
  for edit line in bill.lines {
    line.is_void = line.kind == "permission" or line.due_on is none
    if line.is_void { line.credited = line.amount }
  }

  // What has been billed beyond the share comes off the newest lines.
  var excess = bill.lines.sum(line => line.amount - line.credited) - share
  if excess < 0 { return bill.add_line("cancellation", -excess, due_on) }
  for at in reverse 0..bill.lines.size {
    cut = min(excess, bill.lines[at].amount - bill.lines[at].credited)
    bill.lines[at].credited += cut
    excess -= cut
  }
}
