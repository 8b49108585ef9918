# Illustration Fees and Rights

An HTTP service on Postgres for one illustrator. It quotes pictures, bills them by stage, works out
cancellation fees, and tells clients which of their declared uses they have paid for. It spreads one
transfer over many bills, and keeps each client's account. It shows the illustrator overdue lines, drafts
quotes for the uses that nothing covers, and moves a permission's dates when publication slips.

## Running it
Postgres 14 or later has to be installed. This serves http://127.0.0.1:8080 on a development database:

    export ILLUSTRATOR_TOKEN=$(openssl rand -hex 16)
    stet run

`stet release` builds the program into out/. That one uses the Postgres that `DATABASE_URL` names,
and also reads `HOST`, `PORT` and `HOSTS`, the names that it answers to.

## An example
In another shell, with the same `ILLUSTRATOR_TOKEN`:

```sh
call() { curl -s -w '\n' "127.0.0.1:8080$3" -X "$2" -H "Authorization: Bearer $1" ${4:+--json} ${4:+"$4"}; }
me=$ILLUSTRATOR_TOKEN

call $me PUT /media/book_cover '{"country_year": 60, "world_year": 200}'
call $me POST /clients '{"name": "Ash Books", "days_to_pay": 30}'
call $me POST /directors '{"client_id": 1, "name": "Ann"}'
ann=$(call $me POST /directors/1/token | cut -d'"' -f4)

# Quote a cover for five years in Britain. Ann accepts it, and approves both stages.
call $me POST /pictures '{"title": "Fox in snow"}'
call $me POST /quotes '{"picture_id": 1, "client_id": 1,
  "creation": {"fee": 1000,
    "billed_percent":   {"commissioned": 25, "sketch_approved": 25, "final_approved": 50},
    "canceled_percent": {"commissioned": 25, "sketch_approved": 60, "final_approved": 100}},
  "permissions": [{"fee": 300, "is_exclusive": true, "scope": {"medium": "book_cover",
    "territory": "GB", "starts_on": "2028-01-01", "ends_on": "2032-12-31"}}]}'
call $me POST /quotes/1/send
call $ann POST /quotes/1/accept
call $ann POST /bills/1/approve_sketch
call $ann POST /bills/1/approve_final

# She pays the permission's line, and declares a use in Britain and Ireland.
call $ann POST /bills/1/payments '{"line": 4, "amount": 300}'
call $me POST /payments/1/confirm
call $ann POST /uses '{"picture_id": 1, "scope": {"medium": "book_cover",
  "territory": "GB,IE", "starts_on": "2028-01-01", "ends_on": "2029-12-31"}}'

# Ireland isn't covered, so there's a draft for it, at 120.00.
call $me GET /quotes/2

# One transfer pays the three stages, and the 200.00 that's left is credit.
call $ann POST /clients/1/transfers '{"amount": 1200, "reference": "March"}'
call $me POST /transfers/1/confirm
call $ann GET /clients/1/account
```

## Routes
| Who | Route | What it does |
|-|-|-|
| Illustrator | `POST /clients`, `POST /directors`, `GET /directors` | Adds clients and their art directors |
| | `POST` or `DELETE /directors/:id/token` | Replaces or revokes a director's token |
| | `POST /pictures`, `PUT /media/:name` | Adds a picture, or a medium with its yearly rates |
| | `POST /quotes`, `PUT` or `DELETE /quotes/:id` | Drafts a quote, replaces its `creation` and `permissions`, or discards it |
| | `POST /quotes/:id/send`, `/withdraw` | Offers it to the client, or takes it back |
| | `POST /payments/:id/confirm`, `/reject` | Says that a payment arrived, or that it didn't or bounced |
| | `POST /bills/:id/refunds` | Records an `amount` that was paid back |
| | `POST /bills/:id/move_permission` | Gives the permission on a `line` a new `starts_on` and `ends_on`, at no charge |
| | `POST /transfers/:id/confirm`, `/reject` | The same as for a payment. Rejecting one rejects all of its payments |
| | `POST /transfers/:id/refunds` | Records an `amount` of its credit that was paid back |
| | `POST /uses/:id/draft` | Drafts a use's quote again |
| Art director | `POST /quotes/:id/accept`, `/decline` | Accepting returns the client's bill for the picture |
| | `POST /bills/:id/approve_sketch`, `/approve_final`, `/cancel` | Bills the next stage, or the cancellation |
| | `POST /uses`, `POST /uses/:id/withdraw` | Declares a use, with an optional `description`, or withdraws it |
| Both | `POST /bills/:id/payments` | Reports an `amount` paid on a `line`, with an optional `reference` |
| | `POST /clients/:id/transfers` | Reports an `amount` for all of a client's bills, with an optional `reference` and `bill_ids` to pay first |
| | `GET /clients/:id/account`, `/unpaid` | What a client owes in all, and their billed lines that still owe |
| | `GET /clients`, `/pictures`, `/media`, `/overdue` | |
| | `GET /quotes`, `/quotes/:id` | The list takes `picture_id` and `status` |
| | `GET /bills`, `/bills/:id`, `/bills/:id/permissions` | The list takes `picture_id` |
| | `GET /payments` | It takes `bill_id`, `transfer_id` and `status` |
| | `GET /transfers`, `/transfers/:id` | The list takes `client_id` and `status` |
| | `GET /uses`, `/uses/:id` | The list takes `picture_id` and `status` |

- An art director sees only their own client's part of each.
- A territory is `GB`, `GB,IE`, `world` or `world except CA,US`, in ISO 3166-1 codes. A scope includes
  both its first and its last day.
- A use's `status` is `cleared`, `awaiting_payment` or `not_covered`. Its `not_paid_for` and
  `not_covered` list the parts that are missing. The illustrator also sees `breaks_exclusivity`.
- A moved permission has its new dates everywhere but on its quote. A move gets 409 `canceled` on a
  canceled bill, and `rights_taken` if it would overlap another client's right and either is exclusive.
  It gets `uncovers_use` if a place and day of one of the client's uses, up to and including today, would
  no longer be covered. If that use never ran, the art director withdraws it first.
- Declining or withdrawing a client's last commission on offer for a picture also withdraws their other
  sent quotes for it, unless they have a bill for it. A license that's sent afterward can be accepted.
- Sending or accepting a quote gets 409 `already_held` if it charges for a permission that the client
  already holds in full, paid or not. For an exclusive one, only their exclusive ones count. **One that's
  only partly held is still charged as quoted,** and so is one that's repeated within a quote.
- Reporting or recording a transfer gets 409 `duplicate_transfer` if the client has a reported or confirmed
  one with the same amount and exactly the same reference. **A missing or empty reference matches
  nothing,** so such a transfer can still be counted twice.
- A bill's `owed` is what's billed and unpaid, plus `to_repay`: refunds of money that has since bounced.
- A confirmed transfer makes a payment on each line that it pays. What's left is its `credit`, which pays
  new lines as they're billed, and its `repaid` is what it paid of the account's `to_repay`.
- An account shows `owed`, `overdue`, `awaiting` (reported payments and transfers), `credit`, its bills'
  `refund_due`, and its own `to_repay`: refunds of transfers that have since bounced.
- A list has `items`, and a `next` to send as `after` for the next page. With `/uses?status=`, even an
  empty page may have a `next`.
- A write that takes no body, such as `/confirm` or `/cancel`, gets 400 if it's sent anything but `{}`. To
  confirm less than was reported, reject the report and record what arrived.
- Send an `idempotency-key` header with a write, such as a payment, to make it safe to retry.

## What's proved, and what's tested
**Proved for every input.** These rules are proved of the functions that work out rights and money. For
all of them, the work around those functions is only tested:
- Reading a request, finding the right rows in the database, and saving the result.
- That a route hands over the right bill, line and amount, and counts a payment or a bounce just once.
- That a route refuses nothing that it should allow.

Uses and rights:
- A use is shown as cleared exactly when fully paid lines that aren't void cover its medium in every
  place and on every day. Its missing parts are worked out exactly, though showing them is only tested.
- A permission only goes on a bill after a check, in the same transaction, that it overlaps no other
  client's right where either is exclusive.
- A move has to pass that check too, and can't be on a canceled bill. The moved permission differs only
  in its dates. That a move changes no money and no other permission is only tested.
- A permission with a fee only goes on a bill if it has some place and day that the client didn't hold
  before that quote, or didn't hold exclusively if it's exclusive.
- After a move, each place and day of a use that the permission covered, up to and including today, is
  still covered by one of the client's permissions. Finding their uses that aren't withdrawn is only
  tested.
- A new draft's fees add up to no more than the price of its whole use. That price, and the fees' exact
  amounts, are only tested.
- An art director's list of media has no rates.

Billing and canceling:
- Accepting a quote adds one line for each of its permissions, at the quoted fee. A commission's three
  lines add up to its creation fee, and each is within a cent of its stage's percent.
- A line is billed once its stage is reached and not before. What it's for, its amount and its due date
  then never change, though a cancellation can reduce what it charges.
- A commission can be canceled once, unless a billed permission has started. Finding which have started,
  now or before a move, is only tested.
- A canceled bill charges the agreed share for its stage, to the nearest cent, and all of its permissions
  are void for good. Any reduction comes off the newest stages, and the client's money pays the oldest.
- A bill is shown with its lines and their total. Its `owed` less its `refund_due` is exactly what's
  billed, less the client's money that hasn't been refunded.

Payments:
- A bill's `paid` + `refund_due` + `refunded` − `to_repay` only changes with a payment or a bounce, and
  by exactly its amount. Until a cancellation, that changes the line that it's for and no other.
- No line shows more paid than it charges. On a canceled bill, any excess is owed back. Which new
  payments are refused as too large is only tested.
- A bill's `to_repay` is exactly how far its refunds exceed the money that it has received. While
  there's any, no line has money on it and nothing is owed back.
- A bill never refuses a bounce of money that it has received, whatever has been refunded. That it had
  received the money is checked on every call.
- Only the illustrator can make a payment or a transfer count. Other money only reaches a bill when a
  transfer's credit is spent. Telling who is the illustrator is only tested.

Transfers:
- A confirmed transfer's amount is exactly the shares that it has given to lines, plus its `credit`,
  `refunded` and `repaid`. Putting those shares on the bills is only tested.
- A reported or rejected transfer has no credit to pay with, and has repaid nothing. Taking a rejected
  one's payments back off the bills, so that they clear no use, is only tested.
- A transfer can refund up to its credit, and no more.
- On each bill, a transfer can pay what's billed and owed, less what awaits confirming. That goes line by
  line, or for the whole bill if it's canceled. A bill's `to_repay` counts on its line 1. Which of a
  canceled bill's lines are left short is only tested.
- Those debts are sorted with the named bills first, and then by due date, bill and line. A transfer pays
  none while an earlier one is short, and keeps credit only if it has paid them all. Paying the account's
  `to_repay` first, and spending credit in each request from the oldest transfer, are only tested.

**Checked at run time.** At each commit, whichever program writes, Postgres checks that:
- A new or moved right breaks no exclusivity, and no update makes a void line stand again or moves a right
  to another picture or client.
- Only a permission's dates can change, and only while it's on a line that stands.
- A permission's new line has the fee, client and picture of an accepted quote, and a sent quote's fees
  and permissions, as quoted, don't change. Nor do a line's amount and due date, or a bill's terms.
- A bill isn't canceled on or after the first day of a billed permission, or once a move has marked one
  as in use. One that's canceled has the right total, and stays canceled.
- A bill's money adds up to its confirmed payments, and none is on a line or owed back while there's
  something to repay. Postgres doesn't check that a payment's money is on the right line.
- A confirmed transfer agrees with its payments, which are all confirmed. One that's reported has none,
  and a rejected one's are all rejected. A transfer only has payments on its own client's bills.
- A new transfer doesn't have the amount and reference of another of that client's that isn't rejected,
  unless the reference is missing or empty.

The server also checks a bill's rules whenever it loads one to show or change it, and fails that
request if another program has broken them.

**Only tested.** Besides the gaps above, that's who may see and do what, which stage a route approves,
which quotes are withdrawn with a commission, refusing a body, working out due dates, overdue lines,
accounts, drafts' parts and prices, the limits, retries, and requests that come at once.
- src/history.tests plays 256 histories of 120 steps, half of them with transfers, on the server and on
  a plain model, with moves between the steps. It compares the refusals, quotes, bills, permissions,
  payments, transfers, accounts, uses, drafts and overdue lines, and checks that a move leaves its bill
  and payments as they were. It also checks that no payment on one line takes what a client has sent
  past what they've been billed, unless the illustrator records it on a canceled bill with nothing to
  confirm, and that a canceled bill refuses no other. An account has to come to what was sent less what
  was refunded and billed, and a client with credit must have nothing to repay and no line that would
  take a cent. No move may uncover a used day, and nothing that was offered beside a creation fee may be
  accepted without one.
- test/real_size.py pays 200 bills by one transfer and bounces it, in under 10 s each, and races two
  copies of the server for a client's credit, to add the same transfer, and to move exclusive permissions
  onto the same day.
- src/bodies.tests sends an unknown field to every write that the server has.
- src/access.tests tries each route as another client, and searches for a request that breaks one of
  the database's rules or crashes.
- src/secrets.tests checks that a client gets the same replies whatever the illustrator's drafts and
  rates and other clients' business are, and whoever's rights stand in their way. It leaves out how long
  a reply takes, and the gaps between ids, which do tell how many rows are hidden (NOTES.md).

`stet test --thorough` runs them in full, which takes ten to fifteen minutes on four cores.
