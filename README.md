# Illustration Fees and Rights

This is an HTTP service for one illustrator and their clients. It bills each picture stage by stage, and
tells each client which uses of the picture they have paid for. It keeps its data in Postgres.

The illustrator sends a client a *quote* for a picture. A quote has a creation fee, some *permissions*, or
both. A permission allows one medium in a territory for a run of days, such as a book cover in Britain for
five years. A quote with a creation fee is a *commission*, and one without is a *license*.

The client's art director accepts the quote, which puts its fees on a *bill*, as *lines*. They then approve
the sketch and the final, or cancel for an agreed share of the creation fee. They pay one line at a time,
or many bills by one *transfer*. The service moves no money, so what they report counts once the
illustrator confirms that it has arrived.

The art director also declares each *use*, which says where and when the picture will appear. The service
says whether paid permissions cover it, and drafts a quote for any part that nothing covers.

[SPEC.md](SPEC.md) is the owner's brief, and [NOTES.md](NOTES.md) has the detailed rules.

## Running it
You need Stet, and Postgres 14 or later. This starts a development database, and serves
http://127.0.0.1:8080:

    export ILLUSTRATOR_TOKEN=$(openssl rand -hex 16)
    echo $ILLUSTRATOR_TOKEN
    stet run

For real use, `stet release` builds the program into out/. That one uses the Postgres that `DATABASE_URL`
names. It also reads `HOST`, `PORT` and `HOSTS`, which lists the names that it answers to.

## An example
This takes one picture from its quote to its payment. Run it in another shell, with the same
`ILLUSTRATOR_TOKEN`. Its ids are those of an empty database.

```sh
call() { curl -s -w '\n' "127.0.0.1:8080$3" -X "$2" -H "Authorization: Bearer $1" ${4:+--json} ${4:+"$4"}; }
me=$ILLUSTRATOR_TOKEN

call $me PUT /media/book_cover '{"country_year": 60, "world_year": 200}'
call $me POST /clients '{"name": "Ash Books", "days_to_pay": 30}'
call $me POST /directors '{"client_id": 1, "name": "Ann"}'
ann=$(call $me POST /directors/1/token | cut -d'"' -f4)

# Quote a cover for five years in Britain. Ann accepts it, and approves both stages.
call $me POST /pictures '{"title": "Fox in snow"}'
call $me POST /quotes '{"picture_id": 1, "client_id": 1,
  "creation": {"fee": 1000,
    "billed_percent":   {"commissioned": 25, "sketch_approved": 25, "final_approved": 50},
    "canceled_percent": {"commissioned": 25, "sketch_approved": 60, "final_approved": 100}},
  "permissions": [{"fee": 300, "is_exclusive": true, "scope": {"medium": "book_cover",
    "territory": "GB", "starts_on": "2028-01-01", "ends_on": "2032-12-31"}}]}'
call $me POST /quotes/1/send
call $ann POST /quotes/1/accept
call $ann POST /bills/1/approve_sketch
call $ann POST /bills/1/approve_final

# She pays the permission's line, and declares a use in Britain and Ireland.
call $ann POST /bills/1/payments '{"line": 4, "amount": 300}'
call $me POST /payments/1/confirm
call $ann POST /uses '{"picture_id": 1, "scope": {"medium": "book_cover",
  "territory": "GB,IE", "starts_on": "2028-01-01", "ends_on": "2029-12-31"}}'

# Ireland isn't covered, so there's a draft for it, at 120.00.
call $me GET /quotes/2

# One transfer pays the three stages, and the 200.00 that's left is credit.
call $ann POST /clients/1/transfers '{"amount": 1200, "reference": "March"}'
call $me POST /transfers/1/confirm
call $ann GET /clients/1/account
```

The last reply shows that Ash Books owes nothing, and has 200.00 of credit:

    {"owed":0.00,"overdue":0.00,"awaiting":0.00,"credit":200.00,"refund_due":0.00,"to_repay":0.00}

## Routes
| Who | Route | What it does |
|-|-|-|
| Illustrator | `POST /clients`, `POST /directors`, `GET /directors` | Adds clients and their art directors |
| | `POST` or `DELETE /directors/:id/token` | Replaces or revokes a director's token |
| | `POST /pictures`, `PUT /media/:name` | Adds a picture, or a medium with its yearly rates |
| | `POST /quotes`, `PUT` or `DELETE /quotes/:id` | Drafts a quote, replaces its `creation` and `permissions`, or discards it |
| | `POST /quotes/:id/send`, `/withdraw` | Offers it to the client, or takes it back |
| | `POST /payments/:id/confirm`, `/reject` | Says that a payment arrived, or that it didn't or bounced |
| | `POST /bills/:id/refunds` | Records an `amount` that was paid back |
| | `POST /bills/:id/move_permission` | Gives the permission on a `line` a new `starts_on` and `ends_on`, at no charge |
| | `POST /transfers/:id/confirm`, `/reject` | The same as for a payment. Rejecting one rejects all of its payments |
| | `POST /transfers/:id/refunds` | Records an `amount` of its credit that was paid back |
| | `POST /uses/:id/draft` | Drafts a use's quote again |
| Art director | `POST /quotes/:id/accept`, `/decline` | Accepting returns the client's bill for the picture |
| | `POST /bills/:id/approve_sketch`, `/approve_final`, `/cancel` | Bills the next stage, or the cancellation |
| | `POST /uses`, `POST /uses/:id/withdraw` | Declares a use, with an optional `description`, or withdraws it |
| Both | `POST /bills/:id/payments` | Reports an `amount` paid on a `line`, with an optional `reference` |
| | `POST /clients/:id/transfers` | Reports an `amount` for all of a client's bills, with an optional `reference` and `bill_ids` to pay first |
| | `GET /clients/:id/account`, `/unpaid` | What a client owes in all, and their billed lines that still owe |
| | `GET /clients`, `/pictures`, `/media`, `/overdue` | Lists each of those |
| | `GET /quotes`, `/quotes/:id` | The list takes `picture_id` and `status` |
| | `GET /bills`, `/bills/:id`, `/bills/:id/permissions` | The list takes `picture_id` |
| | `GET /payments` | It takes `bill_id`, `transfer_id` and `status` |
| | `GET /transfers`, `/transfers/:id` | The list takes `client_id` and `status` |
| | `GET /uses`, `/uses/:id` | The list takes `picture_id` and `status` |

### Requests
- Each request carries the illustrator's token or an art director's, and an art director sees only their
  own client's part of each route.
- A territory is `GB`, `GB,IE`, `world` or `world except CA,US`, in ISO 3166-1 codes. A scope includes
  both its first and its last day.
- A write that takes no body, such as `/confirm` or `/cancel`, gets 400 if it's sent anything but `{}`,
  whatever its content type. That comes after a 401 or a 403, and before a 404. To confirm less than was
  reported, reject the report and record what arrived.
- Send an `idempotency-key` header with a write, such as a payment, to make it safe to retry. Replacing a
  token is the exception, and gives a new one each time.

### Replies
- A list has `items`, and a `next` to send as `after` for the next page. With `/uses?status=`, even an
  empty page may have a `next`.
- A use's `status` is `cleared`, `awaiting_payment` or `not_covered`. Its `not_paid_for` and
  `not_covered` list the parts that are missing. The illustrator also sees `breaks_exclusivity`.
- A bill's `owed` is what's billed and unpaid, plus its `to_repay`. That is how far its refunds exceed its
  confirmed payments, as when a payment bounces after a refund. Its `refund_due` is what's owed back.
- A confirmed transfer makes a payment on each line that it pays. What's left is its `credit`, which pays
  new lines as they're billed, and its `repaid` is what it paid of the account's `to_repay`.
- An account shows what's `owed`, `overdue` and `awaiting` confirmation, its `credit` and its bills'
  `refund_due`. Its own `to_repay`, which counts in `owed`, is the `refunded` of its rejected transfers,
  less the `repaid` of its confirmed ones.

## What's proved, and what's tested
`stet prove --thorough` proves the rules, and `stet test --thorough --scripts` runs the tests in full, which
takes ten to fifteen minutes on four cores.

### Proved for every input
These are proved of the functions that work out rights and money.
- **Uses.** A use is shown as cleared exactly when fully paid lines that aren't void cover its medium in
  every place and on every day, and its missing parts are worked out exactly. A new draft costs no more
  than its whole use. An art director's list of media has no rates.
- **Rights.** A permission only goes on a bill, or moves, if it overlaps no other client's right where
  either is exclusive. One with a fee only goes on a bill if it gives the client a place and a day that
  they didn't hold before that quote, or didn't hold exclusively if it's exclusive.
- **Moves.** A moved permission differs only in its dates, and isn't on a canceled bill. What it covered
  of a use, up to and including today, is still covered by one of the client's permissions.
- **Billing.** Accepting a quote adds one line for each permission, at the quoted fee. A commission's
  stages add up to its creation fee, each within a cent of its percent. A line is billed once its stage is
  reached and not before, and then keeps its purpose, amount and due date.
- **Canceling.** A commission can be canceled once, unless a billed permission has started, or had when it
  was moved. It then charges the agreed share for its stage, to the nearest cent, and its permissions are
  void for good. Any reduction comes off the newest stages, and the client's money pays the oldest.
- **A bill's money.** The money that a bill has received only changes by exactly a payment or a bounce,
  and until a cancellation only on the line that it's for. No line shows more paid than it charges, and a
  canceled bill owes back any excess. A bill's lines, `total` and `to_repay` are shown exactly, and so is
  its `owed` less its `refund_due`. While it has something to repay, no line has money on it and nothing is
  owed back.
- **Confirming.** Only the illustrator can make a payment or a transfer count. A bill never refuses a bounce
  of money that it has received, whatever has been refunded.
- **Transfers.** A confirmed transfer's amount is exactly what it gave to lines, plus its `credit`,
  `refunded` and `repaid`, and it can refund up to its credit. A reported or rejected one has no credit and
  has repaid nothing. A transfer pays what's billed and owed, less what awaits confirming, with the named
  bills first and then the oldest lines. It pays none while an earlier one is short, and keeps credit only
  if it has paid them all.

### Checked at run time
The server checks a bill's rules whenever it loads one to show or change it, and checks at each bounce that
the bill had received the money. At each commit, whichever program writes, Postgres checks that:
- No new or moved right breaks an exclusivity, and no right comes back from being void or passes to another
  picture or client. Only a permission's dates can change, and only while its line stands.
- A permission's new line is as an accepted quote gave it. A sent quote, a bill's terms, and a line's
  amount and due date don't change.
- A bill isn't canceled once a permission is in use. A canceled bill has the right total, and stays so.
- A bill's money adds up to its confirmed payments, and none is on a line or owed back while there's
  something to repay.
- A transfer agrees with its payments, only pays its own client's bills, and doesn't repeat another.

### Only tested
Everything else is only tested. That includes the work around each proof: reading a request, telling who is
calling and what they may see, finding the right rows, and saving and showing the result. It also includes:
- That a route hands over the right bill, stage, line and amount, counts a payment or a bounce just once,
  and refuses nothing that it should allow.
- That a move changes no money and no other permission, which quotes are withdrawn with a commission, and
  a draft's parts and prices.
- Which payments are refused as too large, and working out due dates, overdue lines and accounts.
- Putting a transfer's payments on the bills and taking them off again, which of a canceled bill's lines
  are left short, paying the account's `to_repay` first, and spending credit from the oldest transfer.
- Refusing a body, the limits on sizes, retries, and requests that come at once.

The broadest tests are these:
- src/history_playing.tests plays 256 generated histories on the server and on a plain model, and compares
  their answers. It also looks for harm in the server's own replies, such as lost money.
- src/access.tests tries each route as another client, and searches for a request that crashes or breaks
  one of the database's rules. src/bodies.tests sends an unknown field to every write.
- src/secrets.tests checks that a client gets the same replies whatever is hidden from them.
- test/real_size.py races two copies of the built server, and sends them the largest inputs. A transfer to
  200 bills, and its bounce, each have to take under 10 s.

## Limits
- A permission that the client only partly holds is charged as quoted. One that's repeated within a quote
  is charged each time.
- A transfer with a missing or empty reference matches no other, so it can still be counted twice.
- A refund can't be corrected.
- A client who used a picture and then canceled can't be billed for that use.
- Moving a billed permission to a day that has come ends the right to cancel, even by mistake.
- `/uses?status=` leaves out withdrawn uses.
- A transfer to thousands of bills can get 503 on a busy server, and then saves nothing.
- All copies of the server have to be upgraded together. Duplicate transfers and licenses on offer that an
  older build saved stay as they are, so they can still be confirmed or accepted.
- Ids count up across all clients. So the gaps in a client's own tell how many other quotes, drafts, bills,
  payments, transfers and uses were made, though not whose or for what. Nothing checks whether the
  time that a reply takes gives more away.
- Postgres doesn't check that a payment's money is on the right line, so it wouldn't stop another program
  from putting it on the wrong one.
