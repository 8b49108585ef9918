# Illustration Fees and Rights

An HTTP service on Postgres for one illustrator. It quotes pictures, bills them by stage, works out
cancellation fees, and tells clients which of their declared uses they have paid for. It shows the
illustrator overdue lines, and drafts quotes for the uses that nothing covers.

## Running it
Postgres 14 or later has to be installed. This serves http://127.0.0.1:8080 on a development database:

    export ILLUSTRATOR_TOKEN=$(openssl rand -hex 16)
    stet run

`stet release` builds the program into out/. That one uses the Postgres that `DATABASE_URL` names,
and also reads `HOST`, `PORT` and `HOSTS`, the names that it answers to.

## An example
In another shell, with the same `ILLUSTRATOR_TOKEN`:

```sh
call() { curl -s -w '\n' "127.0.0.1:8080$3" -X "$2" -H "Authorization: Bearer $1" ${4:+--json} ${4:+"$4"}; }
me=$ILLUSTRATOR_TOKEN

call $me PUT /media/book_cover '{"country_year": 60, "world_year": 200}'
call $me POST /clients '{"name": "Ash Books", "days_to_pay": 30}'
call $me POST /directors '{"client_id": 1, "name": "Ann"}'
ann=$(call $me POST /directors/1/token | cut -d'"' -f4)

# Quote a cover for five years in Britain. Ann accepts it, and approves both stages.
call $me POST /pictures '{"title": "Fox in snow"}'
call $me POST /quotes '{"picture_id": 1, "client_id": 1,
  "creation": {"fee": 1000,
    "billed_percent":   {"commissioned": 25, "sketch_approved": 25, "final_approved": 50},
    "canceled_percent": {"commissioned": 25, "sketch_approved": 60, "final_approved": 100}},
  "permissions": [{"fee": 300, "is_exclusive": true, "scope": {"medium": "book_cover",
    "territory": "GB", "starts_on": "2028-01-01", "ends_on": "2032-12-31"}}]}'
call $me POST /quotes/1/send
call $ann POST /quotes/1/accept
call $ann POST /bills/1/approve_sketch
call $ann POST /bills/1/approve_final

# She pays the permission's line, and declares a use in Britain and Ireland.
call $ann POST /bills/1/payments '{"line": 4, "amount": 300}'
call $me POST /payments/1/confirm
call $ann POST /uses '{"picture_id": 1, "scope": {"medium": "book_cover",
  "territory": "GB,IE", "starts_on": "2028-01-01", "ends_on": "2029-12-31"}}'

# Ireland isn't covered, so there's a draft for it, at 120.00.
call $me GET /quotes/2
```

## Routes
| Who | Route | What it does |
|-|-|-|
| Illustrator | `POST /clients`, `POST /directors`, `GET /directors` | Adds clients and their art directors |
| | `POST` or `DELETE /directors/:id/token` | Replaces or revokes a director's token |
| | `POST /pictures`, `PUT /media/:name` | Adds a picture, or a medium with its yearly rates |
| | `POST /quotes`, `PUT` or `DELETE /quotes/:id` | Drafts a quote, replaces its `creation` and `permissions`, or discards it |
| | `POST /quotes/:id/send`, `/withdraw` | Offers it to the client, or takes it back |
| | `POST /payments/:id/confirm`, `/reject` | Says that a payment arrived, or that it didn't or bounced |
| | `POST /bills/:id/refunds` | Records an `amount` that was paid back |
| | `POST /uses/:id/draft` | Drafts a use's quote again |
| Art director | `POST /quotes/:id/accept`, `/decline` | Accepting returns the client's bill for the picture |
| | `POST /bills/:id/approve_sketch`, `/approve_final`, `/cancel` | Bills the next stage, or the cancellation |
| | `POST /uses`, `POST /uses/:id/withdraw` | Declares a use, with an optional `description`, or withdraws it |
| Both | `POST /bills/:id/payments` | Reports an `amount` paid on a `line`, with an optional `reference` |
| | `GET /clients`, `/pictures`, `/media`, `/overdue` | |
| | `GET /quotes`, `/quotes/:id` | The list takes `picture_id` and `status` |
| | `GET /bills`, `/bills/:id`, `/bills/:id/permissions` | The list takes `picture_id` |
| | `GET /payments` | It takes `bill_id` and `status` |
| | `GET /uses`, `/uses/:id` | The list takes `picture_id` and `status` |

- An art director sees only their own client's part of each.
- A territory is `GB`, `GB,IE`, `world` or `world except CA,US`, in ISO 3166-1 codes. A scope includes
  both its first and its last day.
- A use's `status` is `cleared`, `awaiting_payment` or `not_covered`. Its `not_paid_for` and
  `not_covered` list the parts that are missing. The illustrator also sees `breaks_exclusivity`.
- A list has `items`, and a `next` to send as `after` for the next page. With `/uses?status=`, even an
  empty page may have a `next`.
- Send an `idempotency-key` header with a write, such as a payment, to make it safe to retry.

## What's proved, and what's tested
These are proved for every input:
- Given a bill's permissions, a use is cleared exactly when fully paid lines that still stand cover
  its medium in every place and on every day. The parts that are listed as missing are exactly the rest.
- Given the rights that are held, the check refuses new ones exactly when they overlap another
  client's and either is exclusive. So granting what it allows never breaks an exclusive right.
- A canceled bill's lines add up to the agreed share for its stage, to the nearest cent, and all of
  its permissions are void.
- A bill's stages add up to the creation fee. A line is billed once its stage is reached and not
  before, and an approval never bills it again.
- No line is overpaid. Only a payment or a bounced one changes the sum of what's paid, owed back and
  refunded, and by exactly its amount.

Postgres also checks, at each commit, that a new right breaks no exclusivity, that a canceled bill has the
right total, that a bill agrees with its confirmed payments, and that a sent quote's fees and
permissions don't change.

The rest is only tested. That includes finding the rows that the proved functions are given and saving
their results, who may see and do what, when it's too late to cancel, due dates and overdue lines,
drafts and their prices, retries, and requests that come at once.
