# Reviews

## 2027-01-08, at d0b382e
**No bug found.**

### What I tried
All of it was over HTTP, on Postgres, with `stet run` and built copies of the server.
- README.md's example. Odd names and references (NUL, emoji, quotes), amounts, territories, line numbers
  and ids, and dates from 0001 to 9999. Drafts from 29 February, and around another client's exclusive.
- A stranger and another client on bills, uses, transfers and accounts. 18 kinds of write repeated under
  an `idempotency-key`, and one transfer sent 16 times at once under one key.
- 80 random histories of 180 steps on two copies, half of them with 12 requests at once. They had quotes,
  stages, cancellations, payments, transfers, bounces, refunds, moves and uses. A script of my own
  checked clearance, exclusivity, each bill's and account's sums, and that no credit lay unspent.
- Killing the server during a transfer to 2,000 bills. Nothing was saved, and the retry paid once.
- Paging through 8,000 unpaid lines and 110 overdue ones, and a picture with 1,000 licensees. The slowest
  request on a quiet server took 12 s: accepting 200 exclusive permissions of 125 countries each, beside
  200 more.

I didn't run the clock past midnight, or upgrade an older build's database.

### For the owner to decide
I saw each of these. None breaks a stated rule, but each could hurt someone.
1. **After a move, a client can pay for days that they already have.** They hold GB for 2090 to 2094, and
   declare a use to 2095-06-30. Its draft of 60.00 is sent, and then the permission is moved to cover the
   use, which is cleared. Accepting that quote still bills 60.00, and their credit pays it at once. No
   route takes a license's line back. The ticket leaves quotes alone on a move, but should sending or
   accepting one warn or refuse when the client holds all of it?
2. **A move frees days that have already been used.** A client has paid for exclusive GB from 2026-01-01
   to 2030-12-31, and has a cleared use from 2026-01-01. The permission is moved to start in 2028. Another
   client can then buy 2026 and 2027 exclusively. The first one's use is now `not_covered` and
   `breaks_exclusivity`, and moving back gets `rights_taken`. The move's reply doesn't say that it
   uncovered a use, and nothing is drafted for it.
3. **A mistyped year ends the right to cancel,** as NOTES.md's first question says. I moved a billed
   permission of 5,000 to start in 2009 for 2090, and straight back. Canceling then got `in_use`.
4. **A very large transfer is refused while other clients' payments are being recorded.** For a client
   with 2,000 finished jobs (8,000 lines), a transfer of 2,600,000 takes 3 s alone. With a payment on
   another client's bill every 2 s, it got 503 on all four tries, after about 20 s each. Nothing was
   saved, and it went through with one every 5 s. At 1,000 jobs it always went through, in up to 10 s,
   and at the ticket's 200 in about 2 s. I don't count it as a bug, since it's the library holding off a
   caller, at ten times the ticket's size. But the route's ten minutes only help on a quiet server.
5. **Withdrawing a use hides it from `/uses?status=not_covered`,** which neither README.md nor NOTES.md
   says. So a client can take an unlicensed use off that list, though the plain list still has it.
   `POST /uses/:id/draft` still drafts a quote for it.

## 2027-01-08, at d1168fa
**No bug found.** This review looked where the one above didn't.

### What I tried
All but midnight was over HTTP, with built servers on Postgres 15.
- Upgrades from four older builds (60f3092, 9858551, 6aa5cfd and 2c70a06), directly and in turn, in 12
  histories of 400 random steps on each build. Bills, quotes, payments, uses and overdue lines read as
  before. I then confirmed every reported payment and bounced every confirmed payment and transfer, and
  the bills and accounts added up. A database restored from `pg_dump` also read the same, and went on.
- Midnight on a running server, on a test's simulated clock. Overdue lines, due dates, `in_use` with and
  without a move, and a retry under yesterday's key were right just before and just after it.
- Cutting the database's connections about 400 times during 600 transfers, 157 times at the reply to a
  commit. Each that was retried under a key counted once. Of those without a key, none counted twice,
  and none was saved after a plain refusal. The server and the database were set to UTC+14, and the
  database to day-first dates, which changed no date.
- 800 random uses, with 631 drafts, against my own day-by-day pricing. They had moves, others'
  exclusives, earlier drafts, rates of 0, and dates around 29 February 2096 and the year 2100. Every part
  and every cent agreed.
- Altered page cursors and another client's, a key used on another route or by another client, a repeat
  with a revoked token, and unknown or doubled fields.
- Credit in 3,000 small transfers, credit beside 250 reported payments, a picture with 60,000
  permissions, and a transfer to 20,600 lines with stale table statistics. No timed request took 3 s.

I didn't try a pooler, a failover, or any other version of Postgres.

### For the owner to decide
I saw each of these, and the five above still stand open. I count none as a bug, but each could hurt
someone.
1. **A client who used the picture and then canceled can never be billed for that use.** A commission has
   an exclusive permission for 2020 to 2030, at 5,000, and the client declares a use for all of 2026. They
   approve only the sketch, and cancel for 600.00, since an unbilled permission stops nothing. The use is
   `not_covered` for good: drafting it gets `nothing_to_quote`, and sending a quote for it gets
   `canceled`. Both rules are in NOTES.md. Should the illustrator be able to license a past use to them?
2. **A client can decline the creation fee and still take the license.** With a commission of 1,000 on
   offer, they declare a use, and its draft of 300.00 is sent. Accepting that gets `commission_first`, but
   succeeds once they've declined the commission. Paying the 300 clears the use, and sending the
   commission again gets `already_billed`.
3. **Confirming ignores an `amount`.** A director reports a transfer of 300, and only 30 arrives.
   `POST /transfers/:id/confirm` with `{"amount": 30}` gets 200, confirms all 300 and clears the use. A
   payment's `/confirm` and a transfer's `/reject` also ignore it. No document offers that field, and the
   reply shows the whole amount, but routes that take a body refuse an unknown field with 400.
4. **One transfer can be counted twice.** A director reports 300 with the reference `R1`, and the
   illustrator records 300 with `R1` from the bank statement. The report can still be confirmed, and 600
   of lines are paid. NOTES.md allows this, and rejecting one undoes it. A payment on a line is guarded
   against the same slip.
5. **A mistyped refund can't be corrected.** I recorded 500 for 50 on a transfer of 1,000. No route
   rejects a refund, and a negative amount gets 400, so the client's credit stays 450 short.
6. **An older build starts on today's database, and breaks today's rules.** This matters only for going
   back, or for a copy that wasn't upgraded. 2c70a06 shows a moved permission's new dates on its accepted
   quote. 6aa5cfd billed a sketch without spending credit, and today's build then showed `owed` 250.00
   beside `credit` 750.00. README.md doesn't say that all copies have to be upgraded together.
