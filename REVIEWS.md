# Reviews

## 2027-01-08, at d0b382e
**No bug found.**

### What I tried
All of it was over HTTP, on Postgres, with `stet run` and built copies of the server.
- README.md's example. Odd names and references (NUL, emoji, quotes), amounts, territories, line numbers
  and ids, and dates from 0001 to 9999. Drafts from 29 February, and around another client's exclusive.
- A stranger and another client on bills, uses, transfers and accounts. 18 kinds of write repeated under
  an `idempotency-key`, and one transfer sent 16 times at once under one key.
- 80 random histories of 180 steps on two copies, half of them with 12 requests at once. They had quotes,
  stages, cancellations, payments, transfers, bounces, refunds, moves and uses. A script of my own
  checked clearance, exclusivity, each bill's and account's sums, and that no credit lay unspent.
- Killing the server during a transfer to 2,000 bills. Nothing was saved, and the retry paid once.
- Paging through 8,000 unpaid lines and 110 overdue ones, and a picture with 1,000 licensees. The slowest
  request on a quiet server took 12 s: accepting 200 exclusive permissions of 125 countries each, beside
  200 more.

I didn't run the clock past midnight, or upgrade an older build's database.

### For the owner to decide
I saw each of these. None breaks a stated rule, but each could hurt someone.
1. **After a move, a client can pay for days that they already have.** They hold GB for 2090 to 2094, and
   declare a use to 2095-06-30. Its draft of 60.00 is sent, and then the permission is moved to cover the
   use, which is cleared. Accepting that quote still bills 60.00, and their credit pays it at once. No
   route takes a license's line back. The ticket leaves quotes alone on a move, but should sending or
   accepting one warn or refuse when the client holds all of it?
2. **A move frees days that have already been used.** A client has paid for exclusive GB from 2026-01-01
   to 2030-12-31, and has a cleared use from 2026-01-01. The permission is moved to start in 2028. Another
   client can then buy 2026 and 2027 exclusively. The first one's use is now `not_covered` and
   `breaks_exclusivity`, and moving back gets `rights_taken`. The move's reply doesn't say that it
   uncovered a use, and nothing is drafted for it.
3. **A mistyped year ends the right to cancel,** as NOTES.md's first question says. I moved a billed
   permission of 5,000 to start in 2009 for 2090, and straight back. Canceling then got `in_use`.
4. **A very large transfer is refused while other clients' payments are being recorded.** For a client
   with 2,000 finished jobs (8,000 lines), a transfer of 2,600,000 takes 3 s alone. With a payment on
   another client's bill every 2 s, it got 503 on all four tries, after about 20 s each. Nothing was
   saved, and it went through with one every 5 s. At 1,000 jobs it always went through, in up to 10 s,
   and at the ticket's 200 in about 2 s. I don't count it as a bug, since it's the library holding off a
   caller, at ten times the ticket's size. But the route's ten minutes only help on a quiet server.
5. **Withdrawing a use hides it from `/uses?status=not_covered`,** which neither README.md nor NOTES.md
   says. So a client can take an unlicensed use off that list, though the plain list still has it.
   `POST /uses/:id/draft` still drafts a quote for it.
