# Notes

## Rules that must always hold
1. A use is cleared only when fully paid lines cover its medium, territory and whole duration.
2. Two clients never get overlapping rights when either is exclusive. A quote or a move that would give
   them some gets `rights_taken`.
3. A canceled picture's total charge is exactly the agreed share for the stage it reached.
4. A picture can't be canceled once a permission on its bill is in use, and trying gets `in_use`. A
   permission is in use once it's billed and its first day has come, paid or not. It then stays so,
   wherever it's moved.
5. A picture's stages add up to exactly its creation fee, and none is billed early or twice.
6. Every cent that's paid on a bill is on one of its lines, owed back to the client, or refunded:
   `paid` + `refund_due` + `refunded` − `to_repay` equals its confirmed payments. While it has
   something to repay, no line has money on it and nothing is owed back. No line is paid before it's
   billed.
7. A client never sees or changes another client's business, or the illustrator's drafts and rates.
   They may be told that a right or a commission stands in their way, but not whose it is.
8. A draft, as it's made, never costs more than its whole use would for a client who held nothing.
9. A confirmed transfer's amount is exactly its payments plus its `credit`, `refunded` and `repaid`.
   One that's reported or rejected pays for nothing, and so clears no use.
10. A client never has credit while there's something that it could pay, and their money never pays
    another client's debt.
11. A move changes only that permission's dates. It changes no medium, territory, other permission, fee,
    payment, due date or quote, and it drafts nothing.
12. A move never uncovers a place and a day, up to and including today, of a use that isn't withdrawn.
    Here a permission covers its days even if it's unpaid or unbilled. Such a move gets `uncovers_use`,
    unless rule 2 refuses it first.
13. No quote is sent or accepted that charges for a permission that the client's own for that picture,
    paid or not, already cover in full. For an exclusive one, only their exclusive ones count. Such a
    quote gets `already_held`, after any other refusal.
14. No new transfer repeats the amount and reference of one of that client's that isn't rejected, unless
    the reference is missing or empty. Case and spaces count. Such a transfer gets `duplicate_transfer`,
    after any other refusal.

## Other rules

### Quotes and rights
- Rights are held from acceptance, paid or not. Sending a quote reserves nothing, and it stays open
  until it's answered or withdrawn, even if it can no longer be accepted.
- A picture has one commission at a time, and that has to be the first quote for it that the client
  accepts. A picture can also be licensed with no commission.
- When a commission is declined or withdrawn, and the client has neither a bill for the picture nor
  another commission on offer for it, their other sent quotes for it are withdrawn too. Drafts stay, and
  a license that's sent afterward can be accepted.
- A permission on a bill that isn't canceled can be moved, billed or not, to any dates that a quote could
  have, any number of times. Everything but its quote goes by the new dates, so the days that it leaves
  are free again. A move to the dates that it already has changes nothing.

### Billing and canceling
- Money is in one currency, with two decimal places and no tax. Shares are whole percents, and half a
  cent rounds up. Days are in UTC.
- Accepting a commission bills its deposit. Its permissions are billed with the final, and other
  permissions when they're accepted. A free one counts as paid once it's billed.
- A line is due after the client's `days_to_pay`, 30 by default, and is overdue from the next day.
- Only the client can cancel. The stage that a picture has reached is the last that they approved, and
  work that was delivered and not approved doesn't count.
- A cancellation's share is of the creation fee. The client's permissions for that picture end and cost
  nothing, and whatever they paid beyond the share is owed back to them. Other clients can still license
  the picture, on bills of their own, and the one who canceled it can't.
- A cancellation keeps the stages that were billed, with their due dates, up to the share. It adds a
  line for any rest. From then on the client's money pays off `to_repay` first, and then the oldest
  lines.

### Payments and transfers
- A payment or a transfer that the illustrator records needs no confirming, and any can be rejected even
  after it's confirmed. A reported transfer reserves nothing, and a transfer may exceed what's owed.
- Until a cancellation, a line can't be paid by more than it owes, counting payments that await
  confirming.
- A payment on a canceled bill names any of its lines, void or not. It has to fit the bill's `owed`,
  less all that awaits confirming. The illustrator can record more when nothing on the bill awaits
  confirming, and the excess is owed back.
- A confirmed transfer pays the account's `to_repay`, then the billed lines of its `bill_ids`, and then
  the client's other billed lines. Within each, it goes by due date, bill id and line number. A bill's
  `to_repay` counts as owed on its line 1. No line takes more than an art director could report on it,
  so on a canceled bill it's the last lines that are left for what awaits confirming.
- Credit pays whatever a later request leaves to pay, in that request, from the lowest transfer id and
  with no regard to `bill_ids`. A canceled bill's `refund_due` isn't credit.
- A transfer's payment is dated the day that it's made, which for credit can be long after the transfer.
- A transfer's payments are only rejected with it, and all together. Rejecting one alone gets
  `part_of_transfer`, whatever its status. A rejected transfer keeps its `refunded`, and has no `credit`
  or `repaid`.
- A bill's `to_repay` and an account's aren't charges, so neither is in a `total` or `/unpaid`, or is ever
  overdue. Only a transfer can pay an account's.

### Uses and drafts
- A client sees a picture, and can declare its uses, once they've been sent a quote for it.
- A use doesn't wait for the creation fee. Only the lines of its permissions have to be paid.
- Several permissions can cover a use together. No medium includes another, and no list of countries
  adds up to `world`.
- Declaring a use drafts non-exclusive permissions for what isn't already held, drafted or on offer, and
  isn't another client's exclusively. An offer counts until it's answered or withdrawn, even if it can no
  longer be accepted. Withdrawing the use leaves the draft, and the use can still be drafted again.
- A part's price alone is the medium's rates for every year that's begun, never above the world's rate.
  A year from 29 February begins again on 1 March, unless it's a leap year.
- A draft's total is the lower of its parts' prices alone and its price year by year. That counts years
  from the use's first day, and charges each once, for all the places that the draft has on any of its
  days. It's shared in proportion to the prices alone, with each running total rounded to the cent.

### Sizes
- For one picture, a client can have 1,000 uses, and 200 permissions that are drafted, on offer or
  accepted. Withdrawn uses count, and so do the drafts for uses, which can block a new quote until some
  are discarded. A use whose draft wouldn't fit is recorded without one.
- A line can have 100 unconfirmed payments, and a client 100 unconfirmed transfers, which don't stop the
  illustrator recording one. A transfer can name 200 bills.
- A fee, a payment or a transfer is at most 10,000,000,000, and a yearly rate 1,000,000. A client's
  `days_to_pay` is from 0 to 365, and a use's `description` has at most 1,000 characters.
