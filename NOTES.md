# Notes

## Rules that must always hold
1. A use is cleared only when fully paid lines cover its medium, territory and whole duration.
2. Two clients never get overlapping rights when either is exclusive.
3. A canceled picture's total charge is exactly the agreed share for the stage it reached. No picture
   can be canceled once a billed permission on its bill has started, however much of it is paid,
   and wherever it's moved afterward.
4. A picture's stages add up to exactly its creation fee, and none is billed early or twice.
5. Every cent that's paid on a bill is on one of its lines, owed back to the client, or refunded:
   `paid` + `refund_due` + `refunded` − `to_repay` equals its confirmed payments. While it has
   something to repay, no line has money on it and nothing is owed back. No line is paid before it's
   billed.
6. A client never sees or changes another client's business, or the illustrator's drafts and rates.
   They may be told that a right or a commission stands in their way, but not whose it is.
7. A draft, as it's made, never costs more than its whole use would for a client who held nothing.
8. A confirmed transfer's amount is exactly its payments plus its `credit`, `refunded` and `repaid`.
   One that's reported or rejected pays for nothing, and so clears no use.
9. A client never has credit while there's something that it could pay, and their money never pays
   another client's debt.
10. A move changes only that permission's dates, and never its medium, its territory or any other
    permission.
11. A move changes no money. Every fee, payment and due date stays as it was.
12. No quote is accepted that charges for a permission that the client already holds in full.
13. A move never uncovers a day that has come, of a use that isn't withdrawn.
14. No new transfer repeats the amount and reference of one of that client's that isn't rejected.

## Other rules
- Money is in one currency, with two decimal places and no tax. Shares are whole percents, and half a
  cent rounds up. Days are in UTC.
- Accepting a commission bills its deposit. Its permissions are billed with the final, and other
  permissions when they're accepted. A free one counts as paid once it's billed.
- A line is due after the client's `days_to_pay`, 30 by default, and is overdue from the next day.
  Until a cancellation, it can't be paid before it's billed, or by more than it owes, counting payments
  that await confirming.
- A payment on a canceled bill names any of its lines, void or not. It has to fit the bill's `owed`,
  less all that awaits confirming. The illustrator can record more when nothing on the bill awaits
  confirming, and the excess is owed back.
- The service moves no money, so a payment that an art director reports counts once the illustrator
  confirms it. One that the illustrator records needs no confirming. Either can always be rejected.
  The same goes for a transfer, which reserves nothing while it's reported, and may exceed what's owed.
- A transfer that would break rule 14 gets `duplicate_transfer`, after any other refusal. Case and spaces
  count in a reference. Confirming isn't refused, so repeats that were saved before the rule can all count.
- A confirmed transfer pays the account's `to_repay`, then the billed lines of its `bill_ids`, and then
  the client's other billed lines. Within each, it goes by due date, bill id and line number. A bill's
  `to_repay` counts as owed on its line 1. No line takes more than an art director could report on it,
  so on a canceled bill it's the last lines that are left for what awaits confirming.
- What a transfer has left is its credit. That pays whatever a later request leaves to pay, in that
  request, from the lowest transfer id and with no regard to `bill_ids`. It can be refunded. A canceled
  bill's `refund_due` isn't credit.
- A transfer's payment is dated the day that it's made, which for credit can be long after the transfer.
- A transfer's payments are only rejected with it, and all together. Rejecting one alone gets
  `part_of_transfer`, whatever its status. A rejected transfer keeps its `refunded`, and has no `credit`
  or `repaid`.
- An account's `to_repay` is the `refunded` of its rejected transfers, less the `repaid` of its confirmed
  ones. It counts in the account's `owed`, is never overdue, and only a transfer can pay it.
- A bill's `to_repay` is how far its refunds exceed its confirmed payments. It counts in `owed`, but
  it's no charge, so it isn't in `total` or `/unpaid`, and is never overdue.
- Only the client can cancel. The stage that a picture has reached is the last that they approved, and
  work that was delivered and not approved doesn't count.
- A cancellation's share is of the creation fee. The client's permissions for that picture end and cost
  nothing, and whatever they paid beyond the share is owed back to them.
- A canceled picture's total charge is that of the client who commissioned it. Other clients can still
  license it, on bills of their own. The one who canceled it can't.
- A permission has started on its first day, and one that isn't billed yet stops no cancellation. A
  bill that's canceled stays so, even if its permission had started.
- A cancellation keeps the stages that were billed, with their due dates, up to the share. It adds a
  line for any rest. From then on the client's money pays off `to_repay` first, and then the oldest
  lines.
- Rights are held from acceptance, paid or not. Sending a quote reserves nothing, and it stays open
  until it's answered or withdrawn, even if it can no longer be accepted. A use that it would cover
  gets no draft until the illustrator withdraws it and drafts the use again.
- Sending or accepting a quote gets `already_held`, after any other refusal, if it has a permission with a
  fee above 0 that the client's own for that picture, paid or not, cover in full. For an exclusive one,
  only their exclusive ones count. A quote's permissions aren't compared with each other.
- The illustrator can move a permission on a bill that isn't canceled, billed or not, to any dates that a
  quote could have, any number of times. Its quote keeps the quoted dates. Uses, new drafts, other
  clients' rights and cancellations go by the new ones, so the days that it leaves are free again.
- A move gets `rights_taken` if it would break rule 2, and otherwise `uncovers_use` if it would break rule
  13. Today counts as a day that has come, and a permission covers its days even if it's unpaid or
  unbilled. A part of a use that nothing covered before the move doesn't stop it.
- A billed permission that has started stops a cancellation for good, even if it was only moved to a day
  that has come by mistake.
- A move drafts nothing, and leaves drafts and quotes as they are, even if they now overlap it or can no
  longer be accepted. A move to the dates that a permission already has changes nothing.
- A picture has one commission at a time, and that has to be the first quote for it that the client
  accepts. A picture can also be licensed with no commission.
- When a commission is declined or withdrawn, and the client has neither a bill for the picture nor
  another commission on offer for it, their other sent quotes for it are withdrawn too. Drafts stay, and
  a license that's sent afterward can be accepted.
- A use doesn't wait for the creation fee. Only the lines of its permissions have to be paid.
- Several permissions can cover a use together. No medium includes another, and no list of countries
  adds up to `world`.
- A client sees a picture, and can declare its uses, once they've been sent a quote for it.
- Declaring a use drafts non-exclusive permissions for what isn't already held, on offer or drafted,
  and isn't another client's exclusively. Withdrawing the use leaves the draft.
- A part's price alone is the medium's rates for every year that's begun, never above the world's rate.
  A year from 29 February begins again on 1 March, unless it's a leap year.
- A draft's total is the lower of its parts' prices alone and its price year by year. That counts years
  from the use's first day, and charges each once, for all the places that the draft has on any of its
  days. It's shared in proportion to the prices alone, with each running total rounded to the cent.
- For one picture, a client can have 1,000 uses, and 200 permissions that are drafted, on offer or
  accepted. Withdrawn uses count, and so do the drafts for uses, which can block a new quote until some
  are discarded. A use whose draft wouldn't fit is recorded without one.
- A line can have 100 unconfirmed payments, and a client 100 unconfirmed transfers, which don't stop the
  illustrator recording one. A transfer can name 200 bills. A fee, a payment or a transfer is at most
  10,000,000,000, and a yearly rate 1,000,000.
- A write that takes no body gets 400 for one, unless it's empty or an empty JSON object, whatever its
  content type. As on other routes, that comes after a 401 or a 403, and before a missing row's 404.
- Ids count up across all clients. So the gaps in a client's own tell how many other quotes, drafts,
  bills, payments, transfers and uses were made, though not whose or for what.
