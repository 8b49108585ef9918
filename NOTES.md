# Notes

## Open questions
SPEC.md leaves these open. Each says what the service does today.

1. **What is a cancellation's share a share of?** The creation fee. The client's permissions for that
   picture end and cost nothing, and whatever they paid beyond the share is owed back to them.
2. **Can a picture be canceled once it's in use?** No. When a fully paid permission has started,
   canceling is refused, since the client would get back the price of rights that they've had.
3. **Whose "total charge" is it?** That of the client who commissioned the picture. Other clients can
   still license a canceled picture, on bills of their own. The one who canceled it can't.
4. **Which stage has a picture "reached"?** The last one that the client approved. Work that was
   delivered and not approved doesn't count, and only the client can cancel.
5. **Who says that money has arrived?** The illustrator. The service moves no money, so a payment
   that an art director reports counts once the illustrator confirms it.
6. **Does a use wait for the creation fee?** No. Only the lines of the permissions have to be paid.

## Rules that must always hold
1. A use is cleared only when fully paid lines cover its medium, territory and whole duration.
2. Two clients never get overlapping rights when either is exclusive.
3. A canceled picture's total charge is exactly the agreed share for the stage it reached.
4. A picture's stages add up to exactly its creation fee, and none is billed early or twice.
5. Every cent that a client pays is on one of their lines, owed back to them, or refunded.
6. A client never sees or changes another client's business, or the illustrator's drafts.
