# Notes

## Open questions
- **What if a server takes the whole message and its answer never arrives?** Most relays send it
  again, and risk a second copy. SPEC.md says that a retry goes only to those who haven't accepted,
  so this one doesn't. It tells the sender that the delivery is unconfirmed.
- **Does every permanent refusal block the address?** Here only one that can mean "no such person"
  does. A refusal of the sender or the message, or one for policy or a full mailbox, fails that
  delivery alone. Otherwise one day on a spam list would block every customer for good.
- **Does every temporary refusal slow the domain as much?** Here greylisting and a mailbox's own
  trouble (4.2.x) only take it off full speed. They'd go on at any speed, so halving it each time
  would stall a long list. "Too many recipients" (4.5.3) just splits the batch.
- **Is a receipt "waiting" while it sits out its own retry delay?** Here it isn't, or one stuck
  mailbox would hold up a domain's newsletters for days. It goes first again once it's due.
- **How does an address leave the blocked list?** SPEC.md gives no way, so there's none.

## Rules that must always hold
1. Nobody gets a message twice: a retry goes only to recipients who haven't accepted it.
2. An address on the blocked list is never tried, even for mail that was already queued.
3. No newsletter starts while a receipt is waiting for the same domain.
4. No mail vanishes. Each recipient gets the message, or is named in the one report to its sender.
5. Nobody is blocked unless their own address was refused for good.
6. A domain that says "try later" is sent to more slowly, and never gets more than a few
   connections. It doesn't slow any other domain.
