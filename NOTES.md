# Notes

## Open questions
- **What if a server takes the whole message and its answer never arrives?** Most relays send it
  again, and risk a second copy. SPEC.md says that a retry goes only to those who haven't accepted,
  so this one doesn't. It tells the sender that the delivery is unconfirmed.
- **What if a refusal is too long to read?** The SMTP client keeps 2,048 bytes of a reply's text,
  and one of README.md's words could come after those. So a refusal that long blocks nobody unless
  its status code is 5.1.1, though it may have none of the words.
- **Does every temporary refusal slow the domain as much?** Here greylisting and a mailbox's own
  trouble (4.2.x) only take it off full speed. They'd go on at any speed, so halving it each time
  would stall a long list.
- **Is a receipt "waiting" while it sits out its own retry delay?** Here it isn't, or one stuck
  mailbox would hold up a domain's newsletters for days. It goes first again once it's due.
- **How does an address leave the blocked list?** SPEC.md gives no way, so there's none.

## Rules that must always hold
1. Nobody gets a message twice: a retry goes only to recipients who haven't accepted it.
2. An address on the blocked list is never tried, even for mail that was already queued.
3. No newsletter starts while a receipt is waiting for the same domain.
4. No mail vanishes. Each recipient gets the message, or is named in the one report to its sender.
5. Nobody is blocked unless their own address was refused for good. A refusal that README.md's
   rules put down to the sender, the relay, a full mailbox or the number of recipients never blocks
   an address.
6. A domain that says "try later" is sent to more slowly, and never gets more than a few
   connections. It doesn't slow any other domain.
7. Splitting a batch loses nobody, and gives nobody a second copy.
8. Apart from "too many", what a refusal means doesn't depend on where the address stands in the
   list. The log and the report quote the code that the server sent.

## Other rules
- Addresses are ASCII and have a domain name. They're compared without regard to case, and one
  that's listed twice on a message gets one copy.
- A refusal's status code is the first thing on its first line. Its words are runs of ASCII letters.
  "Too many recipients" may have a line break in place of a space.
- These codes say that a refusal isn't the address's fault: 500, 502 to 504, 521, 530 to 539, 552
  and 555, and the status codes x.1.7, x.1.8, x.2.2, x.2.3, x.3.x and x.7.x.
- A message is sent as it was submitted, apart from its line endings. No header is added or removed.
- A deferred recipient is retried after as long as the message has been queued, but at least a
  minute and at most an hour. The five days count from when a worker first sees the message. These
  times follow the date, so setting the clock back delays mail by as much.
- A slowed domain gets one connection, and between 10 ms and 30 s for each recipient. It rests for
  at least 5 s after a refusal that halves its speed.
- A domain that can't be reached is left for 2 s, doubling up to 30 minutes. Its mail keeps its
  place. A refusal before MAIL, even a 5xx, counts as that and as a "try later".
- A domain that doesn't exist, or has a null MX, fails its recipients at once and blocks nobody.
- An address is on one connection at a time, and the mail behind it in its domain's line waits.
- A batch that has started isn't interrupted for a receipt.
- At most 100 batches are on their way at once, and 100 more connections may be idle, each for a
  minute. When all 100 are in use, domains with a receipt get the next turns.
- A report goes out as a receipt, with an empty sender, and obeys the blocked list too.
- If the relay is killed between a refusal and the end of that batch, the address isn't on the
  blocked list yet, and is tried once more.
- A message whose file is removed from queue/ fails for its remaining recipients, and is reported.
