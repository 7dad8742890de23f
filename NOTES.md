# Notes

## Rules that must always hold
1. Nobody gets a message twice, even after a retry, a restart or the splitting of a batch.
2. No mail vanishes. Each recipient gets the message, or is named in the one report to its sender.
3. No batch starts with an address that's on the blocked list, even for mail that was already
   queued. The same goes for the unsubscribed list and newsletters. Unsubscribing never stops a
   receipt or a report.
4. Nobody is blocked except by `block`, or because their own address was refused for good. A refusal
   that's put down to the sender, the relay, a full mailbox or the number of recipients blocks
   nobody. The backup blocks an address, or fails its delivery at once, only with a 5.1.1 to it.
5. Only `unblock` takes an address off the blocked list, and only `unsubscribe` and `resubscribe`
   change the unsubscribed list. An address keeps its reason for as long as it's on a list, and the
   latest change to it stands, whatever the clock says. A refusal counts as made when its batch ends.
6. A command that changes a list takes effect whole or not at all. Once it has exited with 0, no
   crash or restart loses its change or applies it again. It interrupts no batch, and revives no
   delivery that has failed.
7. Receipts go first. No newsletter starts while a receipt is waiting for the same domain, and
   newsletters never have more than 80 batches out, so they alone can't hold up another domain's.
8. A domain that says "try later" is sent to more slowly, and doesn't slow any other domain.
9. A domain never gets more than a few connections, and an address is on one at a time. After a
   batch that it delivered to nobody, a connection is closed, even the backup's, unless every address
   in it was refused as "no such person".
10. While the backup takes mail, no mail waits for a retry just because its domain's servers can't
    be reached. Every batch tries those first, and the backup gets one try at it.
11. A refusal from a domain is never lost, and the backup is never a way round it. It counts, and the
    log and the report quote the code that the server sent, at whatever step it comes and whatever
    then becomes of the connection. Apart from "too many", what it means doesn't depend on where the
    address stands in the list. The rule has two limits:
    - A refusal is saved when its batch ends. If the relay is killed before that, the address is
      tried again, and goes to the backup if its domain is down by then.
    - Two refusals don't keep a batch from the backup if the next connection fails. One is a 421 to
      RSET, which is taken for an idle connection closing, and isn't logged. The other is a refusal
      of STARTTLS other than a 421, which is taken for a failure of TLS.

## Other rules
- Addresses are ASCII and have a domain name. They're compared without regard to case, and one
  that's listed twice on a message gets one copy.
- A refusal's status code is the first thing on its first line. Its words are runs of ASCII letters.
  "Too many recipients" and "try again later" may have a line break in place of a space.
- These codes say that a refusal isn't the address's fault: 500, 502 to 504, 521, 530 to 539, 552
  and 555, and the status codes x.1.7, x.1.8, x.2.2, x.2.3, x.3.x and x.7.x.
- Two replies in a log or a report are the relay's own, for what it didn't offer: a 552 5.3.4 for a
  message over the server's SIZE limit, and a 452 4.5.3 for addresses after a "too many".
- "Too many" in reply to MAIL is a refusal like any other. A split isn't logged. At a domain that's
  slowed, even by another address in that batch, those who go again wait for its pace.
- A message is sent as it was submitted, apart from its line endings. No header is added or removed.
- A deferred recipient is retried after as long as the message has been queued, but at least a
  minute and at most an hour. The five days count from when a worker first sees the message. These
  times follow the date, so setting the clock back delays mail by as much.
- A slowed domain gets one connection. A refusal leaves it between 10 ms and 30 s for each
  recipient, and accepted mail brings that back down to nothing. It rests for at least 5 s after a
  refusal that halves its speed.
- A restart keeps a domain's pace, but not the wait that it was in, so its first batch goes at once.
- Greylisting and a mailbox's temporary trouble (4.2.x) only take a domain off full speed, whether
  the reply is to the address or to the message. A 4.2.x to MAIL isn't a mailbox's trouble.
- A domain that can't be reached, even through the backup, is left for 2 s, doubling up to 30
  minutes. Its mail keeps its place, and sits that out even if the backup comes back sooner. A
  refusal before MAIL, even a 5xx, counts as that and as a "try later".
- A batch isn't offered to the backup if any of its domain's servers turned it away, whatever became
  of the others. Nor if the connection broke after a refusal of EHLO or MAIL, or partway through any
  refusal.
- A refusal that the connection's end cuts off counts as far as it came, once it has its code.
- A refusal of RSET on an idle connection turns the relay away, as one server of several might: a
  new connection is tried, but not the backup.
- If another connection is tried after a refusal before MAIL, and gets answers, the refusal is
  logged as "turned away" and doesn't slow the domain.
- A server that talks nonsense before MAIL, and hasn't refused, counts as one that can't be reached.
  From MAIL on, a reply that can't be read or comes out of turn is a "try later", and the batch
  isn't offered to the backup.
- Somebody whom the domain put off as "too many" isn't offered to the backup with that batch. They
  go again at once if the backup takes the message for somebody else in it, or splits it.
- If the backup hangs up partway through a batch, that's a "try later" for those it hadn't refused.
  So it slows the domain, even if the backup had just refused another address.
- A 5.1.1 to an address means at the backup what it does at a domain, so with a code such as 552 it
  fails that delivery without blocking the address.
- The backup's connections are reused, by any domain. It gets TLS as any server does, and replacing
  an idle connection or going without TLS is still its one try. A relay that's stopping doesn't turn
  to it. `"backup": null` is the same as having none.
- If a server offers TLS and it fails, the batch goes in the clear on a new connection. A 530 there
  is a "try later", and that connection is only reused while it delivers mail. A 421 to STARTTLS, or
  a refusal that comes over TLS, isn't a failure of TLS. Any other refusal of STARTTLS is one, so
  it's logged, and the try in the clear decides what becomes of the batch.
- A domain that doesn't exist, or has a null MX, fails its recipients at once and blocks nobody.
- A receipt whose address is in a batch waits for it, keeps its place, and holds the domain's
  newsletters back. Receipts for other addresses pass it, even on the same message. A newsletter
  whose address is in a batch holds up the newsletters behind it.
- A receipt that's sitting out its retry delay doesn't hold newsletters back. It goes first again
  once it's due.
- A batch that has started isn't interrupted for a receipt.
- At most 100 batches are on their way at once, and 100 more connections may be idle, each for a
  minute. When all 100 are in use, domains with a receipt get the next turns. A newsletter that's
  held back by the limit of 80 goes as soon as there's room.
- A waiting recipient is checked against the lists when a worker first sees the message, at a
  restart, at their turn and when their five days run out. Somebody who is put on a list and taken
  off between two of those still gets the message. The report gives the list and the reason as they
  were when the delivery failed.
- A batch starts before its connection is made, and it's still the same batch if it moves on to
  another connection or server before any has answered for its recipients, or to the backup.
- `--file` may be given more than once. `unblock` and `resubscribe` name an address that wasn't on
  their list once, in lower case.
- If a file in changes/ is damaged or can't be read, the worker and the commands that read the lists
  name it and exit with 1. Removing a change's file drops it, unless a worker has applied it.
  changes/last may only be removed along with all the others.
- A report goes out as a receipt, with an empty sender, and obeys the blocked list too.
- A report quotes the Subject header on one line, with only its line breaks removed. It reads
  headers from the message's first 64 KiB.
- A message whose file is removed from queue/ fails for its remaining recipients, and is reported.
  If the file is there but can't be read, the worker names it and exits with 1.
