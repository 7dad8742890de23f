# Notes

## Rules that must always hold
1. Nobody gets a message twice, even after a retry, a restart or the splitting of a batch.
2. No mail vanishes. Each recipient gets the message, or is named in the one report to its sender.
3. No batch starts with an address that's on the blocked list, even for mail that was already
   queued. The same goes for the unsubscribed list and newsletters. Unsubscribing never stops a
   receipt or a report.
4. Nobody is blocked except by `block`, or because their own address was refused for good. A refusal
   that's put down to the sender, the relay, a full mailbox or the number of recipients blocks
   nobody. The backup blocks an address, or fails its delivery at once, only with a 5.1.1 to it.
5. Only `unblock` takes an address off the blocked list, and only `unsubscribe` and `resubscribe`
   change the unsubscribed list. An address keeps its reason for as long as it's on a list, and the
   latest change to it stands, whatever the clock says. A refusal counts as made when its batch
   ends.
6. A command that changes a list takes effect whole or not at all. Once it has exited with 0, no
   crash or restart loses its change or applies it again. It interrupts no batch, and revives no
   delivery that has failed.
7. Receipts go first. No newsletter starts while a receipt is waiting for the same domain, and
   newsletters never have more than 80 batches out, so they alone can't hold up another domain's.
8. A domain that says "try later" is sent to more slowly, and doesn't slow any other domain.
9. A domain never gets more than a few connections, and an address is on one at a time. After a
   batch that it delivered to nobody, a connection is closed, even the backup's, unless every
   address in it was refused as "no such person".
10. While the backup takes mail, no mail waits for a retry just because its domain's servers can't
    be reached. Every batch tries those first, and the backup gets one try at it.
11. A refusal from a domain is never lost, and the backup is never a way round it. It counts, and
    the log and the report quote the code that the server sent, at whatever step it comes and
    whatever then becomes of the connection. Apart from "too many", what it means doesn't depend on
    where the address stands in the list. The rule has two limits:
    - A refusal is saved when its batch ends. If the relay is killed before that, the address is
      tried again, and goes to the backup if its domain is down by then.
    - Two refusals don't keep a batch from the backup if the next connection fails. One is a 421 to
      RSET, which is taken for an idle connection closing, and isn't logged. The other is a refusal
      of STARTTLS other than a 421, which is taken for a failure of TLS.

## Other rules

### Submitting and running
- Addresses are ASCII and have a domain name. They're compared without regard to case.
- The lists that `submit` is given add up, with each other and with `--to`. If one is missing or has
  a bad line, nothing is queued.
- A message is sent as it was submitted, apart from its line endings. No header is added or removed.
- The worker exits with 1 if it can't write to the spool, and carries on when it's restarted.
- A message whose file is removed from queue/ fails for its remaining recipients, and is reported.
  If the file is there but can't be read, the worker names it and exits with 1.
- A domain that doesn't exist, or has a null MX, fails its recipients at once and blocks nobody. The
  backup isn't offered them.

### Reading a refusal
- A refusal's status code is the first thing on its first line. A word is a whole run of ASCII
  letters, so "fuller" isn't "full". Words and phrases may be in any case, and a phrase may have a
  line break in place of a space.
- A refusal means "too many" if its status code is 4.5.3 or 5.5.3, or it says "too many recipients",
  whatever its three-digit code. In reply to MAIL, that's a refusal like any other.
  - In reply to an address, the rest go at once and the domain isn't slowed, if the message reached
    somebody in that batch. Otherwise it's a "try later".
  - In reply to DATA or the message, it splits the batch if two or more addresses had been accepted,
    and is otherwise a "try later". They go again at once, with any that were put off as "too many".
    An address that was refused for another reason keeps its own answer.
  - A split isn't logged, and doesn't slow the domain. Its batches then have at most half as many
    addresses as were accepted, until it has no mail left or the worker restarts.
  - At a domain that's slowed, even by another address in that batch, those who go again wait for
    its pace.
- Any other temporary refusal from MAIL on is greylisting if it says "greylist" or "graylist", or if
  it's a 450 or 451 with the status code 4.7.1 that says "try again later". So a rate limit in those
  words is hardly learned.
- A mailbox's temporary trouble (4.2.x) counts as greylisting does, whether the reply is to the
  address or to the message. A 4.2.x to MAIL isn't a mailbox's trouble.
- Any other permanent refusal of an address means "no such person", unless one of these holds:
  - Its code is 500, 502 to 504, 521, 530 to 539, 552 or 555, or its status code is x.1.7, x.1.8,
    x.2.2, x.2.3, x.3.x or x.7.x.
  - Its status code isn't 5.1.1, and any line of it has one of these words: sender, helo, spf,
    relay, relaying, spam, rbl, blocked, blacklisted, full, quota. Even `550 <full@a.test> No such
    user` does.
  - Its status code isn't 5.1.1, and it fills the 2,048 bytes of text that are kept, or the server
    didn't finish it. An unfinished refusal counts as far as it came, once it has its code.
- A refusal before MAIL, even a 5xx, turns the relay away. If another connection then gets answers,
  the refusal is logged as "turned away" and doesn't slow the domain. Otherwise it counts both as a
  "try later" and as a domain that can't be reached.
- A refusal of RSET on an idle connection turns the relay away too, and a new connection is tried.
- A server that talks nonsense before MAIL, and hasn't refused, counts as one that can't be reached.
  From MAIL on, a reply that can't be read or comes out of turn is a "try later" for the whole
  batch, or leaves it unconfirmed if it answers the finished message. A reply can't be read if it
  has a line of 2,048 bytes, or hundreds of lines.
- Two replies in a log or a report are the relay's own, for what it didn't offer: a 552 5.3.4 for a
  message over the server's SIZE limit, and a 452 4.5.3 for addresses after a "too many".

### Pace, order and connections
- A deferred recipient is retried after as long as the message has been queued, but at least a
  minute and at most an hour. The five days count from when a worker first sees the message. These
  times follow the date, so setting the clock back delays mail by as much.
- A refusal leaves a domain between 10 ms and 30 s for each recipient, and accepted mail brings that
  back down to nothing. It rests for at least 5 s after a refusal that halves its speed.
- A restart keeps a domain's pace, but not the wait that it was in, so its first batch goes at once.
- A domain that can't be reached, even through the backup, is left for 2 s, doubling up to 30
  minutes. Its mail keeps its place, and sits that out even if the backup comes back sooner.
- A receipt whose address is in a batch waits for it, keeps its place, and holds the domain's
  newsletters back. Receipts for other addresses pass it, even on the same message. A newsletter
  whose address is in a batch holds up the newsletters behind it.
- A receipt that's sitting out its retry delay doesn't hold newsletters back. It goes first again
  once it's due.
- Receipts may use all 100 batches. When all are in use, domains with a receipt get the next turns.
  A newsletter that's held back by the limit of 80 goes as soon as there's room.
- A batch starts before its connection is made, and isn't interrupted for a receipt. It's still the
  same batch if it moves on to another connection or server before any has answered for its
  recipients, or to the backup.
- Up to 100 more connections may be idle, each for a minute.
- A refusal counts even if it's only due to a connection being used up, so a permanent one fails the
  batch that finds that out.
- After failed TLS, the try in the clear is on a new connection, and decides what becomes of the
  batch. A 530 there is a "try later", and that connection is only reused while it delivers mail. A
  421 to STARTTLS, or a refusal that comes over TLS, isn't a failure of TLS. Any other refusal of
  STARTTLS is one, and is logged.

### The backup
- Each use of it is logged, as in `"example.org": using the backup: "connection refused"`.
- A batch isn't offered to it if any of its domain's servers turned it away, whatever became of the
  others. Nor after a reply from MAIL on that made no sense, or if the connection broke after a
  refusal of EHLO or MAIL, or partway through any refusal.
- If it can't be reached or turns the relay away, the batch ends as it would have without it.
  Otherwise the failure before it neither slows nor pauses the domain, and its "too many" and
  temporary refusals count as the domain's.
- If it hangs up partway through a batch, that's a "try later" for those it hadn't refused. So it
  slows the domain, even if the backup had just refused another address.
- Its 5.1.1 to an address means what it does at a domain, so with a code such as 552 it fails that
  delivery without blocking the address. Its other permanent refusals, and its SIZE limit, are
  logged and defer those recipients, without slowing or pausing the domain.
- Somebody whom the domain put off as "too many" goes again at once if the backup takes the message
  for somebody else in that batch, or splits it.
- Its connections are reused, by any domain. It gets TLS as any server does, and replacing an idle
  connection or going without TLS is still its one try. A relay that's stopping doesn't turn to it.
  `"backup": null` is the same as having none.

### The lists and the reports
- A reason has up to 200 bytes, can't be blank or have a control character, and is "by hand" if none
  is given. A block by a server has the refusal as its reason.
- `--file` may be given more than once, and along with arguments. Of the commands for the lists,
  only `block` and `unsubscribe` create a missing spool. `unblock` and `resubscribe` name an address
  that wasn't on their list on standard error, once and in lower case.
- A waiting recipient is checked against the lists when a worker first sees the message, at a
  restart, at their turn and when their five days run out. Somebody who is put on a list and taken
  off between two of those still gets the message. The report gives the list and the reason as they
  were when the delivery failed, and names somebody who was on both as blocked.
- If a file in changes/ is damaged or can't be read, the worker and the commands that read the lists
  name it and exit with 1. Removing a change's file drops it, unless a worker has applied it.
  changes/last may only be removed along with all the others.
- A worker from before the commands for the lists doesn't see their changes, and can't open the
  spool once a newer one has applied any. So restart it before you use them.
- A report goes out as a receipt, with an empty sender, and obeys the blocked list too. It causes no
  report of its own.
- A report quotes the Subject header on one line, with only its line breaks removed. It reads
  headers from the message's first 64 KiB.
