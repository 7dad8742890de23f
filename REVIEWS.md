# Reviews

## 2027-01-07, at 060eaa8

I ran the built program against scripted servers and resolvers on loopback. They refused or hung up
at each step, with and without PIPELINING and TLS, on new and reused connections, at the domain and
at the backup. I also tried random hang-ups and kills over 20,000 recipients, 50,000 domains, 3,000
receipts, Ctrl-C during a delivery, a second worker, a linked spool, a slow `submit` during a start,
and odd subjects, bodies, addresses and configs. Nobody got a second copy.

### Bugs, worst first

In each, a.test is in `routes`, and the mail is a receipt for ann@a.test unless it says otherwise.

**1. A refusal of the sender is lost if the server then hangs up.**
- Input: the server offers PIPELINING, answers MAIL with `550 5.7.1 Sender refused`, and closes the
  connection. It's the same with or without a backup, and if the backup is the one that does it.
- Right: the delivery fails as refused, the log and the report quote the 550, and the pace stays
  full. A refusal stands, only temporary ones slow a domain (SPEC.md), and the server's code is
  quoted (rule 8 in NOTES.md). That's what happens if the server stays on the line, or hangs up
  but doesn't offer PIPELINING.
- Seen: `deferred: "the server closed the connection"`. The 550 is nowhere in the log, the mail stays
  queued for retries, and each try slows the domain. With a newsletter to 1,000 whose sender alone
  was refused, the pace was one per 29 s after four minutes, with no report. A receipt from another
  sender, which the server accepts, then waited 21 s. `451 4.7.1 Greylisted` is lost the same way.

**2. A message whose last line couldn't be sent is given up on, and the backup isn't offered it.**
- Input: the config has a backup that takes everything. The server answers DATA with `354`, and
  closes at once without reading any more. Send 20 short receipts, since it depends on timing.
- Right: all 20 reach the backup. The connection broke while the batch was being sent (TICKET.md).
  README.md only excepts "a message whose last line was sent, since the domain may have it".
- Seen: 15 did, and 5 failed for good as `unconfirmed: "the connection is closed for writing"`, or 8
  over TLS. Neither server had them, and the report says that they may have the message. In a run
  under strace, the unconfirmed ones were as many as the writes of the final dot that failed
  outright, with ECONNRESET and no byte sent.

**3. A domain that refuses EHLO for good, and hangs up, isn't slowed.**
- Input: the server answers EHLO with `554 5.7.1 Go away`, and closes the connection.
- Right: the domain is slowed, and the log quotes the 554. NOTES.md says that a refusal before MAIL,
  "even a 5xx", counts as a "try later". That's what happens with a 450, or if the server stays on
  the line to refuse HELO too.
- Seen: `unavailable: "the server closed the connection"` or `"the connection was lost"`, and
  `status` shows the pace as full. The mail waits, and nothing tells the owner that it's refused.

**4. A batch that's turned away on a reused connection can still go to the backup.**
- Input: the config has a backup. The server takes one receipt and keeps the connection open. For a
  second, it answers RSET with `451 4.7.0 Slow down` or `554 5.7.1 Go away`, and hangs up on new
  connections without a greeting.
- Right: the backup gets no connection, and the domain is slowed. "A batch isn't offered to the
  backup if any of its domain's servers turned it away" (NOTES.md, and rule 14). The ticket excuses
  an idle connection that was closed, but this one was open and answered.
- Seen: `using the backup: "the server closed the connection"`. The backup delivered it, the refusal
  wasn't logged, and the pace stayed full.

### For the owner to decide

README.md or NOTES.md allows each of these. I saw them all, and they could hurt.

- **A backup that won't relay for you can block good customers.** With the domain down, a backup
  that answered `550 SMTP AUTH is required for message submission on port 587`, or qmail's
  `553 sorry, that domain isn't in my list of allowed rcpthosts (#5.7.1)`, got every recipient
  blocked. `530 5.7.0 Authentication required` and `554 5.7.1 Relay access denied` failed them for
  good. With no backup, that mail would have waited. Should these count as turning the relay away?
- **A server that hangs up during a short message loses it.** The last line has gone before the
  relay notices. Of 20 short receipts to a server that closed on the body's first line, all 20 were
  unconfirmed, and none went to the backup. At 2 MB, all did. This is the open question in NOTES.md.
- **A server that hangs still holds receipts up for minutes,** as each batch waits out its own
  timeout, three at a time. Where connecting timed out, 30 receipts took 100 s to reach the backup.
  Where the server never greeted, a receipt that came during a newsletter to 1,000 took 10 minutes.
  A silent resolver cost a batch 30 s, and 30 idle connections to the backup that had gone silent
  cost one 60 s.
- **Mail waits although the backup is back.** After both servers had been down for 65 s, a new
  receipt waited 61 s with the backup up. That can be up to 30 minutes, in spite of rule 13.
- **The backup has no limit of its own on connections.** A newsletter to 100 domains opened 80 at
  once. A backup that allowed 20 turned 434 batches away with a 421, and their domains were paused.
  All the mail arrived in the end.
- **A kill can take mail round a refusal.** The domain answered bo with `554 5.7.1 No`, and the relay
  was killed before that batch ended. The domain was down at the restart, so the backup got bo's.
- **Limits that README.md already gives:** `550 5.5.1 Protocol error` blocked the address, and
  `550 <full@a.test> No such user` didn't. A 550 with a line of 3,000 bytes was a "try later". A
  spool file that was cut short was sent as whole, with "Total: 10" for "Total: 1000".

### What's called proved

In a scratch copy, I made three slips, and `stet prove` still passed: retrying a message whose final
answer was lost, offering the backup those whom the domain had refused, and trying the backup twice.
The program has none of them, but README.md read as if the proofs ruled them out. It now says where
they stop.
