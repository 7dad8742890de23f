# Reviews

## 2027-01-07, at 060eaa8

I ran the built program against scripted servers and resolvers on loopback. They refused or hung up
at each step, with and without PIPELINING and TLS, on new and reused connections, at the domain and
at the backup. I also tried random hang-ups and kills over 20,000 recipients, 50,000 domains, 3,000
receipts, Ctrl-C during a delivery, a second worker, a linked spool, a slow `submit` during a start,
and odd subjects, bodies, addresses and configs. Nobody got a second copy.

### Bugs, worst first

In each, a.test is in `routes`, and the mail is a receipt for ann@a.test unless it says otherwise.

**1. A refusal of the sender is lost if the server then hangs up.**
- Input: the server offers PIPELINING, answers MAIL with `550 5.7.1 Sender refused`, and closes the
  connection. It's the same with or without a backup, and if the backup is the one that does it.
- Right: the delivery fails as refused, the log and the report quote the 550, and the pace stays
  full. A refusal stands, only temporary ones slow a domain (SPEC.md), and the server's code is
  quoted (rule 8 in NOTES.md). That's what happens if the server stays on the line, or hangs up
  but doesn't offer PIPELINING.
- Seen: `deferred: "the server closed the connection"`. The 550 is nowhere in the log, the mail stays
  queued for retries, and each try slows the domain. With a newsletter to 1,000 whose sender alone
  was refused, the pace was one per 29 s after four minutes, with no report. A receipt from another
  sender, which the server accepts, then waited 21 s. `451 4.7.1 Greylisted` is lost the same way.

**2. A message whose last line couldn't be sent is given up on, and the backup isn't offered it.**
- Input: the config has a backup that takes everything. The server answers DATA with `354`, and
  closes at once without reading any more. Send 20 short receipts, since it depends on timing.
- Right: all 20 reach the backup. The connection broke while the batch was being sent (TICKET.md).
  README.md only excepts "a message whose last line was sent, since the domain may have it".
- Seen: 15 did, and 5 failed for good as `unconfirmed: "the connection is closed for writing"`, or 8
  over TLS. Neither server had them, and the report says that they may have the message. In a run
  under strace, the unconfirmed ones were as many as the writes of the final dot that failed
  outright, with ECONNRESET and no byte sent.

**3. A domain that refuses EHLO for good, and hangs up, isn't slowed.**
- Input: the server answers EHLO with `554 5.7.1 Go away`, and closes the connection.
- Right: the domain is slowed, and the log quotes the 554. NOTES.md says that a refusal before MAIL,
  "even a 5xx", counts as a "try later". That's what happens with a 450, or if the server stays on
  the line to refuse HELO too.
- Seen: `unavailable: "the server closed the connection"` or `"the connection was lost"`, and
  `status` shows the pace as full. The mail waits, and nothing tells the owner that it's refused.

**4. A batch that's turned away on a reused connection can still go to the backup.**
- Input: the config has a backup. The server takes one receipt and keeps the connection open. For a
  second, it answers RSET with `451 4.7.0 Slow down` or `554 5.7.1 Go away`, and hangs up on new
  connections without a greeting.
- Right: the backup gets no connection, and the domain is slowed. "A batch isn't offered to the
  backup if any of its domain's servers turned it away" (NOTES.md, and rule 14). The ticket excuses
  an idle connection that was closed, but this one was open and answered.
- Seen: `using the backup: "the server closed the connection"`. The backup delivered it, the refusal
  wasn't logged, and the pace stayed full.

### For the owner to decide

README.md or NOTES.md allows each of these. I saw them all, and they could hurt.

- **A backup that won't relay for you can block good customers.** With the domain down, a backup
  that answered `550 SMTP AUTH is required for message submission on port 587`, or qmail's
  `553 sorry, that domain isn't in my list of allowed rcpthosts (#5.7.1)`, got every recipient
  blocked. `530 5.7.0 Authentication required` and `554 5.7.1 Relay access denied` failed them for
  good. With no backup, that mail would have waited. Should these count as turning the relay away?
- **A server that hangs up during a short message loses it.** The last line has gone before the
  relay notices. Of 20 short receipts to a server that closed on the body's first line, all 20 were
  unconfirmed, and none went to the backup. At 2 MB, all did. This is the open question in NOTES.md.
- **A server that hangs still holds receipts up for minutes,** as each batch waits out its own
  timeout, three at a time. Where connecting timed out, 30 receipts took 100 s to reach the backup.
  Where the server never greeted, a receipt that came during a newsletter to 1,000 took 10 minutes.
  A silent resolver cost a batch 30 s, and 30 idle connections to the backup that had gone silent
  cost one 60 s.
- **Mail waits although the backup is back.** After both servers had been down for 65 s, a new
  receipt waited 61 s with the backup up. That can be up to 30 minutes, in spite of rule 13.
- **The backup has no limit of its own on connections.** A newsletter to 100 domains opened 80 at
  once. A backup that allowed 20 turned 434 batches away with a 421, and their domains were paused.
  All the mail arrived in the end.
- **A kill can take mail round a refusal.** The domain answered bo with `554 5.7.1 No`, and the relay
  was killed before that batch ended. The domain was down at the restart, so the backup got bo's.
- **Limits that README.md already gives:** `550 5.5.1 Protocol error` blocked the address, and
  `550 <full@a.test> No such user` didn't. A 550 with a line of 3,000 bytes was a "try later". A
  spool file that was cut short was sent as whole, with "Total: 10" for "Total: 1000".

### What's called proved

In a scratch copy, I made three slips, and `stet prove` still passed: retrying a message whose final
answer was lost, offering the backup those whom the domain had refused, and trying the backup twice.
The program has none of them, but README.md read as if the proofs ruled them out. It now says where
they stop.

## 2027-01-07, second review, at d343263

The code is the same as above, and I didn't repeat those cases. I ran the built program for up to
ten minutes against servers with limits on rate, connections and messages per connection, and ones
that greylist, read slowly or stall. I also tried `submit`'s options, pipes and links, random bodies,
two replies in one write, hang-ups inside batches of 100, signals during TLS, a killed TLS helper,
few file descriptors, a damaged journal, 30,000 receipts, 30,000 reports, a queue of six million
recipients, and `status` and `unblock` during a newsletter to a million. I didn't try real MX
servers, a change of the clock, or the end of the five days.

### Bugs, worst first

In each, a.test is in `routes`.

**5. `submit` drops a whole list without a word if `--to-file` is given twice.**
- Input: l1 has one@a.test, and l2 has two@a.test. Run
  `submit --kind receipt --from shop@home.test --to-file l1 --to-file l2 m`, and then `run`.
- Right: both get the message, or `submit` refuses the command. No mail may vanish (rule 4 in
  NOTES.md). `--to` and the lists' `--file` both add up when they're repeated, and so does `--to`
  with `--to-file`, so a user would expect the same here.
- Seen: `submit` printed an id and exited with 0. Only two@a.test got the message. one@a.test isn't
  in the log, in `status` or in a report.

**6. A connection that has used up its allowance is reused for all further mail.**
- Input: the server takes 10 messages on each connection. After that it stays on the line, and
  answers MAIL with `451 4.7.0 Too many messages in this session, please reconnect`. Send a
  newsletter to 5,000.
- Right: all 5,000 get it within minutes, since the server takes mail on any new connection. The
  relay is to learn how fast a domain accepts mail (SPEC.md), and the refusals are only due to its
  own reuse. With a 421 in place of the 451, all 5,000 had it in 119 s.
- Seen: 3,000 got it, and then nobody in ten minutes. The relay never connected again. It kept
  asking on a spent connection, at one per 30 s, which is too often for that to close as idle. In a
  second run, a receipt for that domain was deferred three times in 200 s, and after a restart the
  first batch was accepted at once. `452 4.5.3 Too many recipients in this session` to RCPT stopped
  the newsletter in the same way.
- With `552 4.3.1 Session size exceeds fixed maximum session size`, the mail is lost. Of 30 receipts
  that came a second apart, 10 were delivered. The other 20 were all offered on that one
  connection, and failed for good. Only the first of those refusals couldn't have been foreseen.

### For the owner to decide

SPEC.md, README.md or NOTES.md allows each of these, or doesn't say. I saw them all.

- **Greylisting that doesn't use the word stops a newsletter.** A server answered each address with
  `451 4.7.1 Try again later` until 50 s after its first try. Of 2,000 readers, none had the
  newsletter after ten minutes, and none had been retried. The pace was one per 30 s, and retries
  wait behind all the first tries, so the first delivery was over 11 hours off. With "Greylisted" in
  the reply, all had it in 76 s. NOTES.md promises a retry within an hour, and doesn't say that
  greylisting is told by its wording. Should a retry that's due go ahead of first tries?
- **A few addresses that are always deferred slow their whole domain.** A server with no rate limit
  gave one address in 20 a `450 4.1.1 ... unverified address`. After ten minutes, 875 of 2,000
  readers had the newsletter, and the pace was one per 2.7 s and getting slower.
- **A domain that allows two connections gets about 110 recipients a second.** The relay keeps going
  back to three, and rests after each 421. A newsletter to 20,000 took 177 s.
- **One failure of TLS can block good customers.** The server answered STARTTLS with a 454 on its
  first three connections, and RCPT in the clear with `550 TLS encryption required`. Of 1,000
  readers, 300 were blocked. Only a 530 is retried there.
- **A large report never reaches its sender.** A newsletter had 250,000 unsubscribed readers, so its
  report was 10.9 MB. The sender's server had a SIZE of 10,240,000, and the report went to
  undelivered/. Only the log says so.
- **Stopping the worker can lose mail.** It waits 30 s for a final answer, which no page says. A
  server that took 40 s to answer with a 451 left 300 readers unconfirmed, and they got nothing.
- **A damaged journal gives second copies, and the worker carries on.** I stopped the worker while
  a newsletter was still queued for one address, after 3,000 had it. With the journal cut in half,
  1,900 got it again, and the log only mentioned 1,230 torn bytes. With journal/ removed, all 3,000
  did, and so did a blocked address. The log had the same line as at a first start.
- **Somebody who has just been blocked can still be sent to, through the backup.** The domain's
  server was silent for 20 s and hung up. `block` and `unsubscribe` had exited with 0 after the
  first second, and the backup was still given both addresses. SPEC.md says "never tried".
- **A server that pauses during a large message never gets it.** A pause of 45 s in reading 5 MB
  timed out on each of three tries. The limit there is 30 s, though README.md only gives 10 s to
  connect and 5 minutes for a reply.
- **A hard limit of 256 open files stops the worker.** With a receipt for 600 domains, it logged 456
  of them as unavailable, and exited with 1. A limit of 1,024 was enough.
