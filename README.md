# relay

An outgoing mail relay. It groups recipients by domain, reuses up to three connections to each, and
tracks every address separately. "Try later" slows that domain down, and "no such person" puts the
address on a blocked list. Receipts go ahead of newsletters, and unsubscribed addresses get no
newsletters. Once a message's last recipient is settled, or after five days, its sender is mailed
one report of whoever it didn't reach.

## Sending a first message

Run this from the top of the project. It builds the relay, starts a small Python mail server that
stands in for example.org, queues a receipt and sends it.

```sh
stet build
cd tmp
python3 ../test/print_mail.py 2525 &
sleep 1

cat > relay.json <<'END'
{
  "hostname": "relay.example.com",
  "resolver": "127.0.0.53:53",
  "routes": {"example.org": "127.0.0.1:2525"}
}
END

printf 'From: shop@example.com\nSubject: Your receipt\n\nThank you.\n' > receipt.eml
./main --spool spool submit --kind receipt --from shop@example.com \
  --to ann@example.org --to bo@example.org receipt.eml
./main --spool spool run --config relay.json --until-empty
wait
```

The relay logs both addresses as accepted, and the server prints what it got:

```text
Mail from shop@example.com for ann@example.org, bo@example.org:
From: shop@example.com
Subject: Your receipt

Thank you.
```

The program is tmp/main, and it needs the TLS helper that's built beside it. `--spool` names the
folder where it keeps the mail and its records. In the config, `hostname` is what the relay calls
itself. A domain in `routes` goes to that server. Any other goes to its own mail servers, which are
looked up at `resolver` over TCP and have to have public addresses.

| Command | What it does |
|-|-|
| `submit` | Queues a `receipt` or a `newsletter`, from a file or standard input, and prints its id. `--to-file` takes a list with an address on each line. Lists add up, with each other and with `--to`, and if one is missing or has a bad line, nothing is queued. The worker needn't be running |
| `run` | Sends mail and logs each answer, until SIGTERM or Ctrl-C, or with `--until-empty` until none is left. It exits with 1 if it can't write to the spool, and carries on from there when it's restarted |
| `status` | Shows how many recipients are waiting at each domain, and the pace that was learned |
| `blocked`, `unsubscribed` | List those addresses, each with its reason, or the refusal that blocked it |
| `block`, `unsubscribe` | Put addresses on that list, with `--reason TEXT` or else "by hand". They create a missing spool |
| `unblock`, `resubscribe` | Take addresses off that list, and name any that weren't on it on standard error |

If a server may have taken a message but its answer was lost, the message is **not** sent again, and
the report says so. A report that can't be delivered is kept in spool/undelivered. TLS is used when
a server offers it, without checking the certificate, and if it fails the mail goes in the clear.
NOTES.md has the details.

Up to 100 batches are on their way at once. At most 80 may be newsletters, and receipts, which
include reports, may use all 100. An address is on one connection at a time, and receipts for other
addresses pass one that's waiting for it.

A server may only take so much on one connection. So after a batch that it delivered to nobody, a
connection is closed, even the backup's, unless every address in it was refused as "no such person".
The refusal still counts, so a permanent one fails the batch that finds a connection used up.

## The backup server

With `"backup": "HOST:PORT"` in the config, a batch goes to that server at once if its domain's
servers can't be looked up or reached, or if the connection breaks or times out. The log then has a
line such as `"example.org": using the backup: "connection refused"`. Every batch tries the domain's
own servers first, so one that hangs still costs each batch a timeout: 10 s to connect, or 5 minutes
for a reply.

The backup isn't offered:

- an address that the domain refused or deferred, or a batch that it turned away
- mail for a domain that doesn't exist or takes no mail
- a message whose last line was sent, since the domain may have it. That's reported as unconfirmed.

It gets one try. If it can't be reached or turns the relay away, the batch ends as it would have
without it. Otherwise the failure before it neither slows nor pauses the domain, and the backup's
"too many" and temporary refusals count as the domain's.

Its only final refusal is one of an address with the status code 5.1.1, which blocks as a domain's
does. Any other permanent refusal, of the sender, an address or the message, defers those
recipients, and so does its SIZE limit. The reply is logged, they're retried as any deferred
recipient is, and the domain is neither slowed nor paused. The relay doesn't sign in, so if the
backup insists on that, mail waits for its domain's own servers.

## The two lists

A blocked address gets nothing. An unsubscribed one gets no newsletters, but still gets receipts and
reports. Changing one list never changes the other. The report names whoever a list ruled out, with
the reason, and somebody on both is named as blocked.

The four commands take addresses as arguments, from `--file PATH` with one on each line, or both. A
reason has up to 200 bytes, and can't be blank or have a control character. An address that's
already on the list keeps its reason, even if a server then refuses it.

They work with or without a worker, and several may run at once. Each takes effect whole or not at
all. Once it has exited with 0, its change survives a power cut, and every batch that starts obeys
it, even for mail that was already queued. A batch that has started isn't interrupted, but its
retries obey the lists. Taking an address off a list doesn't revive a delivery that has failed.

A spool from before these commands works as it is, but restart its worker before you use them. An
older worker doesn't see their changes, and can't open the spool once a new one has applied any.

## What a refusal means

This is about a domain's own servers. [The backup's](#the-backup-server) permanent refusals differ.

A refusal counts, and is quoted, at whatever step it comes, even if the server then hangs up, goes
silent or talks nonsense. One that comes before MAIL turns the relay away, and the mail waits unless
another connection takes it.

A refusal of a recipient means "too many" if its status code is 4.5.3 or 5.5.3, or it says "too many
recipients" in any case, whatever its three-digit code. If the message reached somebody in that
batch, the rest go at once and the domain isn't slowed. Otherwise it's a "try later".

A refusal of DATA, or of the message, means "too many" by the same test. If the server had accepted
two or more addresses, the batch is split: they go again at once, with any that were put off as "too
many", and the domain isn't slowed. Its batches then have at most half as many addresses as were
accepted, until it has no mail left or the worker restarts. If it had accepted only one, it's a "try
later". An address that was refused for another reason keeps its own answer.

Any other temporary refusal from MAIL on is greylisting if it says "greylist" or "graylist", or if
it's a 450 or 451 with the status code 4.7.1 that says "try again later", in any case. That only
takes the domain off full speed, whereas each "try later" halves its speed. The rule has two limits:
greylisting in other words slows the domain, so that retries may come hours late, and a rate limit
in these words is hardly learned.

Any other permanent refusal of an address blocks it, unless it's put down to something else. Then
that delivery alone fails, and is reported as refused. That's so if either of these holds:

- Its codes are for the session, the sender, policy or room, as 530, 552 and 5.7.1 are. (A 530 is
  retried, though, if the relay went without TLS because the server's had failed.)
- Its status code isn't 5.1.1, and any line of it has one of these words: sender, helo, spf, relay,
  relaying, spam, rbl, blocked, blacklisted, full, quota. A word is a whole run of letters, in any
  case, so "fuller" isn't one.

Wording can't always be read rightly. A server that blames the sender in other words, and with no
telling code, still gets the address blocked. So do `550 5.5.1 Protocol error` and qmail's
`553 sorry, that domain isn't in my list of allowed rcpthosts (#5.7.1)`, whose status code doesn't
come first. An unknown address stays off the list if its refusal happens to have one of the words,
as `550 <full@a.test> No such user` does.

Only 2,048 bytes of a reply's text are kept, so a refusal that long blocks nobody unless its status
code is 5.1.1, and nor does one that the server didn't finish. One with a single line that long, or
with hundreds of lines, can't be read at all. That's a "try later" for its whole batch, or if it
answers the finished message, is reported as unconfirmed.

## Known limits

- If a server hangs up just after it has asked for the message (its 354), or partway through a short
  one, the delivery can be reported as unconfirmed. It isn't retried, or offered to the backup.
- If spool/journal is damaged or removed, the worker carries on, and people get second copies. A
  message's file that something has cut short is sent as if it were whole. So let nothing but the
  relay change the spool.
- After failed TLS, a reply such as `550 TLS encryption required` blocks the address. More generally,
  a server that blames the sender in unusual words can get a good address blocked.
- A few addresses that are always deferred slow their whole domain. So does greylisting in unusual
  words, and retries may then come hours late.
- The relay waits only 30 seconds for a final answer when it's stopping, and then leaves those
  deliveries unconfirmed. It also waits only 30 seconds for a server that stops reading.
- A server that hangs costs each batch a timeout before the backup is tried: 10 seconds to connect,
  or 5 minutes for a reply. That can hold receipts up for minutes.
- The backup has no limit of its own on connections, so it may get up to 100 at once. A domain that
  allows only two is sent to slowly, since the relay keeps going back to three.
- A batch that has started may still go to somebody who has just been blocked, even by the backup.
- A report that's too large for the sender's server is only logged, and kept in spool/undelivered.
- The worker can stop for lack of open files. A limit of 256 was too few, and 1,024 was enough.

## What's proved

The proofs are about the ledger, which is the relay's record of each recipient, and the batches that
it hands out for sending, and about some steps of the sending. They say what can't go wrong there,
and not that mail does get sent.

Two jobs that the rules below depend on are only tested. One is working out what happened on a
connection: what the server said, and whether it refused, broke off or may have the message. The
other is passing that on unchanged, to the backup and to the ledger. A slip in either could give a
second copy, or take mail round a refusal.

**Nobody gets a message twice.**
- A queued message has each address of its envelope once, ignoring case and nothing else.
- Everyone in a batch is at that batch's domain, is still waiting for the message, and isn't being
  sent it in another batch. The ledger never undoes an acceptance or a failure.
- Each answer is recorded for its own recipient, and changes nobody else's status. If a message is
  taken to be delivered or unconfirmed, nobody whose address was accepted is marked for a retry.
- A message's last line is only sent after a handover has been recorded, and a restart retries
  nobody who's recorded as handed over. That the handover lists the right people is only tested.

**The lists.**
- No batch is handed out with an address that the ledger has as blocked, and no newsletter's with
  one that it has as unsubscribed. No refusal blocks an address that's on its way in another batch.
- A recipient only fails as blocked or unsubscribed if they're on that list, and with its reason.
  Nobody fails as unsubscribed for a receipt, or while they're blocked.
- Applying a command's change puts just its addresses on its list, or takes them off. It leaves
  earlier reasons, the other list and every recipient's status alone. A change is only applied if
  its number is higher than that of each one before it.
- Before the worker takes in submitted mail, hands out a batch or records its answers, it applies
  new changes until it finds none. That the commands number and save them rightly, that the worker
  finds them all, and what the listings print, are only tested.
- Recording a batch's answers blocks each address whose answer is "no such person", and no other. It
  leaves earlier reasons and the unsubscribed list alone. Nothing else changes the lists, apart
  from a command's change.
- "No such person" only comes from a 5xx that was read as the reply to that address. Every such
  reply from a domain leads to it, unless it's read as "too many" or as something else's fault. A
  550 with the status code 5.1.1 is never put down to something else. Reading the other codes and
  the words under "What a refusal means" is only tested.
- A recipient whose refusal is read as "too many" is marked for a retry, and so isn't blocked. So is
  one who was accepted, if the message is then refused that way. Any other 552 that a domain gives
  an address is marked as refused, and so is neither retried nor blocked.

**Receipts first.**
- When a newsletter's batch is handed out, every receipt in the ledger that's due at that domain is
  already on its way. Mail that's still in the inbox isn't in the ledger yet.
- At most 80 batches of newsletters have been handed out and not yet answered. That a receipt gets
  one of the other connections is only tested.

**Pace.**
- A batch puts its domain's next start off by the gap for each recipient, which is longer for a
  larger gap. While a domain is slowed and the worker runs, nothing cuts that wait short.
- A domain has at most three batches out, and a slowed one only starts a batch when it has none.
- After a batch with a "try later", or that the domain turned away, the domain's gap is longer than
  it was for that batch, unless it's at the limit. After greylisting or a mailbox's temporary
  trouble, it's more than zero. No other batch lengthens it, and no batch changes another domain's
  gap.
- Apart from "too many", a temporary refusal of the message counts the same as one of the address.
  Telling greylisting and a mailbox's trouble from a "try later" is only tested.
- A split leaves the domain's limit on a batch at no more than half of those who were split.
  Counting the accepted addresses, and how long the limit is kept, are only tested.

**Connections.** One is only kept for more mail if somebody accepted its latest batch, or the answer
for everyone in it was "no such person". That such a connection is then reused is only tested.

**The backup.**
- The relay turns to the backup at most once for a batch, and only after an outage, which is a
  failure to reach the domain or a broken connection. If the backup gives no answers, the batch ends
  as it would have without it. That an outage does lead to the backup, and that the backup then gets
  just one try, are only tested.
- It's no outage if the domain doesn't exist or takes no mail, or if any of its servers turns a new
  connection away. That a refusal on a reused connection is no outage is only tested, and one of
  STARTTLS just leads to a try in the clear.
- A broken connection is no outage if the server had refused the sender, or the message's last line
  had been sent on it. That no earlier connection for the batch had sent that line is only tested.
- The backup is offered nobody who was noted as refused or deferred when the connection broke. They
  keep the domain's answer, except that a "too many" may go again at once.
- A "no such person" from either server only goes to the address that it was for.
- A reply from the backup only blocks somebody, or fails them as refused, if it was read as a 5.1.1
  to their own address. Whoever else it refuses for good is marked for a retry, and unless that's
  "too many", it doesn't lengthen the domain's gap. That it doesn't pause the domain is only tested.

**No mail vanishes.**
- Everyone who hasn't accepted or failed is in their domain's line, or in a batch. That a receipt
  which was passed keeps its place, and goes once its address is free, is only tested.
- The ledger forgets a message only when everyone has accepted it, or has failed and it's marked as
  reported. A report itself needs no report.
- A message is marked as reported at most once, when everyone is settled, and after its own report
  has been put in the queue for its sender.
- The report's text has one line for each recipient who failed, under the heading for the cause, and
  none for anyone else. Quoting the subject, and encoding the text as a mail, are only tested.

**Saving.** Each change to the ledger is appended to the journal before the task that made it goes
on. The exceptions are failures that are found at a restart, which are saved with the next change.
Reading the journal back is only tested.

## What's checked as it runs

A slip in these would stop the relay, and wouldn't send a second copy:

- A batch is only handed over or answered while it's out, and each of its recipients is answered
  once.
- Somebody who was handed the message only goes back in line once they're deferred or split.
- Each entry keeps the ledger's rules, one of which is that a change to a list is a new one.

## What's only tested

That mail does get sent, and when: the turns of the domains, the retry delays, and that the relay
only gives up on somebody for one of the reasons above. Also reading replies and matching them to
addresses, the spool's files, DNS, TLS, and how close the learned pace comes to a domain's limit.

- src/rules.tests checks the queue's rules in NOTES.md against generated orders of events, with
  handovers, restarts, expiry, reports, hanging domains and changes to the lists. No mail may wait
  there without a reason.
- src/by_hand.tests interrupts the commands at each step, and runs two at once. src/lists.tests runs
  them beside a worker, and on a spool that an earlier build left.
- src/session.tests and src/refusals.tests draw refusals, their order, and limits on recipients.
- src/failover.tests has domains and backups that are down, hang up or refuse, and checks drawn
  answers from both against a plain model. It also follows a refusal at each step with each kind of
  trouble on the connection.
- src/crashes.tests kills the program, cuts its power and breaks its disk as it works.
- src/office.tests cuts the power and breaks the disk while the journal is being compacted.
- test/load.py sends to 100,000 recipients over real sockets, with a kill partway.
- test/lists.py blocks a million addresses, and unsubscribes twenty at once, during a newsletter.
- test/refusals.py sends to 20,000 at a domain that takes 50 on a message and has full mailboxes,
  and again when it also refuses any finished message for more than 20.
- test/backup.py sends to 100,000 at domains that are down, hang up or can't be looked up.
- test/tls.py and test/hang_up.py have servers that refuse around the handshake, or refuse the
  sender or the body and hang up.

By hand, on loopback, one newsletter to a million recipients took 17 s and 360 MB, or 17 s and
470 MB with another million on the blocked list. Blocking, listing or unblocking that million took
under a second each. With every domain down, the million went through the backup in 15 s and 360 MB.
The relay hasn't been tried against a real resolver or a real provider.

## The code

| Files in src/ | What they have |
|-|-|
| mail, lists, ledger | Where each recipient stands, and the two lists |
| answer, outage, pace, line, lane, agenda, dispatcher | What a reply or a lost connection means, and what goes next. These do no I/O |
| dispatcher_terms | The terms that the dispatcher's claims are written in |
| office, spool, changes, clerk, report | The journal, the files and the reports |
| courier, session, last_words, pool, routing, dns | The sending |
| main, submit, by_hand, worker, status, config | The commands |
