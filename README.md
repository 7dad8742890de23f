# relay

This program sends a company's outgoing mail. You give it receipts and newsletters, often with many
recipients each, and it delivers them to each recipient's mail server. It learns how fast each
receiving domain will take mail, and stops writing to addresses that don't exist. When a message is
finished with, its sender gets one report of whoever it didn't reach.

NOTES.md has the rules that must always hold, and the details that this page leaves out.

## Sending a first message

Run this from the top of the project. It builds the relay, starts a small Python mail server that
stands in for example.org, queues a receipt and sends it.

```sh
stet build
cd tmp
python3 ../test/print_mail.py 2525 &
sleep 1

cat > relay.json <<'END'
{
  "hostname": "relay.example.com",
  "resolver": "127.0.0.53:53",
  "routes": {"example.org": "127.0.0.1:2525"}
}
END

printf 'From: shop@example.com\nSubject: Your receipt\n\nThank you.\n' > receipt.eml
./main --spool spool submit --kind receipt --from shop@example.com \
  --to ann@example.org --to bo@example.org receipt.eml
./main --spool spool run --config relay.json --until-empty
wait
```

The relay logs both addresses as accepted, and the server prints what it got:

```text
Mail from shop@example.com for ann@example.org, bo@example.org:
From: shop@example.com
Subject: Your receipt

Thank you.
```

The program is tmp/main, and it needs the TLS helper that's built beside it. `--spool` names the
folder where it keeps the mail and its records. In the config, `hostname` is what the relay calls
itself. A domain in `routes` goes to that server. Any other goes to its own mail servers, which are
looked up at `resolver` over TCP and have to have public addresses.

| Command | What it does |
|-|-|
| `submit` | Queues a `receipt` or a `newsletter`, from a file or standard input, and prints its id. Recipients come from `--to`, and from `--to-file`, which takes a file with an address on each line. |
| `run` | Starts the worker, which sends the mail and logs each answer. It runs until SIGTERM or Ctrl-C, or with `--until-empty` until no mail is left. |
| `status` | Shows how many recipients are waiting at each domain, and the pace that was learned. |
| `block`, `unsubscribe` | Put addresses on that list, from arguments or `--file`, with an optional `--reason`. |
| `unblock`, `resubscribe` | Take addresses off that list. |
| `blocked`, `unsubscribed` | Print that list, with the reason for each address. |

The other commands work whether or not the worker is running, and several may run at once.

## How mail is sent

The relay sends a message in *batches*, each for up to 100 recipients at one domain, and reuses up
to three connections to each domain. Receipts go ahead of newsletters. The server answers for each
address separately:

| The answer | What the relay does |
|-|-|
| Accepted | It never sends that person the message again. |
| Try later | It retries that person for up to five days, and halves the domain's speed. |
| Greylisted, which means "come back soon" | It retries them too, but only takes the domain off full speed. |
| Too many recipients | It sends to the rest in another batch, or splits the batch. |
| No such person | It blocks the address, and names it in the report. |
| Any other permanent refusal, such as of the sender or for a full mailbox | It names the address in the report, and doesn't block it. |
| None, after the whole message was sent | It reports the delivery as *unconfirmed*, and doesn't risk a second copy. |

A blocked address gets nothing. An unsubscribed one gets no newsletters, but still gets receipts and
reports. A report that can't be delivered is kept in spool/undelivered.

The relay uses TLS when a server offers it, without checking the certificate. If TLS fails, the mail
goes in the clear.

The config may name a backup server, as `"backup": "HOST:PORT"`. A batch goes there at once if its
domain's servers can't be looked up or reached, or if the connection breaks or times out. The backup
is never offered somebody whom the domain refused or deferred, or who may already have the message.
The relay doesn't sign in to it.

## Known limits

- If a server hangs up just after it has asked for the message (its 354), or partway through a short
  one, the delivery can be reported as unconfirmed. It isn't retried, or offered to the backup.
- If spool/journal is damaged or removed, the worker carries on, and people get second copies. A
  message's file that something has cut short is sent as if it were whole. So let nothing but the
  relay change the spool.
- After failed TLS, a reply such as `550 TLS encryption required` blocks the address. More
  generally, a server that blames the sender in unusual words can get a good address blocked.
- A few addresses that are always deferred slow their whole domain. So does greylisting in unusual
  words, and retries may then come hours late.
- The relay waits only 30 seconds for a final answer when it's stopping, and then leaves those
  deliveries unconfirmed. It also waits only 30 seconds for a server that stops reading.
- A server that hangs costs each batch a timeout before the backup is tried: 10 seconds to connect,
  or 5 minutes for a reply. That can hold receipts up for minutes.
- The backup has no limit of its own on connections, so it may get up to 100 at once. A domain that
  allows only two is sent to slowly, since the relay keeps going back to three.
- A batch that has started may still go to somebody who has just been blocked, even by the backup.
- A report that's too large for the sender's server is only logged, and kept in spool/undelivered.
- The worker can stop for lack of open files. A limit of 256 was too few, and 1,024 was enough.

## What's proved

`stet prove` shows that the statements in this section hold for every input. They're about the
relay's decisions and its record of each recipient. They say what can't go wrong there, and not that
mail does get sent.

They take it as given that the relay has understood what happened on a connection, and has passed
that on unchanged. Both of those jobs are only tested, and a slip in either could give somebody a
second copy, or take mail round a refusal.

**Nobody gets a message twice.** An address that's listed twice on a message is queued once. A batch
only has people who are still waiting for that message, and who aren't being sent it in another.
Each answer is recorded for its own recipient, and an acceptance is never undone. Before the relay
finishes sending a message, it records who is about to get it, and a restart retries none of them.
That it records the right people is only tested.

**Nobody is forgotten.** Everyone who is still owed a message is either waiting in line or in a
batch. The relay only forgets a message once everyone has accepted it, or has failed and the report
has been queued. A message gets at most one report, whose text has a line for each recipient who
failed and for nobody else. Turning that text into a mail is only tested.

**The lists are obeyed.** No batch starts with an address that's recorded as blocked, and no
newsletter's with one that's recorded as unsubscribed. Applying a command's change affects just its
own addresses on its own list. That the commands save their changes, and that the worker finds them
all, are only tested.

**Only "no such person" blocks an address,** apart from the `block` command. It has to be a
permanent refusal of that very address. A 550 with the status code 5.1.1 always blocks, unless it
says "too many recipients", which never does. Reading the other codes and the wording of a refusal
is only tested.

**Receipts go first.** A newsletter's batch only starts when every queued receipt that's due at its
domain is already on its way. Newsletters never have more than 80 batches out, of the 100 that the
worker can send at once. That a receipt gets one of the others is only tested.

**A domain that says "try later" is slowed,** unless it's already at the slowest pace, and no other
domain is. While the worker runs, nothing cuts a slowed domain's wait short. No domain has more than
three batches out, and a slowed one only starts a batch when it has none. Telling greylisting from
"try later" is only tested.

**A connection is only reused if it has just worked,** which means that it delivered to somebody, or
that nobody in its batch exists.

**The backup is no way round a refusal.** The relay turns to it at most once for a batch, and only
if the domain couldn't be reached or the connection broke. It doesn't if a server turned a new
connection away, or if the connection broke after the sender was refused or the whole message was
sent. The backup is offered nobody whom the domain had refused or deferred, and can only block or
refuse an address for good with a 5.1.1 to it. That a refusal on a reused connection also keeps mail
from the backup is only tested.

**Each change is written to the journal** before the task that made it goes on, except that failures
which are found at a restart are written with the next change. Reading it back is only tested.

A few more rules are checked as the relay runs, such as that each recipient in a batch is answered
once. A slip there would stop the relay, and wouldn't send a second copy.

## What's only tested

Everything else is only tested. That includes that mail does get sent and when, the retry delays,
when the relay gives up, that an outage does lead to the backup, the spool's files, DNS and TLS.

`stet test --scripts` runs the tests. Most of those in src/ run the real program on a simulated
machine, beside fake mail servers. A file that's named after a module tests that module, and the
others are named after a rule:

| To find the tests of | Look in these .tests files |
|-|-|
| What a refusal leads to | blocking, greylisting, too_many_recipients, refusal_at_each_step, session |
| Connections | connections, failed_tls, routing |
| The backup | backup, backup_refusals |
| The order of the mail, and reports | receipts_first, report_delivery |
| The commands and the lists | submit, worker, status, by_hand, lists |
| The queue's rules, in generated orders of events | rules |
| Kills, power cuts and broken disks | crashes, office |

The tests' helpers are in scene, backup_scene, fake_server and fake_resolver. The scripts in test/
run the built program over real sockets, with real TLS and up to 100,000 recipients.

By hand, on one machine, a newsletter to a million recipients took about 17 seconds and 360 MB. The
relay hasn't been tried against a real resolver or a real provider.

## The code

| Files in src/ | What they have |
|-|-|
| main, submit, by_hand, worker, status, config, address_file | The commands |
| address, envelope, mail, lists, ledger | The record of each recipient, and the two lists |
| dispatcher, dispatcher_batches, lane, line, agenda, pace, retry | What goes next, and when, with no I/O |
| dispatcher_terms | The terms that the dispatcher's claims are written in |
| office, journal, spool, changes, clerk, report | The journal, the spool's files and the reports |
| courier, letter, session, pool, routing, dns | The sending |
| dialogue, last_words, answer, attempt, outage, outcome | What a server's replies come to, with no I/O |
