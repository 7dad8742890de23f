# relay

An outgoing mail relay. It groups recipients by domain, reuses up to three connections to each, and
tracks every address separately. "Try later" slows that domain down, and "no such person" puts the
address on a blocked list. Receipts go ahead of newsletters. Once a message's last recipient is
settled, or after five days, its sender is mailed one report of whoever it didn't reach.

## Running it

`stet build` writes the program to tmp/main, which is called `relay` below. It needs the TLS helper
that's written beside it. Give it a config:

    cat > relay.json <<'END'
    {
      "hostname": "relay.example.com",
      "resolver": "127.0.0.53:53",
      "routes": {"example.com": "127.0.0.1:2525", "example.org": "127.0.0.1:2525"}
    }
    END

`hostname` is what the relay calls itself. A domain in `routes` goes to that server. Any other goes
to its MX servers, which are looked up at `resolver` over TCP and have to have public addresses.

    printf 'From: shop@example.com\nSubject: Your receipt\n\nThank you.\n' > receipt.eml
    relay --spool spool submit --kind receipt --from shop@example.com \
      --to ann@example.org --to bo@example.org receipt.eml
    relay --spool spool status
    relay --spool spool run --config relay.json --until-empty
    relay --spool spool blocked

| Command | What it does |
|-|-|
| `submit` | Queues a `receipt` or a `newsletter`, from a file or standard input, and prints its id. `--to-file` takes a list with an address on each line. The worker needn't be running |
| `run` | Sends mail and logs each answer, until SIGTERM or Ctrl-C, or with `--until-empty` until none is left. It exits with 1 if it can't write to the spool, and carries on from there when it's restarted |
| `status` | Shows how many recipients are waiting at each domain, and the pace that was learned |
| `blocked` | Lists the blocked addresses, each with the refusal that blocked it |

If a server may have taken a message but its answer was lost, the message is **not** sent again, and
the report says so. A report that can't be delivered is kept in spool/undelivered. TLS is used when
a server offers it, without checking the certificate. NOTES.md has the open questions and details.

## What a refusal means

A refusal of a recipient means "too many" if its status code is 4.5.3 or 5.5.3, or it says "too many
recipients" in any case, whatever its three-digit code. If the message reached somebody in that
batch, the rest go at once and the domain isn't slowed. Otherwise it's a "try later".

Any other permanent refusal blocks the address, unless it's put down to something else. Then that
delivery alone fails, and is reported as refused. That's so if either of these holds:

- Its codes are for the session, the sender, policy or room, as 530, 552 and 5.7.1 are.
- Its status code isn't 5.1.1, and any line of it has one of these words: sender, helo, spf, relay,
  relaying, spam, rbl, blocked, blacklisted, full, quota. A word is a whole run of letters, in any
  case, so "fuller" isn't one.

Wording can't always be read rightly. A server that blames the sender in other words, and with no
telling code, still gets the address blocked. An unknown address stays off the list if its refusal
happens to have one of the words, as `550 <full@a.test> No such user` does, or has 2,048 bytes of
text or more.

## What's proved

- The ledger never undoes an acceptance or a failure, and never takes an address off the blocked
  list. It forgets a message only when everyone has accepted it, or has failed and it's marked as
  reported. A report itself needs no report.
- No batch has an address that's on the blocked list when the batch is made.
- A domain's queue starts no newsletter while it holds a receipt that's due, starts nothing before
  its pace allows, and has at most three batches out.
- Given the replies that were read, a recipient who was accepted and may have the message is never
  marked for a retry. Only a 5xx to their own address counts as "no such person".
- A recipient whose refusal is read as "too many" is marked for a retry, and so isn't blocked. Any
  other 552 is marked as refused, and so is neither retried nor blocked.
- After a batch with a "try later", the domain's gap between recipients is longer than it was for
  that batch, unless it's at the limit. After greylisting or a mailbox's temporary trouble, it's
  more than zero. A batch that's answered with none of those doesn't lengthen it.
- A message's last line is only sent after a call to record the handover has succeeded.

It's checked on every batch, and not proved, that all of its recipients are still waiting.

## What's only tested

Everything that joins those rules up: that mail does get sent, comparing addresses, reading the
replies and acting on them, the reports, the journal, DNS, TLS, the reuse of connections, and how
close the learned pace comes to a domain's limit. That includes reading a refusal's status code and
its words, and that its meaning doesn't depend on where the address stands.

- src/rules.tests checks the queue's rules in NOTES.md against generated orders of events.
- src/session.tests and src/refusals.tests draw refusals, their order, and limits on recipients.
- src/crashes.tests kills the program, cuts its power and breaks its disk as it works.
- test/load.py sends to 100,000 recipients over real sockets, with a kill partway.
- test/refusals.py sends to 20,000 at a domain that takes 50 on a message and has full mailboxes.

By hand, on loopback, one newsletter to a million recipients took 12 s and 300 MB. The relay hasn't
been tried against a real resolver or a real provider.

## The code

| Files in src/ | What they have |
|-|-|
| mail, ledger | Where each recipient stands, and the blocked list |
| answer, pace, lane, agenda, dispatcher | What a reply means, and what goes next. These do no I/O |
| office, spool, clerk, report | The journal, the files and the reports |
| courier, session, pool, routing, dns | The sending |
| main, submit, worker, status, config | The commands |
