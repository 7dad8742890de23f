#!/usr/bin/env python3
"""A long list at one domain, whose server limits recipients and has full mailboxes."""
import subprocess
import sys

sys.dont_write_bytecode = True
import relay
from smtp_server import Server

size = int(sys.argv[1]) if len(sys.argv) > 1 else 20_000
readers = [f"user{number}@a.test" for number in range(size)]
full = set(readers[7::50])
too_many = "550 5.5.3 Too many recipients"


def limit_recipients(step):
    if step.name == "RCPT" and step.accepted == 50:
        return too_many
    if step.name == "RCPT" and step.address in full:
        return "552 5.2.2 Mailbox full"
    if step.name == "." and late_limit and step.accepted > late_limit:
        late_refusals.append(step.accepted)
        return too_many


for late_limit in (None, 20):
    late_refusals = []
    world, home = Server(limit_recipients), Server()
    relay.configure({"a.test": world.address, "home.test": home.address})
    relay.submit("newsletter", readers)
    relay.send_everything()

    assert world.copies() == {to: 1 for to in readers if to not in full}
    assert len(late_refusals) < 20 and bool(late_refusals) == bool(late_limit)
    assert len(home.messages) == 1
    assert home.messages[0].text.count(b"@a.test: 552 5.2.2 Mailbox full") == len(full)
    with open("log") as log:
        assert "deferred" not in log.read()
    assert subprocess.check_output(relay.COMMAND + ["blocked"]) == b""
    assert subprocess.check_output(relay.COMMAND + ["status"]) == b"messages: 0 new, 0 queued\n"
