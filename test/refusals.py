#!/usr/bin/env python3
"""A long list at one domain, whose server limits recipients and has full mailboxes."""
import subprocess
import sys

sys.dont_write_bytecode = True
import relay
from smtp_server import Server

size = int(sys.argv[1]) if len(sys.argv) > 1 else 20_000
readers = [f"user{number}@a.test" for number in range(size)]
full = set(readers[7::50])

for late_limit in (None, 20):
    world = Server(lambda address: "552 5.2.2 Mailbox full" if address in full else "250 ok",
                   limit=50, late_limit=late_limit)
    home = Server()
    relay.configure({"a.test": world.address, "home.test": home.address})
    relay.submit("newsletter", readers)
    relay.send_everything()

    assert world.copies() == {to: 1 for to in readers if to not in full}
    assert len(world.late_refusals) < 20
    assert len(home.messages) == 1
    assert home.messages[0].text.count(b"@a.test: 552 5.2.2 Mailbox full") == len(full)
    with open("log") as log:
        assert "deferred" not in log.read()
    assert subprocess.check_output(relay.COMMAND + ["blocked"]) == b""
    assert subprocess.check_output(relay.COMMAND + ["status"]) == b"messages: 0 new, 0 queued\n"
