#!/usr/bin/env python3
"""A large newsletter goes to the backup, for domains that are down or keep hanging up."""
import subprocess
import sys

sys.dont_write_bytecode = True
import relay
from smtp_server import HangUp, Server

size = int(sys.argv[1]) if len(sys.argv) > 1 else 100_000
readers = [f"user{number}@d{number % 30}.test" for number in range(size)]

# A third of the domains are down, a third hang up at DATA, and a third can't be looked up.
unknown = set(readers[1::3][::97])


def hang_up_at_data(step):
    if step.name == "RCPT" and step.address in unknown:
        return "550 5.1.1 unknown"
    return HangUp() if step.name == "DATA" else None


flaky = Server(hang_up_at_data)
backup, home = Server(), Server()
routes = {f"d{number}.test": "127.0.0.1:1" for number in range(0, 30, 3)}
routes |= {f"d{number}.test": flaky.address for number in range(1, 30, 3)}
relay.configure(routes | {"home.test": home.address}, backup=backup.address)
relay.submit("newsletter", readers)
relay.send_everything()

assert backup.copies() == {to: 1 for to in readers if to not in unknown}
assert backup.connections <= 30 * 3
assert len(home.messages) == 1 and sorted(relay.reported_to(home)) == sorted(unknown)
listing = subprocess.check_output(relay.COMMAND + ["blocked"], text=True)
assert {line.split()[0] for line in listing.splitlines()} == unknown
assert subprocess.check_output(relay.COMMAND + ["status"]) == b"messages: 0 new, 0 queued\n"
with open("log") as log:
    assert log.read().count("using the backup") == len(backup.messages)

# A 30 MB message arrives as it was written, after a server has hung up partway through it.
cut_off = Server(lambda step: HangUp() if step.name == "body" else None)
relay.configure({"a.test": cut_off.address}, backup=backup.address)
large = b"Subject: Large\r\n\r\n" + (b"." + b"\xe9" * 97 + b"\r\n") * 300_000
relay.submit("receipt", ["ann@a.test"], large)
relay.send_everything()
assert cut_off.connections == 1 and backup.messages[-1].text == large
