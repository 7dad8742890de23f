#!/usr/bin/env python3
"""A large newsletter and a large message, with the worker being killed."""
import subprocess
import sys

sys.dont_write_bytecode = True
import relay
from relay import reported_to, wait_until
from smtp_server import Server

size = int(sys.argv[1]) if len(sys.argv) > 1 else 100_000
readers = [f"user{number}@d{number % 50}.test" for number in range(size)]
unknown = set(readers[::997])
tried = []


def refuse_unknown(step):
    if step.name == "RCPT" and step.address in unknown:
        tried.append(step.address)
        return "550 5.1.1 unknown"


world, home = Server(refuse_unknown), Server()
relay.configure({f"d{number}.test": world.address for number in range(50)} | {"home.test": home.address})

# A kill loses nobody and repeats nobody. Those who were cut off at the last moment are reported.
relay.submit("newsletter", readers)
with subprocess.Popen(relay.RUN, stderr=subprocess.DEVNULL) as worker:
    try:
        wait_until(lambda: len(world.messages) >= size / 300)
    finally:
        worker.kill()
relay.send_everything()

copies, reported = world.copies(), reported_to(home)
assert len(home.messages) == 1 and len(reported) == len(set(reported))
assert set(copies.values()) == {1} and set(copies) | set(reported) == set(readers)
assert len(set(reported) - unknown) <= 100 * 100  # one batch on each connection

# The next newsletter tries none of the blocked addresses.
listing = subprocess.run(relay.COMMAND + ["blocked"], check=True, capture_output=True, text=True)
blocked = {line.split()[0] for line in listing.stdout.splitlines()}
assert blocked and blocked <= unknown
for record in (world.messages, home.messages, tried):
    record.clear()
world.connections = 0

relay.submit("newsletter", readers)
relay.send_everything()
assert not blocked & set(tried) and sorted(reported_to(home)) == sorted(unknown)
assert world.copies() == {to: 1 for to in readers if to not in unknown}
assert world.connections <= 50 * 3

# A 30 MB message arrives as it was written.
large = b"Subject: Large\r\n\r\n" + (b"." + b"\xe9" * 97 + b"\r\n") * 300_000
relay.submit("receipt", ["buyer@d0.test"], large)
relay.send_everything()
assert world.messages[-1].text == large
