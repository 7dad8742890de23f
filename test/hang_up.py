#!/usr/bin/env python3
"""A server refuses each message partway through, or its sender, and hangs up. The report says why."""
import subprocess
import sys

sys.dont_write_bytecode = True
import relay
from smtp_server import HangUp, Server


def hangs_up_at(name, reply):
    return Server(lambda step: HangUp(reply) if step.name == name else None)


world, home = hangs_up_at("body", "552 5.3.4 Too big"), Server()
relay.configure({"a.test": world.address, "home.test": home.address})

# The size decides which write fails: none, the final dot, or part of the body.
line_counts = [1, 100, 2000, 200_000]
for count in line_counts:
    relay.submit("receipt", ["ann@a.test"], b"Subject: Large\r\n\r\n" + (b"x" * 70 + b"\r\n") * count)
relay.send_everything()

assert len(home.messages) == len(line_counts) == world.connections
assert all(b"ann@a.test: 552 5.3.4 Too big" in report.text for report in home.messages)
assert subprocess.check_output(relay.COMMAND + ["status"]) == b"messages: 0 new, 0 queued\n"

# The other commands have been pipelined behind MAIL, and get no reply.
world = hangs_up_at("MAIL", "550 5.7.1 Sender refused")
home, backup = Server(), Server()
relay.configure({"a.test": world.address, "home.test": home.address}, backup=backup.address)
readers = [f"user{number}@a.test" for number in range(1000)]
relay.submit("newsletter", readers)
relay.send_everything()

assert len(home.messages) == 1 and backup.connections == 0
assert home.messages[0].text.count(b"@a.test: 550 5.7.1 Sender refused") == len(readers)
assert subprocess.check_output(relay.COMMAND + ["status"]) == b"messages: 0 new, 0 queued\n"
