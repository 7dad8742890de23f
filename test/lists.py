#!/usr/bin/env python3
"""A million addresses are imported, and twenty unsubscribed at once, during a newsletter."""
import concurrent.futures
import subprocess
import sys
import threading

sys.dont_write_bytecode = True
import relay
from relay import reported_to, wait_until
from smtp_server import Server


def run(*words):
    ran = subprocess.run(relay.COMMAND + list(words), check=True, capture_output=True, timeout=60)
    assert not ran.stderr
    return ran.stdout.decode().splitlines()


def hold_recipients(step):
    if step.name == "RCPT":
        offered.append(step.address)
        released.wait()


offered, released = [], threading.Event()
world, home = Server(hold_recipients), Server()
relay.configure({"a.test": world.address, "home.test": home.address})

readers = [f"user{number:05}@a.test" for number in range(20_000)]
dead = [f"gone{number:06}@a.test" for number in range(999_000)] + readers[1000:2000]
leavers = readers[290:310]  # The first ten are in a batch that has started.
reason = "é" * 100
with open("dead", "w") as file:
    file.write("\n".join(dead))

relay.submit("newsletter", readers)
with subprocess.Popen(relay.RUN, stderr=subprocess.DEVNULL) as worker:
    try:
        wait_until(lambda: len(offered) == 3)
        run("block", "--file", "dead")
        with concurrent.futures.ThreadPoolExecutor(20) as pool:
            list(pool.map(lambda leaver: run("unsubscribe", "--reason", reason, leaver), leavers))
        run("unblock", dead.pop())
        released.set()
        wait_until(lambda: home.messages)
    finally:
        worker.kill()

ruled_out = readers[1000:1999] + leavers[10:]
assert reported_to(home) == ruled_out
assert sorted(offered) == sorted(set(readers) - set(ruled_out))
assert world.copies() == {to: 1 for to in offered}
assert run("blocked") == [f"{address} by hand" for address in dead]
assert run("unsubscribed") == [f"{leaver} {reason}" for leaver in leavers]
