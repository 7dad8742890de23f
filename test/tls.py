#!/usr/bin/env python3
"""Mail goes over real TLS where that's offered, and in the clear where it's broken."""
import os
import shutil
import ssl
import subprocess
import sys

sys.dont_write_bytecode = True
import relay
from smtp_server import Server

if not shutil.which("openssl"):
    with open(os.environ["SKIP_FILE"], "w") as file:
        file.write("openssl isn't installed")
    sys.exit(0)

make_certificate = "openssl req -x509 -newkey rsa:2048 -nodes -subj /CN=mx -keyout key -out cert"
subprocess.run(make_certificate.split(), check=True, capture_output=True)
context = ssl.SSLContext(ssl.PROTOCOL_TLS_SERVER)
context.load_cert_chain("cert", "key")

secure = Server(tls=context)
broken = Server(tls=ssl.SSLContext(ssl.PROTOCOL_TLS_SERVER))  # It has no certificate.
relay.configure({"secure.test": secure.address, "broken.test": broken.address})
for number in range(10):
    relay.submit("receipt", [f"user{number}@secure.test", f"user{number}@broken.test"])
relay.send_everything()

assert [message.is_secured for message in secure.messages] == [True] * 10
assert secure.connections <= 3
assert [message.is_secured for message in broken.messages] == [False] * 10


def refuses_once(where, reply):
    replies = iter([reply])
    return Server(lambda step: next(replies, None) if (step.name, step.is_secured) == where else None, context)


# A refusal before MAIL doesn't cost the mail its TLS, unless it's TLS that was refused.
steps = [("EHLO", False), ("STARTTLS", False), ("EHLO", True)]
replies = ["421 4.7.0 Too busy", "454 4.7.0 Not now"]
servers = {(step, reply): refuses_once(step, reply) for step in steps for reply in replies}
routes = {f"d{number}.test": server.address for number, server in enumerate(servers.values())}
relay.configure(routes)
relay.submit("receipt", [f"ann@{domain}" for domain in routes])
relay.send_everything()

for ((verb, _), reply), server in servers.items():
    refused_tls = verb == "STARTTLS" and not reply.startswith("421")
    assert [message.is_secured for message in server.messages] == [not refused_tls], (verb, reply)
with open("log") as log:
    assert log.read().count("unavailable") == len(servers) - 1
