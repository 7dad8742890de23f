#!/usr/bin/env python3
"""Mail goes over real TLS where that's offered, and in the clear where it's broken."""
import os
import shutil
import ssl
import subprocess
import sys

sys.dont_write_bytecode = True
import relay
from smtp_server import Server

if not shutil.which("openssl"):
    with open(os.environ["SKIP_FILE"], "w") as file:
        file.write("openssl isn't installed")
    sys.exit(0)

make_certificate = "openssl req -x509 -newkey rsa:2048 -nodes -subj /CN=mx -keyout key -out cert"
subprocess.run(make_certificate.split(), check=True, capture_output=True)
context = ssl.SSLContext(ssl.PROTOCOL_TLS_SERVER)
context.load_cert_chain("cert", "key")

secure = Server(tls=context)
broken = Server(tls=ssl.SSLContext(ssl.PROTOCOL_TLS_SERVER))  # It has no certificate.
relay.configure({"secure.test": secure.address, "broken.test": broken.address})
for number in range(10):
    relay.submit("receipt", [f"user{number}@secure.test", f"user{number}@broken.test"])
relay.send_everything()

assert [message.is_secured for message in secure.messages] == [True] * 10
assert secure.connections <= 3
assert [message.is_secured for message in broken.messages] == [False] * 10

# A server that's busy for a moment has nothing wrong with its TLS.
too_busy = iter(["421 4.7.0 Too busy"])
busy = Server(tls=context, refuse=lambda verb, is_secured: is_secured and next(too_busy, None))
relay.configure({"busy.test": busy.address})
relay.submit("receipt", ["ann@busy.test"])
relay.send_everything()
assert [message.is_secured for message in busy.messages] == [True]
