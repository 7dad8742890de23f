"""Runs the built program for the scripts, with its spool in the current folder."""
import email
import email.policy
import json
import os
import subprocess
import time

COMMAND = [os.environ["PROGRAM"], "--spool", "spool"]
RUN = COMMAND + ["run", "--config", "relay.json"]


def configure(routes, **more):
    with open("relay.json", "w") as file:
        json.dump({"hostname": "relay.home.test", "resolver": "127.0.0.1:1", "routes": routes} | more, file)


def submit(kind, to, message=b"Subject: Hello\r\n\r\nHi there.\r\n"):
    with open("recipients", "w") as file:
        file.write("\n".join(to))
    options = ["--from", "shop@home.test", "--kind", kind, "--to-file", "recipients"]
    subprocess.run(COMMAND + ["submit"] + options, input=message, check=True, capture_output=True)


def send_everything():
    with open("log", "a") as log:
        subprocess.run(RUN + ["--until-empty"], check=True, stderr=log, timeout=300)


def wait_until(condition):
    deadline = time.monotonic() + 120
    while not condition():
        assert time.monotonic() < deadline
        time.sleep(0.01)


def reported_to(home):
    reports = [email.message_from_bytes(each.text, policy=email.policy.default) for each in home.messages]
    lines = [line for report in reports for line in report.get_body().get_content().splitlines()]
    return [line.split(":")[0].strip() for line in lines if line.startswith("  ")]
