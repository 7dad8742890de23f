"""Runs the built program for the scripts, with its spool in the current folder."""
import json
import os
import subprocess

COMMAND = [os.environ["PROGRAM"], "--spool", "spool"]
RUN = COMMAND + ["run", "--config", "relay.json"]


def configure(routes):
    with open("relay.json", "w") as file:
        json.dump({"hostname": "relay.home.test", "resolver": "127.0.0.1:1", "routes": routes}, file)


def submit(kind, to, message=b"Subject: Hello\r\n\r\nHi there.\r\n"):
    with open("recipients", "w") as file:
        file.write("\n".join(to))
    options = ["--from", "shop@home.test", "--kind", kind, "--to-file", "recipients"]
    subprocess.run(COMMAND + ["submit"] + options, input=message, check=True, capture_output=True)


def send_everything():
    with open("log", "a") as log:
        subprocess.run(RUN + ["--until-empty"], check=True, stderr=log, timeout=300)
