"""A mail server for README.md's example. It prints the first message that it's sent, and exits."""
import sys
import threading

sys.dont_write_bytecode = True
from smtp_server import Server

has_quit = threading.Event()
server = Server(lambda step: has_quit.set() if step.name == "QUIT" else None, port=int(sys.argv[1]))
has_quit.wait(timeout=60)
if not server.messages:
    sys.exit("no mail came within a minute")

message = server.messages[0]
print(f"Mail from {message.sender} for {', '.join(message.to)}:")
print(message.text.decode().replace("\r\n", "\n"), end="")
