"""A receiving mail server for the scripts, on a loopback port. It ends with its script."""
import collections
import socketserver
import threading

# Where a conversation has got to. `name` is a command's verb, "body" for the message's first line or
# "." for its last. `accepted` is how many recipients the server has taken for this message.
Step = collections.namedtuple("Step", "name address accepted is_secured")

# Closes the connection, after this reply if there is one.
HangUp = collections.namedtuple("HangUp", "reply", defaults=[None])

Message = collections.namedtuple("Message", "sender to text is_secured")


class Server(socketserver.ThreadingTCPServer):
    daemon_threads = True
    request_queue_size = 256

    def __init__(self, script=lambda step: None, tls=None, port=0):
        """`script` is given each Step, and returns None to go on as usual, a refusal or a HangUp.
        `tls` is an SSLContext, to offer STARTTLS. Port 0 is any free one."""
        super().__init__(("127.0.0.1", port), Conversation)
        self.script, self.tls = script, tls
        self.address = f"127.0.0.1:{self.server_address[1]}"
        self.messages = []
        self.connections = 0
        threading.Thread(target=self.serve_forever, daemon=True).start()

    def copies(self):
        """How many messages each address has been sent."""
        return collections.Counter(to for message in self.messages for to in message.to)


class Conversation(socketserver.StreamRequestHandler):
    disable_nagle_algorithm = True

    def say(self, reply):
        self.wfile.write(reply.encode() + b"\r\n")

    def handle(self):
        self.server.connections += 1
        try:
            self.converse()
        except OSError:
            pass  # One side hung up, or the relay was killed.

    def is_refused(self, name, address=""):
        """Does what the script says for this step."""
        action = self.server.script(Step(name, address, len(self.to), self.is_secured))
        if isinstance(action, HangUp):
            if action.reply:
                self.say(action.reply)
            raise ConnectionError
        if action:
            self.say(action)
        return bool(action)

    def converse(self):
        self.sender, self.to, self.is_secured = None, [], False
        self.say("220 ready")
        while line := self.rfile.readline().decode():
            verb, address = line.split()[0], line.partition("<")[2].partition(">")[0]
            if self.is_refused(verb, address):
                continue
            if verb == "EHLO":
                offer = "250-STARTTLS\r\n" if self.server.tls and not self.is_secured else ""
                self.say(f"250-hello\r\n{offer}250 PIPELINING")
            elif verb == "STARTTLS":
                self.say("220 go")
                self.request = self.server.tls.wrap_socket(self.request, server_side=True)
                self.setup()
                self.is_secured = True
            elif verb in ("MAIL", "RSET"):
                self.sender, self.to = address, []
                self.say("250 ok")
            elif verb == "RCPT":
                self.to.append(address)
                self.say("250 ok")
            elif verb == "DATA" and self.to:
                self.say("354 go")
                self.receive_message()
            elif verb == "QUIT":
                return self.say("221 bye")
            else:
                self.say("503 5.5.1 out of order")

    def receive_message(self):
        lines, has_refused = [], False
        while (line := self.rfile.readline()) != b".\r\n":
            if not line:
                raise ConnectionError
            if not lines:
                has_refused = self.is_refused("body")
            lines.append(line.removeprefix(b"."))
        if not (has_refused or self.is_refused(".")):
            self.server.messages.append(Message(self.sender, self.to, b"".join(lines), self.is_secured))
            self.say("250 queued")
