"""A receiving mail server for the scripts, on a free loopback port. It ends with its script."""
import collections
import socketserver
import threading


class Server(socketserver.ThreadingTCPServer):
    daemon_threads = True
    request_queue_size = 256

    def __init__(self, answer=lambda address: "250 ok", tls=None, limit=None, refuse=None,
                 late_limit=None, hang_up_at=None, is_abrupt=False):
        """`answer` gives the reply to each RCPT. `tls` is an SSLContext, to offer STARTTLS.
        `limit` is how many recipients it takes on one message. `refuse` is given each command's
        verb and whether TLS is on, and may return a reply to turn it down with. For "body",
        that comes partway through the message, and the server then hangs up. A message for more than
        `late_limit` recipients is refused once it has been read. It hangs up without a word when it
        reads the verb `hang_up_at`, which may be "body" too. If it `is_abrupt`, it hangs up after any
        reply from `refuse`."""
        super().__init__(("127.0.0.1", 0), Conversation)
        self.answer, self.tls, self.limit, self.refuse = answer, tls, limit, refuse
        self.late_limit, self.late_refusals = late_limit, []
        self.hang_up_at, self.is_abrupt = hang_up_at, is_abrupt
        self.address = f"127.0.0.1:{self.server_address[1]}"
        self.messages = []
        self.connections = 0
        threading.Thread(target=self.serve_forever, daemon=True).start()

    def copies(self):
        """How many messages each address has been sent."""
        return collections.Counter(to for message in self.messages for to in message.to)


Message = collections.namedtuple("Message", "sender to text is_secured")


class Conversation(socketserver.StreamRequestHandler):
    disable_nagle_algorithm = True

    def say(self, reply):
        self.wfile.write(reply.encode() + b"\r\n")

    def handle(self):
        self.server.connections += 1
        try:
            self.converse()
        except OSError:
            pass  # The relay hung up, or was killed.

    def converse(self):
        sender, to, is_secured = None, [], False
        self.say("220 ready")
        while line := self.rfile.readline().decode():
            verb, address = line.split()[0], line.partition("<")[2].partition(">")[0]
            if verb == self.server.hang_up_at:
                return
            if self.server.refuse and (refusal := self.server.refuse(verb, is_secured)):
                self.say(refusal)
                if self.server.is_abrupt:
                    return
            elif verb == "EHLO":
                offer = "250-STARTTLS\r\n" if self.server.tls and not is_secured else ""
                self.say(f"250-hello\r\n{offer}250 PIPELINING")
            elif verb == "STARTTLS":
                self.say("220 go")
                self.request = self.server.tls.wrap_socket(self.request, server_side=True)
                self.setup()
                is_secured = True
            elif verb in ("MAIL", "RSET"):
                sender, to = address, []
                self.say("250 ok")
            elif verb == "RCPT" and len(to) == self.server.limit:
                self.say("550 5.5.3 Too many recipients")
            elif verb == "RCPT":
                reply = self.server.answer(address)
                if reply.startswith("2"):
                    to.append(address)
                self.say(reply)
            elif verb == "DATA" and to:
                self.say("354 go")
                if self.server.hang_up_at == "body":
                    return self.rfile.readline()
                if self.server.refuse and (refusal := self.server.refuse("body", is_secured)):
                    self.rfile.readline()
                    return self.say(refusal)
                text = self.read_message()
                if self.server.late_limit and len(to) > self.server.late_limit:
                    self.server.late_refusals.append(len(to))
                    self.say("550 5.5.3 Too many recipients")
                    continue
                self.server.messages.append(Message(sender, to, text, is_secured))
                self.say("250 queued")
            elif verb == "QUIT":
                return self.say("221 bye")
            else:
                self.say("503 5.5.1 out of order")

    def read_message(self):
        lines = []
        while (line := self.rfile.readline()) != b".\r\n":
            if not line:
                raise ConnectionError
            lines.append(line.removeprefix(b"."))
        return b"".join(lines)
