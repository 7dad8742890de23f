import fake_net
import settings
import system { FakeDisk }
import ./answer { Answer }
import ./fake_server { Action, Delivery, FakeServers, Servers, delivered_to }

const text = "Subject: Hello\n\n.\n.A dot doesn't end it.\n"

with fake_net, Servers = FakeServers.new(), Fs, Disk, FileInfo, FileControl = FakeDisk.new()

data DiskFull {}

fn send_with<E>(to: [Address], hand_over: fn([Size]) fails E) -> Outcome {
  io.save("mail", "envelope\n{text}")
  stored = Stored { file: io.open("mail"), envelope_start: 0, start: 9, size: text.size }
  letter = Letter { sender: "shop@home.test", to, stored }
  listener = net.listen("127.0.0.1", 2525)
  tasks.cancel_when(
    () => {
      server = Server.routed(settings.parse_peer("127.0.0.1:2525") else panic("that's a peer"))
      var session = Session.open(server, "home.test", :if_offered, letter)
      session.send(letter, hand_over)
    },
    () => fake_server.serve(listener),
  )
}

fn send_to_ann() -> Outcome {
  send_with(["ann@a.test"], _ => {})
}

test "each address gets its own answer" {
  Servers.script("RCPT bo@a.test", :say("450 4.7.0 later"))
  Servers.script("RCPT cy@a.test", :say("550-5.1.1 no\r\n550 5.1.1 such person"))
  outcome = send_with(["bo@a.test", "ann@a.test", "cy@a.test"], taken => {
    expect taken == [1] and delivered_to().is_empty()
  })

  unknown = Answer.no_such_person("550 5.1.1 no 5.1.1 such person")
  expect outcome == :answered([:try_later("450 4.7.0 later"), :accepted, unknown])
  expect Servers.deliveries() == [Delivery { sender: "shop@home.test", to: "ann@a.test", text }]
}

test "a refusal of the sender or the message isn't held against the address" {
  Servers.script(each("MAIL shop@home.test", "DATA", "."), :say("550 no"))
  expect send_to_ann() == :answered([:refused("550 no")])
}

test "a server that turns the relay away hasn't refused the message" {
  reply = each("421 busy", "554 go away")
  Servers.script("greeting", :say(reply))
  expect send_to_ann() == :turned_away(reply)
}

test "a connection that's lost before the message is complete can be retried" {
  Servers.script(
    each("MAIL shop@home.test", "RCPT ann@a.test", "DATA"),
    each(Action.drop, Action.slowly(6m)),
  )
  expect send_to_ann() is :answered([:try_later(_)])
}

test "without a clear answer to the whole message, the delivery is unconfirmed" {
  Servers.script(".", each(Action.accept_and_drop, Action.slowly(11m), Action.say("what?")))
  expect send_to_ann() is :answered([:unconfirmed(_)])
}

test "the message isn't completed unless the handover is saved" {
  expect send_with(["ann@a.test"], _ => fail DiskFull {}) fails DiskFull {}
  expect Servers.times_heard(".") == 0
}
