// The simulated network can't choose which write fails, so these tests say how the session stopped.
import io
import system { FakeDisk }
import ./spool { Stored }

with Fs, Disk, FileInfo, FileControl = FakeDisk.new()

fn letter_to_ann() -> Letter {
  io.save("mail", "")
  stored = Stored { file: io.open("mail"), envelope_start: 0, start: 0, size: 0 }
  Letter { sender: "shop@home.test", to: ["ann@a.test"], stored, destination: :domain("a.test") }
}

fn ready_for_body(sent: Letter) -> Dialogue {
  var talk = Dialogue.new("home.test", :if_offered, sent)
  for line in ["220 ready", "250 hello", "250 ok", "250 ok"] { _ = talk.hear("{line}\r\n") }
  expect talk.hear("354 go\r\n") is :send_body
  talk
}

test "a connection that's lost during the body is an outage, unless a refusal had begun" {
  (begun, is_outage) = each(("", true), ("55", false))
  sent = letter_to_ann()
  var talk = ready_for_body(sent)
  _ = talk.hear(begun)
  attempt = talk.conclude(sent, :lost("lost"))
  expect attempt.outcome == :answered([:try_later("lost")])
  expect (attempt.outage is not none) == is_outage
}

test "if the last line can't be written, only a refusal keeps it from being unconfirmed" {
  (parting, expected) = each(
    ("552 Too big\r\n", Answer.refused("552 Too big")),
    ("250 queued\r\n", Answer.unconfirmed("lost")),
    ("what?\r\n", Answer.unconfirmed("lost")),
  )

  sent = letter_to_ann()
  var talk = ready_for_body(sent)
  talk.end_message()
  step = talk.hear(parting)
  expect talk.conclude(sent, :unwritten("lost", step)) == Attempt { outcome: :answered([expected]) }
}
