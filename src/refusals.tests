// What a server's refusal of a recipient leads to, as the relay's users see it.
import server/scenarios { run_command }
import ./fake_server { FakeServers, Servers, delivered_to, reports }
import ./scene { send_everything, submit, with_relay }

with scenarios, Servers = FakeServers.new()

fn blocked() -> List<Text> {
  listing = run_command("--spool spool blocked")
  expect listing.exit_code == 0
  listing.stdout.lines().map(line => Text(line.cut(' ').0))
}

// The one report, without the line breaks that its encoding added.
fn only_report() -> Text {
  [report] = reports() else panic("there should be one report")
  report.text.replace("=\n", "")
}

test "a refusal for the sender, the relay or a full mailbox fails that delivery alone" {
  reply = each(
    "550 5.1.0 <news@home.test>: Sender address rejected: User unknown",
    "554 Service unavailable; Client host [192.0.2.1] blocked using a block list",
    "550-Verification failed\r\n550-No such user here\r\n550 Sender verify failed",
    "550 Sender verify failed",
    "550 JunkMail rejected - 192.0.2.1 is in an RBL",
    "550 Mailbox is full",
  )

  with_relay(() => {
    Servers.script("RCPT bo@a.test", :say(reply))
    _ = submit("newsletter", "News", ["ann@a.test", "bo@a.test"])
    send_everything()
    expect blocked().is_empty()
    expect delivered_to() == ["ann@a.test", "shop@home.test"]
    expect only_report().contains("refused for these addresses:\n  bo@a.test: {reply[..3]} ")

    _ = submit("receipt", "Paid", ["bo@a.test"])
    send_everything()
    expect delivered_to().last() == "bo@a.test"
  })
}

test "a refusal of the address itself blocks it" {
  with_relay(() => {
    unknown = "550 5.1.1 <bo@a.test>: Recipient address rejected: User unknown"
    Servers.script("RCPT bo@a.test", :say("{unknown} in relay recipient table"))
    Servers.script("RCPT fuller@a.test", :say("550 <fuller@a.test> No such user here"))
    Servers.script("RCPT cy@a.test", :say("550 5.4.1 Recipient address rejected: Access denied"))
    _ = submit("newsletter", "News", ["ann@a.test", "bo@a.test", "fuller@a.test", "cy@a.test"])
    send_everything()
    expect blocked() == ["bo@a.test", "cy@a.test", "fuller@a.test"]
  })
}
