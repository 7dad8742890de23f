// The one message that tells a sender about everyone whom their mail didn't reach.
import smtp
import ./address
import ./config { Hostname }
import ./mail { Failure, Mail }

table heading(failure: Failure) -> Str {
  :no_such_person => "There is no such person. These addresses are now blocked:"
  :blocked        => "These addresses were already blocked, so they weren't tried:"
  :refused        => "The message was refused for these addresses:"
  :expired        => "The relay ran out of time for these addresses:"
  :unconfirmed    => "These may have the message, but that wasn't confirmed. It won't be resent:"
}

// `headers` are those of the message, as far as they could be read.
pub fn text(id: Str, message: Mail, headers: [u8]) -> Text {
  total = message.recipients.size
  accepted = message.recipients.count(each => each.status is :accepted)
  var lines =
    "Your message reached {accepted} of its {total.with_noun("recipient", "recipients")}.\n\n"
  for header in headers.utf8_lossy().lines() {
    if header.lower_ascii().starts_with("subject:") { lines.add("{header}\n") }
  }

  lines.add("Queued: {message.queued_at}\nId: {id}\n")
  for failure in Failure.all {
    var list = ""
    for each in message.recipients {
      if each.status is :failed(cause, detail) and cause == failure {
        list.add("  {each.address}: {detail}\n")
      }
    }

    if not list.is_empty() { lines.add("\n{heading(failure)}\n{list}") }
  }

  lines
}

// Returns the whole report, ready to send.
pub fn write(id: Str, message: Mail, headers: [u8], hostname: Hostname, now: Moment) -> Text {
  sender = message.sender else panic("a report is only due to a sender")
  report = smtp.Mail {
    sender: smtp.Mailbox { name: "Mail relay", address: address.for_smtp("postmaster@{hostname}") },
    to: [smtp.Mailbox { name: "", address: address.for_smtp(sender) }],
    subject: "Some of your mail wasn't delivered",
    text: text(id, message, headers),
    attachments: [
      smtp.Attachment { name: "headers.txt", media_type: "text/rfc822-headers", bytes: headers },
    ],
    headers: [smtp.Header { name: "Auto-Submitted", value: "auto-replied" }],
  }

  var written = ""
  report.write(now, "report-{id}", edit written) catch e { panic("the report is valid: {e}") }
  written
}
