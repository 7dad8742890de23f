// The one message that tells a sender about everyone whom their mail didn't reach.
import smtp
import ./address
import ./config { Hostname }
import ./envelope { Envelope }
import ./mail { Failure, Mail, Recipient }

table heading(failure: Failure) -> Str {
  :no_such_person => "There is no such person. These addresses are now blocked:"
  :blocked        => "These addresses were already blocked, so they weren't tried:"
  :refused        => "The message was refused for these addresses:"
  :expired        => "The relay ran out of time for these addresses:"
  :unconfirmed    => "These may have the message, but that wasn't confirmed. It won't be resent:"
  :unsubscribed   => "These addresses have unsubscribed, so they weren't tried:"
}

// `headers` are those of the message, as far as they could be read.
pub fn text(id: Str, message: Mail, headers: [u8]) -> Text {
  claim result
    == summary(id, message, headers) + Failure.all.flat_map(failure => section(message, failure))

  var lines = summary(id, message, headers)
  for done, failure in Failure.all {
    invariant lines
      == summary(id, message, headers)
        + Failure.all[..done].flat_map(each => section(message, each))

    list = list_failures(message, failure)
    if not list.is_empty() { lines.add("\n{heading(failure)}\n{list}") }
  }

  lines
}

fn summary(id: Str, message: Mail, headers: [u8]) -> Text {
  total = message.recipients.size
  accepted = message.recipients.count(each => each.status is :accepted)
  var lines =
    "Your message reached {accepted} of its {total.with_noun("recipient", "recipients")}.\n\n"
  for header in unfold(headers) {
    if header.lower_ascii().starts_with("subject:") { lines.add("{header}\n") }
  }

  lines.add("Queued: {message.queued_at}\nId: {id}\n")
  lines
}

// Puts each header on one line. A line that begins with a space or a tab continues the one before
// (RFC 5322, 2.2.3).
fn unfold(headers: [u8]) -> List<Text> {
  var unfolded = List<Text>()
  for line in headers.utf8_lossy().lines() {
    if line.get(0) is some(' ' | '\t') and edit unfolded.last() is some(header) {
      header.add(line)
    } else {
      unfolded.push(line)
    }
  }

  unfolded
}

fn list_failures(message: Mail, failure: Failure) -> Text {
  claim result == named_under(message.recipients, failure).flat_map(line_for)

  var list = ""
  for done, each in message.recipients {
    invariant list == named_under(message.recipients[..done], failure).flat_map(line_for)

    if each.status is :failed(cause, detail) and cause == failure {
      list.add("  {each.address}: {detail}\n")
    }
  }

  list
}

// Who is named under one heading.
spec fn named_under(recipients: [Recipient], failure: Failure) -> [Recipient] {
  recipients.filter(each => each.status is :failed(cause, _) and cause == failure)
}

spec fn line_for(each: Recipient) -> [u8] {
  :failed(_, detail) = each.status else return []
  "  ".bytes + each.address.bytes + ": ".bytes + detail.bytes + "\n".bytes
}

spec fn section(message: Mail, failure: Failure) -> [u8] {
  list = named_under(message.recipients, failure).flat_map(line_for)
  if list.size == 0 { [] } else { "\n".bytes + heading(failure).bytes + "\n".bytes + list }
}

// Over all of its sections, the report names a mailbox once if it failed, and otherwise not at all.
pub proof fn names_each_failure_once(message: Mail, envelope: Envelope, position: Size) {
  require message.is_for(envelope), position < message.recipients.size
  claim Failure.all.sum(failure => {
    named_under(message.recipients, failure)
      .count(each => is_same_mailbox(each, message.recipients[position]))
  }) == if message.recipients[position].status is :failed(_, _) { 1 } else { 0 }

  who = message.recipients[position]
  prove every at, each in message.recipients { is_same_mailbox(each, who) == (at == position) }
  prove every failure: Failure {
    named_under(message.recipients, failure).count(each => is_same_mailbox(each, who))
      == if who.status is :failed(cause, _) and cause == failure { 1 } else { 0 }
  }
}

spec fn is_same_mailbox(a: Recipient, b: Recipient) -> Bool {
  address.mailbox(a.address) == address.mailbox(b.address)
}

// Returns the whole report, ready to send.
pub fn write(id: Str, message: Mail, headers: [u8], hostname: Hostname, now: Moment) -> Text {
  claim before smtp.Mail.write(report) { report.text == text(id, message, headers) }

  sender = message.sender else panic("a report is only due to a sender")
  report = smtp.Mail {
    sender: smtp.Mailbox { name: "Mail relay", address: address.for_smtp("postmaster@{hostname}") },
    to: [smtp.Mailbox { name: "", address: address.for_smtp(sender) }],
    subject: "Some of your mail wasn't delivered",
    text: text(id, message, headers),
    attachments: [
      smtp.Attachment { name: "headers.txt", media_type: "text/rfc822-headers", bytes: headers },
    ],
    headers: [smtp.Header { name: "Auto-Submitted", value: "auto-replied" }],
  }

  var written = ""
  report.write(now, "report-{id}", edit written) catch e { panic("the report is valid: {e}") }
  written
}
