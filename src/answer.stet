// Works out what a server's replies mean for one recipient.

// How much of a reply is kept. It has to fit on one line of a report.
const max_reply_bytes = 400

// The SMTP client cuts a reply's text off here.
pub const max_read_bytes = 2048

// These put a refusal down to the sender, the relay or a full mailbox.
const sparing_words: List<Text> = [
  "sender", "helo", "spf", "relay", "relaying", "spam", "rbl", "blocked", "blacklisted", "full",
  "quota",
]

pub data Reply {
  code: Int,
  text: Text,
  is_cut_off: Bool = false,  // The server never finished it.
}

pub type Yes = Reply where 200 <= it.code <= 299

// What the server said to this recipient's own RCPT command.
pub type OwnReply =
  | missing
  | accepted
  | unusual_yes(Yes)  // The SMTP client doesn't know its code, and never went on to the message.
  | refused(Reply)

pub fn OwnReply.says_unknown_user(self) -> Bool {
  self is :refused(reply) and reply.status() == "5.1.1"
}

// How the transaction as a whole ended.
pub type Ending =
  | delivered
  | refused(Reply)
  | broken(why: Text)      // The server can't have the whole message.
  | unanswered(why: Text)  // It may have the whole message.
  | interrupted            // The relay is stopping, and didn't finish the message.

pub type Answer =
  | accepted
  | try_later(Text)
  | not_ready(Text)    // It's a "try later" that sending more slowly wouldn't have avoided.
  | not_relayed(Text)  // The backup won't take it, which says nothing about the domain.
  | not_tried
  | split(Text)  // The message was refused for having too many recipients, and can go to fewer.
  | no_such_person(Text)
  | refused(Text)  // This is for good, but isn't the address's fault.
  | unconfirmed(Text)

pub fn Answer.is_retried(self) -> Bool {
  self is :try_later(_) | :not_ready(_) | :not_relayed(_) | :not_tried | :split(_)
}

// `taken` is how many addresses the server had accepted at DATA, or 0 if it never got that far.
pub fn decide(own: OwnReply, ending: Ending, taken: Size = 0) -> Answer {
  claim (result is :accepted) == (own is :accepted and ending is :delivered)

  // Nobody who may have the message is retried.
  claim if own is :accepted and ending is :delivered | :unanswered(_) { not result.is_retried() }

  // Nobody is blocked unless their own address was refused for good.
  claim if result is :no_such_person(_) { own is :refused(reply) and 500 <= reply.code <= 599 }

  // Any refusal for good does block them, unless it's put down to something else.
  claim if own is :refused(reply) and 500 <= reply.code <= 599 and not reply.means_too_many() {
    if reply.spares_address() { result is :refused(_) } else { result is :no_such_person(_) }
  }

  // A plain "unknown user" isn't put down to something else, whatever words it has.
  claim if own is :refused(reply) and reply.code == 550 and reply.status() == "5.1.1" {
    reply.means_too_many() or result is :no_such_person(_)
  }

  // Nobody who was asked to try later is given up on.
  claim if own is :refused(reply) and 400 <= reply.code <= 499 { result.is_retried() }

  // Nor is somebody whom the server would have taken.
  claim if own is :unusual_yes(_) { result.is_retried() }

  // Nobody is blocked or given up on for the number of recipients.
  claim if own is :refused(reply) and reply.means_too_many() { result.is_retried() }
  claim if own is :accepted and ending is :refused(reply) and reply.means_too_many() {
    result.is_retried()
  }

  // A batch is split just when that could help.
  claim (result is :split(_))
    == (own is :accepted and taken >= 2 and ending is :refused(reply) and reply.means_too_many())

  // Any other 552 fails that delivery alone.
  claim if own is :refused(reply) and reply.code == 552 and not reply.means_too_many() {
    result is :refused(_)
  }

  is_split = taken >= 2 and ending is :refused(refusal) and refusal.means_too_many()
  can_go_at_once = ending is :delivered or is_split
  match own {
    :refused(reply) => own_refusal(reply, can_go_at_once)
    :unusual_yes(reply) => own_refusal(reply, can_go_at_once)
    :accepted | :missing => match ending {
      :delivered => if own is :accepted { :accepted } else { :not_tried }
      :refused(reply) if own is :accepted and reply.means_too_many() => if is_split {
        :split(reply.line())
      } else {
        :try_later(reply.line())
      }
      :refused(reply) if reply.is_permanent() => :refused(reply.line())
      :refused(reply) => deferral(reply, knows_mailbox: own is :accepted)
      :broken(why) => :try_later(why)
      :unanswered(why) => if own is :accepted { :unconfirmed(why) } else { :try_later(why) }
      :interrupted => :not_tried
    }
  }
}

// The backup may just be unwilling to relay, so the domain's own server gets the last word.
pub fn decide_at_backup(own: OwnReply, ending: Ending, taken: Size) -> Answer {
  claim if result is :no_such_person(_) | :refused(_) { own.says_unknown_user() }

  // Any other refusal for good is put off with its reply, and all else is as it is at a domain.
  claim if decide(own, ending, taken) is :no_such_person(why) | :refused(why)
      and not own.says_unknown_user() {
    result == :not_relayed(why)
  } else {
    result == decide(own, ending, taken)
  }

  match decide(own, ending, taken) {
    :no_such_person(why) | :refused(why) if not own.says_unknown_user() => :not_relayed(why)
    said => said
  }
}

// What's known of a server that changes the meaning of its replies.
pub data Speaker {
  is_backup: Bool,
  has_given_up_tls: Bool,  // The server offered it, but it failed on the previous connection.
}

pub fn Speaker.decide(self, own: OwnReply, ending: Ending, taken: Size = 0) -> Answer {
  // All that's proved of the two functions above holds here too, except that a 530 may be retried.
  spec usual = if @is_backup {
    decide_at_backup(own, ending, taken)
  } else {
    decide(own, ending, taken)
  }

  claim result == usual
    or (@has_given_up_tls
      and result is :try_later(_)
      and usual is :refused(_)
      and (own is :refused(Reply { code: 530, .. }) or ending is :refused(Reply { code: 530, .. })))

  said = if @is_backup { decide_at_backup(own, ending, taken) } else { decide(own, ending, taken) }

  // The server's TLS may be working again by the next try.
  if @has_given_up_tls and said is :refused(why) and is_asked_for_tls(own, ending) {
    return :try_later(why)
  }

  said
}

// Whether the refusal that applies to this recipient is a 530 (RFC 3207, 4).
fn is_asked_for_tls(own: OwnReply, ending: Ending) -> Bool {
  match (own, ending) {
    (:refused(reply), _) | (_, :refused(reply)) => reply.code == 530
    else => false
  }
}

// A server may put off its "try later" until it has seen the message, and that means the same.
pub proof fn late_deferral_means_the_same(reply: Reply, taken: Size) {
  require 400 <= reply.code <= 499, not reply.means_too_many()
  claim decide(:accepted, :refused(reply), taken) == decide(:refused(reply), :refused(reply))
}

fn own_refusal(reply: Reply, can_go_at_once: Bool) -> Answer {
  // The rest can go at once, as long as some got through or the next batch will be smaller.
  if reply.means_too_many() {
    return if can_go_at_once { :not_tried } else { :try_later(reply.line()) }
  }

  if reply.is_permanent() {
    return if reply.spares_address() {
      :refused(reply.line())
    } else {
      :no_such_person(reply.line())
    }
  }

  deferral(reply, knows_mailbox: true)
}

// A server that hasn't heard the address yet can't mean its mailbox, whatever the status code.
fn deferral(reply: Reply, knows_mailbox: Bool) -> Answer {
  is_about_mailbox = knows_mailbox and reply.detail().starts_with("2.")
  if reply.means_greylisted() or is_about_mailbox {
    :not_ready(reply.line())
  } else {
    :try_later(reply.line())
  }
}

fn Reply.is_permanent(self) -> Bool { 500 <= @code <= 599 }

// Whether a refusal says that the message has too many recipients, whatever its code.
pub fn Reply.means_too_many(self) -> Bool { @detail() == "5.3" or @says("too many recipients") }

// Whether a temporary refusal is one that each address gets at first, at any speed.
fn Reply.means_greylisted(self) -> Bool {
  is_usual_wording = @code is 450 | 451 and @status() == "4.7.1" and @says("try again later")
  is_usual_wording or @says("greylist") or @says("graylist")
}

// The reply may have the phrase in any case, and with a line break for a space.
fn Reply.says(self, phrase: Str) -> Bool { @text.lower_ascii().replace("\n", " ").contains(phrase) }

// Whether a permanent reply to RCPT says that the trouble is something other than the address.
fn Reply.spares_address(self) -> Bool {
  detail = @detail()
  is_about_session = @code is 500 | 502..=504 | 521 | 530..=539 | 555
  is_about_sender = detail is "1.7" | "1.8"
  is_about_room = @code == 552 or detail is "2.2" | "2.3" or detail.starts_with("3.")
  is_about_policy = detail.starts_with("7.")
  if is_about_session or is_about_sender or is_about_room or is_about_policy { return true }

  // A block is for good, so a reply that was cut off is taken to have such a word.
  @status() != "5.1.1" and (@has_sparing_word() or @is_cut_off or @text.size >= max_read_bytes)
}

// A word is a whole run of letters, in any case.
fn Reply.has_sparing_word(self) -> Bool {
  runs = @text.bytes.split_where(byte => not byte.is_letter())
  runs.any(run => sparing_words.any(word => run.equals_no_case_ascii(word)))
}

// Where the enhanced status code (RFC 3463) stands, if the reply has one.
fn Reply.status(self) -> Str { @text.words().first() else "" }

// The enhanced status code without its class, such as "1.1" for 5.1.1, or else "".
fn Reply.detail(self) -> Str {
  @status().strip_prefix("4.") else @status().strip_prefix("5.") else ""
}

// The reply as one line of printable ASCII, which is safe in a log or a report.
pub fn Reply.line(self) -> Text {
  claim result.starts_with("{@code} ") and every byte in result.bytes { ' ' <= byte <= '~' }

  var line = "{@code} "
  for char in @text.first_bytes(max_reply_bytes).chars {
    line.push_char(if char is ' '..='~' { char } else if char.is_space() { ' ' } else { '?' })
  }

  line
}
