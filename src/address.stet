// Mail addresses, and how the relay compares them.
import addr
import smtp

pub type Address = Text where is_address(it), "must be an address such as ann@example.com"

// Mail is grouped and routed by its domain, so an IP address in place of one is refused.
fn is_address(text: Str) -> Bool {
  (_, some(host)) = text.cut_last('@') else return false
  smtp.Address.parse(text) is not none and not host.starts_with("[") and addr.parse(host) is none
}

// The name that an address is compared by. Case is ignored, or Ann@ would get past a block on ann@.
pub fn mailbox(address: Str) -> Text { address.lower_ascii() }

pub proof fn only_case_is_ignored(a: Str, b: Str) {
  claim (mailbox(a) == mailbox(b))
    == (a.size == b.size and every at in 0..a.size { a[at].lower_ascii() == b[at].lower_ascii() })
}

pub fn domain(address: Address) -> Text {
  claim mailbox(address).ends_with("@{result}") and not result.has('@')

  (_, some(host)) = address.cut_last('@') else panic("an Address has an @")
  host.lower_ascii()
}

pub proof fn mailbox_has_one_domain(a: Address, b: Address) {
  require mailbox(a) == mailbox(b)
  claim domain(a) == domain(b)
}

pub fn for_smtp(address: Address) -> smtp.Address {
  smtp.Address.parse(address) else panic("an Address is one that smtp accepts")
}

// Keeps the first spelling of each mailbox.
pub fn without_repeats(addresses: [Address]) -> List<Address> {
  claim lists_each_once(result, addresses)

  var seen = Set<Text>(), firsts = List<Address>()
  for address in addresses {
    invariant every name: Text {
      seen.has(name) == any first in firsts { mailbox(first) == name }
    }

    if seen.add(mailbox(address)) { firsts.push(address) }
  }

  firsts
}

// Whether `listed` has one of the given addresses for each of their mailboxes, and no others.
pub spec fn lists_each_once(listed: [Address], given: [Address]) -> Bool {
  (every each in listed { given.has(each) })
    and (every each in given {
      any other in listed { mailbox(other) == mailbox(each) }
    })
    and every i in 0..listed.size {
      every j in 0..i { mailbox(listed[j]) != mailbox(listed[i]) }
    }
}

test "an address needs a domain name, and can't carry a command" {
  expect is_address("o'hara+news@Mail.example.com")
  expect not is_address(each("", "ann", "@x.test", "ann@", "ann@x.test.", "a b@x.test"))
  expect not is_address(each("ann@[192.0.2.1]", "ann@192.0.2.1", "a@x.test>\r\nRCPT TO:<b@x.test"))
}

test "case is ignored" {
  expect domain("Ann@X.Test") == "x.test"
  expect without_repeats(["Ann@x.test", "bo@x.test", "ann@X.test"]) == ["Ann@x.test", "bo@x.test"]
}
