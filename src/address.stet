// Email addresses, and the strict reading of a From field.

import smtp
import extra/mime

// An address in lower case, so that == tells whether two are the same, label included.
pub type Address = distinct Text

// Who a message is from. A malformed From field is kept as it was written, for the audit.
pub type Sender = address(Address) | malformed(Text)

// Reads a bare address, such as ann@corp.example.
pub fn Address.parse(text: Str) -> Address? {
  _ = try smtp.Address.parse(text)

  // smtp accepts stray dots, which RFC 5322 doesn't.
  if text.replace("@", ".").split('.').any(part => part.is_empty()) { return none }
  Address(text.lower_ascii())
}

// The address without its label, which runs from the first + up to the @. One that starts with +
// has no label.
pub fn Address.plain(self) -> Address {
  claim Text(result).bytes == without_label(Text(self).bytes)

  text = Text(self)
  (local_part, some(domain)) = text.cut('@') else return self
  (name, label) = local_part.cut('+')
  if name.is_empty() or label is none { self } else { Address("{name}@{domain}") }
}

spec fn without_label(address: [u8]) -> [u8] {
  opaque

  plus = address.find('+') else return address
  at = address.find('@') else return address
  if 0 < plus < at { address[..plus] + address[at..] } else { address }
}

// So an address and its plain address are one employee's.
pub proof fn plain_has_no_label(address: Address) {
  claim address.plain().plain() == address.plain()
}

// Whether this is the owner of the address, whatever label either has.
pub fn Sender.is_owner_of(self, address: Address) -> Bool {
  self is :address(own) and own.plain() == address.plain()
}

// Takes the value of every From field of one message. There has to be exactly one.
pub fn Sender.parse(fields: [List<u8>]) -> Sender {
  claim if result is :address(_) {
    fields is [field] and every byte in field { byte == '\t' or (byte >= ' ' and byte != 0x7f) }
  }

  if fields is [field] and parse_mailbox(field) is some(address) { return :address(address) }
  :malformed(fields.map(field => field.utf8_lossy()).join(" | "))
}

// Even mime's strict parser repairs some fields, and reads `a@x <b@y>` as b@y. So the field also
// has to fit the grammar with no repairs, and both readings have to give the same address.
fn parse_mailbox(field: [u8]) -> Address? {
  mailboxes = mime.parse_mailboxes_strict(field) catch _ { return none }
  [mailbox] = mailboxes else return none
  if written_address(field) != mailbox.address { return none }
  Address.parse(mailbox.address)
}

// Returns the address from a field of the form `address` or `Display Name <address>`.
fn written_address(field: [u8]) -> Text? {
  if field.any(byte => (byte < ' ' and byte != '\t') or byte == 0x7f) { return none }
  _ = try field.utf8()
  outline = try outline_of(field)
  (name, some(rest)) = outline.cut('<') else return copy try outline.trim().utf8()
  if name.trim_start().starts_with(".") or not name.all(byte => is_name_byte(byte)) { return none }
  address = try rest.trim_end().strip_suffix(">")
  copy try address.trim().utf8()
}

const specials = ascii_set(`()<>[]:;@\,`)

fn is_name_byte(byte: u8) -> Bool { not specials.has(byte) }

// Replaces each comment with a space and each quoted string with one ", so that what's in them
// can't be taken for punctuation. Returns none if one isn't closed.
fn outline_of(field: [u8]) -> List<u8>? {
  var outline = List<u8>(), comment_depth = 0, is_quoted = false, is_escaped = false
  for byte in field {
    if is_escaped {
      is_escaped = false
    } else if (is_quoted or comment_depth > 0) and byte == '\\' {
      is_escaped = true
    } else if is_quoted {
      is_quoted = byte != '"'
    } else if byte == '(' {
      comment_depth += 1
      outline.push(' ')
    } else if comment_depth > 0 {
      if byte == ')' { comment_depth -= 1 }
    } else {
      is_quoted = byte == '"'
      outline.push(byte)
    }
  }

  if is_quoted or comment_depth > 0 { none } else { outline }
}
