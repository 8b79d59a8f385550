// Finds where a delivery broke off in mid-line, and the next was added straight after it.

import extra/mbox

// Returns how many of the message's bytes come before a separator line that starts in mid-line.
pub fn cut_in(message: mbox.Message) -> Int? {
  // A cut in the message's own separator line makes the next one's start look like the sender.
  if message.sender.contains("From ") { return 0 }

  var start = 0
  for line in message.bytes.split('\n') {
    below = message.bytes.slice(start + line.size + 1, message.bytes.size) else break
    if last_from(line) is some(at)
        and line[..at].any(byte => byte != '>')  // Otherwise it's escaped.
        and starts_message(line[at..], below) {
      return start + at
    }

    start += line.size + 1
  }

  none
}

fn last_from(line: [u8]) -> Int? {
  var at = try line.find_bytes("From ")
  while line[at + 1..].find_bytes("From ") is some(distance) { at += 1 + distance }
  at
}

// The fields that a mail server puts at the top of a header.
const top_fields: List<Text> = ["received", "return-path", "delivered-to"]

// Whether this is a separator line, with the start of a header below it.
fn starts_message(line: [u8], below: [u8]) -> Bool {
  messages = mbox.parse(concat(["From -\n", line, "\n"])) catch _ { panic("it starts as an mbox") }
  [_, message] = messages else return false
  name = field_name(below.cut('\n').0)
  if message.received_at is not none { return name is not none or below.is_empty() }

  // The reader also takes "From 9:00 on 4 Jan 2027" for a separator, so that needs more proof. With
  // a semicolon, it's a Received field's own "From".
  name is some(first)
    and top_fields.any(field => first.equals_no_case_ascii(field))
    and not line.has(';')
}

fn field_name(line: [u8]) -> [u8]? {
  (name, some(_)) = line.cut(':') else return none
  if not name.is_empty() and name.all(byte => byte is '!'..='~') { name } else { none }
}
