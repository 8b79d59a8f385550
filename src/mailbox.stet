// Splits an mbox file into messages, and finds the three places where mail may go unread: inside a
// Content-Length, after a delivery that broke off, and in a last header that's cut off.

import io
import system
import extra/mbox
import ./mail { Mail }

// Calls `warn` for each such place, in mailbox order. Only one body is in memory at a time.
pub fn read_messages(path: Path, warn: fn(LogLine)) -> List<Mail> {
  var input = io.reader(path), reader = unlimited_reader(), ending = Ending {}
  var messages = List<Mail>(), number = 0
  while reader.next(() => ending.next_chunk(edit input)) is some(message) {
    number += 1
    size = readable_size(message, number, warn)
    if number == 1 and message.is_folder_data() { continue }
    ending.note(message)
    messages.push(Mail.parse(message.bytes[..size]))
  }

  // A request is never replaced, so it mustn't be recorded with half of its header.
  if ending.is_in_header() {
    _ = messages.pop()
    warn("the last message is cut off in its header, so it wasn't read")
  }

  messages
}

// Returns how many of the message's bytes to read, and warns if it may hide other mail.
fn readable_size(message: mbox.Message, number: Int, warn: fn(LogLine)) -> Int {
  if length_covers_separator(message.bytes) {
    warn("message {number} may hide other messages in its Content-Length")
  }

  // A sender could have typed what follows a cut, so that's never read. Nothing marks what's left
  // as damaged: it only counts as that because `Mail.parse` finds no line break at its end.
  cut = cut_in(message) else return message.bytes.size
  warn("message {number} may be cut off, and may hide another message")
  cut
}

fn unlimited_reader() -> mbox.Reader {
  var reader = mbox.Reader.new()
  reader.max_message_bytes = system.no_limit
  reader
}

// The mbox package has no call that says whether a line is a separator, so the checks below have it
// split the bytes in question. It only reads what starts with a separator, so this puts one in
// front. A second message then means that the bytes hold one.
fn as_mbox(bytes: [u8]) -> List<u8> { concat(["From -\n", bytes]) }

// ## A Content-Length that takes in other messages

// It may be the mail store's, around a body that only looks like more mail. Or it may be the
// sender's, and take in the messages that follow. Only the operator can tell which.
fn length_covers_separator(bytes: [u8]) -> Bool {
  // In a damaged header, the mbox reader may find a field that mime doesn't.
  if not (bytes.contains("\nFrom ") and bytes.lower_ascii().contains("content-length")) {
    return false
  }

  var parts = unlimited_reader(), unread: List<u8>? = as_mbox(bytes)
  parts.trusts_content_length = false
  _ = parts.next(() => unread.take())
  parts.next(() => unread.take()) is not none
}

// ## A delivery that broke off in mid-line, with the next added straight after it

// Returns how many of the message's bytes come before a separator line that starts in mid-line. The
// last of those is never a line break.
fn cut_in(message: mbox.Message) -> Int? {
  // A cut in the message's own separator line makes the next one's start look like the sender.
  if message.sender.contains("From ") { return 0 }

  var start = 0
  for line in message.bytes.split('\n') {
    below = message.bytes.slice(start + line.size + 1, message.bytes.size) else break
    if last_from(line) is some(at)
        and line[..at].any(byte => byte != '>')  // Otherwise it's escaped.
        and starts_message(line[at..], below) {
      return start + at
    }

    start += line.size + 1
  }

  none
}

fn last_from(line: [u8]) -> Int? {
  var at = try line.find_bytes("From ")
  while line[at + 1..].find_bytes("From ") is some(distance) { at += 1 + distance }
  at
}

// The fields that a mail server puts at the top of a header.
const top_fields: List<Text> = ["received", "return-path", "delivered-to"]

// Whether this is a separator line, with the start of a header below it.
fn starts_message(line: [u8], below: [u8]) -> Bool {
  messages = mbox.parse(as_mbox(concat([line, "\n"]))) catch _ { panic("it starts as an mbox") }
  [_, message] = messages else return false
  name = field_name(below.cut('\n').0)
  if message.received_at is not none { return name is not none or below.is_empty() }

  // The reader also takes "From 9:00 on 4 Jan 2027" for a separator, so that needs more proof. With
  // a semicolon, it's a Received field's own "From".
  name is some(first)
    and top_fields.any(field => first.equals_no_case_ascii(field))
    and not line.has(';')
}

fn field_name(line: [u8]) -> [u8]? {
  (name, some(_)) = line.cut(':') else return none
  if not name.is_empty() and name.all(byte => byte is '!'..='~') { name } else { none }
}

// ## A file that ends inside a header

// The mbox reader drops the blank line that ends a message, so one with no body looks like a header
// that's cut off. The file's last bytes tell them apart.
type Ending { last_bytes: List<u8> = [], is_all_header: Bool = false }

fn Ending.next_chunk(edit self, edit input: io.Reader) -> List<u8>? {
  chunk = try input.next()
  @last_bytes = concat([@last_bytes, chunk.last_items(3)]).last_items(3)
  chunk
}

// Takes each message in turn, since any may be the last.
fn Ending.note(edit self, message: mbox.Message) {
  @is_all_header = not has_blank_line(message.bytes)
}

fn Ending.is_in_header(self) -> Bool { @is_all_header and not has_blank_line(@last_bytes) }

fn has_blank_line(bytes: [u8]) -> Bool { bytes.contains("\n\n") or bytes.contains("\n\r\n") }
