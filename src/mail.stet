// Reads the facts that matter from one email.

import unicode
import extra/mime
import ./address { Sender }
import ./header
import ./html_text
import ./quoting { Lines }
import ./verdict { Verdict, opening_line, opening_verdict, read_verdict, takes_approval_back }

pub data Message {
  id: Text?,
  sender: Sender,
  received_at: Moment?,  // by the help desk's server
  subject: Text,
  verdict: Verdict,
  excerpt: Text,  // the start of the sender's own words
}

// What a message is recognized by in a later run. The record may come from a version of this tool
// that read it differently. So this leaves out what its words were taken to mean and, if it has an
// id, which of them were taken to be the sender's own.
pub fn Message.identity(self) -> Message {
  Message {
    ..self,
    verdict: match @verdict {
      :approves | :denies | :unclear => :unclear
      :automatic => :automatic
      :unreadable | :automatic_and_unreadable => :unreadable
    },
    excerpt: if @id is none { @excerpt } else { "" },
  }
}

// Whether these are one message, even if either was damaged or was read by another version.
pub fn Message.is_copy_of(self, other: Message) -> Bool {
  @id == other.id
    and @sender == other.sender
    and @received_at == other.received_at
    and @subject == other.subject
    and (@id is not none or @excerpt == other.excerpt)
}

// A message and its place in a thread. `ancestor_ids` are the messages that it follows.
pub data Mail { message: Message, ancestor_ids: List<Text> }

const excerpt_bytes = 200

// Any bytes make a Mail, so that one damaged message can't hold up the rest of the mailbox.
pub fn Mail.parse(bytes: [u8]) -> Mail {
  (root, problems) = mime.parse(bytes, mime.Limits {})
  headers = root.headers

  // A message that's cut off, or still being delivered, may stop right after "Approved".
  is_whole = problems.is_empty() and bytes.ends_with("\n")
  body = if is_whole { body_of(without_uuencoded_files(root)) } else { none }
  lines = Lines.of(body?.text else "")
  message = Message {
    id: header.message_ids(headers, "message-id").first(),
    sender: Sender.parse(header.raw_values(headers, "from")),
    received_at: header.receipt_time(headers),
    subject: on_one_line(headers.get_text("subject") else ""),
    verdict: match body {
      none => if header.is_automatic(headers) { :automatic_and_unreadable } else { :unreadable }
      some(found) => if header.is_automatic(headers) { :automatic } else { found.verdict(lines) }
    },
    excerpt: excerpt_of(lines.own()),
  }

  Mail {
    message,
    ancestor_ids: header.message_ids(headers, "in-reply-to")
      + header.message_ids(headers, "references"),
  }
}

// A message's text, and if that's flowed, the same with its lines as the sender typed them.
type Body { text: Text, unwrapped: Text? = none }

// Flowed text only decides if it says the same both ways.
fn Body.verdict(self, lines: Lines) -> Verdict {
  verdict = verdict_of(lines, is_flowed: @unwrapped is not none)
  typed = @unwrapped else return verdict
  is_agreed = verdict_of(Lines.of(typed), is_flowed: false) == verdict
  if is_agreed { verdict } else { :unclear }
}

// A line that may or may not be the sender's own can't approve, but can take an approval back.
fn verdict_of(lines: Lines, is_flowed: Bool) -> Verdict {
  own_lines = lines.own()
  verdict = read_verdict(own_lines)
  if verdict is not :approves { return verdict }

  position = opening_line(own_lines) else panic("an approval is on some line")
  is_doubtful =
    lines.may_be_heading(position, is_flowed) or takes_approval_back(lines.own_and_doubtful())
  if is_doubtful { :unclear } else { :approves }
}

// `body_parts` copies a part's whole header for each uuencoded file in it, and for each piece of
// text between them. Only the first piece is ever read, so this finds it under a short header.
fn without_uuencoded_files(take part: mime.Part) -> mime.Part {
  if part.is_multipart {
    var children = List<mime.Part>()
    for child in take part.parts { children.push(without_uuencoded_files(child)) }
    part.parts = children
    return part
  }

  headers = part.headers
  if headers.content_type() != "text/plain" or headers.transfer_encoding() is not :identity {
    return part
  }

  pieces = mime.Part { ..part, headers: header_for("text/plain") }.body_parts("text/plain")
  first = pieces.first()
    else return mime.Part { ..part, headers: header_for("application/octet-stream") }
  start = first.body_start - part.body_start
  mime.Part { ..part, body: part.body[start..start + first.body.size] }
}

fn header_for(kind: Str) -> mime.Headers { mime.Headers.parse("Content-Type: {kind}\n\n") }

// Some mail programs drop a quote's marks when they make the plain version from the HTML one.
fn body_of(root: mime.Part) -> Body? {
  plain = try first_part_body(root, "text/plain")
  parts = root.body_parts("text/html")
  page = parts.filter(part => is_html(part)).map(part => part.text_lossy()).join("")
  if page.lower_ascii().contains("<blockquote") and not quoting.has_marked_quote(plain.text) {
    return first_part_body(root, "text/html")
  }

  has_html_version = parts.first() is some(first) and is_html(first)
  if has_html_version and decides_by_quote(plain.text, page) { Body { text: "" } } else { plain }
}

// Whether the plain version starts with a decision that the HTML version doesn't have outside its
// quotes. Any marks that are left in the plain one may be those of a quote inside the quote.
fn decides_by_quote(plain: Str, page: Str) -> Bool {
  decision = opening_verdict(Lines.of(plain).own())
  decision is not :unclear
    and html_text.text_around_quotes(page) is some(text)
    and opening_verdict(Lines.of(visible(text)).own()) != decision
}

// Only the first part is read. A later one may go on with a quote that the first one began.
fn first_part_body(root: mime.Part, preferred_type: Str) -> Body? {
  parts = root.body_parts(preferred_type)
  part = try parts.first()
  if part.headers.file_name() is not none { return none }

  // A wrong charset only garbles a few letters, but a damaged encoding may lose whole words.
  _ = part.decoded_body_strict() catch _ { return none }
  if is_html(part) {
    return Body { text: visible(html_text.text_above_quote(part.text_lossy())) }
  }

  text = visible(part.text_lossy())
  if not has_type_param(part, "format", "flowed") { return Body { text } }
  Body { unwrapped: unwrap_flowed(text, deletes_space: has_type_param(part, "delsp", "yes")), text }
}

fn has_type_param(part: mime.Part, name: Str, value: Str) -> Bool {
  part.headers.param_lossy("content-type", name) is some(found)
    and found.equals_no_case_ascii(value)
}

// Joins each unquoted line that ends with a space to the next. See RFC 3676.
fn unwrap_flowed(text: Str, deletes_space: Bool) -> Text {
  var joined = "", is_open = false
  for line in text.lines() {
    can_flow = not (line.is_blank() or line.starts_with(">") or line == "-- ")
    if is_open and can_flow {
      _ = joined.pop()
      if deletes_space { _ = joined.pop() }
      joined.add(line.trim_prefix(" "))
    } else {
      joined.add(line)
    }

    joined.push('\n')
    is_open = can_flow and line.ends_with(" ")
  }

  joined
}

// Editors leave these zero-width spaces and direction marks in what's typed.
const invisible_marks: List<Text> = ["\u{200b}", "\u{200e}", "\u{200f}", "\u{2060}", "\u{feff}"]

fn visible(take text: Text) -> Text {
  for mark in invisible_marks {
    if text.contains(mark) { text = text.replace(mark, "") }
  }

  text
}

fn is_html(part: mime.Part) -> Bool { part.headers.content_type() == "text/html" }

fn excerpt_of(lines: [Str]) -> Text {
  words = on_one_line(lines.join(" "))
  if words.size <= excerpt_bytes { words } else { "{words.first_bytes(excerpt_bytes)}..." }
}

pub fn on_one_line(text: Str) -> Text { unicode.trim(text).words().list().join(" ") }
