// Chooses which of a message's parts to read, and turns it into plain text.

import extra/mime
import ./html_text
import ./quoting

pub data Body {
  text: Text,
  unwrapped: Text? = none,  // If the text is flowed, this has its lines as the sender typed them.
  page: Text? = none,       // the HTML version to check the text against
}

// Returns none if the message has no text that can be read.
pub fn Body.of(take message: mime.Part) -> Body? {
  root = without_uuencoded_files(message)
  var plain = try first_part_body(root, "text/plain")
  parts = root.body_parts("text/html")
  page = parts.filter(part => is_html(part)).map(part => part.text_lossy()).join("")

  // Some mail programs drop a quote's marks when they make the plain version from the HTML one.
  if page.lower_ascii().contains("<blockquote") and not quoting.has_marked_quote(plain.text) {
    return first_part_body(root, "text/html")
  }

  if parts.first() is some(first) and is_html(first) { plain.page = page }
  plain
}

// The HTML version's text outside its quotes, if there's such a version and it has a quote.
pub fn Body.page_around_quotes(self) -> Text? {
  visible(try html_text.text_around_quotes(try @page))
}

// Only the first part is read. A later one may go on with a quote that the first one began.
fn first_part_body(root: mime.Part, preferred_type: Str) -> Body? {
  parts = root.body_parts(preferred_type)
  part = try parts.first()
  if part.headers.file_name() is not none { return none }

  // A wrong charset only garbles a few letters, but a damaged encoding may lose whole words.
  _ = part.decoded_body_strict() catch _ { return none }
  if is_html(part) {
    return Body { text: visible(html_text.text_above_quote(part.text_lossy())) }
  }

  text = visible(part.text_lossy())
  if not has_type_param(part, "format", "flowed") { return Body { text } }
  Body { unwrapped: unwrap_flowed(text, deletes_space: has_type_param(part, "delsp", "yes")), text }
}

fn is_html(part: mime.Part) -> Bool { part.headers.content_type() == "text/html" }

fn has_type_param(part: mime.Part, name: Str, value: Str) -> Bool {
  part.headers.param_lossy("content-type", name) is some(found)
    and found.equals_no_case_ascii(value)
}

// Joins each unquoted line that ends with a space to the next. See RFC 3676.
fn unwrap_flowed(text: Str, deletes_space: Bool) -> Text {
  var joined = "", is_open = false
  for line in text.lines() {
    can_flow = not (line.is_blank() or line.starts_with(">") or line == "-- ")
    if is_open and can_flow {
      _ = joined.pop()
      if deletes_space { _ = joined.pop() }
      joined.add(line.trim_prefix(" "))
    } else {
      joined.add(line)
    }

    joined.push('\n')
    is_open = can_flow and line.ends_with(" ")
  }

  joined
}

// Editors leave these zero-width spaces and direction marks in what's typed.
const invisible_marks: List<Text> = ["\u{200b}", "\u{200e}", "\u{200f}", "\u{2060}", "\u{feff}"]

fn visible(take text: Text) -> Text {
  for mark in invisible_marks {
    if text.contains(mark) { text = text.replace(mark, "") }
  }

  text
}

// `body_parts` copies a part's whole header for each uuencoded file in it, and for each piece of
// text between them. Only the first piece is ever read, so this finds it under a short header.
fn without_uuencoded_files(take part: mime.Part) -> mime.Part {
  if part.is_multipart {
    var children = List<mime.Part>()
    for child in take part.parts { children.push(without_uuencoded_files(child)) }
    part.parts = children
    return part
  }

  headers = part.headers
  if headers.content_type() != "text/plain" or headers.transfer_encoding() is not :identity {
    return part
  }

  pieces = mime.Part { ..part, headers: header_for("text/plain") }.body_parts("text/plain")
  first = pieces.first()
    else return mime.Part { ..part, headers: header_for("application/octet-stream") }
  start = first.body_start - part.body_start
  mime.Part { ..part, body: part.body[start..start + first.body.size] }
}

fn header_for(kind: Str) -> mime.Headers { mime.Headers.parse("Content-Type: {kind}\n\n") }
