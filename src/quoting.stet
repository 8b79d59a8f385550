// Separates what a sender wrote from what they quoted. A line that could be either counts as
// quoted.

import unicode

// Returns the sender's own lines, trimmed. Blank lines are kept, since they end paragraphs.
// `with_doubtful` adds those that end with "wrote:", or go on from the sender's with an indent.
pub fn own_lines(text: Str, with_doubtful: Bool = false) -> List<Str> {
  claim every line in result { not line.starts_with(">") and not line.starts_with("|") }

  lines = text.lines()
  var own = List<Str>(), is_in_quote = false
  for at, raw_line in lines {
    line = unicode.trim(raw_line)
    if line.is_empty() {
      is_in_quote = false
      own.push(line)
    } else if has_quote_mark(line) {
      is_in_quote = true
    } else if ends_own_text(line) {
      break
    } else if line.ends_with("wrote:") {
      if own.last() is some(previous) and starts_attribution(previous) { _ = own.pop() }
      if with_doubtful and not is_in_quote { own.push(line) }

      // If the quote has no marks, nothing shows where it ends.
      if not starts_with_quote_mark(lines[at + 1..]) { break }
    } else if with_doubtful and not is_in_quote and own.last() is some(last) and last != "" {
      own.push(line)
    } else if is_in_quote or is_indented(raw_line) {
      // Some mail programs quote by indenting, and some wrap a quoted line without marking its end.
      is_in_quote = true
    } else {
      own.push(line)
    }
  }

  own
}

// Returns the lines, trimmed, that may head a quote in any language. They may hold a name that the
// quoted sender chose. In flowed text, a line that ends with a space goes on in the next.
pub fn heading_lines(text: Str, is_flowed: Bool) -> Set<Text> {
  var headings = Set<Text>(), is_in_heading = false
  var is_above_quote = true  // The text of an HTML reply stops at its quote.
  for raw_line in reverse text.lines() {
    line = unicode.trim(raw_line)
    has_colon = line.ends_with(":") or line.ends_with("：")
    is_in_heading = (has_colon and is_above_quote)
      or line.ends_with("wrote:")
      or (is_in_heading and is_flowed and raw_line.ends_with(" "))
    if line.is_empty() { continue }
    if is_in_heading { headings.add(line) }
    is_above_quote = has_quote_mark(line)
  }

  headings
}

pub fn has_marked_quote(text: Str) -> Bool { text.lines().any(line => has_quote_mark(line)) }

fn has_quote_mark(line: Str) -> Bool { line.starts_with(">") or line.starts_with("|") }

// A single space is too often a slip. HTML can only indent with no-break spaces.
fn is_indented(line: Str) -> Bool {
  rest = line.strip_prefix(" ") else line.strip_prefix("\u{a0}") else line
  rest.chars.first() is some(char) and char.is_space()
}

fn starts_with_quote_mark(lines: [Str]) -> Bool {
  lines.first_where(line => not line.is_blank()) is some(first) and has_quote_mark(first.trim())
}

// Whether this could be the first half of "On 4 Jan 2027, Ann Lee <ann@corp.example> wrote:".
fn starts_attribution(line: Str) -> Bool {
  line.starts_with("On ") and line.bytes.any(byte => byte.is_digit())
}

const earlier_message_starts: List<Text> = ["---", "___", "from:", "*from:", "begin forwarded"]

// Whether a signature starts here, or an earlier message that's included with no quote marks.
fn ends_own_text(line: Str) -> Bool {
  lower = line.lower_ascii()
  line == "--" or earlier_message_starts.any(start => lower.starts_with(start))
}
