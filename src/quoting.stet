// Separates what a sender wrote from what they quoted. A line that could be either counts as
// quoted.

import unicode
import ./verdict

// Returns the sender's own lines, trimmed. Blank lines are kept, since they end paragraphs.
// `with_doubtful` adds those of a heading that ends with "wrote:", and those that go on from the
// sender's with an indent.
pub fn own_lines(text: Str, with_doubtful: Bool = false) -> List<Str> {
  claim every line in result { not line.starts_with(">") and not line.starts_with("|") }

  numbered_own_lines(text, with_doubtful).map(line => line.text)
}

// `at` is the line's position in the whole text.
type OwnLine { at: Int, text: Str }

fn numbered_own_lines(text: Str, with_doubtful: Bool) -> List<OwnLine> {
  claim every line in result { not has_quote_mark(line.text) }

  lines = text.lines()
  var own = List<OwnLine>(), is_in_quote = false
  for at, raw_line in lines {
    line = unicode.trim(raw_line)
    if line.is_empty() {
      is_in_quote = false
      own.push(OwnLine { at, text: line })
    } else if has_quote_mark(line) {
      is_in_quote = true
    } else if ends_own_text(line) {
      break
    } else if line.ends_with("wrote:") {
      is_second_half = own.last() is some(previous)
        and previous.at == at - 1
        and is_wrapped_heading(previous.text, line)
      if is_second_half and not with_doubtful { _ = own.pop() }
      if with_doubtful and not is_in_quote { own.push(OwnLine { at, text: line }) }

      // If the quote has no marks, nothing shows where it ends.
      if not starts_with_quote_mark(lines[at + 1..]) { break }
    } else if with_doubtful and not is_in_quote and own.last() is some(last) and last.text != "" {
      own.push(OwnLine { at, text: line })
    } else if is_in_quote or is_indented(raw_line) {
      // Some mail programs quote by indenting, and some wrap a quoted line without marking its end.
      is_in_quote = true
    } else {
      own.push(OwnLine { at, text: line })
    }
  }

  own
}

// Whether the line at this position in `own_lines`, or a later unquoted line of its paragraph, ends
// with a colon. It may then be a quote's heading, with a name that the quoted sender chose. A later
// "On ... wrote:" doesn't count, since the name in that can't reach back to this line.
pub fn may_be_heading(text: Str, position: Int, is_flowed: Bool) -> Bool {
  start = numbered_own_lines(text, with_doubtful: false)[position].at
  var is_later_line = false, follows_on = false
  for raw_line in text.lines()[start..] {
    line = unicode.trim(raw_line)
    if is_later_line {
      is_quoted = has_quote_mark(line) or is_indented(raw_line) or ends_own_text(line)
      if line.is_empty() or is_quoted { return false }
      if starts_with_on(line) { follows_on = true }
    }

    if follows_on and line.ends_with("wrote:") { return false }
    if line.ends_with(":") or line.ends_with("：") { return true }

    // In flowed text, a line that ends with a space goes on in the next.
    if not (is_flowed and raw_line.ends_with(" ")) { is_later_line = true }
  }

  false
}

fn starts_with_on(line: Str) -> Bool {
  rest = line.strip_prefix("On") else return false
  not (rest.chars.first() is some(char) and unicode.is_letter(char))
}

pub fn has_marked_quote(text: Str) -> Bool { text.lines().any(line => has_quote_mark(line)) }

fn has_quote_mark(line: Str) -> Bool { line.starts_with(">") or line.starts_with("|") }

// A single space is too often a slip. HTML can only indent with no-break spaces.
fn is_indented(line: Str) -> Bool {
  rest = line.strip_prefix(" ") else line.strip_prefix("\u{a0}") else line
  rest.chars.first() is some(char) and char.is_space()
}

fn starts_with_quote_mark(lines: [Str]) -> Bool {
  lines.first_where(line => not line.is_blank()) is some(first) and has_quote_mark(first.trim())
}

const sentence_ends = ascii_set(".!?")
const non_digits = ascii_set_where(byte => not byte.is_digit())

// Whether these are the two halves of "On 4 Jan 2027, Ann Lee <ann@corp.example> wrote:".
fn is_wrapped_heading(first: Str, second: Str) -> Bool {
  if not first.starts_with("On ") or starts_with_on(second) { return false }

  // "On 2nd thought, hold off." is a sentence, but "On 4 Jan 2027, Ann B." may go on.
  numbers = first.split_in(non_digits).filter(digits => digits != "").size
  has_date = numbers > 1 or (numbers == 1 and first.trim_chars(sentence_ends) == first)
  has_date and not verdict.takes_approval_back(["Approved", first])
}

const earlier_message_starts: List<Text> = ["---", "___", "from:", "*from:", "begin forwarded"]

// Whether a signature starts here, or an earlier message that's included with no quote marks.
fn ends_own_text(line: Str) -> Bool {
  lower = line.lower_ascii()
  line == "--" or earlier_message_starts.any(start => lower.starts_with(start))
}
