// Separates what a sender wrote from what they quoted. A line that could be either never counts as
// the sender's own.

import unicode
import ./verdict

// Who wrote a line. It's doubtful if it's part of a heading that ends with "wrote:", or if it goes
// on from the sender's own line with an indent.
type Author = sender | doubtful | quoted

// Every line of a text, and its author.
pub type Lines { raw: List<Str>, authors: List<Author> } where raw.size == authors.size
  claim every at, author in @authors {
    author is :quoted or not has_quote_mark(unicode.trim(@raw[at]))
  }

pub fn Lines.of(text: Str) -> Lines {
  raw = text.lines()
  var authors = List.filled(raw.size, Author.quoted)

  // Once a line is quoted or indented, the rest of its paragraph goes with it, since some mail
  // programs wrap a quoted line without marking its end.
  var paragraph = Author.sender
  for at, raw_line in raw {
    line = unicode.trim(raw_line)
    if line.is_empty() {
      paragraph = :sender
      authors[at] = :sender
    } else if has_quote_mark(line) {
      paragraph = :quoted
    } else if ends_own_text(line) {
      break
    } else if line.ends_with("wrote:") {
      if paragraph is not :quoted { authors[at] = :doubtful }
      if at > 0
          and authors[at - 1] is :sender
          and is_wrapped_heading(unicode.trim(raw[at - 1]), line) {
        authors[at - 1] = :doubtful
      }

      // If the quote has no marks, nothing shows where it ends.
      if not starts_with_quote_mark(raw[at + 1..]) { break }
    } else {
      // Some mail programs quote by indenting.
      if paragraph is :sender and is_indented(raw_line) {
        starts_paragraph = at == 0 or unicode.trim(raw[at - 1]).is_empty()
        paragraph = if starts_paragraph { :quoted } else { :doubtful }
      }

      authors[at] = paragraph
    }
  }

  Lines { raw, authors }
}

// Returns the sender's own lines, trimmed. Blank lines are kept, since they end paragraphs.
pub fn Lines.own(self) -> List<Str> {
  claim every line in result { not line.starts_with(">") and not line.starts_with("|") }

  @lines_where(author => author is :sender)
}

// The same, with the doubtful lines among them.
pub fn Lines.own_and_doubtful(self) -> List<Str> {
  claim every line in result { not line.starts_with(">") and not line.starts_with("|") }

  @lines_where(author => author is not :quoted)
}

fn Lines.lines_where(self, is_wanted: fn(Author) -> Bool) -> List<Str> {
  var lines = List<Str>()
  for at, author in @authors {
    if is_wanted(author) { lines.push(unicode.trim(@raw[at])) }
  }

  lines
}

// All the lines, from the one at this position in `own`.
fn Lines.starting_at_own(self, position: Int) -> [Str] {
  var own_count = 0
  for at, author in @authors {
    if author is :sender { own_count += 1 }
    if own_count > position { return @raw[at..] }
  }

  panic("the position is that of one of the sender's lines")
}

// Whether the line at this position in `own`, or a later unquoted line of its paragraph, ends
// with a colon. It may then be a quote's heading, with a name that the quoted sender chose. A later
// "On ... wrote:" doesn't count, since the name in that can't reach back to this line.
pub fn Lines.may_be_heading(self, position: Int, is_flowed: Bool) -> Bool {
  var is_later_line = false, follows_on = false
  for raw_line in @starting_at_own(position) {
    line = unicode.trim(raw_line)
    if is_later_line {
      is_quoted = has_quote_mark(line) or is_indented(raw_line) or ends_own_text(line)
      if line.is_empty() or is_quoted { return false }
      if starts_with_on(line) { follows_on = true }
    }

    if follows_on and line.ends_with("wrote:") { return false }
    if line.ends_with(":") or line.ends_with("：") { return true }

    // In flowed text, a line that ends with a space goes on in the next.
    if not (is_flowed and raw_line.ends_with(" ")) { is_later_line = true }
  }

  false
}

fn starts_with_on(line: Str) -> Bool {
  rest = line.strip_prefix("On") else return false
  not (rest.chars.first() is some(char) and unicode.is_letter(char))
}

pub fn has_marked_quote(text: Str) -> Bool { text.lines().any(line => has_quote_mark(line)) }

fn has_quote_mark(line: Str) -> Bool { line.starts_with(">") or line.starts_with("|") }

// A single space is too often a slip. HTML can only indent with no-break spaces.
fn is_indented(line: Str) -> Bool {
  rest = line.strip_prefix(" ") else line.strip_prefix("\u{a0}") else line
  rest.chars.first() is some(char) and char.is_space()
}

fn starts_with_quote_mark(lines: [Str]) -> Bool {
  lines.first_where(line => not line.is_blank()) is some(first) and has_quote_mark(first.trim())
}

const sentence_ends = ascii_set(".!?")
const non_digits = ascii_set_where(byte => not byte.is_digit())

// Whether these are the two halves of "On 4 Jan 2027, Ann Lee <ann@corp.example> wrote:".
fn is_wrapped_heading(first: Str, second: Str) -> Bool {
  if not first.starts_with("On ") or starts_with_on(second) { return false }

  // "On 2nd thought, hold off." is a sentence, but "On 4 Jan 2027, Ann B." may go on.
  numbers = first.split_in(non_digits).filter(digits => digits != "").size
  has_date = numbers > 1 or (numbers == 1 and first.trim_chars(sentence_ends) == first)

  // A heading isn't shown, and the operator has to see a line that could be a refusal. Whether the
  // reply approves isn't known yet, so the line is judged by itself.
  has_date and not verdict.could_take_approval_back(first)
}

const earlier_message_starts: List<Text> = ["---", "___", "from:", "*from:", "begin forwarded"]

// Whether a signature starts here, or an earlier message that's included with no quote marks.
fn ends_own_text(line: Str) -> Bool {
  lower = line.lower_ascii()
  line == "--" or earlier_message_starts.any(start => lower.starts_with(start))
}
