// What a message's body decides. quoting.stet picks out the sender's own lines and verdict.stet
// reads them. This checks their answer against each other way that the body could be taken.

import ./body { Body }
import ./quoting { Lines }
import ./verdict { Verdict, opening_line, opening_verdict, read_verdict, takes_approval_back }

pub data Reading { verdict: Verdict, own_words: Text = "" }

// The body is none if the message is damaged, or has no text.
pub fn Reading.of(readable: Body?, is_automatic: Bool) -> Reading {
  body = readable else return Reading {
    verdict: if is_automatic { :automatic_and_unreadable } else { :unreadable },
  }

  reading = as_delivered(body, is_automatic)
  if reading.verdict is not (:approves | :denies) { return reading }

  // Flowed text only decides if it says the same with its wrapped lines joined.
  typed = body.unwrapped else return reading
  joined = Lines.of(typed)
  is_agreed = verdict_of(joined, joined.own(), is_flowed: false) == reading.verdict
  if is_agreed { reading } else { Reading { ..reading, verdict: :unclear } }
}

fn as_delivered(body: Body, is_automatic: Bool) -> Reading {
  lines = Lines.of(body.text)
  own_lines = lines.own()

  // Words that may be someone else's decide nothing, and aren't shown as the sender's either.
  if starts_with_quoted_decision(own_lines, body) {
    return Reading { verdict: if is_automatic { :automatic } else { :unclear } }
  }

  is_flowed = body.unwrapped is not none
  Reading {
    verdict: if is_automatic { :automatic } else { verdict_of(lines, own_lines, is_flowed) },
    own_words: own_lines.join(" "),
  }
}

// Whether the lines start with a decision that the HTML version doesn't have outside its quotes.
// Any marks that are left in the plain version may be those of a quote inside the quote.
fn starts_with_quoted_decision(own_lines: [Str], body: Body) -> Bool {
  if body.page is none { return false }
  decision = opening_verdict(own_lines)
  decision is not :unclear
    and body.page_around_quotes() is some(text)
    and opening_verdict(Lines.of(text).own()) != decision
}

// A line that may or may not be the sender's own can't approve, but can take an approval back.
fn verdict_of(lines: Lines, own_lines: [Str], is_flowed: Bool) -> Verdict {
  verdict = read_verdict(own_lines)
  if verdict is not :approves { return verdict }

  position = opening_line(own_lines) else panic("an approval is on some line")
  is_doubtful =
    lines.may_be_heading(position, is_flowed) or takes_approval_back(lines.own_and_doubtful())
  if is_doubtful { :unclear } else { :approves }
}
