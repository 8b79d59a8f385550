// Reads a decision from a sender's own words.
//
// The decision has to be the first thing that they say, and one of a few fixed phrases. Searching
// for "approved" would also find it in "not approved", in "has Bob approved this?", and in a quote
// whose form we don't know.

import unicode

pub type Verdict =
  | approves
  | denies
  | unclear
  | automatic   // The message was sent by a program, as an out-of-office reply is.
  | unreadable  // The message is damaged, or has no text.

const approvals: List<Text> = [
  "approved",
  "approve",
  "i approve",
  "i approve it",
  "i approve this",
  "i approve this request",
  "i approve the request",
  "request approved",
  "this is approved",
  "it is approved",
  "it's approved",
  "this request is approved",
  "the request is approved",
]

const denials: List<Text> = [
  "denied",
  "deny",
  "rejected",
  "reject",
  "declined",
  "decline",
  "not approved",
  "i do not approve",
  "i don't approve",
  "i deny this",
  "i deny this request",
  "i reject this",
  "i reject this request",
  "request denied",
  "request rejected",
  "this is denied",
  "this is not approved",
  "this request is denied",
  "the request is denied",
]

const greetings: List<Text> = ["hi", "hello", "hey", "dear"]

const courtesies: List<Text> = [
  "yes", "ok", "okay", "sure", "thanks", "thank you", "please go ahead", "go ahead", "good morning",
  "good afternoon",
]

// A later sentence that starts with one of these takes back an approval, or sets a condition.
const reversals: List<Text> = ["but", "however", "except", "actually", "wait", "not"]

// These only count in the approval's own paragraph, since legal footers start with them too.
const conditions: List<Text> = [
  "if", "unless", "only", "once", "when", "after", "until", "provided", "assuming", "pending",
  "subject", "no", "by",
]

// A sentence's clauses, in lower case and without courtesies. There's always at least one.
type Sentence { clauses: List<Text>, paragraph: Int }

// Takes the sender's own lines, where a blank one ends a paragraph.
pub fn read_verdict(lines: [Str]) -> Verdict {
  sentences = sentences_of(lines)
  first = sentences.first() else return :unclear
  if first.is_denial() { return :denies }
  if first.is_approval() and not sentences[1..].any(later => later.undermines(first)) {
    return :approves
  }

  :unclear
}

fn Sentence.is_approval(self) -> Bool { @clauses is [only] and approvals.has(only) }

// Unlike an approval, a denial may go on to give a reason.
fn Sentence.is_denial(self) -> Bool {
  clause = @clauses.first_where(clause => clause != "no" and clause != "sorry") else return false
  denials.has(clause)
}

fn Sentence.undermines(self, approval: Sentence) -> Bool {
  opening = first_word(@clauses[0])
  @is_denial()
    or reversals.has(opening)
    or (@paragraph == approval.paragraph and conditions.has(opening))
}

fn first_word(clause: Str) -> Text { clause.cut(' ').0 }

// Returns the sentences that say something, so not a greeting or a "Thanks!".
fn sentences_of(lines: [Str]) -> List<Sentence> {
  var sentences = List<Sentence>(), paragraph = 0
  for line in lines {
    if line.is_empty() { paragraph += 1 }
    for sentence in split_sentences(line) {
      var clauses = clauses_of(sentence)
      if sentences.is_empty() and clauses.first() is some(first) and is_greeting(first) {
        _ = clauses.remove(0)
      }

      if not clauses.is_empty() { sentences.push(Sentence { clauses, paragraph }) }
    }
  }

  sentences
}

const sentence_ends = ascii_set(".!; ")

// A question mark stays on its word, so that "approved?" matches no phrase.
fn split_sentences(line: Str) -> List<Text> {
  plain = unicode.lower(line).replace("\u{a0}", " ").replace("’", "'")
  marked = plain.replace(". ", "\n").replace("! ", "\n").replace("; ", "\n")
  marked.lines().map(sentence => copy sentence.trim_chars(sentence_ends))
}

fn clauses_of(sentence: Str) -> List<Text> {
  marked = sentence.replace(": ", ",").replace(" - ", ",").replace("–", ",").replace("—", ",")
  marked.split(',').map(clause => without_courtesies(clause)).filter(clause => clause != "")
}

fn without_courtesies(clause: Str) -> Text {
  var padded = " {clause.words().list().join(" ")} "
  for courtesy in courtesies { padded = padded.replace(" {courtesy} ", " ") }
  padded.trim()
}

fn is_greeting(clause: Str) -> Bool {
  greetings.has(first_word(clause)) and clause.words().count() <= 3 and not clause.ends_with(":")
}
