// Reads a decision from a sender's own words.
//
// The decision has to be the first thing that they say, and one of a few fixed phrases. Searching
// for "approved" would also find it in "not approved", in "has Bob approved this?", and in a quote
// whose form we don't know.

part names, punctuation, second_thoughts

import unicode

pub type Verdict =
  | approves
  | denies
  | unclear
  | automatic   // The message was sent by a program, as an out-of-office reply is.
  | unreadable  // The message is damaged, or has no text.
  | automatic_and_unreadable

const approvals: List<Text> = [
  "approved",
  "approve",
  "i approve",
  "i approve it",
  "i approve this",
  "i approve this request",
  "i approve the request",
  "request approved",
  "this is approved",
  "it is approved",
  "it's approved",
  "this request is approved",
  "the request is approved",
]

const denials: List<Text> = [
  "denied",
  "deny",
  "rejected",
  "reject",
  "declined",
  "decline",
  "not approved",
  "i do not approve",
  "i don't approve",
  "i deny this",
  "i deny this request",
  "i reject this",
  "i reject this request",
  "request denied",
  "request rejected",
  "this is denied",
  "this is not approved",
  "this request is denied",
  "the request is denied",
]

// Each of these may be followed by a name.
const thanks: List<Text> = ["thanks", "thank you", "many thanks"]

const greetings: List<Text> =
  thanks + ["hi", "hello", "hey", "dear", "good morning", "good afternoon", "good evening"]

const courtesies: List<Text> = [
  "yes", "ok", "okay", "sure", "thanks", "thank you", "please go ahead", "go ahead", "good morning",
  "good afternoon",
]

// An approval may go on with one of these, as it may with thanks.
const instructions: List<Text> = ["please proceed", "please set it up"]

// A later sentence that starts with one of these takes back an approval, or sets a condition.
const reversals: List<Text> = ["but", "however", "except", "actually", "wait", "not"]

// These only count in the approval's own paragraph, since legal footers start with them too.
const conditions: List<Text> = [
  "if", "unless", "only", "once", "when", "after", "until", "provided", "assuming", "pending",
  "subject", "no", "by",
]

type Clause {
  words: Text,  // in lower case
  text: Text,   // those, without courtesies
  gist: Text,   // what follows any greeting and name, so it's empty if that's the whole clause
  may_follow_approval: Bool,
}

// A sentence's clauses, from the first that isn't a greeting. There's always at least one.
type Sentence { clauses: List<Clause> }

// Takes the sender's own lines, where a blank one ends a paragraph.
pub fn read_verdict(lines: [Str]) -> Verdict {
  verdict = opening_verdict(lines)
  if verdict is :approves and takes_approval_back(lines) { :unclear } else { verdict }
}

// Whether the lines have an approval, wherever it is, and then words that take it back.
pub fn takes_approval_back(lines: [Str]) -> Bool {
  at = lines.find_where(line => has_approval(line)) else return false
  text = lines[at..].join("\n")
  words = words_of(text)
  has_second_thought(words, approval_end(words))
}

// Whether this line would take an approval back if it stood just below one.
pub fn could_take_approval_back(line: Str) -> Bool {
  has_second_thought(words_of(line), after_approval: 0)
}

fn has_approval(line: Str) -> Bool {
  split_sentences(line).any(text => Sentence.parse(text) is some(found) and found.is_approval())
}

// The position of the line that has the first sentence.
pub fn opening_line(lines: [Str]) -> Int? {
  rest = after_name_line(lines)
  at = try rest.find_where(line => first_sentence(line) is not none)
  lines.size - rest.size + at
}

// What the first sentence says, whether or not a later one takes it back.
pub fn opening_verdict(lines: [Str]) -> Verdict {
  at = opening_line(lines) else return :unclear
  line = unicode.trim(lines[at])

  // Any punctuation may be some mail program's mark for a quote.
  if not (line.chars.first() is some(char) and unicode.is_letter(char)) { return :unclear }

  sentence = first_sentence(lines[at]) else panic("the opening line has a sentence")
  if sentence.is_denial() { return :denies }
  if sentence.is_approval() { :approves } else { :unclear }
}

fn Sentence.is_approval(self) -> Bool {
  approvals.has(@clauses[0].text)
    and @clauses[0].is_unbroken()
    and @clauses[1..].all(clause => clause.may_follow_approval)
}

// Unlike an approval, a denial may go on to give a reason, in later clauses or after "because".
fn Sentence.is_denial(self) -> Bool {
  clause =
    @clauses.first_where(clause => clause.gist is not ("" | "no" | "sorry")) else return false
  is_denial_phrase(clause.text) and clause.is_unbroken()
}

// "Denied because of what?" is a question.
fn is_denial_phrase(words: Str) -> Bool {
  denials.has(before_reason(words)) and not words.contains("?")
}

fn before_reason(words: Str) -> Text { "{words} ".cut_text(" because ").0.trim() }

// Whether no courtesy stands inside the phrase, as "sure" does in "not sure approved".
fn Clause.is_unbroken(self) -> Bool { before_reason(@words).contains(before_reason(@text)) }

// Skips a first line such as "Ann,".
fn after_name_line(lines: [Str]) -> [Str] {
  at = lines.find_where(line => not line.is_empty()) else return lines
  line = normalized(lines[at])
  (name, some("")) = line.cut(',') else return lines
  is_name = name.words().count() == 1 and is_spelled_out(name) and after_name(name) == ""
  if is_name { lines[at + 1..] } else { lines }
}

fn normalized(line: Str) -> Text { unicode.lower(line).replace("\u{a0}", " ").replace("’", "'") }

fn first_sentence(line: Str) -> Sentence? {
  for text in split_sentences(line) {
    if Sentence.parse(text) is some(sentence) { return sentence }
  }

  none
}

// Returns none if the text says nothing, as a greeting or a "Thanks!" doesn't.
fn Sentence.parse(text: Str) -> Sentence? {
  var clauses = clauses_of(text)
  clauses.remove_range(0, try clauses.find_where(clause => clause.gist != ""))
  Sentence { clauses }
}

fn split_sentences(line: Str) -> List<Text> {
  marked = broken_at(normalized(line), spaced_stops)
  var sentences = List<Text>()
  for untrimmed in marked.lines() {
    piece = without_stops(untrimmed)
    if edit sentences.last() is some(before) and is_split_in_name(before, piece) {
      before.add(" {piece}")
    } else {
      sentences.push(piece)
    }
  }

  sentences
}

const word_ends = ascii_set(" .")

// The full stop in "Dear Dr. Lee" or "Hi J. Lee" ends no sentence, but in "Hi J. Approved" it does.
fn is_split_in_name(before: Str, after: Str) -> Bool {
  clause = before.cut_last(',').1 else before
  word = clause.split_in(word_ends).last() else return false
  is_title_or_initial(word)
    and Clause.new(clause, follows_comma: false).gist == ""
    and read_verdict([after]) is :unclear
}

fn clauses_of(sentence: Str) -> List<Clause> {
  marked = broken_at(sentence, sure_breaks)
  var clauses = List<Clause>()
  for part in marked.split('\n') {
    for at, written in part.split(',').list() {
      clause = Clause.new(written, follows_comma: at > 0)
      if clause.text != "" { clauses.push(clause) }
    }
  }

  clauses
}

fn Clause.new(written: Str, follows_comma: Bool) -> Clause {
  words = written.words().list().join(" ")
  text = without_courtesies(words)
  gist = after_address(words, greetings) else text
  is_thanks = gist == "" and after_address(words, thanks) == "" and is_spelled_out(words)
  Clause {
    words,
    text,
    gist,
    may_follow_approval: follows_comma and (is_thanks or instructions.has(text)),
  }
}

fn without_courtesies(words: Str) -> Text {
  var kept = List<Str>(), rest = words
  while not rest.is_empty() {
    if after_phrase(rest, courtesies) is some(after) {
      rest = after
    } else {
      (word, after) = rest.cut(' ')
      kept.push(word)
      rest = after else ""
    }
  }

  kept.join(" ")
}

// If the words start with one of the phrases, returns what follows it and any name.
fn after_address(words: Str, phrases: [Text]) -> Text? {
  var rest = words
  loop {
    if after_phrase(rest, phrases) is some(name) { return after_name(without_courtesies(name)) }
    rest = try after_phrase(rest, courtesies)
  }
}

fn after_phrase(words: Str, phrases: [Text]) -> Str? {
  for phrase in phrases {
    rest = words.strip_prefix(phrase) else continue
    if rest.is_empty() or rest.starts_with(" ") { return rest.trim_start() }
  }

  none
}

// Finds the "only" in "read-only", but no "no" in "noël".
fn letter_runs(word: Str) -> List<Text> {
  var spaced = ""
  for char in word.chars {
    spaced.push_char(if unicode.is_letter(char) { char } else { ' ' })
  }

  spaced.words().map(run => copy run)
}
