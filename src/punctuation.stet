// Where a sentence or a clause ends.
//
// There are two answers, on purpose, and each errs toward not approving.
// - A *sure* stop or break is one of a few marks, spaced as usual. The decision is only split at
//   those, so any other mark stays on its word, and "approved?" or "approved.pdf" is no phrase.
// - A *possible* one is any mark that might be meant as one. Second thoughts may start at those, so
//   that odd punctuation can't hide them.
// A name goes by the sure ones for both readers.

part of verdict

const sure_stops = ".!;".char_list()
const possible_stops = sure_stops + "?…！？；。".char_list()

const spaced_stops = sure_stops.map(stop => "{stop} ")

// A comma is a sure break too. It's kept apart since only a comma lets thanks follow an approval.
const sure_breaks: List<Text> = [": ", " - ", "–", "—"]

// Marks that only quote, stress or join words.
const dressings = "\"'`‘’“”„«»*_&@".char_list()

// ## For the decision, which is read a line at a time

// Returns the text with a line break in place of each of these marks.
fn broken_at(take text: Text, marks: [Text]) -> Text {
  for mark in marks {
    if text.contains(mark) { text = text.replace(mark, "\n") }
  }

  text
}

const stops_and_space = ascii_set_where(byte => byte == ' ' or sure_stops.has(Char(byte)))

fn without_stops(sentence: Str) -> Str { sentence.trim_chars(stops_and_space) }

// ## For second thoughts, where a line break may also stand for a space

const spaced_or_wrapped_stops = spaced_stops + sure_stops.map(stop => "{stop}\n")

fn Word.follows_sure_stop(self) -> Bool { spaced_or_wrapped_stops.any(stop => @gap.contains(stop)) }

fn Word.follows_sure_break(self) -> Bool {
  @gap.has('\n') or @gap.has(',') or sure_breaks.any(mark => @gap.contains(mark))
}

fn Word.follows_possible_stop(self) -> Bool {
  if @gap.chars.any(char => char != '.' and possible_stops.has(char)) { return true }

  // The full stops in "1.5" and in "it@corp.no" end no sentence.
  after_first = @gap.cut('.').1 else return false
  after_first.split('.').any(after => {
    is_in_number = after.get(0) is some(byte) and byte.is_digit()
    not is_in_number and (@gap != "." or @is_capitalized())
  })
}

// Whether a line break or a mark comes before the word, unless that just joins or dresses words.
fn Word.follows_possible_break(self, ignoring: Str = "") -> Bool {
  @gap.has('\n')
    or (@gap is not ("-" | "/") and @gap.chars.any(char => {
      not (char.is_space() or char.is_digit() or dressings.has(char) or ignoring.chars.has(char))
    }))
}
