// Finds where an approval is taken back.
//
// A decision is read strictly, a line at a time. This reads loosely, a word at a time, since a line
// break or a mark may end a sentence, or may just as well be in the middle of one.

part of verdict

// A run of letters, and all that's between it and the one before.
type Word { gap: Str, text: Str }

const approval_words = approvals.map(phrase => letter_runs(phrase))
const denial_words = denials.map(phrase => letter_runs(phrase))
const courtesy_words = courtesies.map(phrase => letter_runs(phrase))
const greeting_words = greetings.map(phrase => letter_runs(phrase))
const preface_words = courtesy_words + greeting_words + [letter_runs("sorry")]

// Whether a denial starts a clause, or a word such as "but" starts a sentence. The word at
// `after_approval` counts as starting one.
fn has_second_thought(words: [Word], after_approval: Int) -> Bool {
  // A preface such as "Sorry Ann" is skipped, so in "Sorry Ann but no", "but" starts the sentence.
  // On meeting a preface, the loop marks the word after it here.
  var starts_clause = List.filled(words.size + 1, false)
  var starts_sentence = List.filled(words.size + 1, false)
  starts_sentence[after_approval] = true

  var is_own_paragraph = true
  for at, word in words {
    if word.gap.contains("\n\n") { is_own_paragraph = false }
    is_sentence = starts_sentence[at] or word.gap.has('\n') or word.follows_possible_stop()
    is_clause = is_sentence or starts_clause[at] or word.follows_possible_break()
    if not is_clause { continue }

    is_reversal = word.is_one_of(reversals) or (is_own_paragraph and word.is_one_of(conditions))
    if (is_sentence and is_reversal) or starts_with_denial(words[at..]) { return true }

    for_each_preface(words[at..], (size, is_sure) => {
      starts_clause[at + size] = true
      if is_sentence and is_sure { starts_sentence[at + size] = true }
    })
  }

  false
}

// A preface is an apology, a courtesy or a greeting, with any name. This visits each that the words
// may start with, and gives its size and whether its name is surely one.
fn for_each_preface(words: [Word], visit: fn(Int, Bool)) {
  if phrase_size(words, preface_words) is some(size) { visit(size, true) }
  (size, name) = name_after_preface(words) else return

  // Nothing shows where a name ends, so any of its words may be the last.
  for name_size in 1..=name.size {
    visit(size + name_size, not may_be_other_words(name[..name_size]))
  }
}

fn words_of(text: Str) -> List<Word> {
  var words = List<Word>(), rest = text
  loop {
    (gap, from_word) = unicode.split_prefix_where(rest, char => not unicode.is_letter(char))
    if from_word.is_empty() { return words }
    (letters, after) = unicode.split_prefix_where(from_word, char => unicode.is_letter(char))
    words.push(Word { gap, text: letters })
    rest = after
  }
}

// Where the first approval's phrase ends. "I approve" goes on in "this", but not in "This".
fn approval_end(words: [Word]) -> Int {
  for at in 0..words.size {
    size = phrase_size(words[at..], approval_words) else continue
    next_sentence = words[at + 1..at + size].find_where(word => {
      word.follows_possible_stop() or (word.gap.has('\n') and word.is_capitalized())
    })

    return at + 1 + (next_sentence else size - 1)
  }

  panic("the first line has an approval")
}

// The size of the longest of these phrases that the words start with.
fn phrase_size(words: [Word], phrases: [List<Text>]) -> Int? {
  var longest: Int? = none
  for phrase in phrases {
    if phrase.size > words.size or phrase.size <= (longest else 0) { continue }
    var size = 0
    while size < phrase.size and words[size].spells(phrase[size]) { size += 1 }
    if size == phrase.size { longest = size }
  }

  longest
}

// A denial has to fill its clause, so "denied errors" isn't one.
fn starts_with_denial(words: [Word]) -> Bool {
  denial_words.any(phrase => {
    rest = after_denial(words, phrase) else return false
    next = rest.first() else return true
    next.follows_possible_break(ignoring: ")]}")
      or next.spells("because")
      or phrase_size(rest, preface_words) is not none
  })
}

// A denial with a courtesy inside it decides nothing, but is enough to cast doubt.
fn after_denial(words: [Word], phrase: [Text]) -> [Word]? {
  var rest = words
  for at, expected in phrase {
    while at > 0 and phrase_size(rest, courtesy_words) is some(size) { rest = rest[size..] }
    if not (try rest.first()).spells(expected) { return none }
    rest = rest[1..]
  }

  rest
}

// If the words start with a greeting or "sorry", returns its size and the name that may follow.
fn name_after_preface(words: [Word]) -> (Int, [Word])? {
  if phrase_size(words, greeting_words) is some(size) { return (size, name_at(words[size..])) }
  if not words[0].spells("sorry") { return none }

  // Most words that follow "sorry" aren't a name, as in "Sorry, I meant denied".
  name = name_at(words[1..])
  (1, name[..name.find_where(word => not word.is_capitalized() or word.text == "I") else name.size])
}

fn Word.spells(self, lower: Str) -> Bool { @text.equals_no_case_ascii(lower) }

fn Word.is_one_of(self, list: [Text]) -> Bool { list.any(lower => @spells(lower)) }

fn Word.is_capitalized(self) -> Bool {
  @text.chars.first() is some(char) and unicode.is_upper(char)
}
