// The name that may follow a greeting or thanks.
//
// Both readers go by `fits_name`. `after_name` is given one clause, whose marks have been dealt
// with. `name_at` is given the rest of the reply, and so has to find where the name ends too.

part of verdict

const max_name_words = 3

// Like the reversals and the conditions, these are never part of a name.
const not_names: List<Text> = [
  // Words that decide
  "approve", "approves", "approved", "approving", "unapproved", "disapprove", "disapproved", "deny",
  "denies", "denied", "denying", "reject", "rejects", "rejected", "rejecting", "decline",
  "declines", "declined", "declining", "refuse", "refuses", "refused", "cancel", "canceled",
  "cancelled", "revoked", "withdrawn", "veto", "vetoed", "granted", "accepted", "agreed",
  // Words that negate
  "never", "nope", "nah", "none", "nothing", "nobody", "neither", "nor", "cannot", "cant", "dont",
  "wont", "isnt", "without", "negative", "sorry", "unfortunately", "sadly", "stop", "hold",
  "ignore", "disregard", "wrong", "struck",
  // Words that set a condition, or leave a doubt
  "providing", "assume", "suppose", "supposing", "given", "depending", "depends", "contingent",
  "condition", "conditions", "conditional", "conditionally", "provisionally", "tentatively",
  "temporarily", "awaiting", "before", "till", "upon", "whenever", "while", "whether", "as", "for",
  "although", "though", "yet", "otherwise", "else", "excluding", "because", "later", "tomorrow",
  "maybe", "perhaps", "possibly", "probably", "unsure", "hypothetically", "normally", "ideally",
  // Words that ask, or that bring in someone else's words
  "is", "was", "are", "were", "has", "have", "did", "does", "could", "would", "should", "who",
  "why", "what", "please", "say", "says", "saying", "wrote", "writes", "told", "tells", "replied",
  "asked", "asks", "answered", "noted", "thinks", "quote", "quoting", "forwarding", "according",
  "apparently", "previously",
]

const reserved_words = Set.of(reversals + conditions + not_names)

// Whether this word, in lower case, may stand in a name that has `size` words with it.
fn fits_name(word: Str, size: Int, is_first: Bool) -> Bool {
  // Said is a name too, but not in "Cho said".
  size <= max_name_words and (is_first or word != "said") and is_name_word(word)
}

fn is_name_word(word: Str) -> Bool {
  asks_or_quotes = word.ends_with(":")
    or word.starts_with(">")
    or word.starts_with("|")
    or word.char_list().any(char => char is '?' | '"' | '“')
  not asks_or_quotes
    and not word.contains("n't")
    and not letter_runs(word).any(run => reserved_words.has(run))
}

// Whether each word starts as a name would, and not with a bracket, a digit or a quotation mark.
fn is_spelled_out(words: Str) -> Bool {
  words.words().all(
    word => word.chars.first() is some(char) and (unicode.is_letter(char) or char is '&' | '@')
  )
}

const titles: List<Text> = ["mr", "mrs", "ms", "mx", "dr", "prof"]

fn is_title_or_initial(word: Str) -> Bool { titles.has(word) or word.char_count() == 1 }

// Returns what follows the name that this clause's words start with, if they do.
fn after_name(words: Str) -> Text {
  var rest = words
  for size in 1..=max_name_words {
    (word, after) = rest.cut(' ')
    if not fits_name(word, size, is_first: size == 1) { break }
    rest = after else ""
  }

  rest
}

// A word of a name may have several runs of letters, as "Jean-Luc" does.
const max_name_runs = 4 * max_name_words

// The longest name that the words may start with. It may run over a comma or a line break, and
// `may_be_other_words` says when that's in doubt.
fn name_at(words: [Word]) -> [Word] {
  runs = words.first_items(max_name_runs)
  var size = 0
  for at, word in runs {
    if at == 0 or word.gap.chars.any(char => char.is_space()) { size += 1 }
    follows_title = at > 0 and is_title_or_initial(unicode.lower(runs[at - 1].text))
    is_in_name = phrase_size(words[at..], greeting_words) is none  // That has a name of its own.
      and fits_name(normalized(word.text), size, is_first: at == 0)
      and normalized("{word.gap}{word.text}") != "'t"  // "don't" is two runs here.
      and (follows_title or not word.follows_sure_stop())
    if not is_in_name { return runs[..at] }
  }

  runs
}

// Whether what follows a comma or a line break in this name looks like something else, as in
// "Thanks, let me know", in "Let me know" below "Thanks", or in a signature's second line.
fn may_be_other_words(name: [Word]) -> Bool {
  at = name.find_where(word => word.follows_sure_break()) else return false
  first = name[at]
  if first.text == "I" or name[at + 1..].any(word => word.follows_sure_break()) { return true }

  starts_as_sentence = first.is_capitalized() and first.text != unicode.upper(first.text)
  is_wrapped = first.gap.is_blank() and not starts_as_sentence
  not is_wrapped and not name[at..].all(word => word.is_capitalized())
}
