// What a subject is about, and the tags and prefixes that lead it.

import unicode

const non_letters = ascii_set_where(byte => not byte.is_letter())

pub fn mentions_account(subject: Str) -> Bool {
  lower = subject.lower_ascii()
  lower.split_in(non_letters).any(word => word == "account" or word == "accounts")
}

// The subject without its leading tags and prefixes, which a reply may add, move, change or drop.
// If it has nothing else, the last of them stays.
pub fn topic_of(subject: Str) -> Str {
  var topic = unicode.trim(subject)
  while without_prefix(topic) is some(rest) and not rest.is_empty() { topic = rest }
  topic
}

pub fn tags_of(subject: Str) -> Set<Text> {
  var tags = Set<Text>(), remaining = unicode.trim(subject)
  while without_prefix(remaining) is some(rest) {
    if remaining.starts_with("[") { tags.add(remaining[1..].cut(']').0) }
    remaining = rest
  }

  tags
}

const prefix_words: List<Text> = ["re", "fw", "fwd", "aw", "wg", "sv", "antw"]

fn without_prefix(subject: Str) -> Str? {
  if subject.starts_with("[") { return unicode.trim(try subject.cut(']').1) }
  (word, rest) = subject.cut(':')
  if not prefix_words.any(prefix => word.equals_no_case_ascii(prefix)) { return none }
  unicode.trim(try rest)
}
