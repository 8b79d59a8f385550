// A slow, plain reader of RFC 5322's `mailbox`, with RFC 6532's UTF-8 and the limits in NOTES.md.
// It's the model for address.stet, so it mustn't share any code with that or with its libraries.
// Each rule takes the rest of the field, and returns what follows the part that it read.

// mailbox = [phrase] [CFWS] "<" addr-spec ">" [CFWS] / addr-spec
pub fn address_by_grammar(field: [u8]) -> Text? {
  if field.utf8() is none { return none }
  if address_spec(field) is some((address, rest)) and rest.is_empty() { return address }

  inside = try after_blanks(after_phrase(field) else field).strip_prefix("<")
  (address, rest) = try address_spec(inside)
  if after_blanks(try rest.strip_prefix(">")).is_empty() { address } else { none }
}

// addr-spec = [CFWS] dot-atom-text "@" dot-atom-text [CFWS]
fn address_spec(field: [u8]) -> (Text, [u8])? {
  start = after_blanks(field)
  domain = try (try after_dot_atom(start)).strip_prefix("@")
  rest = try after_dot_atom(domain)
  address = start[..start.size - rest.size]
  if not address.is_ascii() { return none }
  (address.utf8_lossy().lower_ascii(), after_blanks(rest))
}

// dot-atom-text = atom *("." atom)
fn after_dot_atom(field: [u8]) -> [u8]? {
  rest = try after_atom(field)
  if rest.strip_prefix(".") is some(next) { after_dot_atom(next) } else { rest }
}

// phrase = word *(word / "." / CFWS)
fn after_phrase(field: [u8]) -> [u8]? {
  var rest = try after_word(field)
  while (after_word(rest) else after_blanks(rest).strip_prefix(".")) is some(next) { rest = next }
  rest
}

// word = [CFWS] (atom / quoted-string)
fn after_word(field: [u8]) -> [u8]? {
  start = after_blanks(field)
  var rest = start.strip_prefix("\"") else return after_atom(start)
  while not rest.starts_with("\"") { rest = try after_character(rest) }
  rest[1..]
}

fn after_atom(field: [u8]) -> [u8]? {
  size = field.find_where(byte => not is_atom_byte(byte)) else field.size
  if size == 0 { none } else { field[size..] }
}

fn is_atom_byte(byte: u8) -> Bool {
  byte.is_letter() or byte.is_digit() or byte >= 0x80 or "!#$%&'*+-/=?^_`\{|}~".bytes.has(byte)
}

// CFWS = *(" " / TAB / comment)
fn after_blanks(field: [u8]) -> [u8] {
  rest = field.strip_prefix(" ") else field.strip_prefix("\t") else after_comment(field)
  if rest is some(next) { after_blanks(next) } else { field }
}

// comment = "(" *(comment / character) ")"
fn after_comment(field: [u8]) -> [u8]? {
  var rest = try field.strip_prefix("(")
  while not rest.starts_with(")") {
    rest = try if rest.starts_with("(") { after_comment(rest) } else { after_character(rest) }
  }

  rest[1..]
}

// character = ["\"] (visible / " " / TAB)
fn after_character(field: [u8]) -> [u8]? {
  rest = field.strip_prefix("\\") else field
  byte = try rest.first()
  if byte == '\t' or (byte >= ' ' and byte != 0x7f) { rest[1..] } else { none }
}
