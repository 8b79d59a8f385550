// Turns the HTML version of a reply into plain text.

import html

const quote_elements: List<Text> = ["blockquote", "q", "hr"]
const unseen_elements: List<Text> = ["script", "style", "title"]
const struck_elements: List<Text> = ["s", "strike", "del"]
const line_elements: List<Text> = ["div", "p", "li", "tr", "table", "h1", "h2", "h3", "pre"]

// Parts of the class, id or type that mail programs give to a quote, or to the header above one.
const quote_names: List<Text> = ["quote", "cite", "rplyfwd", "forward"]

// Returns the text above the first quote. The rest never decides, because the quoted sender wrote
// some of its tags, and could have made the quote seem to end early.
pub fn text_above_quote(source: Str) -> Text {
  tokens = html.tokens(source)
  text_of(tokens[..tokens.find_where(token => starts_quote(token)) else tokens.size])
}

// Returns the text with a > in place of each quote, or none if there's no quote. Only a
// <blockquote> is taken to end, and even that can be faked, so this may only rule a decision out.
pub fn text_around_quotes(source: Str) -> Text? {
  tokens = html.tokens(source)
  var start = try tokens.find_where(token => starts_quote(token))
  var text = text_of(tokens[..start])
  while quote_size(tokens[start..]) is some(size) {
    rest = tokens[start + size..]
    own_size = rest.find_where(token => starts_quote(token)) else rest.size
    text.add("\n>\n\n{text_of(rest[..own_size])}")
    start += size + own_size
  }

  text
}

// Returns how many tokens there are up to the end of the first <blockquote>, unless a rule comes
// before that.
fn quote_size(tokens: [html.Token]) -> Int? {
  var depth = 0
  for at, token in tokens {
    match token {
      :start(tag) if tag.name == "hr" and depth == 0 => return none
      :start(tag) if tag.name == "blockquote" => depth += 1
      :end(name) if name == "blockquote" and depth > 0 => {
        depth -= 1
        if depth == 0 { return at + 1 }
      }
      else => {}
    }
  }

  none
}

fn text_of(tokens: [html.Token]) -> Text {
  var text = "", is_unseen = false, is_preformatted = false
  for token in tokens {
    match token {
      :start(tag) => {
        is_unseen = unseen_elements.has(tag.name)
        if tag.name == "pre" { is_preformatted = true }
        if tag.name == "br" { text.push('\n') }
        if line_elements.has(tag.name) { end_line(edit text) }
        if struck_elements.has(tag.name) { text.add("[struck out] ") }
      }
      :end(name) => {
        is_unseen = false
        if name == "pre" { is_preformatted = false }
        if line_elements.has(name) { end_line(edit text) }
        if name == "p" { text.push('\n') }
      }
      :text(_) if is_unseen => {}
      :text(run) => if is_preformatted { text.add(run) } else { add_run(edit text, run) }
      :comment(_) => {}
    }
  }

  text
}

fn starts_quote(token: html.Token) -> Bool {
  :start(tag) = token else return false

  // Thunderbird puts this before a <blockquote>, and the sender may type in it.
  if tag.get("class") == "moz-cite-prefix" and tag.name == "div" { return false }

  quote_elements.has(tag.name)
    or tag.attributes.any(((key, value)) => key is "class" | "id" | "type" and names_quote(value))
}

fn names_quote(value: Str) -> Bool {
  lower = value.lower_ascii()
  quote_names.any(name => lower.contains(name))
}

fn is_at_line_start(text: Str) -> Bool { text.is_empty() or text.ends_with("\n") }

fn end_line(edit text: Text) {
  if not is_at_line_start(text) { text.push('\n') }
}

// Outside <pre>, whitespace neither breaks a line nor indents one.
fn add_run(edit text: Text, run: Str) {
  spaced = run.replace("\r", " ").replace("\n", " ")
  text.add(if is_at_line_start(text) { spaced.trim_start() } else { spaced[..] })
}
