// Turns a reply that was only sent as HTML into plain text.

import html

const quote_elements: List<Text> = ["blockquote", "q", "hr"]
const unseen_elements: List<Text> = ["script", "style", "title"]
const struck_elements: List<Text> = ["s", "strike", "del"]
const line_elements: List<Text> = ["div", "p", "li", "tr", "table", "h1", "h2", "h3", "pre"]

// Parts of the class, id or type that mail programs give to a quote, or to the header above one.
const quote_names: List<Text> = ["quote", "cite", "rplyfwd", "forward"]

// Returns the text above the first quote. The rest is never read, because the quoted sender wrote
// some of its tags, and could have made the quote seem to end early.
pub fn text_above_quote(source: Str) -> Text {
  var text = "", is_unseen = false, is_preformatted = false
  for token in html.tokens(source) {
    match token {
      :start(tag) => {
        if starts_quote(tag) { break }
        is_unseen = unseen_elements.has(tag.name)
        if tag.name == "pre" { is_preformatted = true }
        if tag.name == "br" { text.push('\n') }
        if line_elements.has(tag.name) { end_line(edit text) }
        if struck_elements.has(tag.name) { text.add("[struck out] ") }
      }
      :end(name) => {
        is_unseen = false
        if name == "pre" { is_preformatted = false }
        if line_elements.has(name) { end_line(edit text) }
        if name == "p" { text.push('\n') }
      }
      :text(_) if is_unseen => {}
      :text(run) => if is_preformatted { text.add(run) } else { add_run(edit text, run) }
      :comment(_) => {}
    }
  }

  text
}

fn starts_quote(tag: html.Tag) -> Bool {
  names = ["class", "id", "type"].map(key => copy tag.get(key) else "").join(" ").lower_ascii()
  quote_elements.has(tag.name) or quote_names.any(name => names.contains(name))
}

fn is_at_line_start(text: Str) -> Bool { text.is_empty() or text.ends_with("\n") }

fn end_line(edit text: Text) {
  if not is_at_line_start(text) { text.push('\n') }
}

// Outside <pre>, whitespace neither breaks a line nor indents one.
fn add_run(edit text: Text, run: Str) {
  spaced = run.replace("\r", " ").replace("\n", " ")
  text.add(if is_at_line_start(text) { spaced.trim_start() } else { spaced[..] })
}
