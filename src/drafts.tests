// Replies that quote an earlier message, as mail programs write them.
import codec
import ./verdict { Verdict }

// What the manager types.
pub table Answer | words: Str        | verdict: Verdict {
  nothing        | ""                | :unclear
  question       | "Who wrote this?" | :unclear
  approval       | "Approved."       | :approves
  denial         | "Denied."         | :denies
}

// A line of the message that's quoted, which may have a quote or a table of its own.
pub table Line | text: Str {
  approval     | "Approved."
  denial       | "Denied."
  greeted      | "Bob. Approved."
  blank        | ""
  marked       | "> May I?"
  barred       | "| Sales |"
}

// The HTML around a quote, and before and after each of its lines.
pub table Markup | start: Str                                   | mark: Str        | line_end: Str | end: Str {
  blockquote     | "<BLOCKQUOTE type=cite>"                     | ""               | "<br>"        | "</BLOCKQUOTE>"
  nested         | "<blockquote><blockquote>Hello</blockquote>" | ""               | "<br>"        | "</blockquote>"
  gmail          | `<div class="gmail_quote"><blockquote>`      | "<div>"          | "<br></div>"  | "</blockquote></div>"
  by_class       | `<div class="yahoo_quoted">`                 | ""               | "<br>"        | "</div>"
  by_id          | `<div id="divRplyFwdMsg"></div>`             | ""               | "<br>"        | ""
  by_type        | `<div type="cite">`                          | ""               | "<br>"        | "</div>"
  rule           | "<hr>"                                       | ""               | "<br>"        | ""
  inline_quote   | "<q>"                                        | ""               | "<br>"        | "</q>"
  escaped        | "<div>"                                      | "&gt; "          | "<br>\n"      | "</div>"
  spaced         | "<div>"                                      | "&nbsp; &nbsp; " | "<br>"        | "</div>"
  pre_marked     | "<pre>\n"                                    | "&gt; "          | "\n"          | "</pre>"
  pre_indented   | "<pre>"                                      | "    "           | "\n"          | "</pre>"
}

// Whether the quote is marked in its text, as it is in a plain reply, and not by an element.
pub fn Markup.is_textual(self) -> Bool { self is :escaped | :spaced | :pre_marked | :pre_indented }

pub fn Markup.has_blockquote(self) -> Bool { self is :blockquote | :nested | :gmail }

// The HTML around each paragraph that the manager types.
pub table Paragraph | start: Str                      | end: Str {
  bare              | ""                              | "<br><br>"
  p                 | "<p class=MsoNormal>\n  <span>" | "</span></p>"
  div               | `<div dir="ltr">`               | "</div><div><br></div>"
  thunderbird       | `<div class="moz-cite-prefix">` | "<br><br></div>"
  pre               | "<pre>"                         | "\n\n</pre>"
}

pub type Encoding = unencoded | quoted_printable | base64
pub type Lines = List<Line> where 1 <= it.size <= 5

pub data Draft {
  has_greeting: Bool,
  answer: Answer,
  is_below_quote: Bool,
  quoted: Lines,
  markup: Markup,
  paragraph: Paragraph,
  encoding: Encoding,
}

// Puts the quote among the manager's paragraphs, each of which is between `start` and `end`.
fn Draft.around(self, quote: Str, start: Str, end: Str) -> Text {
  greeting = if @has_greeting { "{start}Hi{end}" } else { "" }
  answer = "{start}{@answer.words}{end}"
  if @is_below_quote { greeting + quote + answer } else { greeting + answer + quote }
}

// `injected` is HTML that the quoted sender got into the start of the quote.
pub fn Draft.html_part(self, injected: Str = "") -> Text {
  lines = @quoted.map(line => @markup.mark + line.text.replace(">", "&gt;") + @markup.line_end)
  quote = "{@markup.start}{injected}{lines.join("")}{@markup.end}<br>"
  body = @around(quote, @paragraph.start, @paragraph.end)
  @encoding.part("html", "<html><body>{body}</body></html>")
}

// `mark` is put before each line of the quote.
pub fn Draft.plain_part(self, mark: Str) -> Text {
  quote = @quoted.map(line => "{mark}{line.text}\n").join("")
  @encoding.part("plain", @around("{quote}\n", "", "\n\n"))
}

fn Encoding.part(self, kind: Str, text: Str) -> Text {
  (name, body) = match self {
    :unencoded => ("8bit", copy text)
    :quoted_printable =>
      ("quoted-printable", text.bytes.map(byte => "={byte.hex(2).upper_ascii()}=\n").join(""))
    :base64 => ("base64", codec.base64(text))
  }

  "Content-Type: text/{kind}; charset=utf-8\nContent-Transfer-Encoding: {name}\n\n{body}\n"
}
