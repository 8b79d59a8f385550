import unicode
import ./drafts { Answer, Draft }
import ./mail { message_of, multipart, on_one_line }

test "a quote that's only marked in the HTML version is still a quote" {
  page = "Content-Type: text/html\n\n<blockquote>Approved</blockquote>Who wrote this?"
  unmarked = multipart("alternative", ["\nApproved\n\nWho wrote this?", page])
  expect message_of(unmarked).verdict == :unclear

  below = "Content-Type: text/html\n\n<blockquote>May I?</blockquote>Approved"
  marked = multipart("alternative", ["\n> May I?\n\nApproved", below])
  expect message_of(marked).verdict == :approves
}

fn verdict_of_both(draft: Draft, mark: Str) -> Verdict {
  message_of(multipart("alternative", [draft.plain_part(mark), draft.html_part()])).verdict
}

test "a reply in both versions says what its own words do, whatever it quotes" (draft: Draft) {
  // Only a <blockquote> shows where a quote element ends.
  is_read = not draft.is_below_quote or draft.markup.is_textual() or draft.markup.has_blockquote()
  expect verdict_of_both(draft, "> ") == if is_read { draft.answer.verdict } else { :unclear }
}

test "a quote never decides, even if the plain version has lost its marks" (draft: Draft) {
  if draft.markup.is_textual() { return }
  verdict = verdict_of_both(draft, "")

  // An answer may be missed if it's below the quote, or if the quote seems to take it back.
  if draft.is_below_quote or draft.quoted.has(:denial) {
    expect verdict == draft.answer.verdict or verdict == :unclear
  } else {
    expect verdict == draft.answer.verdict
  }
}

test "a quoted approval is ignored although the plain version has some other mark, or none" {
  (plain, page) = each(
    ("Approved\n\n> May I?", "<blockquote>Approved<br><br>&gt; May I?</blockquote>"),
    ("> May I?\n\nApproved", "<blockquote>&gt; May I?<br><br>Approved</blockquote>"),
    ("Approved\n\nWho?\n| Maria", "<blockquote>Approved</blockquote>Who?<br>| Maria"),
    ("Approved\n\nWho?", `<div class="gmail_quote">Approved</div>Who?`),
  )

  both = multipart("alternative", ["\n{plain}", "Content-Type: text/html\n\n{page}"])
  expect message_of(both).verdict == :unclear
}

test "the replies that common mail programs write approve" {
  heading = "On 4 Jan 2027, Ann wrote:"
  (plain, page) = each<(Text, Text)>(
    (
      "Approved\n\n{heading}\n> May I?",
      "Approved<div class=gmail_quote>{heading}<blockquote>May I?</blockquote></div>",
    ),
    (
      "{heading}\n> May I?\n\nApproved",
      "<div class=gmail_quote>{heading}<blockquote>May I?</blockquote>Approved</div>",
    ),
    (
      "{heading}\n> May I?\n\nApproved",
      "<div class=moz-cite-prefix>{heading}</div><blockquote>May I?</blockquote>Approved",
    ),
    (
      "Approved\n\n________\nFrom: Ann\n\nMay I?",
      "<p>Approved</p><hr><div id=divRplyFwdMsg>From: Ann</div>May I?",
    ),
    (
      "Approved\n\nIf this isn't for you, delete it.\n\n> May I?",
      "<div>Approved</div><div>If this isn't for you, delete it.</div><blockquote>May I?</blockquote>",
    ),
  )

  both = multipart("alternative", ["\n{plain}", "Content-Type: text/html\n\n{page}"])
  expect message_of(both).verdict == :approves
  expect message_of(multipart("mixed", [
    "\n{plain}",
    "Content-Type: text/html\n\n<hr>A footer",
  ])).verdict == :approves
}

test "a requester who calls herself Approved isn't approved by the heading of her quote" {
  text = "\nApproved. Ann <ann@corp.example> writes:\n\n> May I?\n\nNo. Why do you need it?\n"
  expect message_of(text).verdict == :unclear
}

// How mail programs head a quote, with a * for the name that its author chose.
const headings: List<Text> = [
  "On 4 Jan 2027, * wrote:",
  "* wrote:",
  "* <ann@corp.example> writes:",
  "* schreef op 04-01-2027 om 09:00:",
  "* <ann@corp.example> schrieb am Mo., 4. Jan. 2027, 09:00:",
  "* a écrit\u{a0}:",
  "* 於 2027/1/4 寫道：",
]

table Layout | content_type: Str           | quote: Str {
  plain      | "text/plain"                | "\n> May I?\n\n"
  spaced     | "text/plain"                | "\n\n> May I?\n\n"
  flowed     | "text/plain; format=Flowed" | "\n> May I?\n\n"
  html       | "text/html"                 | "<blockquote>May I?</blockquote>"
}

// A reply that has the manager's words above and below a quote. Flowed text may wrap at any space.
fn Layout.reply(self, above: Str, heading: Str, below: Str) -> Text {
  top = match self {
    :plain | :spaced => "{above}\n{heading}"
    :flowed => "{above}\n{heading.replace(" ", " \n")}"
    :html => "{above}<div class=moz-cite-prefix>{heading.replace("<", "&lt;")}<br></div>"
  }

  "Content-Type: {@content_type}; charset=utf-8\n\n{top}{@quote}{below}\n"
}

test "no name in the heading of a quote approves" (layout: Layout, rest: Text) {
  name = "{each("Approved.", "I approve!", "Hi Ann, approved;")} {on_one_line("Ann{rest}")}"
  for heading in headings {
    for above in ["", "Hi,"] {
      text = layout.reply(above, heading.replace("*", name), "Why?")
      expect (text, message_of(text).verdict) != (text, :approves)
    }
  }
}

// Breaks the line at each of its first spaces for which `breaks` says so.
fn wrapped(line: Str, breaks: [Bool]) -> Text {
  var text = ""
  for at, word in line.split(' ').list() {
    if at > 0 {
      text.push(if breaks.get(at - 1) == true { '\n' } else { ' ' })
    }

    text.add(word)
  }

  text
}

test "no name approves, however its heading is wrapped and whatever is quoted" (
  breaks: List<Bool>,
  quoted: Answer,
) {
  name = each("Approved. Ann Lee", "Hi, I approve! Ann", "Approved. Online Sales")
  for heading in headings {
    for above in ["", "Hi,\n", "Hi,\n\n"] {
      for mark in ["> ", "\n> ", "", "\n"] {
        top = above + wrapped(heading.replace("*", name), breaks)
        text = "\n{top}\n{mark}{quoted.words}\n\nNo. Why?\n"
        expect (text, message_of(text).verdict) != (text, :approves)
      }
    }
  }
}

test "a decision counts above an On heading, however that's wrapped" (breaks: List<Bool>) {
  answer = each(Answer.approval, Answer.denial)
  for date in ["Monday", "4 Jan 2027 at 09:00"] {
    for quote in ["> May I?", "\n> My reasons:", "May I?", "\nMy reasons:"] {
      heading = wrapped("On {date}, Ann Lee <ann@corp.example> wrote:", breaks)
      text = "\n{answer.words}\n{heading}\n{quote}\n"
      expect (text, message_of(text).verdict) == (text, answer.verdict)
    }
  }
}

// The parts of a line that the manager writes last. Some look like the start of a heading.
table LineStart | text: Str {
  ordinary      | "Thinking it over"
  on            | "On reflection"
  on_number     | "On the S3 admin rights"
  on_date       | "On 4 Jan 2027 at 09:00 I said yes"
}

table LineEnd | text: Str            | takes_back: Bool {
  remark      | ", for a week."      | false
  unfinished  | ", Ann"              | false
  denial      | ", not approved."    | true
  bare_denial | " - denied"          | true
  reversal    | ". But wait for HR." | true
}

type LastLines = List<(LineStart, LineEnd)> where it.size <= 3

test "a quote below the manager's words changes neither what they decide nor what's shown" (
  lines: LastLines,
  breaks: List<Bool>,
) {
  gap = each("", "\n")
  own = "\nApproved.\n{gap}{lines.map(((start, end)) => "{start.text}{end.text}\n").join("")}"
  alone = message_of(own)
  expect (alone.verdict is :approves) == not lines.any(((_, end)) => end.takes_back)

  on_heading = wrapped("On 4 Jan 2027, Ann Lee <ann@corp.example> wrote:", breaks)
  for heading in [on_heading, "On Monday, Ann wrote:", "> Hello\nBob wrote:", "\nAnn wrote:"] {
    text = "{own}{heading}\n> May I?\n"
    message = message_of(text)
    expect (text, message.verdict) == (text, alone.verdict)
    expect (text, message.excerpt.starts_with(alone.excerpt)) == (text, true)
  }

  // Her last line may be the start of this heading, but not if it takes her approval back.
  if lines.last() is some((_, end)) and end.takes_back {
    expect message_of("{own}Ann Lee wrote:\n> May I?\n") == alone
  }
}

test "flowed text decides nothing that it wouldn't on one line, wherever it wraps" {
  line = each(
    "Approved requests need a cost centre.",
    "Denied requests are listed in the wiki.",
    "Hi Ann, I approve of the idea.",
    "Not approved yet",
    "Approved. I heard from: HR. Denied.",
    "Approved. It's for > 5 users. Denied.",
    "Approved. She starts on Monday.",
    "Denied. There's no budget.",
  )

  expected = message_of("\n{line}\n").verdict
  for at, byte in line.bytes {
    // With DelSp, the space at the end of a line isn't part of the text, so any word can be split.
    rest = if line[at + 1..].starts_with(">") { " {line[at + 1..]}" } else { copy line[at + 1..] }
    var bodies: List<Text> = []
    if byte == ' ' { bodies.push("\n\n{line[..=at]}\n{rest}") }
    if line[..at].has(' ') { bodies.push("; DelSp=Yes\n\n{line[..=at]} \n{rest}") }
    for body in bodies {
      text = "Content-Type: text/plain; format=flowed{body}\n"
      expect (text, message_of(text).verdict) == (text, expected)
    }
  }
}

test "a space at the end of a line only joins it to unquoted flowed text" {
  flowed = "Content-Type: text/plain; format=flowed\n\n"
  page = "Content-Type: text/html\n\nApproved <br>Maria<blockquote>May I?</blockquote>"
  text = each(
    "\nApproved \nMaria\n",
    "{flowed}Approved \n\nMaria\n",
    "{flowed}Approved \n> May I?\n",
    "{flowed}Approved \n-- \nMaria\n",
    "{flowed}Approved\n-- \nMaria. Not in on Fridays.\n",
    "{flowed}> May I? \n\nApproved\n",
    multipart("alternative", ["{flowed}Approved\nMaria\n\nMay I?", page]),
  )

  expect message_of(text).verdict == :approves
}

type Effect = nothing | keeps | voids

// What may come below a decision. The first that has an effect settles whether an approval counts.
table Sequel | text: Str                              | effect: Effect {
  words      | "She starts on Monday."                | :nothing
  repeat     | "Approved."                            | :nothing
  time       | "See you at 9:00"                      | :nothing
  colon      | "Add her to: "                         | :voids
  wide_colon | "理由："                               | :voids
  on_colon   | "On these days:"                       | :voids
  heading    | "Ann Lee <ann@corp.example> writes:"   | :voids
  on_heading | "On Monday, Ann wrote:\n> Dear Maria:" | :keeps
  blank      | ""                                     | :keeps
  quote      | "> Dear Maria:"                        | :keeps
  indented   | "    Dear Maria:"                      | :keeps
  signature  | "-- "                                  | :keeps
}

test "an approval counts just if no unquoted line of its paragraph then ends with a colon" (
  sequels: List<Sequel>,
) {
  below = sequels.map(sequel => "{sequel.text}\n").join("")
  is_void = sequels.first_where(sequel => sequel.effect is not :nothing)?.effect == :voids
  for above in ["", "Hi Bob,\n", "Ann,\n\n", "Hi,\nAnn wrote:\n> Bob said\nApproved.\n\n"] {
    text = "Content-Type: text/plain; charset=utf-8\n\n{above}Approved.\n{below}"
    expect (text, message_of(text).verdict) == (text, if is_void { :unclear } else { :approves })
    expect message_of(text.replace("Approved.", "Denied.")).verdict == :denies
  }
}

test "the manager's own decision counts above any heading that's set off from it" {
  answer = each(Answer.all)
  layout = each(Layout.all)
  heading = each(headings).replace("*", "Ann Lee")
  blank_line = if layout is :html { "<br><br>" } else { "\n" }
  expect message_of(layout.reply(answer.words + blank_line, heading, "")).verdict == answer.verdict

  // With no blank line, an approval may be the start of the heading, unless that starts with "On".
  is_doubtful = answer is :approval and not heading.starts_with("On ")
  expect message_of(layout.reply(answer.words, heading, "")).verdict
    == if is_doubtful { :unclear } else { answer.verdict }
}

test "a line that's only like a quote still takes an approval back" {
  body = each("Approved\n  if HR agrees", "Approved.\n\nBut first see what HR wrote:\n> Not yet")
  expect message_of("\n{body}\n").verdict == :unclear
}

test "what goes on from the manager's words can take an approval back, but can't give one" {
  indent = each("", " ", "  ", "\t", "\u{a0}\u{a0}", "  - ")
  above = each("", "Hi,\n", "Hi,\nOn 4 Jan 2027, Ann wrote:\n> But why?\n\n")
  ending = each("", ", as HR wrote:\n> Wait", ", as HR wrote:\n\nWait")
  for rest in ["If HR agrees", "But not yet", "Denied"] {
    for between in ["", "{indent}She starts on Monday.\n"] {
      text = "\n{above}Approved.\n{between}{indent}{rest}{ending}\n"
      expect (text, message_of(text).verdict) == (text, :unclear)
    }
  }

  has_unquoted_colon = ending != "" and indent is "" | " "
  expect message_of("\n{above}Approved.\n{indent}See you{ending}\n").verdict
    == if has_unquoted_colon { :unclear } else { :approves }
  expect message_of("\n{above}\t{indent}Approved{ending}\n").verdict == :unclear
}

test "no mark at the start of a line lets its decision count, or hides the reply's words" {
  decision = each("Approved", "Denied.", "Hi Ann, I approve")
  for code in 0..0x3100 {
    mark = Char.of(u32(code)) else continue
    if not unicode.is_punctuation_or_symbol(mark) or mark is '>' | '|' { continue }
    for above in ["", "Hi,\n "] {
      for line in ["{mark} {decision}", "{mark}{decision}", "{mark}{mark} {decision}"] {
        body = "{above}{line}\n\nWho wrote this?"
        message = message_of("Content-Type: text/plain; charset=utf-8\n\n{body}\n")
        expect (message.verdict, message.excerpt) == (:unclear, on_one_line(body))
      }
    }
  }
}

test "a marked decision's words are shown although the HTML version quotes it" {
  body = "{each(":", "#")} Approved\n\nWho?"
  page = "Content-Type: text/html\n\n<div class=gmail_quote>Approved</div>Who?"
  message = message_of(multipart("alternative", ["\n{body}", page]))
  expect (message.verdict, message.excerpt) == (:unclear, on_one_line(body))
}
