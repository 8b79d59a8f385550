import tasks
import time
import unicode
import ./address { Address }
import ./drafts { Answer, Draft }

pub fn message_of(text: Str) -> Message { Mail.parse(text).message }

fn multipart(kind: Str, parts: [Text]) -> Text {
  body = parts.map(part => "--b\n{part}\n").join("")
  "Content-Type: multipart/{kind}; boundary=b\n\n{body}--b--\n"
}

test "reads a reply" {
  text = """
    Received: from laptop (helo=a;b) by mx.corp.example;
     Mon, 4 Jan 2027 10:00:00 +0100 (CET)
    From: Maria
     <maria@corp.example>
    Subject: =?utf-8?Q?Re:_Caf=C3=A9=0Aaccount?=
    Message-ID: <3@corp.example>
    In-Reply-To: <2@corp.example>
    References: <1@corp.example>

    Approved.
    Maria

    > May I?

    """

  expect Mail.parse(text.replace("\n", each("\n", "\r\n"))) == Mail {
    message: Message {
      id: "3@corp.example",
      sender: :address(Address("maria@corp.example")),
      received_at: time.parse("2027-01-04T09:00:00Z"),
      subject: "Re: Café account",
      verdict: :approves,
      excerpt: "Approved. Maria",
    },
    ancestor_ids: ["2@corp.example", "1@corp.example"],
  }
}

test "the text is decoded before quotes are looked for" {
  base64 = "Content-Transfer-Encoding: base64\n\n"
  printable = "Content-Transfer-Encoding: quoted-printable\n\n"
  expect message_of("{base64}QXBwcm92ZWQ=\n").verdict == :approves
  expect message_of("{printable}Appro=\nved\n").verdict == :approves
  expect message_of("{printable}=3E Bob said =\nApproved\n").verdict == :unclear
}

test "an attachment or a forwarded message never approves" {
  attached = each(
    "Content-Type: message/rfc822\n\nFrom: maria@corp.example\n\nApproved",
    "Content-Disposition: attachment\n\nApproved",
    "Content-Disposition: inline; filename=bob.txt\n\nApproved",
  )

  expect message_of(multipart("mixed", ["\nSee this", attached])).verdict == :unclear
  expect message_of(multipart("mixed", [attached])).verdict == :unreadable
  expect message_of(multipart("mixed", ["\nApproved", attached])).verdict == :approves
}

test "HTML is read if there's no plain text" {
  page = "Content-Type: text/html\n\n"
  expect message_of("{page}<p>Approved</p><blockquote>Denied</blockquote>\n").verdict == :approves
  expect message_of("{page}<blockquote>\nApproved\n</blockquote>\n").verdict == :unclear
  expect message_of("{page}<div>&gt; Approved</div>\n").verdict == :unclear
  expect message_of(multipart("alternative", ["\nDenied", "{page}Approved"])).verdict == :denies
}

test "an HTML reply says what its own words do, whatever it quotes" (draft: Draft) {
  is_read = draft.markup.is_textual() or not draft.is_below_quote
  expect message_of(draft.html_part()).verdict
    == if is_read { draft.answer.verdict } else { :unclear }
}

table Tag        | html: Str {
  end_blockquote | "</blockquote>"
  end_div        | "</div>"
  end_q          | "</q>"
  end_page       | "</body></html><html><body>"
  comment        | "<!-- -->"
  paragraph      | "<p>"
}

test "no HTML inside a quote can end it" (draft: Draft, tags: List<Tag>, text: Text) {
  if draft.markup.is_textual() { return }
  injected = tags.map(tag => tag.html).join("") + text
  expect message_of(draft.html_part(injected)).verdict
    == if draft.is_below_quote { :unclear } else { draft.answer.verdict }
}

test "a quote that's only marked in the HTML version is still a quote" {
  page = "Content-Type: text/html\n\n<blockquote>Approved</blockquote>Who wrote this?"
  unmarked = multipart("alternative", ["\nApproved\n\nWho wrote this?", page])
  expect message_of(unmarked).verdict == :unclear

  below = "Content-Type: text/html\n\n<blockquote>May I?</blockquote>Approved"
  marked = multipart("alternative", ["\n> May I?\n\nApproved", below])
  expect message_of(marked).verdict == :approves
}

fn verdict_of_both(draft: Draft, mark: Str) -> Verdict {
  message_of(multipart("alternative", [draft.plain_part(mark), draft.html_part()])).verdict
}

test "a reply in both versions says what its own words do, whatever it quotes" (draft: Draft) {
  // Only a <blockquote> shows where a quote element ends.
  is_read = not draft.is_below_quote or draft.markup.is_textual() or draft.markup.has_blockquote()
  expect verdict_of_both(draft, "> ") == if is_read { draft.answer.verdict } else { :unclear }
}

test "a quote never decides, even if the plain version has lost its marks" (draft: Draft) {
  if draft.markup.is_textual() { return }
  verdict = verdict_of_both(draft, "")

  // An answer may be missed if it's below the quote, or if the quote seems to take it back.
  if draft.is_below_quote or draft.quoted.has(:denial) {
    expect verdict == draft.answer.verdict or verdict == :unclear
  } else {
    expect verdict == draft.answer.verdict
  }
}

test "a quoted approval is ignored although the plain version has some other mark, or none" {
  (plain, page) = each(
    ("Approved\n\n> May I?", "<blockquote>Approved<br><br>&gt; May I?</blockquote>"),
    ("> May I?\n\nApproved", "<blockquote>&gt; May I?<br><br>Approved</blockquote>"),
    ("Approved\n\nWho?\n| Maria", "<blockquote>Approved</blockquote>Who?<br>| Maria"),
    ("Approved\n\nWho?", `<div class="gmail_quote">Approved</div>Who?`),
  )

  both = multipart("alternative", ["\n{plain}", "Content-Type: text/html\n\n{page}"])
  expect message_of(both).verdict == :unclear
}

test "the replies that common mail programs write approve" {
  heading = "On 4 Jan 2027, Ann wrote:"
  (plain, page) = each<(Text, Text)>(
    (
      "Approved\n\n{heading}\n> May I?",
      "Approved<div class=gmail_quote>{heading}<blockquote>May I?</blockquote></div>",
    ),
    (
      "{heading}\n> May I?\n\nApproved",
      "<div class=gmail_quote>{heading}<blockquote>May I?</blockquote>Approved</div>",
    ),
    (
      "{heading}\n> May I?\n\nApproved",
      "<div class=moz-cite-prefix>{heading}</div><blockquote>May I?</blockquote>Approved",
    ),
    (
      "Approved\n\n________\nFrom: Ann\n\nMay I?",
      "<p>Approved</p><hr><div id=divRplyFwdMsg>From: Ann</div>May I?",
    ),
    (
      "Approved\n\nIf this isn't for you, delete it.\n\n> May I?",
      "<div>Approved</div><div>If this isn't for you, delete it.</div><blockquote>May I?</blockquote>",
    ),
  )

  both = multipart("alternative", ["\n{plain}", "Content-Type: text/html\n\n{page}"])
  expect message_of(both).verdict == :approves
  expect message_of(multipart("mixed", [
    "\n{plain}",
    "Content-Type: text/html\n\n<hr>A footer",
  ])).verdict == :approves
}

test "a requester who calls herself Approved isn't approved by the heading of her quote" {
  text = "\nApproved. Ann <ann@corp.example> writes:\n\n> May I?\n\nNo. Why do you need it?\n"
  expect message_of(text).verdict == :unclear
}

// How mail programs head a quote, with a * for the name that its author chose.
const headings: List<Text> = [
  "On 4 Jan 2027, * wrote:",
  "* wrote:",
  "* <ann@corp.example> writes:",
  "* schreef op 04-01-2027 om 09:00:",
  "* <ann@corp.example> schrieb am Mo., 4. Jan. 2027, 09:00:",
  "* a écrit\u{a0}:",
  "* 於 2027/1/4 寫道：",
]

table Layout | content_type: Str           | quote: Str {
  plain      | "text/plain"                | "\n> May I?\n\n"
  spaced     | "text/plain"                | "\n\n> May I?\n\n"
  flowed     | "text/plain; format=Flowed" | "\n> May I?\n\n"
  html       | "text/html"                 | "<blockquote>May I?</blockquote>"
}

// A reply that has the manager's words above and below a quote. Flowed text may wrap at any space.
fn Layout.reply(self, above: Str, heading: Str, below: Str) -> Text {
  top = match self {
    :plain | :spaced => "{above}\n{heading}"
    :flowed => "{above}\n{heading.replace(" ", " \n")}"
    :html => "{above}<div class=moz-cite-prefix>{heading.replace("<", "&lt;")}<br></div>"
  }

  "Content-Type: {@content_type}; charset=utf-8\n\n{top}{@quote}{below}\n"
}

test "no name in the heading of a quote approves" (layout: Layout, rest: Text) {
  name = "{each("Approved.", "I approve!", "Hi Ann, approved;")} {on_one_line("Ann{rest}")}"
  for heading in headings {
    for above in ["", "Hi,"] {
      text = layout.reply(above, heading.replace("*", name), "Why?")
      expect (text, message_of(text).verdict) != (text, :approves)
    }
  }
}

// Breaks the line at each of its first spaces for which `breaks` says so.
fn wrapped(line: Str, breaks: [Bool]) -> Text {
  var text = ""
  for at, word in line.split(' ').list() {
    if at > 0 {
      text.push(if breaks.get(at - 1) == true { '\n' } else { ' ' })
    }

    text.add(word)
  }

  text
}

test "no name approves, however its heading is wrapped and whatever is quoted" (
  breaks: List<Bool>,
  quoted: Answer,
) {
  name = each("Approved. Ann Lee", "Hi, I approve! Ann", "Approved. Online Sales")
  for heading in headings {
    for above in ["", "Hi,\n", "Hi,\n\n"] {
      for mark in ["> ", "\n> ", "", "\n"] {
        top = above + wrapped(heading.replace("*", name), breaks)
        text = "\n{top}\n{mark}{quoted.words}\n\nNo. Why?\n"
        expect (text, message_of(text).verdict) != (text, :approves)
      }
    }
  }
}

test "a decision counts above an On heading, however that's wrapped" (breaks: List<Bool>) {
  answer = each(Answer.approval, Answer.denial)
  for date in ["Monday", "4 Jan 2027 at 09:00"] {
    for quote in ["> May I?", "\n> My reasons:", "May I?", "\nMy reasons:"] {
      heading = wrapped("On {date}, Ann Lee <ann@corp.example> wrote:", breaks)
      text = "\n{answer.words}\n{heading}\n{quote}\n"
      expect (text, message_of(text).verdict) == (text, answer.verdict)
    }
  }
}

// The parts of a line that the manager writes last. Some look like the start of a heading.
table LineStart | text: Str {
  ordinary      | "Thinking it over"
  on            | "On reflection"
  on_number     | "On the S3 admin rights"
  on_date       | "On 4 Jan 2027 at 09:00 I said yes"
}

table LineEnd | text: Str            | takes_back: Bool {
  remark      | ", for a week."      | false
  unfinished  | ", Ann"              | false
  denial      | ", not approved."    | true
  bare_denial | " - denied"          | true
  reversal    | ". But wait for HR." | true
}

type LastLines = List<(LineStart, LineEnd)> where it.size <= 3

test "a quote below the manager's words changes neither what they decide nor what's shown" (
  lines: LastLines,
  breaks: List<Bool>,
) {
  gap = each("", "\n")
  own = "\nApproved.\n{gap}{lines.map(((start, end)) => "{start.text}{end.text}\n").join("")}"
  alone = message_of(own)
  expect (alone.verdict is :approves) == not lines.any(((_, end)) => end.takes_back)

  on_heading = wrapped("On 4 Jan 2027, Ann Lee <ann@corp.example> wrote:", breaks)
  for heading in [on_heading, "On Monday, Ann wrote:", "> Hello\nBob wrote:", "\nAnn wrote:"] {
    text = "{own}{heading}\n> May I?\n"
    message = message_of(text)
    expect (text, message.verdict) == (text, alone.verdict)
    expect (text, message.excerpt.starts_with(alone.excerpt)) == (text, true)
  }

  // Her last line may be the start of this heading, but not if it takes her approval back.
  if lines.last() is some((_, end)) and end.takes_back {
    expect message_of("{own}Ann Lee wrote:\n> May I?\n") == alone
  }
}

test "flowed text decides nothing that it wouldn't on one line, wherever it wraps" {
  line = each(
    "Approved requests need a cost centre.",
    "Denied requests are listed in the wiki.",
    "Hi Ann, I approve of the idea.",
    "Not approved yet",
    "Approved. I heard from: HR. Denied.",
    "Approved. It's for > 5 users. Denied.",
    "Approved. She starts on Monday.",
    "Denied. There's no budget.",
  )

  expected = message_of("\n{line}\n").verdict
  for at, byte in line.bytes {
    // With DelSp, the space at the end of a line isn't part of the text, so any word can be split.
    rest = if line[at + 1..].starts_with(">") { " {line[at + 1..]}" } else { copy line[at + 1..] }
    var bodies: List<Text> = []
    if byte == ' ' { bodies.push("\n\n{line[..=at]}\n{rest}") }
    if line[..at].has(' ') { bodies.push("; DelSp=Yes\n\n{line[..=at]} \n{rest}") }
    for body in bodies {
      text = "Content-Type: text/plain; format=flowed{body}\n"
      expect (text, message_of(text).verdict) == (text, expected)
    }
  }
}

test "a space at the end of a line only joins it to unquoted flowed text" {
  flowed = "Content-Type: text/plain; format=flowed\n\n"
  page = "Content-Type: text/html\n\nApproved <br>Maria<blockquote>May I?</blockquote>"
  text = each(
    "\nApproved \nMaria\n",
    "{flowed}Approved \n\nMaria\n",
    "{flowed}Approved \n> May I?\n",
    "{flowed}Approved \n-- \nMaria\n",
    "{flowed}Approved\n-- \nMaria. Not in on Fridays.\n",
    "{flowed}> May I? \n\nApproved\n",
    multipart("alternative", ["{flowed}Approved\nMaria\n\nMay I?", page]),
  )

  expect message_of(text).verdict == :approves
}

type Effect = nothing | keeps | voids

// What may come below a decision. The first that has an effect settles whether an approval counts.
table Sequel | text: Str                              | effect: Effect {
  words      | "She starts on Monday."                | :nothing
  repeat     | "Approved."                            | :nothing
  time       | "See you at 9:00"                      | :nothing
  colon      | "Add her to: "                         | :voids
  wide_colon | "理由："                               | :voids
  on_colon   | "On these days:"                       | :voids
  heading    | "Ann Lee <ann@corp.example> writes:"   | :voids
  on_heading | "On Monday, Ann wrote:\n> Dear Maria:" | :keeps
  blank      | ""                                     | :keeps
  quote      | "> Dear Maria:"                        | :keeps
  indented   | "    Dear Maria:"                      | :keeps
  signature  | "-- "                                  | :keeps
}

test "an approval counts just if no unquoted line of its paragraph then ends with a colon" (
  sequels: List<Sequel>,
) {
  below = sequels.map(sequel => "{sequel.text}\n").join("")
  is_void = sequels.first_where(sequel => sequel.effect is not :nothing)?.effect == :voids
  for above in ["", "Hi Bob,\n", "Ann,\n\n", "Hi,\nAnn wrote:\n> Bob said\nApproved.\n\n"] {
    text = "Content-Type: text/plain; charset=utf-8\n\n{above}Approved.\n{below}"
    expect (text, message_of(text).verdict) == (text, if is_void { :unclear } else { :approves })
    expect message_of(text.replace("Approved.", "Denied.")).verdict == :denies
  }
}

test "the manager's own decision counts above any heading that's set off from it" {
  answer = each(Answer.all)
  layout = each(Layout.all)
  heading = each(headings).replace("*", "Ann Lee")
  blank_line = if layout is :html { "<br><br>" } else { "\n" }
  expect message_of(layout.reply(answer.words + blank_line, heading, "")).verdict == answer.verdict

  // With no blank line, an approval may be the start of the heading, unless that starts with "On".
  is_doubtful = answer is :approval and not heading.starts_with("On ")
  expect message_of(layout.reply(answer.words, heading, "")).verdict
    == if is_doubtful { :unclear } else { answer.verdict }
}

test "a line that's only like a quote still takes an approval back" {
  body = each("Approved\n  if HR agrees", "Approved.\n\nBut first see what HR wrote:\n> Not yet")
  expect message_of("\n{body}\n").verdict == :unclear
}

test "what goes on from the manager's words can take an approval back, but can't give one" {
  indent = each("", " ", "  ", "\t", "\u{a0}\u{a0}", "  - ")
  above = each("", "Hi,\n", "Hi,\nOn 4 Jan 2027, Ann wrote:\n> But why?\n\n")
  ending = each("", ", as HR wrote:\n> Wait", ", as HR wrote:\n\nWait")
  for rest in ["If HR agrees", "But not yet", "Denied"] {
    for between in ["", "{indent}She starts on Monday.\n"] {
      text = "\n{above}Approved.\n{between}{indent}{rest}{ending}\n"
      expect (text, message_of(text).verdict) == (text, :unclear)
    }
  }

  has_unquoted_colon = ending != "" and indent is "" | " "
  expect message_of("\n{above}Approved.\n{indent}See you{ending}\n").verdict
    == if has_unquoted_colon { :unclear } else { :approves }
  expect message_of("\n{above}\t{indent}Approved{ending}\n").verdict == :unclear
}

test "no mark at the start of a line lets its decision count, or hides the reply's words" {
  decision = each("Approved", "Denied.", "Hi Ann, I approve")
  for code in 0..0x3100 {
    mark = Char.of(u32(code)) else continue
    if not unicode.is_punctuation_or_symbol(mark) or mark is '>' | '|' { continue }
    for above in ["", "Hi,\n "] {
      for line in ["{mark} {decision}", "{mark}{decision}", "{mark}{mark} {decision}"] {
        body = "{above}{line}\n\nWho wrote this?"
        message = message_of("Content-Type: text/plain; charset=utf-8\n\n{body}\n")
        expect (message.verdict, message.excerpt) == (:unclear, on_one_line(body))
      }
    }
  }
}

test "a marked decision's words are shown although the HTML version quotes it" {
  body = "{each(":", "#")} Approved\n\nWho?"
  page = "Content-Type: text/html\n\n<div class=gmail_quote>Approved</div>Who?"
  message = message_of(multipart("alternative", ["\n{body}", page]))
  expect (message.verdict, message.excerpt) == (:unclear, on_one_line(body))
}

test "a zero-width space doesn't hide a decision" {
  expect message_of("Content-Type: text/html\n\n<div>Denied&#8203;</div>\n").verdict == :denies
}

test "a mark that can't be seen changes no verdict, wherever it is" {
  mark = each("\u{200b}", "\u{200e}", "\u{200f}", "\u{2060}", "\u{feff}")
  body = each("Approved", "Denied.", "> Approved", "  Approved", "Approved.\nBut wait")
  for at in 0..=body.size {
    expected = message_of("\n{body}\n").verdict
    marked = "{body[..at]}{mark}{body[at..]}"
    plain = "Content-Type: text/plain; charset=utf-8\n\n{marked}\n"
    page = "Content-Type: text/html; charset=utf-8\n\n<pre>{marked}</pre><blockquote>May I?\n"
    for text in [plain, page, multipart("alternative", ["{plain}\n> May I?", page])] {
      expect (text, message_of(text).verdict) == (text, expected)
    }
  }
}

test "a damaged message is unreadable" {
  text = each(
    "From: maria@corp.example\n\nApproved",
    "From: maria@corp.example\nstray line\nSubject: x\n\nApproved\n",
    "Subject: x\rFrom: eve@evil.example\nFrom: maria@corp.example\n\nApproved\n",
    "Content-Type: multipart/mixed; boundary=b\n\n--b\n\nApproved\n",
    "Content-Transfer-Encoding: rot13\n\nApproved\n",
  )

  expect message_of(text).verdict == :unreadable
}

test "an automatic reply decides nothing" {
  expect message_of("Auto-Submitted: auto-replied\n\nApproved\n").verdict == :automatic
  expect message_of("Auto-Submitted: no\n\nApproved\n").verdict == :approves
}

test "a long excerpt is cut between characters" {
  expect message_of("\na{"é".repeat(200)}\n").excerpt == "a{"é".repeat(99)}..."
}

test "any bytes can be read" (bytes: List<u8>) { _ = Mail.parse(bytes) }

const uuencoded_file = "begin 644 a\n#86)C\n`\nend\n"

// A field of about this many bytes, folded as a mail server would.
fn long_field(start: Str, size: Int) -> Text {
  "{start}{"\n {"a".repeat(48)}".repeat(size / 50)}\n"
}

// Fails the test if that takes more than this many bytes of memory for each of the message's.
fn read_within(factor: Int, text: Str) -> Mail {
  tasks.isolated(limits: tasks.Limits { memory: factor * text.size }, () => Mail.parse(text))
}

test "many uuencoded files below a long header take little memory" {
  text = "{long_field("X-Pad: a", 50_000)}\n{"{uuencoded_file}x\n".repeat(10_000)}"
  expect read_within(30, text).message.verdict == :unclear
}

// What a sender can make long in a header.
table Padding | start: Str {
  other       | "X-Pad: a"
  subject     | "Subject: a"
  parameter   | "Content-Type: text/plain; format=flowed; x=a"
  charset     | "Content-Type: text/plain; charset=a"
  page        | "Content-Type: text/html; x=a"
  parts       | "Content-Type: multipart/mixed; boundary=p; x=a"
  encoding    | "Content-Transfer-Encoding: 8bit"
  disposition | "Content-Disposition: inline; x=a"
}

// What a sender can repeat in a body.
table Filler   | text: Str {
  file         | "begin 644 a\n#86)C\n`\nend\n"
  file_and_gap | "begin 644 a\n#86)C\n`\nend\nx\n"
  damaged_file | "begin 644 a\n#86)C\nx\n"
  part         | "--p\n\nx\n"
  blank        | "\n"
  flowed       | "a \n"
  sentence     | "Approved. "
  greeting     | "Hi a, "
  heading      | "On 1 a\nb wrote:\n> c\n\n"
  quote        | "<blockquote>a</blockquote>"
}

// What a sender can put around both.
type Wrapper = mixed | alternative | related | message
type Wrappers = List<Wrapper> where it.size <= 3

test "no message takes memory out of proportion to its size" (
  padding: Padding,
  wrappers: Wrappers,
) {
  for filler in Filler.all {
    body = filler.text.repeat(20_000 / filler.text.size)
    var text = "{long_field(padding.start, 20_000)}\n{body}\n--p--\n"
    for at, wrapper in wrappers {
      text = if wrapper is :message {
        "Content-Type: message/rfc822\n\n{text}"
      } else {
        "Content-Type: multipart/{wrapper.name}; boundary=w{at}\n\n--w{at}\n{text}\n--w{at}--\n"
      }
    }

    _ = read_within(100, text)
  }
}

test "the text that's read is the first beside any uuencoded files" {
  (body, verdict, words) = each<(Text, Verdict, Text)>(
    ("Approved\n{uuencoded_file}Denied\n{uuencoded_file}", :approves, "Approved"),
    ("\n{uuencoded_file}{uuencoded_file}Denied\n", :denies, "Denied"),
    ("Approved\nbegin 644 a\nDenied\n", :unclear, "Approved begin 644 a Denied"),
    ("{uuencoded_file}{uuencoded_file}", :unreadable, ""),
  )

  part = "Content-Type: text/plain\n\n{body}"
  for text in [part, multipart("mixed", [part]), multipart("alternative", [part])] {
    message = message_of(text)
    expect (message.verdict, message.excerpt) == (verdict, words)
  }
}
