fn own_text(text: Str) -> Text { Lines.of(text).own().filter(line => line != "").join("/") }

// The ways that mail programs introduce an earlier message, and what they put before each line.
table Style | heading: Str                           | mark: Str {
  marked    | "On 4 Jan 2027, Bob wrote:\n"          | "> "
  wrapped   | "On 4 Jan 2027, Bob <\nbob@corp.example> wrote:\n\n" | ">"
  nested    | ""                                     | " >> "
  barred    | ""                                     | "| "
  unmarked  | "On 4 Jan 2027, Bob wrote:\n\nHello\n" | ""
  outlook   | " -----Original Message-----\n\n"      | ""
  ruled     | "________________________________\n\n" | ""
  headers   | "From: Bob\nSent: Monday\n\n"          | ""
  forwarded | "Begin forwarded message:\n\n"         | ""
}

fn Style.quote(self, text: Str) -> Text {
  @heading + text.lines().map(line => "{@mark}{line}\n").join("")
}

test "a quoted approval is left out" {
  quote = each(Style.all).quote("Approved.\n\nApproved")
  expect own_text(quote) == ""
  expect own_text("Let me check.\r\n\r\n{quote}") == "Let me check."
}

test "whatever is quoted is left out" (style: Style, lines: List<Text>) {
  expect own_text("Mine\n\n{style.quote(lines.join("\n"))}") == "Mine"
}

test "text below a marked quote is the sender's own" {
  quote = each(Style.marked, Style.wrapped).quote("May I?")
  expect own_text("Hi,\n\n{quote}\nApproved\n") == "Hi,/Approved"
}

test "a line that touches the end of a quote is part of it" {
  expect own_text("> Bob told me that this was\napproved\n> last year\n") == ""
  expect own_text("> May I?\n-----Original Message-----\n\nApproved\n") == ""
}

test "indented text and a signature are left out" {
  expect own_text(each("\tApproved", "    Approved", "-- \nApproved", "\u{a0}> Approved")) == ""
}

test "any indent but a single space marks a quote" {
  spaces = [" ", "\t", "\u{a0}", "\u{2003}", "\u{3000}"]
  indent = each(spaces) + each(spaces[..] + [""])
  is_stray_space = indent == " " or indent == "\u{a0}"
  expect own_text("{indent}Approved") == if is_stray_space { "Approved" } else { "" }
}

test "the line above a wrote: is left out just if it looks like the heading's first half" {
  (above, is_own) = each(
    ("On 4 Jan, Bob", false),
    ("On 4 Jan 2027, Bob B.", false),
    ("On 1/4/27 at 9:00 a.m.", false),
    ("On 2nd thought, hold off.", true),
    ("On 4 Jan 2027, not approved", true),
  )

  expect own_text("{above}\nRay wrote:\n> May I?") == if is_own { above } else { "" }
}

test "a heading, and an indented line below the sender's own, are doubtful" {
  lines = Lines.of("""
    Mine
      indented
    rest

      quoted
    On 1 May, Ann

    On 2 May, Bob
    Ray wrote:
    > Hi
    Cho wrote:
    > Hi
    """)

  expect lines.own().join("/") == "Mine//"
  expect lines.own_and_doubtful().join("/") == "Mine/indented/rest///On 2 May, Bob/Ray wrote:"
}
