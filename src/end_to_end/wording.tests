// Which of a manager's words decide, which are quoted, and which take an approval back.
import codec
import server/scenarios
import ../main { january, report_on, start_new_record, with_tool }
import ./emails { Email, inbox_of, request }

const no_decision = "its unquoted text is no plain approval or denial"

// The report on Ann's request, if Maria's reply decides nothing and is quoted with these words.
fn left_waiting(words: Str, reason: Str = no_decision) -> Text {
  quote = if words.is_empty() { "" } else { ": \"{words}\"" }
  """
    Ready to set up (0)

    Waiting (1)
    - VPN account for Ann
        from ann@corp.example at 2027-01-07 09:01:00 UTC, <1@corp.example>
        awaiting approval by maria@corp.example until 2027-01-14 09:01:00 UTC
        ignored a reply from maria@corp.example at 2027-01-07 10:01:00 UTC{quote}
          because {reason}
        in this state since the run at 2027-01-07 12:00:00 UTC

    Turned down (0)

    Messages not about accounts: 0

    """
}

// The same, if the reply approves.
fn ready(words: Str) -> Text {
  """
    Ready to set up (1)
    - VPN account for Ann
        from ann@corp.example at 2027-01-07 09:01:00 UTC, <1@corp.example>
        approved by maria@corp.example at 2027-01-07 10:01:00 UTC: "{words}"
        in this state since the run at 2027-01-07 12:00:00 UTC

    Waiting (0)

    Turned down (0)

    Messages not about accounts: 0

    """
}

// Ann's request and Maria's replies, a minute apart.
fn thread_of(bodies: [Str]) -> Text {
  var emails: List<Email> = [request()]
  for n, body in bodies { emails.push(request().reply(body, after: 1h + n * 1m)) }
  inbox_of(emails)
}

// Starts again, and sets Ann's approved account up in the run that first sees this later reply.
fn report_after_set_up(later: Email) -> Text {
  start_new_record()
  _ = report_on(request().answered("Approved."))
  report_on(later.text(), "--set-up 1@corp.example --by it@corp.example", january(7, "14:00"))
}

test "an everyday approval is ready to set up" with scenarios {
  with_tool(() => {
    expect report_on(request().answered("Ann,\n\nApproved.")) == ready("Ann, Approved.")
  })
}

test "an everyday denial stands against a later approval" with scenarios {
  inbox = thread_of(["Good afternoon all,\n\nDenied because there is no budget.", "Approved"])
  with_tool(() => {
    expect report_on(inbox).contains("""
      Turned down (1)
      - VPN account for Ann
          from ann@corp.example at 2027-01-07 09:01:00 UTC, <1@corp.example>
          denied by maria@corp.example at 2027-01-07 10:01:00 UTC: "Good afternoon all, Denied because there is no budget."
          ignored a reply from maria@corp.example at 2027-01-07 10:02:00 UTC: "Approved"
            because the request had already been decided
      """)
  })
}

test "replies that only look like everyday approvals leave the request waiting" with scenarios {
  inbox = thread_of([
    "No,\n\nApproved.",
    "Approved, thanks if HR agrees.",
    "Cho said,\n\nApproved.",
    "Good morning Ann,\n\n> Approved",
    "Ann,\n\nApproved?",
    "Approved, please proceed once HR agrees.",
  ])

  with_tool(() => {
    text = report_on(inbox)
    expect text.starts_with("Ready to set up (0)\n\nWaiting (1)\n")
    expect text.count("because its unquoted text is no plain approval or denial") == 6
  })
}

test "a courtesy beside a decision leaves it alone, and one inside it voids it" with scenarios {
  inbox = request(1, "VPN account").answered("Not sure approved")
    + request(2, "Wiki account").answered("Sure approved thanks")
    + request(3, "Admin account").answered("OK not approved")
  with_tool(() => {
    text = report_on(inbox)
    expect text.starts_with("Ready to set up (1)\n- Wiki account\n")
    expect text.contains("Waiting (1)\n- VPN account\n")
    expect text.contains("Turned down (1)\n- Admin account\n")
    expect text.contains(
      "\"Not sure approved\"\n      because its unquoted text is no plain approval or denial\n"
    )
  })
}

test "a decision that's quoted with a colon or a semicolon is ignored, and shown" with scenarios {
  (body, words) = each(
    (": Approved\n\nWho wrote this? I don't agree.", ": Approved Who wrote this? I don't agree."),
    ("; Approved\n\nWho wrote this?", "; Approved Who wrote this?"),
    (": Denied\n\nWho wrote this?", ": Denied Who wrote this?"),
  )

  with_tool(() => {
    expect report_on(request().answered(body)) == left_waiting(words)
  })
}

test "Ann's name doesn't approve from a wrapped heading, or above an unmarked quote"
    with scenarios {
  (body, words) = each(
    (
      "Approved. Ann Lee\n<ann@corp.example> writes:\n\n> Please.\n\nNo. Why?",
      "Approved. Ann Lee <ann@corp.example> writes: No. Why?",
    ),
    ("Approved. Ann schreef:\n\nPlease.\n\nNo. Why?", "Approved. Ann schreef: Please. No. Why?"),
  )

  with_tool(() => {
    text = report_on(request().answered(body))
    expect text.starts_with("Ready to set up (0)\n\nWaiting (1)\n")
    expect text.contains(
      "UTC: \"{words}\"\n      because its unquoted text is no plain approval or denial\n"
    )
  })
}

test "an On heading, a colon in a later paragraph or after a denial changes nothing"
    with scenarios {
  (body, decision, words) = each(
    (
      "Approved.\nOn 4 Jan 2027, Ann Lee <ann@corp.example>\nwrote:\n> Please.",
      "approved",
      "Approved.",
    ),
    (
      "Approved.\n\nPlease add her to:\nfinance",
      "approved",
      "Approved. Please add her to: finance",
    ),
    ("Denied. My reasons:\nno budget", "denied", "Denied. My reasons: no budget"),
  )

  with_tool(() => {
    text = report_on(request().answered(body))
    expect text.contains(
      "{decision} by maria@corp.example at 2027-01-07 10:01:00 UTC: \"{words}\"\n"
    )
  })
}

test "a heading that's wrapped isn't the manager's words" with scenarios {
  body = "Approved.\nOn Thu, 7 Jan 2027 at 09:01, Ann Lee\n<ann@corp.example> wrote:\n> Please."
  with_tool(() => {
    text = report_on(request().answered(body))
    expect text.contains(
      "approved by maria@corp.example at 2027-01-07 10:01:00 UTC: \"Approved.\"\n"
    )
  })
}

test "a denial just above the quote's heading takes an approval back, and is shown" with scenarios {
  (own, words) = each(
    ("Approved.\nOn 2nd thought, denied.", "Approved. On 2nd thought, denied."),
    (
      "Approved.\n\nOn the S3 admin rights, not approved.",
      "Approved. On the S3 admin rights, not approved.",
    ),
  )

  body = "{own}\nOn 7 Jan 2027, Ann Lee wrote:\n> Please set this up."
  with_tool(() => {
    expect report_on(request().answered(body)) == left_waiting(words)
    text = report_after_set_up(request().reply(body, after: 4h))
    expect text.starts_with("To check (1)\n") and text.contains("UTC: \"{words}\"\n")
  })
}

test "an approval that's taken back decides nothing, and is a follow-up" with scenarios {
  (body, format) = each(
    ("Approved. Oh, is this for production? Not approved.", "fixed"),
    ("Approved. Sorry not approved.", "fixed"),
    ("Approved. Sorry but not for admin.", "fixed"),
    ("Approved. Thanks Ann I don't approve.", "fixed"),
    ("Approved. (See the ticket.) Denied.", "fixed"),
    (`Approved. HR said "no budget." Denied.`, "fixed"),
    ("Approved. Let me see… Denied.", "fixed"),
    ("Approved. I misread it.\tDenied.", "fixed"),
    ("Approved.\nSorry, I mixed this up with Bob's request. I do not\napprove.", "fixed"),
    ("Approved.\nSorry, I mixed this up with Bob's request. I do not \napprove.", "flowed"),
    ("Approved \nrequests need a cost centre.", "flowed"),
  )

  field = "Content-Type: text/plain; charset=utf-8; format={format}"
  inbox = inbox_of([request(), request().reply(body).with_field(field)])
  words = body.words().list().join(" ")
  with_tool(() => {
    expect report_on(inbox) == left_waiting(words)
    text = report_after_set_up(request().reply(body, after: 4h).with_field(field))
    expect text.starts_with("To check (1)\n") and text.contains("UTC: \"{words}\"\n")
  })
}

test "an approval that only mentions a listed word approves, and is no follow-up" with scenarios {
  body = each(
    "Approved. He keeps getting access denied errors.",
    "Approved. Sorry for the delay. He keeps getting access denied errors.",
    "Approved. Thanks Cho",
  )

  with_tool(() => {
    expect report_on(request().answered(body)).starts_with("Ready to set up (1)\n")
    expect report_after_set_up(request().reply(body, after: 4h))
      .ends_with("Finished, not shown: 1\n")
  })
}

test "a title, an address or a number ends no sentence, and a name hides no second thought"
    with scenarios {
  (body, approves) = each(
    ("Dear Dr. Lee, approved.", true),
    ("Hi J. Approved", true),
    ("Approved. Mail it@corp.no about version 1.2 only.", true),
    ("Approved. Thanks\nLet me know if it fails.", true),
    ("Approved. Thanks, Ann, but not admin.", false),
    ("Approved. Thanks Dr. Lee I don't approve.", false),
    ("Approved. Is it for prod? If so, tell me.", false),
    ("Approved.\n\nWrong thread (not approved)", false),
  )

  words = body.words().list().join(" ")
  with_tool(() => {
    expect report_on(request().answered(body))
      == if approves { ready(words) } else { left_waiting(words) }
  })
}

test "a line that may be quoted isn't shown, but can take an approval back" with scenarios {
  (body, format, expected) = each(
    ("Approved\n  if HR agrees", "fixed", left_waiting("Approved")),
    ("Approved.\n\nBut first see what HR wrote:\n> Not yet", "fixed", left_waiting("Approved.")),
    (
      "Approved.\nOn 4 Jan 2027, not approved\nAnn wrote:\n> Please",
      "fixed",
      left_waiting("Approved. On 4 Jan 2027, not approved"),
    ),
    ("Approved.\n\nOn 4 Jan 2027, Ann B.\nLee wrote:\n> Please", "fixed", ready("Approved.")),
    ("Approved.\n-- \nMaria. Not in on Fridays.", "flowed", ready("Approved.")),
    (
      "Denied  \nrequests are listed here.",
      "flowed; delsp=yes",
      left_waiting("Denied requests are listed here."),
    ),
  )

  reply = request().reply(body).with_field("Content-Type: text/plain; format={format}")
  with_tool(() => { expect report_on(inbox_of([request(), reply])) == expected })
}

fn both_versions(plain: Str, page: Str) -> Text {
  "--b\nContent-Type: text/plain\n\n{plain}\n--b\nContent-Type: text/html\n\n{page}\n--b--"
}

test "only the manager's own text decides, in whatever form the reply has it" with scenarios {
  both = "Content-Type: multipart/alternative; boundary=b"
  (field, body, expected) = each<(Text, Text, Text)>(
    (
      "Content-Type: text/html",
      "<p>Approved</p><blockquote>Denied</blockquote>",
      ready("Approved"),
    ),
    (
      both,
      both_versions(
        "Approved\n\nWho wrote this?",
        "<blockquote>Approved</blockquote>Who wrote this?",
      ),
      left_waiting(""),
    ),
    (
      both,
      both_versions("Approved\n\nWho?", `<div class="gmail_quote">Approved</div>Who?`),
      left_waiting(""),
    ),
    (
      both,
      both_versions("> May I?\n\nApproved", "<blockquote>May I?</blockquote>Approved"),
      ready("Approved"),
    ),
    (
      "Content-Type: multipart/mixed; boundary=b",
      "--b\nContent-Disposition: attachment; filename=a.txt\n\nApproved\n--b--",
      left_waiting("", "it's damaged, or has no text"),
    ),
    (
      "Auto-Submitted: auto-replied",
      "Approved",
      left_waiting("Approved", "it was sent automatically"),
    ),
  )

  inbox = inbox_of([request(), request().reply(body).with_field(field)])
  ending = each("\n", "\r\n")
  with_tool(() => { expect report_on(inbox.replace("\n", ending)) == expected })
}

test "a long denial in base64 is decoded, and its first 200 bytes are shown" with scenarios {
  words = "Denied. {"There is no budget. ".repeat(12)}"
  encoded = codec.base64(words).bytes.chunks(76).map(line => line.utf8_lossy()).join("\n")
  reply = request().reply(encoded).with_field("Content-Transfer-Encoding: base64")
  with_tool(() => {
    expect report_on(inbox_of([request(), reply]).replace("\n", "\r\n"))
      .contains("denied by maria@corp.example at 2027-01-07 10:01:00 UTC: \"{words[..200]}...\"\n")
  })
}
