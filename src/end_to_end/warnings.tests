// Mail that may not have been read, and the warnings about it.
import server/scenarios { write_file }
import ../main {
  report_on, run_tool, saved_record, saved_requests, start_new_record, three_staff, with_tool,
}
import ./emails { Email, inbox_of, request }

fn lunch_note() -> Email { Email { ..request(9, "Lunch"), body: "Noon?" } }

fn denial() -> Email { request().reply("Denied.") }

// The Content-Length that makes the denial, when it comes next, part of this message.
fn size_with_denial(email: Email) -> Int { "{email.body}\n".size + denial().text().size }

fn hiding_denial(email: Email) -> Text {
  inbox_of([email.with_field("Content-Length: {size_with_denial(email)}"), denial()])
}

test "a report on a mailbox that was all read has no warning" with scenarios {
  with_tool(() => {
    text = report_on(inbox_of([request(), lunch_note(), denial(), request(2, "Wiki account")]))
    expect text.starts_with("Ready to set up (0)\n\nWaiting (1)\n- Wiki account\n")
    expect text.contains("Turned down (1)\n- VPN account for Ann\n")
      and not text.contains("Warning")
  })
}

test "the report begins with the warnings about mail that wasn't read" with scenarios {
  half_header = request(2, "Wiki account").text().cut_text("Message-ID").0
  with_tool(() => {
    write_file("inbox", request().text() + hiding_denial(lunch_note()) + half_header)
    outcome = run_tool()
    expect outcome.exit_code == 0
    expect outcome.stderr == """
      approver: inbox: message 2 may hide other messages in its Content-Length
      approver: inbox: the last message is cut off in its header, so it wasn't read
      approver: started a new record in record.json

      """
    expect outcome.stdout == """
      Warning: message 2 may hide other messages in its Content-Length
      Warning: the last message is cut off in its header, so it wasn't read

      Ready to set up (0)

      Waiting (1)
      - VPN account for Ann
          from ann@corp.example at 2027-01-07 09:01:00 UTC, <1@corp.example>
          awaiting approval by maria@corp.example until 2027-01-14 09:01:00 UTC
          in this state since the run at 2027-01-07 12:00:00 UTC

      Turned down (0)

      Messages not about accounts: 1

      """
  })
}

test "each kind of warning may be given in one run, and the mail behind it isn't read"
    with scenarios {
  inbox = request(1, "VPN account").text()
    + hiding_denial(lunch_note())
    + "From bob@corp.exa"
    + request(1, "VPN account").reply("Approved.", after: 61m).text()
    + request(2, "Wiki account").text().cut_text("Message-ID").0
  with_tool(() => {
    expect report_on(inbox) == """
      Warning: message 2 may hide other messages in its Content-Length
      Warning: message 3 may be cut off, and may hide another message
      Warning: the last message is cut off in its header, so it wasn't read

      Ready to set up (0)

      Waiting (1)
      - VPN account
          from ann@corp.example at 2027-01-07 09:01:00 UTC, <1@corp.example>
          awaiting approval by maria@corp.example until 2027-01-14 09:01:00 UTC
          in this state since the run at 2027-01-07 12:00:00 UTC

      Turned down (0)

      Messages not about accounts: 2

      """
  })
}

type Hiders = List<Bool> where it.size <= 6

test "whatever a run warns of the mailbox, its report begins with, in mailbox order" (
  hiders: Hiders,
  is_cut_off: Bool,
) with scenarios {
  var inbox = "", warnings = List<Text>()
  for at, hides in hiders {
    inbox.add(if hides { hiding_denial(lunch_note()) } else { request().text() })
    if hides {
      warnings.push("message {at + 1} may hide other messages in its Content-Length")
    }
  }

  if is_cut_off {
    inbox.add(request().text().cut_text("Subject").0)
    warnings.push("the last message is cut off in its header, so it wasn't read")
  }

  top = warnings.map(warning => "Warning: {warning}\n").join("")
  with_tool(() => {
    start_new_record()
    write_file("inbox", inbox)
    outcome = run_tool()
    expect outcome.exit_code == 0
    expect outcome.stderr == warnings.map(warning => "approver: inbox: {warning}\n").join("")
    expect outcome.stdout.cut_text("Ready to set up").0 == if top == "" { "" } else { "{top}\n" }
  })
}

// ## A Content-Length that takes in other messages

const hidden_mail_warning = "approver: inbox: message 1 may hide other messages"

test "a request whose Content-Length takes in the manager's denial is pointed out" with scenarios {
  with_tool(() => {
    write_file("inbox", hiding_denial(request()) + request().reply("Approved", after: 2h).text())
    expect run_tool().stderr.starts_with(hidden_mail_warning)
  })
}

test "whatever size a message claims, the next one is read or the operator is told" with scenarios {
  asked = each(request(), request().with_field("X-IMAP: 1 2"))
  with_tool(() => {
    _ = report_on(request().text())
    waiting = saved_record()
    for size in 0..size_with_denial(asked) + 15 {
      write_file("record.json", waiting)
      write_file("inbox", inbox_of([asked.with_field("Content-Length: {size}"), denial()]))
      outcome = run_tool()
      is_read = outcome.stdout.contains("denied by maria")
      expect (size, outcome.stderr.starts_with(hidden_mail_warning)) == (size, not is_read)
      expect (size, outcome.stdout.starts_with("Warning: message 1 ")) == (size, not is_read)
    }
  })
}

test "no damage above a Content-Length keeps the operator from being told" (junk: Text)
    with scenarios {
  damage = each("--\n: x", "stray line", "\u{1}: x", "X: {junk}")
  with_tool(() => {
    field = "{damage}\ncontent-length:{size_with_denial(request())}"
    write_file("inbox", inbox_of([request().with_field(field), denial()]))
    outcome = run_tool()
    is_read = outcome.stdout.contains("from maria") or outcome.stdout.contains("denied by maria")

    // The damage may hold a separator line, so the request needn't be the first message.
    expect is_read or outcome.stderr.contains("may hide other messages")
  })
}

test "a body that's stored with its size and no quoting can't forge a reply" with scenarios {
  with_tool(() => {
    body = "Please.\n\n{request().reply("Approved").text()}Thanks"
    asked = Email { ..request(), body }.with_field("Content-Length: {body.size + 1}")
    expect report_on(asked.text()).contains("Waiting (1)")
  })
}

// ## The message in which a mail store keeps a folder's own data

test "a reply isn't taken for the folder's own data" with scenarios {
  with_tool(() => {
    inbox = inbox_of([request(), denial().with_field("X-IMAP: 1 2")])
    expect report_on(inbox).contains("Turned down (1)")
  })
}

test "only the first message can be the folder's own data" with scenarios {
  with_tool(() => {
    data = request(1, "DON'T DELETE THIS MESSAGE", "MAILER-DAEMON").with_field("X-IMAP: 1 2")
    copies = each(1..4)
    expect report_on(data.text().repeat(copies)).ends_with("not about accounts: {copies - 1}\n")
  })
}

test "a first message that passes for the folder's data can't hide mail unnoticed" with scenarios {
  hiding = hiding_denial(lunch_note().with_field("X-IMAP: 1 2"))
  with_tool(() => {
    expect report_on(request().text()).contains("Waiting (1)")
    expect report_on(hiding).starts_with("Warning: message 1 may hide other")
  })
}

// ## A mailbox that ends inside a header

const request_with_late_from = """
  From someone@corp.example Mon Jan  4 09:00:00 2027
  Received: by mx.corp.example; 7 Jan 2027 09:01:00 +0000
  Message-ID: <1@corp.example>
  Subject: VPN account for Ann
  From: ann@corp.example


  """

test "a request that a run saw half delivered can still be approved" with scenarios {
  with_tool(() => {
    write_file("inbox", request_with_late_from.cut_text("From: ").0)
    expect run_tool().stderr.starts_with("approver: inbox: the last message is cut off")
    text = report_on(request().answered("Approved"))
    expect text.starts_with("Ready to set up (1)")
  })
}

test "wherever one run's mailbox is cut off, the next run gets the requests right" with scenarios {
  // Until it names the request, this reply looks like one.
  reply = request().reply("Approved").under("AW: VPN account for Ann")
  thread = request_with_late_from + reply.text()
  inbox = thread.replace("\n", each("\n", "\r\n"))
  with_tool(() => {
    start_new_record()
    expect report_on(inbox).starts_with("Ready to set up (1)")
    expected = saved_requests()
    for size in 0..inbox.size {
      start_new_record()
      write_file("inbox", inbox[..size])
      _ = run_tool()
      _ = report_on(inbox)
      expect (size, saved_requests()) == (size, expected)
    }
  })
}

test "a request needs no body, even at the end of the mailbox" with scenarios {
  inbox = request_with_late_from.replace("\n", each("\n", "\r\n"))
  with_tool(() => { expect report_on(inbox).contains("Waiting (1)") })
}

// ## A delivery that broke off

// A message whose delivery broke off after these words.
fn cut_after(message: Str, words: Str) -> Text { "{message.cut_text(words).0}{words}" }

fn cut_off(number: Int) -> Text {
  "message {number} may be cut off, and may hide another message"
}

test "mail that follows a broken delivery isn't read, and gets a warning" with scenarios {
  hold_off = request().reply("Wait, hold off.", after: 4h)
  broken = cut_after(lunch_note().text(), "Noon") + hold_off.text()
  with_tool(() => {
    write_file("inbox", request().answered("Approved.") + broken)
    outcome = run_tool()
    expect outcome.exit_code == 0 and outcome.stderr.starts_with("approver: inbox: {cut_off(3)}\n")
    expect outcome.stdout == """
      Warning: message 3 may be cut off, and may hide another message

      Ready to set up (1)
      - VPN account for Ann
          from ann@corp.example at 2027-01-07 09:01:00 UTC, <1@corp.example>
          approved by maria@corp.example at 2027-01-07 10:01:00 UTC: "Approved."
          in this state since the run at 2027-01-07 12:00:00 UTC

      Waiting (0)

      Turned down (0)

      Messages not about accounts: 1

      """
  })
}

test "a message that's cut off decides nothing, but can be a request" with scenarios {
  bob = request(2, "VPN account for Bob", "bob@corp.example")
  cho = request(3, "VPN account for Cho", "cho@corp.example")
  escaped = "Here is my last one:\n\n>{cho.reply("Approved.", "omar@corp.example").text()}"
  inbox = cut_after(request().answered("Approved. Sorry, denied."), "Sorr")
    + lunch_note().text()
    + cut_after(bob.text(), "up.")
    + inbox_of([bob.reply("Approved."), Email { ..cho, body: escaped }])
  with_tool(() => {
    write_file("staff.csv", three_staff)
    expect report_on(inbox) == """
      Warning: message 2 may be cut off, and may hide another message
      Warning: message 3 may be cut off, and may hide another message

      Ready to set up (0)

      Waiting (3)
      - VPN account for Ann
          from ann@corp.example at 2027-01-07 09:01:00 UTC, <1@corp.example>
          awaiting approval by maria@corp.example until 2027-01-14 09:01:00 UTC
          ignored a reply from maria@corp.example at 2027-01-07 10:01:00 UTC
            because it's damaged, or has no text
          in this state since the run at 2027-01-07 12:00:00 UTC
      - VPN account for Bob
          from bob@corp.example at 2027-01-07 09:02:00 UTC, <2@corp.example>
          awaiting approval by maria@corp.example until 2027-01-14 09:02:00 UTC
          in this state since the run at 2027-01-07 12:00:00 UTC
      - VPN account for Cho
          from cho@corp.example at 2027-01-07 09:03:00 UTC, <3@corp.example>
          awaiting approval by omar@corp.example until 2027-01-14 09:03:00 UTC
          in this state since the run at 2027-01-07 12:00:00 UTC

      Turned down (0)

      Messages not about accounts: 0

      """
  })
}

// How mail servers begin a message.
const message_starts: List<Text> = [
  "From maria@corp.example Thu Jan  7 13:00:00 2027\n",
  "From - Thu Jan 07 13:00:00 +0000 2027\nX-Mozilla-Status: 0000\n",
  "From maria@corp.example\nReturn-Path: <maria@corp.example>\n",
  "From \n",
]

test "wherever a delivery breaks off, the next message is read or the operator is told"
    with scenarios {
  ending = each("\n", "\r\n")
  start = each(message_starts)
  asked = request().text().replace("\n", ending)
  broken = request().reply("Approved. From today, denied.\n> Please").text().replace("\n", ending)
  later = request().reply("Wait.", after: 4h).text()
  next = (start + (later.cut('\n').1 else "")).replace("\n", ending)
  with_tool(() => {
    for size in 0..=broken.size {
      kept = broken[..size]

      // Here the next separator can't be told from an escaped line, as README.md says.
      if kept.ends_with("\n>") { continue }

      start_new_record()
      text = report_on(asked + kept + next)
      is_read = text.contains("UTC: \"Wait.\"\n")
      is_told = [1, 2].any(number => text.starts_with("Warning: {cut_off(number)}\n\n"))
      expect (kept, is_read or is_told) == (kept, true)
      expect (kept, text.contains("Ready to set up (0)\n\nWaiting (1)\n")) == (kept, true)

      // Past the broken message's own separator, it's always that message which is named.
      if kept.contains("\n") {
        is_mid_line = not kept.ends_with("\n")
        expect (kept, text.starts_with("Warning: {cut_off(2)}\n")) == (kept, is_mid_line)
        expect (kept, text.contains("13:01:00")) == (kept, not is_mid_line)
      }
    }
  })
}

test "a cut in a request's From field doesn't change whose request it is" with scenarios {
  asked = request_with_late_from.replace("ann@corp.example", "ann@corp.example.org")
  with_tool(() => {
    text = report_on(cut_after(asked, "ann@corp.example") + lunch_note().text())
    expect text.starts_with("Warning: {cut_off(1)}\n") and text.contains("from a malformed sender")
  })
}

test "whole mail that only mentions a From gets no warning" with scenarios {
  (field, line) = each(
    ("X: y", ">From bob@corp.example Thu Jan  7 10:03:00 2027\nReceived: by mx"),
    ("X: y", ">>From bob@corp.example Thu Jan  7 10:03:00 2027\nReceived: by mx"),
    ("X: y", "> From bob@corp.example Thu Jan  7 10:03:00 2027\n> Received: by mx"),
    ("X: y", "Thanks. From 9:00 on 11 Jan 2027 she's with us.\nPS: sales"),
    ("X: y", "See the mail From bob@corp.example"),
    ("Thread-Topic: Account From 9:00 on 11 Jan 2027", ""),
    ("Thread-Topic: New Message From bob@corp.example", ""),
    ("Received: From a by b; 7 Jan 2027 10:00:00 +0000\nReceived: by a", ""),
  )

  approval = request().reply("Approved.\n\n{line}").with_field(field)
  with_tool(() => {
    text = report_on(inbox_of([request(), approval]))
    expect text.starts_with("Ready to set up (1)\n")
  })
}
