// Whose reply decides a request, and by when.
import server/scenarios { write_file }
import ../main { january, report_on, saved_record, three_staff, with_tool }
import ./emails { Email, inbox_of, maria, request }

test "the manager's reply approves, even on the last second" with scenarios {
  with_tool(() => {
    asked = request(sender: "Ann <ann@corp.example>").at(Clock.now() - 200h)
    reply = asked.reply("Approved\n\n> Please set this up.", after: 168h).with_id(none)
    text = report_on(inbox_of([asked, reply]), now: none)
    expect text.starts_with("Ready to set up (1)\n- VPN account for Ann\n    from ann@corp.example")
  })
}

test "no other reply approves" with scenarios {
  (sender, delay, body, why) = each<(Str, Duration, Str, Str)>(
    ("bob@corp.example", 1h, "Approved", "isn't from the requester's manager"),
    ("Maria <maria@corp.example", 1h, "Approved", "From field is malformed"),
    (maria, 1h, "On Monday, Bob wrote:\n> Approved", "no plain approval"),
    (maria, 168h + 1s, "Approved", "more than seven days"),
  )

  with_tool(() => {
    asked = request().at(Clock.now() - 200h)
    text = report_on(inbox_of([asked, asked.reply(body, sender, delay).with_id(none)]), now: none)
    expect text.starts_with("Ready to set up (0)\n\nWaiting (0)\n\nTurned down (1)\n")
    expect text.contains(why)
  })
}

// The message with this in place of the semicolon and the date in its Received field.
fn stamped(email: Email, stamp: Str) -> Text {
  (top, rest) = email.text().cut(';')
  "{top}{stamp}\n{(rest else "").cut('\n').1 else ""}"
}

test "only the server's time counts, and a timely reply decides after the request has expired"
    with scenarios {
  monday = january(4, "09:00")
  vpn = request(1, "VPN account").at(monday)
  wiki = request(2, "Wiki account").at(monday)
  crm = request(3, "CRM account").at(monday)
  lab = request(4, "Lab account").at(monday)
  backdated = wiki.reply("Approved.").with_field("Date: Tue, 05 Jan 2027 09:00:00 +0000")
  first_mail = inbox_of([vpn, wiki, crm, lab])
    + stamped(vpn.reply("Approved."), "; Mon, 11 Jan 2027 10:00:00 +0100")
    + stamped(backdated, "; Mon, 11 Jan 2027 04:00:01 -0500")
    + crm.reply("Approved.", after: -1s).text()
    + stamped(lab.reply("Approved."), "")
  second_mail = inbox_of([
    crm.reply("Approved.", after: 48h),
    crm.reply("Denied.", after: 48h).with_id("24@corp.example"),
    wiki.reply("I approve.", after: 24h),
  ])

  with_tool(() => {
    expect report_on(first_mail, now: january(12, "09:00")) == """
      Ready to set up (1)
      - VPN account
          from ann@corp.example at 2027-01-04 09:00:00 UTC, <1@corp.example>
          approved by maria@corp.example at 2027-01-11 09:00:00 UTC: "Approved."
          in this state since the run at 2027-01-12 09:00:00 UTC

      Waiting (0)

      Turned down (3)
      - Wiki account
          from ann@corp.example at 2027-01-04 09:00:00 UTC, <2@corp.example>
          expired at 2027-01-11 09:00:00 UTC, with no decision from a listed manager
          ignored a reply from maria@corp.example at 2027-01-11 09:00:01 UTC: "Approved."
            because it was received more than seven days after the request
          in this state since the run at 2027-01-12 09:00:00 UTC
      - CRM account
          from ann@corp.example at 2027-01-04 09:00:00 UTC, <3@corp.example>
          expired at 2027-01-11 09:00:00 UTC, with no decision from a listed manager
          ignored a reply from maria@corp.example at 2027-01-04 08:59:59 UTC: "Approved."
            because it was received before the request
          in this state since the run at 2027-01-12 09:00:00 UTC
      - Lab account
          from ann@corp.example at 2027-01-04 09:00:00 UTC, <4@corp.example>
          expired at 2027-01-11 09:00:00 UTC, with no decision from a listed manager
          ignored a reply from maria@corp.example at an unknown time: "Approved."
            because its top Received field has no readable time
          in this state since the run at 2027-01-12 09:00:00 UTC

      Messages not about accounts: 0

      """
    expect report_on(second_mail, now: january(13, "09:00")) == """
      Ready to set up (2)
      - Wiki account
          from ann@corp.example at 2027-01-04 09:00:00 UTC, <2@corp.example>
          approved by maria@corp.example at 2027-01-05 09:00:00 UTC: "I approve."
          ignored a reply from maria@corp.example at 2027-01-11 09:00:01 UTC: "Approved."
            because it was received more than seven days after the request
          in this state since the run at 2027-01-13 09:00:00 UTC
      - VPN account
          from ann@corp.example at 2027-01-04 09:00:00 UTC, <1@corp.example>
          approved by maria@corp.example at 2027-01-11 09:00:00 UTC: "Approved."
          in this state since the run at 2027-01-12 09:00:00 UTC

      Waiting (0)

      Turned down (2)
      - CRM account
          from ann@corp.example at 2027-01-04 09:00:00 UTC, <3@corp.example>
          denied by maria@corp.example at 2027-01-06 09:00:00 UTC: "Denied."
          ignored a reply from maria@corp.example at 2027-01-04 08:59:59 UTC: "Approved."
            because it was received before the request
          ignored a reply from maria@corp.example at 2027-01-06 09:00:00 UTC: "Approved."
            because the request had already been decided
          in this state since the run at 2027-01-13 09:00:00 UTC
      - Lab account
          from ann@corp.example at 2027-01-04 09:00:00 UTC, <4@corp.example>
          expired at 2027-01-11 09:00:00 UTC, with no decision from a listed manager
          ignored a reply from maria@corp.example at an unknown time: "Approved."
            because its top Received field has no readable time
          in this state since the run at 2027-01-12 09:00:00 UTC

      Messages not about accounts: 0

      """
  })
}

test "mail from a doubtful sender, or that fits no single request, is listed with the reason"
    with scenarios {
  bob = "bob@corp.example"
  vpn = request(1, "VPN account")
  both = Email { ..vpn.reply("Approved.", after: 66m), parent: none }
  inbox = inbox_of([
    vpn,
    request(2, "Wiki account", "Bob <bob@corp.example"),
    vpn.reply("Approved.", "eve@evil.example <maria@corp.example>"),
    vpn.reply("Approved.", "maria@corp.example", 61m).with_field("From: maria@corp.example"),
    vpn.reply("Approved.", `"maria@corp.example" <eve@evil.example>`, 62m),
    request(3, "CRM account").with_id(none).at(january(7, "10:04")),
  ])
    + stamped(request(4, "Lab account"), "")
    + inbox_of([
      request(1, "Admin account", bob).at(january(7, "10:05")),
      request(99, "Payroll account").reply("Approved.").at(january(7, "10:06")),
      both.with_field("References: <1@corp.example> <2@corp.example>"),
      request(18, "Accounting course", bob),
    ])

  with_tool(() => {
    write_file("staff.csv", three_staff)
    expect report_on(inbox) == """
      Ready to set up (0)

      Waiting (2)
      - VPN account
          from ann@corp.example at 2027-01-07 09:01:00 UTC, <1@corp.example>
          awaiting approval by maria@corp.example until 2027-01-14 09:01:00 UTC
          ignored a reply from a malformed sender (eve@evil.example <maria@corp.example>) at 2027-01-07 10:01:00 UTC: "Approved."
            because its From field is malformed
          ignored a reply from a malformed sender (maria@corp.example | maria@corp.example) at 2027-01-07 10:02:00 UTC: "Approved."
            because its From field is malformed
          ignored a reply from eve@evil.example at 2027-01-07 10:03:00 UTC: "Approved."
            because it isn't from the requester's manager
          in this state since the run at 2027-01-07 12:00:00 UTC
      - Wiki account
          from a malformed sender (Bob <bob@corp.example) at 2027-01-07 09:02:00 UTC, <2@corp.example>
          received, but it has to be sent again with a well-formed From field
          in this state since the run at 2027-01-07 12:00:00 UTC

      Turned down (0)

      Set aside (5)
      - CRM account
          from ann@corp.example at 2027-01-07 10:04:00 UTC: it has no Message-ID for a reply to name
      - Lab account
          from ann@corp.example at an unknown time: its top Received field has no readable time
      - Admin account
          from bob@corp.example at 2027-01-07 10:05:00 UTC: a different request has the same Message-ID
      - Re: Payroll account
          from maria@corp.example at 2027-01-07 10:06:00 UTC: it replies to or forwards a message that isn't a known request
      - Re: VPN account
          from maria@corp.example at 2027-01-07 10:07:00 UTC: it replies to more than one request

      Messages not about accounts: 1

      """
  })
}

test "--now stands in for the clock, in the report and in the record" with scenarios {
  inbox = request().at(january(5, "09:00")).text()
  with_tool(() => {
    expect report_on(inbox, "--now 2027-01-12T10:00:00+01:00", now: none).contains("Waiting (1)")
    expect report_on(inbox, "--now 2027-01-12T09:00:01Z", now: none) == """
      Ready to set up (0)

      Waiting (0)

      Turned down (1)
      - VPN account for Ann
          from ann@corp.example at 2027-01-05 09:00:00 UTC, <1@corp.example>
          expired at 2027-01-12 09:00:00 UTC, with no decision from a listed manager
          in this state since the run at 2027-01-12 09:00:01 UTC

      Messages not about accounts: 0

      """

    saved = saved_record()
    times = saved.split_text(`"recorded_at": "`).map(rest => copy rest.first_bytes(19))
    expect times[1..] == ["2027-01-12T09:00:00", "2027-01-12T09:00:00", "2027-01-12T09:00:01"]
  })
}

test "--now has no effect on receipt times" with scenarios {
  now = each("0000-01-01T00:00:00Z", "2027-01-07T09:30:00Z", "9999-12-31T23:59:59Z")
  with_tool(() => {
    text = report_on(request().answered("Approved"), "--now {now}", now: none)
    expect text.contains("approved by maria@corp.example at 2027-01-07 10:01:00 UTC")
    expect report_on("", now: none) == text
  })
}
