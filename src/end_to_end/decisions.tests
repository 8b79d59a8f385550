// Whose reply decides a request, and by when.
import server/scenarios
import ../main { january, report_on, saved_record, with_tool }
import ./emails { inbox_of, maria, request }

test "the manager's reply approves, even on the last second" with scenarios {
  with_tool(() => {
    asked = request(sender: "Ann <ann@corp.example>").at(Clock.now() - 200h)
    reply = asked.reply("Approved\n\n> Please set this up.", after: 168h).with_id(none)
    text = report_on(inbox_of([asked, reply]), now: none)
    expect text.starts_with("Ready to set up (1)\n- VPN account for Ann\n    from ann@corp.example")
  })
}

test "no other reply approves" with scenarios {
  (sender, delay, body, why) = each<(Str, Duration, Str, Str)>(
    ("bob@corp.example", 1h, "Approved", "isn't from the requester's manager"),
    ("Maria <maria@corp.example", 1h, "Approved", "From field is malformed"),
    (maria, 1h, "On Monday, Bob wrote:\n> Approved", "no plain approval"),
    (maria, 168h + 1s, "Approved", "more than seven days"),
  )

  with_tool(() => {
    asked = request().at(Clock.now() - 200h)
    text = report_on(inbox_of([asked, asked.reply(body, sender, delay).with_id(none)]), now: none)
    expect text.starts_with("Ready to set up (0)\n\nWaiting (0)\n\nTurned down (1)\n")
    expect text.contains(why)
  })
}

test "--now stands in for the clock, in the report and in the record" with scenarios {
  inbox = request().at(january(5, "09:00")).text()
  with_tool(() => {
    expect report_on(inbox, "--now 2027-01-12T10:00:00+01:00", now: none).contains("Waiting (1)")
    expect report_on(inbox, "--now 2027-01-12T09:00:01Z", now: none) == """
      Ready to set up (0)

      Waiting (0)

      Turned down (1)
      - VPN account for Ann
          from ann@corp.example at 2027-01-05 09:00:00 UTC, <1@corp.example>
          expired at 2027-01-12 09:00:00 UTC, with no decision from a listed manager
          in this state since the run at 2027-01-12 09:00:01 UTC

      Messages not about accounts: 0

      """

    saved = saved_record()
    times = saved.split_text(`"recorded_at": "`).map(rest => copy rest.first_bytes(19))
    expect times[1..] == ["2027-01-12T09:00:00", "2027-01-12T09:00:00", "2027-01-12T09:00:01"]
  })
}

test "--now has no effect on receipt times" with scenarios {
  now = each("0000-01-01T00:00:00Z", "2027-01-07T09:30:00Z", "9999-12-31T23:59:59Z")
  with_tool(() => {
    text = report_on(request().answered("Approved"), "--now {now}", now: none)
    expect text.contains("approved by maria@corp.example at 2027-01-07 10:01:00 UTC")
    expect report_on("", now: none) == text
  })
}
