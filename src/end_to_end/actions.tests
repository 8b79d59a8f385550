// --set-up and --dismiss, and the follow-ups that bring a finished request back.
import server/scenarios { check_all_or_nothing, check_concurrent, read_file, write_file }
import ../main { files, january, noon, refusal, report_on, run_tool, staff, with_tool }
import ./emails { inbox_of, request }

// The record has Ann's request 1 as approved and her 2 as waiting. New mail approves 2 and a 3.
fn with_requests(scene: fn()) {
  wiki = request(2, "Wiki account")
  with_tool(() => {
    _ = report_on(request(1, "VPN account").answered("Approved") + wiki.text())
    write_file("inbox", wiki.answered("Approved") + request(3, "CRM account").answered("Approved"))
    scene()
  })
}

test "an id may have angle brackets or be repeated, and a blank note is none" with scenarios {
  ids = each("1@corp.example", "'<1@corp.example>'", "'<1@corp.example>' --set-up 1@corp.example")
  note = each("", "--note ''", "--note ' \t\u{a0}'")
  with_requests(() => {
    text = run_tool("--all --set-up {ids} --by ' IT@Corp.example' {note}").stdout
    expect text.contains("Finished (1)\n- VPN account\n") and text.count("set up by") == 1
    expect text.contains("\n    set up by it@corp.example at 2027-01-07 12:00:00 UTC\n")
  })
}

test "an id may start with a dash" with scenarios {
  with_tool(() => {
    _ = report_on(request().with_id("-x@corp.example").text())
    outcome = run_tool("--dismiss -x@corp.example --by it@corp.example --note spam")
    expect outcome.stdout.ends_with("Finished, not shown: 1\n")
  })
}

test "one refused id leaves the record as it was, and gets no report" with scenarios {
  (id, reason) = each(
    ("2@corp.example", "the record doesn't show it as approved"),
    ("3@corp.example", "it isn't in the record"),
    ("1@Corp.example", "it isn't in the record"),
    ("<1@corp.example", "it isn't in the record"),
    ("", "it isn't in the record"),
  )

  with_requests(() => {
    saved = read_file("record.json")
    expect run_tool("--set-up 1@corp.example --set-up '{id}' --by it@corp.example")
      == refusal(id, reason)
    expect read_file("record.json") == saved
  })
}

test "a refusal starts no record, and its ids can't add a line" with scenarios {
  with_tool(() => {
    outcome = run_tool("--set-up a --set-up 'b\nc' --by it@corp.example")
    expect outcome.exit_code == 1 and outcome.stdout == "" and outcome.stderr.lines().size == 3
    expect read_file("record.json") is none
  })
}

test "an action with the wrong options is a wrong argument" with scenarios {
  (options, named) = each(
    ("--set-up 1@corp.example", "--by"),
    ("--set-up 1@corp.example --by it", "--by"),
    ("--set-up 1@corp.example --by ''", "--by"),
    ("--set-up 1@corp.example --by 'IT <it@corp.example>'", "--by"),
    ("--dismiss 1@corp.example --note why", "--by"),
    ("--dismiss unknown --by it@corp.example", "--note"),
    ("--dismiss 1@corp.example --by it@corp.example --note ' '", "--note"),
    ("--set-up 1@corp.example --dismiss 2@corp.example --by it@corp.example --note why", "one run"),
    ("--by it@corp.example", "--by"),
    ("--note why", "--note"),
    ("--all --note ''", "--note"),
  )

  with_requests(() => {
    saved = read_file("record.json")
    outcome = run_tool(options)
    expect outcome.exit_code == 2 and outcome.stdout == "" and outcome.stderr.contains(named)
    expect read_file("record.json") == saved
  })
}

test "whatever fails, an action and its run's mail are both recorded or neither is" with scenarios {
  with_requests(() => check_all_or_nothing("--set-up 1@corp.example --by it@corp.example {files}"))
}

test "two operators at once can't both set an account up" with scenarios {
  with_requests(() => {
    setting_up = "--now {noon} --set-up 1@corp.example {files} --by"
    check_concurrent("{setting_up} it@corp.example", "{setting_up} desk@corp.example")
  })
}

test "a reply with no text is a follow-up, unless it's automatic" with scenarios {
  (field, section) = each(("no", "To check (1)"), ("auto-replied", "Ready to set up (1)"))
  with_tool(() => {
    picture = request()
      .reply("Away", after: 2h)
      .with_id(none)
      .with_field("Auto-Submitted: {field}")
      .with_field("Content-Type: image/png")
    expect report_on(inbox_of([request(), picture]))
      .contains("because it's damaged, or has no text")
    expect report_on(request().reply("Approved").with_id(none).text()).starts_with(section)
  })
}

// Saved by the version that couldn't finish a request. It has Maria's "Wait, hold off." about 2.
const six_requests = embed "../golden/before_finishing.json"

test "two weeks of work on a record that an older version saved" with scenarios {
  others = "bob@corp.example,maria@corp.example\ncho@corp.example,omar@corp.example\n"
  by_it = "--by it@corp.example"
  omar = "omar@corp.example"
  vpn = request(1, "VPN account for Ann (urgent)")
  wiki = request(2, "Wiki account for Bob")
  early_mail = inbox_of([
    wiki.reply("Wait, hold off.").with_id("13@corp.example").at(january(4, "10:20")),
    request(3, "CRM account for Cho").reply("Approved.", omar).at(january(5, "08:00")),
  ])

  late_mail = inbox_of([
    vpn.reply("Denied, Ann has left.").at(january(19, "09:00")),
    request(6, "Payroll account for Cho")
      .reply("Make it read-only.", omar)
      .at(january(19, "09:10")),
    wiki.reply("Approved.").at(january(19, "09:20")),
    wiki.reply("Away until Monday.")
      .with_id("21@corp.example")
      .at(january(19, "09:30"))
      .with_field("Auto-Submitted: auto-replied"),
  ])

  with_tool(() => {
    write_file("record.json", six_requests)
    write_file("staff.csv", staff + others)
    twice = "--set-up '<1@corp.example>' --set-up 1@corp.example"
    expect run_tool("{twice} --by IT@corp.example --note 'login ann'", january(4, "13:00")).stdout
      == """
        To check (1)
        - Wiki account for Bob
            from bob@corp.example at 2027-01-04 09:10:00 UTC, <2@corp.example>
            approved by maria@corp.example at 2027-01-04 10:10:00 UTC: "Approved."
            ignored a reply from maria@corp.example at 2027-01-04 10:20:00 UTC: "Wait, hold off."
              because the request had already been decided
            in this state since the run at 2027-01-04 12:00:00 UTC

        Ready to set up (1)
        - Payroll account for Cho
            from cho@corp.example at 2027-01-04 09:50:00 UTC, <6@corp.example>
            approved by omar@corp.example at 2027-01-04 10:30:00 UTC: "Approved."
            ignored a reply from omar@corp.example at 2027-01-04 10:05:00 UTC: "Why?"
              because its unquoted text is no plain approval or denial
            ignored a reply from cho@corp.example at 2027-01-04 10:40:00 UTC: "Thank you."
              because the request had already been decided
            in this state since the run at 2027-01-04 12:00:00 UTC

        Waiting (3)
        - CRM account for Cho
            from cho@corp.example at 2027-01-04 09:20:00 UTC, <3@corp.example>
            awaiting approval by omar@corp.example until 2027-01-11 09:20:00 UTC
            in this state since the run at 2027-01-04 12:00:00 UTC
        - Your account statement
            from offers@bank.example at 2027-01-04 09:30:00 UTC, <news@bank.example>
            received, but the directory lists nobody else as the requester's manager
            in this state since the run at 2027-01-04 12:00:00 UTC
        - Mail account for Bob
            from bob@corp.example at 2027-01-04 09:40:00 UTC, <5@corp.example>
            awaiting approval by maria@corp.example until 2027-01-11 09:40:00 UTC
            in this state since the run at 2027-01-04 12:00:00 UTC

        Turned down (0)

        Messages not about accounts: 0
        Finished, not shown: 1

        """

    // The operator hasn't seen the approval of 3, so it can't be set up or stay dismissed.
    write_file("inbox", early_mail)
    expect run_tool("--set-up 6@corp.example --set-up 3@corp.example {by_it}", january(5, "09:00"))
      == refusal("3@corp.example", "the record doesn't show it as approved")
    expect run_tool(
      "--dismiss 2@corp.example --by Bob@corp.example --note 'no matter'",
      january(5, "09:05"),
    ) == refusal("2@corp.example", "the operator is its requester")
    expect run_tool("--dismiss news@bank.example {by_it}", january(5, "09:10")).exit_code == 2
    ids = ["news@bank", "3@corp", "5@corp", "2@corp"].map(id => "--dismiss {id}.example").join(" ")
    expect run_tool("{ids} {by_it} --note 'not needed'", january(5, "09:15")).stdout == """
      Ready to set up (2)
      - CRM account for Cho
          from cho@corp.example at 2027-01-04 09:20:00 UTC, <3@corp.example>
          approved by omar@corp.example at 2027-01-05 08:00:00 UTC: "Approved."
          dismissed by it@corp.example at 2027-01-05 09:15:00 UTC: "not needed"
          in this state since the run at 2027-01-05 09:15:00 UTC
      - Payroll account for Cho
          from cho@corp.example at 2027-01-04 09:50:00 UTC, <6@corp.example>
          approved by omar@corp.example at 2027-01-04 10:30:00 UTC: "Approved."
          ignored a reply from omar@corp.example at 2027-01-04 10:05:00 UTC: "Why?"
            because its unquoted text is no plain approval or denial
          ignored a reply from cho@corp.example at 2027-01-04 10:40:00 UTC: "Thank you."
            because the request had already been decided
          in this state since the run at 2027-01-04 12:00:00 UTC

      Waiting (0)

      Turned down (0)

      Messages not about accounts: 0
      Finished, not shown: 4

      """

    // Ann has left the directory, and the managers write again.
    write_file("inbox", early_mail + late_mail)
    write_file("staff.csv", "employee,manager\n{others}")
    ready = "--set-up 6@corp.example --set-up 2@corp.example"
    expect run_tool("{ready} {by_it}", january(20, "09:00")).stdout == """
      To check (2)
      - VPN account for Ann
          from ann@corp.example at 2027-01-04 09:00:00 UTC, <1@corp.example>
          approved by maria@corp.example at 2027-01-04 10:00:00 UTC: "Approved."
          ignored a reply from maria@corp.example at 2027-01-19 09:00:00 UTC: "Denied, Ann has left."
            because the request had already been decided
          set up by it@corp.example at 2027-01-04 13:00:00 UTC: "login ann"
          in this state since the run at 2027-01-04 12:00:00 UTC
      - Payroll account for Cho
          from cho@corp.example at 2027-01-04 09:50:00 UTC, <6@corp.example>
          approved by omar@corp.example at 2027-01-04 10:30:00 UTC: "Approved."
          ignored a reply from omar@corp.example at 2027-01-04 10:05:00 UTC: "Why?"
            because its unquoted text is no plain approval or denial
          ignored a reply from cho@corp.example at 2027-01-04 10:40:00 UTC: "Thank you."
            because the request had already been decided
          ignored a reply from omar@corp.example at 2027-01-19 09:10:00 UTC: "Make it read-only."
            because the request had already been decided
          set up by it@corp.example at 2027-01-20 09:00:00 UTC
          in this state since the run at 2027-01-04 12:00:00 UTC

      Ready to set up (1)
      - CRM account for Cho
          from cho@corp.example at 2027-01-04 09:20:00 UTC, <3@corp.example>
          approved by omar@corp.example at 2027-01-05 08:00:00 UTC: "Approved."
          dismissed by it@corp.example at 2027-01-05 09:15:00 UTC: "not needed"
          in this state since the run at 2027-01-05 09:15:00 UTC

      Waiting (0)

      Turned down (0)

      Messages not about accounts: 0
      Finished, not shown: 3

      """

    expect run_tool("--set-up 1@corp.example {by_it}", january(20, "10:00"))
      == refusal("1@corp.example", "it has already been set up")
    closing = "--all --dismiss 1@corp.example {by_it} --note 'account closed'"
    expect run_tool(closing, january(20, "11:00")).stdout == """
      To check (1)
      - Payroll account for Cho
          from cho@corp.example at 2027-01-04 09:50:00 UTC, <6@corp.example>
          approved by omar@corp.example at 2027-01-04 10:30:00 UTC: "Approved."
          ignored a reply from omar@corp.example at 2027-01-04 10:05:00 UTC: "Why?"
            because its unquoted text is no plain approval or denial
          ignored a reply from cho@corp.example at 2027-01-04 10:40:00 UTC: "Thank you."
            because the request had already been decided
          ignored a reply from omar@corp.example at 2027-01-19 09:10:00 UTC: "Make it read-only."
            because the request had already been decided
          set up by it@corp.example at 2027-01-20 09:00:00 UTC
          in this state since the run at 2027-01-04 12:00:00 UTC

      Ready to set up (1)
      - CRM account for Cho
          from cho@corp.example at 2027-01-04 09:20:00 UTC, <3@corp.example>
          approved by omar@corp.example at 2027-01-05 08:00:00 UTC: "Approved."
          dismissed by it@corp.example at 2027-01-05 09:15:00 UTC: "not needed"
          in this state since the run at 2027-01-05 09:15:00 UTC

      Waiting (0)

      Turned down (0)

      Finished (4)
      - Your account statement
          from offers@bank.example at 2027-01-04 09:30:00 UTC, <news@bank.example>
          expired at 2027-01-11 09:30:00 UTC, with no decision from a listed manager
          dismissed by it@corp.example at 2027-01-05 09:15:00 UTC: "not needed"
          in this state since the run at 2027-01-20 09:00:00 UTC
      - Mail account for Bob
          from bob@corp.example at 2027-01-04 09:40:00 UTC, <5@corp.example>
          expired at 2027-01-11 09:40:00 UTC, with no decision from a listed manager
          dismissed by it@corp.example at 2027-01-05 09:15:00 UTC: "not needed"
          in this state since the run at 2027-01-20 09:00:00 UTC
      - VPN account for Ann
          from ann@corp.example at 2027-01-04 09:00:00 UTC, <1@corp.example>
          approved by maria@corp.example at 2027-01-04 10:00:00 UTC: "Approved."
          ignored a reply from maria@corp.example at 2027-01-19 09:00:00 UTC: "Denied, Ann has left."
            because the request had already been decided
          set up by it@corp.example at 2027-01-04 13:00:00 UTC: "login ann"
          dismissed by it@corp.example at 2027-01-20 11:00:00 UTC: "account closed"
          in this state since the run at 2027-01-04 12:00:00 UTC
      - Wiki account for Bob
          from bob@corp.example at 2027-01-04 09:10:00 UTC, <2@corp.example>
          approved by maria@corp.example at 2027-01-04 10:10:00 UTC: "Approved."
          ignored a reply from maria@corp.example at 2027-01-04 10:20:00 UTC: "Wait, hold off."
            because the request had already been decided
          ignored a reply from maria@corp.example at 2027-01-19 09:20:00 UTC: "Approved."
            because the request had already been decided
          ignored a reply from maria@corp.example at 2027-01-19 09:30:00 UTC: "Away until Monday."
            because the request had already been decided
          dismissed by it@corp.example at 2027-01-05 09:15:00 UTC: "not needed"
          set up by it@corp.example at 2027-01-20 09:00:00 UTC
          in this state since the run at 2027-01-04 12:00:00 UTC

      Messages not about accounts: 0

      """
  })
}
