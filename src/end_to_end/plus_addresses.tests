// Requests, replies and actions from addresses such as ann+vpn@corp.example.
import server/scenarios { write_file }
import ../main { january, refusal, report_on, run_tool, saved_requests, three_staff, with_tool }
import ../samples { person }
import ./emails { inbox_of, request }

test "a request from a plus address goes to the employee's manager" with scenarios {
  ann = request(1, "VPN account for Ann", "ann+vpn@corp.example")
  bob = request(2, "Wiki account for Bob", "Bob Ray <Bob+Wiki@Corp.Example>")
  cho = request(3, "Lab account for Cho", "cho+lab+2027@corp.example")
  inbox =
    inbox_of([ann, bob, cho, ann.reply("Approved."), cho.reply("Denied.", "omar@corp.example")])
  with_tool(() => {
    write_file("staff.csv", three_staff)
    expect report_on(inbox) == """
      Ready to set up (1)
      - VPN account for Ann
          from ann+vpn@corp.example at 2027-01-07 09:01:00 UTC, <1@corp.example>
          approved by maria@corp.example at 2027-01-07 10:01:00 UTC: "Approved."
          in this state since the run at 2027-01-07 12:00:00 UTC

      Waiting (1)
      - Wiki account for Bob
          from bob+wiki@corp.example at 2027-01-07 09:02:00 UTC, <2@corp.example>
          awaiting approval by maria@corp.example until 2027-01-14 09:02:00 UTC
          in this state since the run at 2027-01-07 12:00:00 UTC

      Turned down (1)
      - Lab account for Cho
          from cho+lab+2027@corp.example at 2027-01-07 09:03:00 UTC, <3@corp.example>
          denied by omar@corp.example at 2027-01-07 10:03:00 UTC: "Denied."
          in this state since the run at 2027-01-07 12:00:00 UTC

      Messages not about accounts: 0

      """
    expect saved_requests().map(((submission, _)) => submission.requester)
      == ["ann+vpn", "bob+wiki", "cho+lab+2027"].map(name => person(name))
  })
}

test "a manager for the whole address comes first, unless it's blank" with scenarios {
  rows = "ann+lab@corp.example,omar@corp.example\nbob+old@corp.example,\n"
  lab = request(1, "Lab account for Ann", "ann+lab@corp.example")
  second_lab = request(2, "Second lab account for Ann", "ann+lab+2@corp.example")
  wiki = request(3, "Wiki account for Bob", "bob+old@corp.example")
  inbox = inbox_of([lab, second_lab, wiki, lab.reply("Approved."), second_lab.reply("Approved.")])
  with_tool(() => {
    write_file("staff.csv", three_staff + rows)
    expect report_on(inbox) == """
      Ready to set up (1)
      - Second lab account for Ann
          from ann+lab+2@corp.example at 2027-01-07 09:02:00 UTC, <2@corp.example>
          approved by maria@corp.example at 2027-01-07 10:02:00 UTC: "Approved."
          in this state since the run at 2027-01-07 12:00:00 UTC

      Waiting (2)
      - Lab account for Ann
          from ann+lab@corp.example at 2027-01-07 09:01:00 UTC, <1@corp.example>
          awaiting approval by omar@corp.example until 2027-01-14 09:01:00 UTC
          ignored a reply from maria@corp.example at 2027-01-07 10:01:00 UTC: "Approved."
            because it isn't from the requester's manager
          in this state since the run at 2027-01-07 12:00:00 UTC
      - Wiki account for Bob
          from bob+old@corp.example at 2027-01-07 09:03:00 UTC, <3@corp.example>
          awaiting approval by maria@corp.example until 2027-01-14 09:03:00 UTC
          in this state since the run at 2027-01-07 12:00:00 UTC

      Turned down (0)

      Messages not about accounts: 0

      """
  })
}

test "an address that only looks like an employee's has no manager" with scenarios {
  inbox = request(1, "VPN account", "ann+@corp.example").text()
    + request(2, "Wiki account", "+ann@corp.example").text()
    + request(3, "Lab account", "ann+vpn@other.example").text()
    + request(4, "Build account", "ann-vpn@corp.example").text()
    + request(5, "Mail account", "zoe+ann@corp.example").answered("Approved.")
  with_tool(() => {
    write_file("staff.csv", three_staff)
    expect report_on(inbox) == """
      Ready to set up (0)

      Waiting (5)
      - VPN account
          from ann+@corp.example at 2027-01-07 09:01:00 UTC, <1@corp.example>
          awaiting approval by maria@corp.example until 2027-01-14 09:01:00 UTC
          in this state since the run at 2027-01-07 12:00:00 UTC
      - Wiki account
          from +ann@corp.example at 2027-01-07 09:02:00 UTC, <2@corp.example>
          received, but the directory lists nobody else as the requester's manager
          in this state since the run at 2027-01-07 12:00:00 UTC
      - Lab account
          from ann+vpn@other.example at 2027-01-07 09:03:00 UTC, <3@corp.example>
          received, but the directory lists nobody else as the requester's manager
          in this state since the run at 2027-01-07 12:00:00 UTC
      - Build account
          from ann-vpn@corp.example at 2027-01-07 09:04:00 UTC, <4@corp.example>
          received, but the directory lists nobody else as the requester's manager
          in this state since the run at 2027-01-07 12:00:00 UTC
      - Mail account
          from zoe+ann@corp.example at 2027-01-07 09:05:00 UTC, <5@corp.example>
          received, but the directory lists nobody else as the requester's manager
          ignored a reply from maria@corp.example at 2027-01-07 10:05:00 UTC: "Approved."
            because no manager was known for the requester
          in this state since the run at 2027-01-07 12:00:00 UTC

      Turned down (0)

      Messages not about accounts: 0

      """
  })
}

test "a manager's plus address decides nothing, and an operator's is kept" with scenarios {
  asked = request(sender: "ann+vpn@corp.example")
  inbox = asked.answered("Approved.", "maria+it@corp.example")
  approval = asked.reply("Approved.", after: 4h).text()
  with_tool(() => {
    write_file("staff.csv", three_staff)
    expect report_on(inbox) == """
      Ready to set up (0)

      Waiting (1)
      - VPN account for Ann
          from ann+vpn@corp.example at 2027-01-07 09:01:00 UTC, <1@corp.example>
          awaiting approval by maria@corp.example until 2027-01-14 09:01:00 UTC
          ignored a reply from maria+it@corp.example at 2027-01-07 10:01:00 UTC: "Approved."
            because it isn't from the requester's manager
          in this state since the run at 2027-01-07 12:00:00 UTC

      Turned down (0)

      Messages not about accounts: 0

      """
    expect report_on(inbox + approval, now: january(7, "15:00")) == """
      Ready to set up (1)
      - VPN account for Ann
          from ann+vpn@corp.example at 2027-01-07 09:01:00 UTC, <1@corp.example>
          approved by maria@corp.example at 2027-01-07 13:01:00 UTC: "Approved."
          ignored a reply from maria+it@corp.example at 2027-01-07 10:01:00 UTC: "Approved."
            because it isn't from the requester's manager
          in this state since the run at 2027-01-07 15:00:00 UTC

      Waiting (0)

      Turned down (0)

      Messages not about accounts: 0

      """
    expect run_tool("--set-up 1@corp.example --by ann@corp.example", january(7, "15:30"))
      == refusal("1@corp.example", "the operator is its requester")
    expect run_tool(
      "--all --set-up 1@corp.example --by it+desk@corp.example",
      january(7, "16:00"),
    ).stdout == """
      Ready to set up (0)

      Waiting (0)

      Turned down (0)

      Finished (1)
      - VPN account for Ann
          from ann+vpn@corp.example at 2027-01-07 09:01:00 UTC, <1@corp.example>
          approved by maria@corp.example at 2027-01-07 13:01:00 UTC: "Approved."
          ignored a reply from maria+it@corp.example at 2027-01-07 10:01:00 UTC: "Approved."
            because it isn't from the requester's manager
          set up by it+desk@corp.example at 2027-01-07 16:00:00 UTC
          in this state since the run at 2027-01-07 15:00:00 UTC

      Messages not about accounts: 0

      """
  })
}

// Saved by the version that found no manager for Bob's expired 1, or for Ann's open 2.
const plus_requests = embed "../golden/before_plus_addresses.json"

test "an older record's open request gets its manager, and its expired one stays so"
    with scenarios {
  bob = request(1, "Wiki account for Bob", "bob+wiki@corp.example").at(january(4, "09:00") - 168h)
  ann = request(2, "VPN account for Ann", "ann+vpn@corp.example")
  inbox = inbox_of([
    bob,
    bob.reply("Approved.").with_id("11@corp.example"),
    ann,
    ann.reply("Approved.").with_id("12@corp.example"),
  ])

  with_tool(() => {
    write_file("record.json", plus_requests)
    write_file("staff.csv", three_staff)
    expect report_on(inbox, now: january(8, "12:00")) == """
      Ready to set up (1)
      - VPN account for Ann
          from ann+vpn@corp.example at 2027-01-07 09:02:00 UTC, <2@corp.example>
          approved by maria@corp.example at 2027-01-07 10:02:00 UTC: "Approved."
          in this state since the run at 2027-01-08 12:00:00 UTC

      Waiting (0)

      Turned down (1)
      - Wiki account for Bob
          from bob+wiki@corp.example at 2026-12-28 09:00:00 UTC, <1@corp.example>
          expired at 2027-01-04 09:00:00 UTC, with no decision from a listed manager
          ignored a reply from maria@corp.example at 2026-12-28 10:00:00 UTC: "Approved."
            because no manager was known for the requester
          in this state since the run at 2027-01-07 12:00:00 UTC

      Messages not about accounts: 0

      """
  })
}

// Saved by the version that knew no labels. Ann approved and set up her 1, and dismissed her 2.
const own_labels_record = embed "../golden/own_labels.json"

test "what a requester once did under another label stands, and can't be done again"
    with scenarios {
  with_tool(() => {
    write_file("record.json", own_labels_record)
    expect run_tool(
      "--dismiss 1@corp.example --by Ann+IT@corp.example --note mine",
      january(4, "14:00"),
    ) == refusal("1@corp.example", "the operator is its requester")
    expect run_tool("--all", january(4, "14:00")).stdout.contains("""
      - VPN account
          from ann+vpn@corp.example at 2027-01-04 09:01:00 UTC, <1@corp.example>
          approved by ann@corp.example at 2027-01-04 10:01:00 UTC: "Approved."
          set up by ann@corp.example at 2027-01-04 13:00:00 UTC
      """)
    expect run_tool("", january(4, "14:00")).stdout.ends_with("Finished, not shown: 2\n")
  })
}

test "a request that awaited its requester's other label can't be approved by it" with scenarios {
  approval = request(2, "Wiki account").reply("Approved.", "ann+boss@corp.example")
  with_tool(() => {
    write_file("record.json", own_labels_record)
    write_file("staff.csv", "employee,manager\nann@corp.example,ann+boss@corp.example\n")
    write_file("inbox", approval.at(january(4, "11:00")).text())
    expect run_tool("--all", january(4, "14:00")).stdout.contains("""
      <2@corp.example>
          received, but the directory lists nobody else as the requester's manager
          ignored a reply from ann+boss@corp.example at 2027-01-04 11:00:00 UTC: "Approved."
            because no manager was known for the requester
      """)
  })
}
