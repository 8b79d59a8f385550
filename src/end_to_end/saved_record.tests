// The record from one run to the next: what it keeps, how it's saved, and older versions' records.
import tasks
import server/scenarios {
  check_all_or_nothing, check_concurrent, read_file, read_file_bytes, write_file,
}
import ../main { files, january, report_on, run_tool, saved_record, with_tool }
import ../record { Record }
import ./emails { Email, inbox_of, request }

// Ann's request, two hours ago by the simulated clock.
fn recent_request(number: Int = 1) -> Email { request(number).at(Clock.now() - 2h) }

// With no Message-ID, a reply is harder to recognize in a later run.
fn recent_reply(body: Str, after: Duration = 1h) -> Text {
  recent_request().reply(body, after: after).with_id(none).text()
}

test "the operator is told when a record is started" with scenarios {
  with_tool(() => {
    expect run_tool(now: none).stderr == "approver: started a new record in record.json\n"
    expect run_tool(now: none).stderr == ""
  })
}

test "a decision outlasts its mail and the directory" with scenarios {
  body = each("Approved", "Denied")
  with_tool(() => {
    first = report_on(recent_request().text() + recent_reply(body), now: none)
    saved = read_file("record.json")
    _ = tasks.sleep(1000h)
    write_file("staff.csv", "employee,manager\n")
    expect report_on("", now: none) == first
    expect read_file("record.json") == saved
  })
}

test "a reply finds a request that's only in the record" with scenarios {
  with_tool(() => {
    expect report_on(recent_request().text(), now: none).contains("Waiting (1)")
    expect report_on(recent_reply("Approved"), now: none).starts_with("Ready to set up (1)")
    text = report_on(recent_reply("Denied", after: 2h), now: none)
    expect text.starts_with("To check (1)") and text.contains("approved by maria")
  })
}

test "a damaged record is refused, and left as it is" with scenarios {
  choice = each(0..4)
  with_tool(() => {
    _ = report_on(request().at(Clock.now() - 200h).text(), now: none)
    saved = saved_record()
    reopened = saved.replace(`"state": "expired"`, `"state": "received"`)
    versions: List<Text> = ["", "\{}", saved[..saved.size / 2], reopened]
    damaged = versions[choice]
    write_file("record.json", damaged)

    outcome = run_tool(now: none)
    expect outcome.exit_code == 1 and outcome.stdout == ""
    expect outcome.stderr.starts_with("approver: record.json: this isn't a valid record")
    expect read_file("record.json") == damaged
  })
}

test "whatever fails, the record is the old one or the new one" with scenarios {
  with_tool(() => {
    _ = report_on(recent_request().text(), now: none)
    write_file("inbox", recent_reply("Approved"))
    check_all_or_nothing(files)
  })
}

test "two runs at once act as if one ran after the other" with scenarios {
  with_tool(() => {
    write_file("yes", recent_request().text() + recent_reply("Approved"))
    write_file("no", recent_request().text() + recent_reply("Denied") + recent_request(2).text())
    check_concurrent("yes staff.csv record.json", "no staff.csv record.json")
  })
}

// Saved by the version that ignored Maria's "Ann, Approved.".
const open_record = embed "../golden/open.json"
const expired_record = embed "../golden/expired.json"

// The mail that those records were made from.
fn once_misread_mail() -> Text {
  asked = request().at(january(5, "09:00"))
  inbox_of([asked, asked.reply("Ann,\n\nApproved.").with_id("2@corp.example")])
}

test "a reply that an older version ignored decides a request that's still open" with scenarios {
  now = each("2027-01-07T12:00:00Z", "2027-02-01T12:00:00Z")
  with_tool(() => {
    write_file("record.json", open_record)
    text = report_on(once_misread_mail(), "--now {now}", now: none)
    expect text.starts_with("Ready to set up (1)") and not text.contains("ignored")

    before = Record.decode(open_record).requests.values()[0].history
    after = Record.decode(saved_record()).requests.values()[0].history
    expect after.size == before.size + 1 and after[..before.size] == before
  })
}

test "it stays ignored, and is listed once, if the request has expired" with scenarios {
  with_tool(() => {
    write_file("record.json", expired_record)
    text = report_on(once_misread_mail(), now: january(31, "12:00"))
    expect text.starts_with("Ready to set up (0)\n\nWaiting (0)\n\nTurned down (1)\n")
    expect text.count("ignored a reply") == 1
    expect read_file_bytes("record.json") == copy expired_record
  })
}
