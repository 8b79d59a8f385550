// These tests run the real main on a simulated machine.
import tasks
import time
import zone
import server/scenarios {
  CommandResult, check_all_or_nothing, check_concurrent, read_file, read_file_bytes, run_command,
  write_file,
}
import ./request { State }
import ./verification { Submission }

pub const staff = "employee,manager\nann@corp.example,maria@corp.example\n"

pub const three_staff =
  "{staff}bob@corp.example,maria@corp.example\ncho@corp.example,omar@corp.example\n"

pub const files = "inbox staff.csv record.json"

// A time of day, such as "09:30", in January 2027.
pub fn january(day: Int, time_of_day: Str) -> Moment {
  time.parse("2027-01-{day.zero_pad(2)}T{time_of_day}:00Z") else panic("not a time")
}

pub const noon = january(7, "12:00")

// The scene starts with an empty mailbox, the directory `staff`, and no record.
pub fn with_tool(scene: fn()) {
  disk: [(Str, [u8])] = [("staff.csv", staff), ("inbox", "")]
  scenarios.run(main, autostart: false, files: disk, scene)
}

// Runs the program on `files`. If `now` is none, the run goes by the simulated clock.
pub fn run_tool(options: Str = "", now: Moment? = noon) -> CommandResult {
  now_option = if now is some(moment) { "--now {moment}" } else { "" }
  run_command("{now_option} {options} {files}")
}

// Replaces the mailbox, and returns the report of a run that has to succeed.
pub fn report_on(inbox: Str, options: Str = "", now: Moment? = noon) -> Text {
  write_file("inbox", inbox)
  outcome = run_tool(options, now)
  expect outcome.exit_code == 0
  outcome.stdout
}

pub fn failure(message: Str) -> CommandResult {
  CommandResult { exit_code: 1, stderr: "approver: {message}\n" }
}

pub fn refusal(id: Str, reason: Str) -> CommandResult {
  failure("<{id}>: {reason}\napprover: nothing was recorded")
}

pub fn start_new_record() { write_file("record.json", Record.new().encode()) }

pub fn saved_record(file: Str = "record.json") -> Text {
  read_file(file) else panic("nothing was saved")
}

pub fn saved_requests() -> List<(Submission, State)> {
  Record.decode(saved_record()).requests
    .values()
    .map(request => (request.submission, request.state))
}

// One message of an mbox file, which the server received `age` ago.
fn email(sender: Str, age: Duration, headers: Str, body: Str) -> Text {
  email_at(Clock.now() - age, sender, headers, body)
}

fn email_at(received_at: Moment, sender: Str, headers: Str, body: Str) -> Text {
  stamp = zone.format("%d %b %Y %H:%M:%S +0000", received_at)
  """
    From someone@corp.example Mon Jan  4 09:00:00 2027
    Received: by mx.corp.example; {stamp}
    From: {sender}
    {headers}

    {body}


    """
}

fn ann_asks(age: Duration, id: Str = "1") -> Text {
  headers = "Subject: VPN account\nMessage-ID: <{id}@corp.example>"
  email("Ann <ann@corp.example>", age, headers, "May I have one?")
}

fn reply(sender: Str, age: Duration, body: Str, id: Str = "1") -> Text {
  email(sender, age, "Subject: Re: VPN account\nIn-Reply-To: <{id}@corp.example>", body)
}

const maria = "Maria <maria@corp.example>"

test "the manager's reply approves, even on the last second" with scenarios {
  with_tool(() => {
    text = report_on(ann_asks(200h) + reply(maria, 32h, "Approved\n\n> May I have one?"), now: none)
    expect text.starts_with("Ready to set up (1)\n- VPN account\n    from ann@corp.example")
  })
}

test "no other reply approves" with scenarios {
  (sender, age, body, why) = each<(Str, Duration, Str, Str)>(
    ("bob@corp.example", 199h, "Approved", "isn't from the requester's manager"),
    ("Maria <maria@corp.example", 199h, "Approved", "From field is malformed"),
    (maria, 199h, "On Monday, Bob wrote:\n> Approved", "no plain approval"),
    (maria, 32h - 1s, "Approved", "more than seven days"),
  )

  with_tool(() => {
    text = report_on(ann_asks(200h) + reply(sender, age, body), now: none)
    expect text.starts_with("Ready to set up (0)\n\nWaiting (0)\n\nTurned down (1)\n")
    expect text.contains(why)
  })
}

test "an empty mailbox has no requests" with scenarios {
  with_tool(() => {
    expect report_on("", now: none)
      == "Ready to set up (0)\n\nWaiting (0)\n\nTurned down (0)\n\nMessages not about accounts: 0\n"
  })
}

test "bad input is refused" with scenarios {
  with_tool(() => {
    write_file("bad.csv", "employee,manager\nann,maria\n")
    expect run_command("none staff.csv record.json") == failure("none: no such file or folder")
    expect run_command("inbox none record.json") == failure("none: no such file or folder")
    expect run_command("inbox bad.csv record.json")
      == failure("bad.csv: line 2: the employee isn't an email address")
    write_file("short.csv", "employee,manager\nann@corp.example\n")
    short = run_command("inbox short.csv record.json")
    expect short.exit_code == 1 and short.stdout == ""
    expect short.stderr.starts_with("approver: short.csv: ") and short.stderr.contains("line 2")
    expect run_command("staff.csv staff.csv record.json")
      == failure("staff.csv: this isn't an mbox file")
    expect run_command("inbox staff.csv").exit_code == 2
    expect read_file("record.json") is none
  })
}

test "a decision outlasts its mail and the directory" with scenarios {
  body = each("Approved", "Denied")
  with_tool(() => {
    first = report_on(ann_asks(2h) + reply(maria, 1h, body), now: none)
    saved = read_file("record.json")
    _ = tasks.sleep(1000h)
    write_file("staff.csv", "employee,manager\n")
    expect report_on("", now: none) == first
    expect read_file("record.json") == saved
  })
}

test "a reply finds a request that's only in the record" with scenarios {
  with_tool(() => {
    expect report_on(ann_asks(2h), now: none).contains("Waiting (1)")
    expect report_on(reply(maria, 1h, "Approved"), now: none).starts_with("Ready to set up (1)")
    text = report_on(reply(maria, 0h, "Denied"), now: none)
    expect text.starts_with("To check (1)") and text.contains("approved by maria")
  })
}

test "the operator is told when a record is started" with scenarios {
  with_tool(() => {
    expect run_tool(now: none).stderr == "approver: started a new record in record.json\n"
    expect run_tool(now: none).stderr == ""
  })
}

test "a damaged record is refused, and left as it is" with scenarios {
  choice = each(0..4)
  with_tool(() => {
    _ = report_on(ann_asks(200h), now: none)
    saved = saved_record()
    reopened = saved.replace(`"state": "expired"`, `"state": "received"`)
    versions: List<Text> = ["", "\{}", saved[..saved.size / 2], reopened]
    damaged = versions[choice]
    write_file("record.json", damaged)

    outcome = run_tool(now: none)
    expect outcome.exit_code == 1 and outcome.stdout == ""
    expect outcome.stderr.starts_with("approver: record.json: this isn't a valid record")
    expect read_file("record.json") == damaged
  })
}

test "whatever fails, the record is the old one or the new one" with scenarios {
  with_tool(() => {
    _ = report_on(ann_asks(2h), now: none)
    write_file("inbox", reply(maria, 1h, "Approved"))
    check_all_or_nothing(files)
  })
}

test "two runs at once act as if one ran after the other" with scenarios {
  with_tool(() => {
    write_file("yes", ann_asks(2h) + reply(maria, 1h, "Approved"))
    write_file("no", ann_asks(2h) + reply(maria, 1h, "Denied") + ann_asks(2h, "2"))
    check_concurrent("yes staff.csv record.json", "no staff.csv record.json")
  })
}

const asked_at = january(5, "09:00")

// Ann's request and Maria's replies, a minute apart from 10:00 on, whatever the clock says.
fn dated_thread(bodies: [Str]) -> Text {
  asking = "Subject: VPN account for Ann\nMessage-ID: <1@corp.example>"
  var inbox = email_at(asked_at, "ann@corp.example", asking, "Please.")
  for n, body in bodies {
    headers = """
      Subject: Re: VPN account for Ann
      Message-ID: <{n + 2}@corp.example>
      In-Reply-To: <1@corp.example>
      """
    inbox.add(email_at(asked_at + 1h + n * 1m, maria, headers, body))
  }

  inbox
}

test "--now stands in for the clock, in the report and in the record" with scenarios {
  with_tool(() => {
    expect report_on(dated_thread([]), "--now 2027-01-12T10:00:00+01:00", now: none)
      .contains("Waiting (1)")
    expect report_on(dated_thread([]), "--now 2027-01-12T09:00:01Z", now: none) == """
      Ready to set up (0)

      Waiting (0)

      Turned down (1)
      - VPN account for Ann
          from ann@corp.example at 2027-01-05 09:00:00 UTC, <1@corp.example>
          expired at 2027-01-12 09:00:00 UTC, with no decision from a listed manager
          in this state since the run at 2027-01-12 09:00:01 UTC

      Messages not about accounts: 0

      """

    saved = saved_record()
    times = saved.split_text(`"recorded_at": "`).map(rest => copy rest.first_bytes(19))
    expect times[1..] == ["2027-01-12T09:00:00", "2027-01-12T09:00:00", "2027-01-12T09:00:01"]
  })
}

test "--now has no effect on receipt times" with scenarios {
  now = each("0000-01-01T00:00:00Z", "2027-01-05T09:30:00Z", "9999-12-31T23:59:59Z")
  with_tool(() => {
    text = report_on(dated_thread(["Approved"]), "--now {now}", now: none)
    expect text.contains("approved by maria@corp.example at 2027-01-05 10:00:00 UTC")
    expect report_on("", now: none) == text
  })
}

test "a --now that isn't a time is a wrong argument" with scenarios {
  now = each("soon", "''", "2027-01-07", "2027-01-07T12:00:00", "2027-02-30T12:00:00Z")
  with_tool(() => {
    outcome = run_tool("--now {now}", now: none)
    expect outcome.exit_code == 2 and outcome.stdout == "" and outcome.stderr.contains("--now")
    expect read_file("record.json") is none
  })
}

fn with_field(message: Str, field: Str) -> Text { message.replace("Subject:", "{field}\nSubject:") }

// Saved by the version that ignored Maria's "Ann, Approved.".
const open_record = embed "golden/open.json"
const expired_record = embed "golden/expired.json"

test "a reply that an older version ignored decides a request that's still open" with scenarios {
  now = each("2027-01-07T12:00:00Z", "2027-02-01T12:00:00Z")
  with_tool(() => {
    write_file("record.json", open_record)
    text = report_on(dated_thread(["Ann,\n\nApproved."]), "--now {now}", now: none)
    expect text.starts_with("Ready to set up (1)") and not text.contains("ignored")

    before = Record.decode(open_record).requests.values()[0].history
    saved = saved_record()
    after = Record.decode(saved).requests.values()[0].history
    expect after.size == before.size + 1 and after[..before.size] == before
  })
}

test "it stays ignored, and is listed once, if the request has expired" with scenarios {
  with_tool(() => {
    write_file("record.json", expired_record)
    text = report_on(dated_thread(["Ann,\n\nApproved."]), now: january(31, "12:00") + 24h)
    expect text.starts_with("Ready to set up (0)\n\nWaiting (0)\n\nTurned down (1)\n")
    expect text.count("ignored a reply") == 1
    expect read_file_bytes("record.json") == copy expired_record
  })
}

const monday = january(4, "09:00")

// Ann's request `n` minutes after 09:00, and Maria's reply to it an hour later.
fn exchange(n: Int, asked: Str, answered: Str, body: Str) -> Text {
  asking = "Subject: {asked}\nMessage-ID: <q{n}@corp.example>"
  answering = """
    Subject: {answered}
    Message-ID: <r{n}@corp.example>
    In-Reply-To: <q{n}@corp.example>
    """
  email_at(monday + n * 1m, "ann@corp.example", asking, "Please.")
    + email_at(monday + 1h + n * 1m, maria, answering, body)
}

// Ann's request, her note about lunch, Maria's denial, and Ann's next request.
fn four_messages() -> (Text, Text, Text, Text) {
  ann = "ann@corp.example"
  denying =
    "Subject: Re: VPN account\nMessage-ID: <r1@corp.example>\nIn-Reply-To: <q1@corp.example>"
  (
    email_at(monday + 1m, ann, "Subject: VPN account\nMessage-ID: <q1@corp.example>", "Please."),
    email_at(monday + 2m, ann, "Subject: Lunch\nMessage-ID: <x@corp.example>", "Noon?"),
    email_at(monday + 61m, maria, denying, "Denied."),
    email_at(monday + 2m, ann, "Subject: Wiki account\nMessage-ID: <q2@corp.example>", "Please."),
  )
}

fn answer(id: Int, parent: Int, name: Str, delay: Duration, subject: Str, body: Str) -> Text {
  headers = """
    Subject: Re: {subject}
    Message-ID: <{id}@corp.example>
    In-Reply-To: <{parent}@corp.example>
    """
  email_at(monday + delay, "{name}@corp.example", headers, body)
}

// Request `id`, which was received that many minutes after 09:00 on Thursday.
fn asking(id: Int, sender: Str, subject: Str) -> Text {
  headers = "Subject: {subject}\nMessage-ID: <{id}@corp.example>"
  email_at(monday + 72h + id * 1m, sender, headers, "Please set this up.")
}

// A reply to that request, an hour later.
fn answering(id: Int, name: Str, subject: Str, body: Str) -> Text {
  answer(id + 10, id, name, 73h + id * 1m, subject, body)
}

const vpn = "VPN account for Ann"

// Ann's request, and Maria's reply to it.
fn answered(body: Str) -> Text {
  asking(1, "ann@corp.example", vpn) + answering(1, "maria", vpn, body)
}

fn second_answer(body: Str) -> Text { answer(31, 1, "maria", 76h, vpn, body) }
