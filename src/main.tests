// Runs the real main on a simulated machine. This file has the helpers for that, and the tests of
// the command line. The other end-to-end tests are in end_to_end/, in a file for each subject.
import time
import server/scenarios { CommandResult, read_file, run_command, write_file }
import ./request { State }
import ./verification { Submission }

pub const staff = "employee,manager\nann@corp.example,maria@corp.example\n"

pub const three_staff =
  "{staff}bob@corp.example,maria@corp.example\ncho@corp.example,omar@corp.example\n"

pub const files = "inbox staff.csv record.json"

// A time of day, such as "09:30", in January 2027.
pub fn january(day: Int, time_of_day: Str) -> Moment {
  time.parse("2027-01-{day.zero_pad(2)}T{time_of_day}:00Z") else panic("not a time")
}

pub const noon = january(7, "12:00")

// The scene starts with an empty mailbox, the directory `staff`, and no record.
pub fn with_tool(scene: fn()) {
  disk: [(Str, [u8])] = [("staff.csv", staff), ("inbox", "")]
  scenarios.run(main, autostart: false, files: disk, scene)
}

// Runs the program on `files`. If `now` is none, the run goes by the simulated clock.
pub fn run_tool(options: Str = "", now: Moment? = noon) -> CommandResult {
  now_option = if now is some(moment) { "--now {moment}" } else { "" }
  run_command("{now_option} {options} {files}")
}

// Replaces the mailbox, and returns the report of a run that has to succeed.
pub fn report_on(inbox: Str, options: Str = "", now: Moment? = noon) -> Text {
  write_file("inbox", inbox)
  outcome = run_tool(options, now)
  expect outcome.exit_code == 0
  outcome.stdout
}

pub fn failure(message: Str) -> CommandResult {
  CommandResult { exit_code: 1, stderr: "approver: {message}\n" }
}

pub fn refusal(id: Str, reason: Str) -> CommandResult {
  failure("<{id}>: {reason}\napprover: nothing was recorded")
}

pub fn start_new_record() { write_file("record.json", Record.new().encode()) }

pub fn saved_record(file: Str = "record.json") -> Text {
  read_file(file) else panic("nothing was saved")
}

pub fn saved_requests() -> List<(Submission, State)> {
  Record.decode(saved_record()).requests
    .values()
    .map(request => (request.submission, request.state))
}

test "an empty mailbox has no requests" with scenarios {
  with_tool(() => {
    expect report_on("", now: none)
      == "Ready to set up (0)\n\nWaiting (0)\n\nTurned down (0)\n\nMessages not about accounts: 0\n"
  })
}

test "bad input is refused" with scenarios {
  with_tool(() => {
    write_file("bad.csv", "employee,manager\nann,maria\n")
    expect run_command("none staff.csv record.json") == failure("none: no such file or folder")
    expect run_command("inbox none record.json") == failure("none: no such file or folder")
    expect run_command("inbox bad.csv record.json")
      == failure("bad.csv: line 2: the employee isn't an email address")
    write_file("short.csv", "employee,manager\nann@corp.example\n")
    short = run_command("inbox short.csv record.json")
    expect short.exit_code == 1 and short.stdout == ""
    expect short.stderr.starts_with("approver: short.csv: ") and short.stderr.contains("line 2")
    expect run_command("staff.csv staff.csv record.json")
      == failure("staff.csv: this isn't an mbox file")
    expect run_command("inbox staff.csv").exit_code == 2
    expect read_file("record.json") is none
  })
}

test "a directory that gives an employee two managers stops the run" with scenarios {
  with_tool(() => {
    rows = "bob@corp.example,maria@corp.example\nANN@corp.example,omar@corp.example\n"
    write_file("staff.csv", staff + rows)
    expect run_tool()
      == failure("staff.csv: line 4: an earlier line gives this employee a different manager")
  })
}

test "a --now that isn't a time is a wrong argument" with scenarios {
  now = each("soon", "''", "2027-01-07", "2027-01-07T12:00:00", "2027-02-30T12:00:00Z")
  with_tool(() => {
    outcome = run_tool("--now {now}", now: none)
    expect outcome.exit_code == 2 and outcome.stdout == "" and outcome.stderr.contains("--now")
    expect read_file("record.json") is none
  })
}
