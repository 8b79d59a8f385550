// approver [--now TIME] [--all] [ACTION] MAILBOX DIRECTORY RECORD
//
// ACTION is --set-up ID --by ADDRESS [--note TEXT], or --dismiss ID --by ADDRESS --note TEXT.
//
// Follows the account requests in a help desk's mailbox, and prints where each one stands.

import cli
import csv
import io
import json
import system
import extra/mbox
import ./address { Address }
import ./directory { Directory, DirectoryError }
import ./mail { Mail }
import ./mailbox { read_messages }
import ./record { Record, Refused }
import ./report
import ./request { Action, ActionKind }

// Prints which account requests have been approved by the requester's manager.
data Options {
  mailbox: cli.File,           // the help desk's mail, as an mbox file
  directory: cli.File,         // CSV with the columns employee and manager
  record: cli.File,            // the audit record, which is created if it's missing
  now: Moment?,                // a time such as 2027-01-07T12:00:00Z, to use in place of the clock
  all: Bool,                   // list the finished requests too
  set_up: List<cli.AnyText>,   // record that the request with this Message-ID has been set up
  dismiss: List<cli.AnyText>,  // finish the request with this Message-ID without setting it up
  operator: Text?,             // your own address, which --set-up and --dismiss need
  note: Text?,                 // a note to keep with the action, which --dismiss needs
}

Options is cli.Cli {
  mailbox as "MAILBOX",
  directory as "DIRECTORY",
  record as "RECORD",
  now as "--now TIME",
  set_up as "--set-up ID",
  dismiss as "--dismiss ID",
  operator as "--by ADDRESS",
  note as "--note TEXT"
}

// What the operator has done, and to which requests.
data Work { action: Action, ids: Set<Text> }

fn Options.work(self) -> Work? {
  is_dismissal = not @dismiss.is_empty()
  if is_dismissal and not @set_up.is_empty() {
    fail cli.invalid("approver", "--set-up and --dismiss can't be used in one run")
  }

  ids = Set.of((@set_up + @dismiss).map(id => without_brackets(id.text())))
  if ids.is_empty() {
    if @operator is none and @note is none { return none }
    fail cli.invalid("approver", "--by and --note need --set-up or --dismiss")
  }

  operator = Address.parse((@operator else "").trim())
    else fail cli.invalid("approver", "--set-up and --dismiss need --by with an email address")
  note: Text? = if @note is some(text) and not text.is_blank() { text } else { none }
  if is_dismissal and note is none { fail cli.invalid("approver", "--dismiss needs a --note") }

  kind: ActionKind = if is_dismissal { :dismissed } else { :set_up }
  Work { action: Action { kind, operator, note }, ids }
}

fn without_brackets(id: Str) -> Text {
  if id.strip_prefix("<") is some(rest) and rest.strip_suffix(">") is some(bare) {
    bare
  } else {
    id
  }
}

// Ends the run with a message for the operator.
type Failure { message: LogLine }

fn read_directory(file: cli.File) -> Directory {
  Directory.parse(io.read_text(file.path())) catch e {
    fail Failure {
      message: match e {
        io.Error(cause) => "{file}: {cause.reason}"
        csv.ParseError(cause) => "{file}: {cause}"
        DirectoryError(cause) => "{file}: line {cause.line}: {cause.problem.message}"
      },
    }
  }
}

// Returns the mail, and a warning for each place where some may not have been read.
fn read_mailbox(file: cli.File) -> (List<Mail>, List<LogLine>) {
  var warnings = List<LogLine>()

  // Whoever reads a saved report never sees standard error, so each warning goes to both.
  messages = read_messages(file.path(), warning => {
    Log.line("approver: {file}: {warning}")
    warnings.push(warning)
  }) catch e {
    fail Failure {
      message: match e {
        io.Error(cause) => "{file}: {cause.reason}"
        mbox.FormatError(_) => "{file}: this isn't an mbox file"
        mbox.TooLargeError(cause) => "{file}: {cause}"
      },
    }
  }

  (messages, warnings)
}

// Returns the report. Runs on the same record take turns.
fn update_record(
  options: Options,
  work: Work?,
  mailbox: [Mail],
  warnings: [LogLine],
  managers: Directory,
) -> Text {
  claim if succeeds { io.update returned _ }

  file = options.record
  var text = "", is_new = false
  io.update(file.path(), saved => {
    is_new = saved is none
    var requests = if saved is some(bytes) { Record.decode(bytes) } else { Record.new() }
    now = options.now else Clock.now()

    // This comes first, so that an operator never finishes what they haven't seen.
    if work is some(done) { requests.finish_each(done.ids, done.action, now) }
    leftovers = requests.process(mailbox, managers, now)
    text = report.render(requests, leftovers, warnings, shows_finished: options.all)
    requests.encode().into_bytes()
  }) catch e {
    fail Failure {
      message: match e {
        io.Error(cause) => "{file}: {cause.reason}"
        json.Error(cause) => "{file}: this isn't a valid record: {cause}"
        Refused(cause) => {
          for (id, refusal) in cause.refusals {
            Log.line("approver: <{system.unquoted_line(id)}>: {refusal.reason}")
          }

          "nothing was recorded"
        }
      },
    }
  }

  // A mistyped name would otherwise lose the earlier decisions without a word.
  if is_new { Log.line("approver: started a new record in {file}") }
  text
}

fn run(options: Options, work: Work?) {
  // Nothing is set up that the audit doesn't show.
  claim before io.write_stdout(_) { update_record returned _ }
  claim never uses Stdout except [io.write_stdout]

  managers = read_directory(options.directory)
  (mailbox, warnings) = read_mailbox(options.mailbox)

  text = update_record(options, work, mailbox, warnings, managers)
  io.write_stdout(text) catch e { fail Failure { message: "the report is incomplete: {e}" } }
}

fn main() -> u8 {
  options = cli.read<Options>("approver") catch e { return cli.report(e) }
  work = options.work() catch e { return cli.report(e) }
  run(options, work) catch failure { return io.report(1, "approver: {failure.message}") }
  0
}
