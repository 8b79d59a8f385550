// approver [--now TIME] MAILBOX DIRECTORY RECORD
//
// Follows the account requests in a help desk's mailbox, and prints where each one stands.

import cli
import csv
import io
import json
import system
import extra/mbox
import ./directory { Directory, DirectoryError }
import ./mail { Mail }
import ./record { Record }
import ./report

// Prints which account requests have been approved by the requester's manager.
data Options {
  mailbox: cli.File,    // the help desk's mail, as an mbox file
  directory: cli.File,  // CSV with the columns employee and manager
  record: cli.File,     // the audit record, which is created if it's missing
  now: Moment?,         // a time such as 2027-01-07T12:00:00Z, to use in place of the clock
}

Options is cli.Cli {
  mailbox as "MAILBOX", directory as "DIRECTORY", record as "RECORD", now as "--now TIME"
}

// Ends the run with a message for the operator.
type Failure { message: LogLine }

fn read_directory(file: cli.File) -> Directory {
  Directory.parse(io.read_text(file.path())) catch e {
    fail Failure {
      message: match e {
        io.Error(cause) => "{file}: {cause.reason}"
        csv.ParseError(cause) => "{file}: {cause}"
        DirectoryError(cause) => "{file}: line {cause.line}: {cause.problem.message}"
      },
    }
  }
}

// Returns the mail, and a warning for each place where some may not have been read. Only one
// message's body is in memory at a time.
fn read_mailbox(file: cli.File) -> (List<Mail>, List<LogLine>) {
  var mailbox = List<Mail>(), warnings = List<LogLine>(), messages = mbox.Reader.new()
  messages.max_message_bytes = system.no_limit
  var file_end = List<u8>(), is_all_header = false, number = 0
  {
    var input = io.reader(file.path())
    while messages.next(() => next_chunk(edit input, edit file_end)) is some(message) {
      number += 1
      if may_hide_mail(message.bytes) {
        warn(file, edit warnings, "message {number} may hide other messages in its Content-Length")
      }

      if number == 1 and message.is_folder_data() { continue }
      is_all_header = not has_blank_line(message.bytes)
      mailbox.push(Mail.parse(message.bytes))
    }
  } catch e {
    fail Failure {
      message: match e {
        io.Error(cause) => "{file}: {cause.reason}"
        mbox.FormatError(_) => "{file}: this isn't an mbox file"
        mbox.TooLargeError(cause) => "{file}: {cause}"
      },
    }
  }

  // A request is never replaced, so it mustn't be recorded with half of its header.
  if is_all_header and not has_blank_line(file_end) {
    _ = mailbox.pop()
    warn(file, edit warnings, "the last message is cut off in its header, so it wasn't read")
  }

  (mailbox, warnings)
}

// Whoever reads a saved report never sees standard error, so each warning goes to both.
fn warn(file: cli.File, edit warnings: List<LogLine>, take warning: LogLine) {
  Log.line("approver: {file}: {warning}")
  warnings.push(warning)
}

// A Content-Length may be the mail store's, around a body that only looks like more mail. Or it may
// be the sender's, and take in the messages that follow. Only the operator can tell which.
fn may_hide_mail(bytes: [u8]) -> Bool {
  // In a damaged header, the mbox reader may find a field that mime doesn't.
  if not (bytes.contains("\nFrom ") and bytes.lower_ascii().contains("content-length")) {
    return false
  }

  var parts = mbox.Reader.new(), unread: List<u8>? = concat(["From -\n", bytes])
  parts.max_message_bytes = system.no_limit
  parts.trusts_content_length = false
  _ = parts.next(() => unread.take())
  parts.next(() => unread.take()) is not none
}

// Keeps the file's last bytes, since the mbox reader drops the blank line that ends a message.
fn next_chunk(edit input: io.Reader, edit file_end: List<u8>) -> List<u8>? {
  chunk = try input.next()
  file_end = concat([file_end, chunk.last_items(3)]).last_items(3)
  chunk
}

fn has_blank_line(bytes: [u8]) -> Bool { bytes.contains("\n\n") or bytes.contains("\n\r\n") }

// Returns the report. Runs on the same record take turns.
fn update_record(
  file: cli.File,
  mailbox: [Mail],
  warnings: [LogLine],
  managers: Directory,
  now: Moment?,
) -> Text {
  claim if succeeds { io.update returned _ }

  var text = "", is_new = false
  io.update(file.path(), saved => {
    is_new = saved is none
    var requests = if saved is some(bytes) { Record.decode(bytes) } else { Record.new() }
    leftovers = requests.process(mailbox, managers, now else Clock.now())
    text = report.render(requests, leftovers, warnings)
    requests.encode().into_bytes()
  }) catch e {
    fail Failure {
      message: match e {
        io.Error(cause) => "{file}: {cause.reason}"
        json.Error(cause) => "{file}: this isn't a valid record: {cause}"
      },
    }
  }

  // A mistyped name would otherwise lose the earlier decisions without a word.
  if is_new { Log.line("approver: started a new record in {file}") }
  text
}

fn run(options: Options) {
  // Nothing is set up that the audit doesn't show.
  claim before io.write_stdout(_) { update_record returned _ }
  claim never uses Stdout except [io.write_stdout]

  managers = read_directory(options.directory)
  (mailbox, warnings) = read_mailbox(options.mailbox)

  text = update_record(options.record, mailbox, warnings, managers, options.now)
  io.write_stdout(text) catch e { fail Failure { message: "the report is incomplete: {e}" } }
}

fn main() -> u8 {
  options = cli.read<Options>("approver") catch e { return cli.report(e) }
  run(options) catch failure { return io.report(1, "approver: {failure.message}") }
  0
}
