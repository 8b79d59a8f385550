// approver MAILBOX DIRECTORY
//
// Follows the account requests in a help desk's mailbox, and prints where each one stands.

import cli
import csv
import io
import system
import extra/mbox
import ./directory { Directory, DirectoryError }
import ./mail { Mail }
import ./record { Record }
import ./report

// Prints which account requests have been approved by the requester's manager.
data Options {
  mailbox: cli.File,    // the help desk's mail, as an mbox file
  directory: cli.File,  // CSV with the columns employee and manager
}

Options is cli.Cli { mailbox as "MAILBOX", directory as "DIRECTORY" }

// Ends the run with a message for the operator.
type Failure { message: LogLine }

fn read_directory(file: cli.File) -> Directory {
  Directory.parse(io.read_text(file.path())) catch e {
    fail Failure {
      message: match e {
        io.Error(cause) => "{file}: {cause.reason}"
        csv.ParseError(cause) => "{file}: {cause}"
        DirectoryError(cause) => "{file}: line {cause.line}: {cause.problem.message}"
      },
    }
  }
}

// Only one message's body is in memory at a time.
fn read_mailbox(file: cli.File) -> List<Mail> {
  var mailbox = List<Mail>(), messages = mbox.Reader.new()
  messages.max_message_bytes = system.no_limit
  {
    var input = io.reader(file.path())
    while messages.next(() => input.next()) is some(message) {
      if not message.is_folder_data() { mailbox.push(Mail.parse(message.bytes)) }
    }
  } catch e {
    fail Failure {
      message: match e {
        io.Error(cause) => "{file}: {cause.reason}"
        mbox.FormatError(_) => "{file}: this isn't an mbox file"
        mbox.TooLargeError(cause) => "{file}: {cause}"
      },
    }
  }

  mailbox
}

fn run(options: Options) {
  managers = read_directory(options.directory)
  mailbox = read_mailbox(options.mailbox)
  var requests = Record.new()
  leftovers = requests.process(mailbox, managers, Clock.now())
  io.write_stdout(report.render(requests, leftovers)) catch e {
    fail Failure { message: "the report is incomplete: {e}" }
  }
}

fn main() -> u8 {
  options = cli.read<Options>("approver") catch e { return cli.report(e) }
  run(options) catch failure { return io.report(1, "approver: {failure.message}") }
  0
}
