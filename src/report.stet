// What the operator reads after a run.

import printf
import time
import ./address { Sender }
import ./identity { Identity }
import ./mail { Message }
import ./record { Leftovers, Record }
import ./request { Action, Request }
import ./verification { Decision }

table Section | title: Str        | is_shown_empty: Bool {
  to_check    | "To check"        | false
  ready       | "Ready to set up" | true
  waiting     | "Waiting"         | true
  turned_down | "Turned down"     | true
  finished    | "Finished"        | false
}

fn section_of(request: Request) -> Section {
  claim (result is :finished) == request.is_finished()
  claim if not request.is_finished() {
    (result is :to_check | :ready) == (request.state is :approved(_))
      and (result is :to_check) == request.has_follow_up()
  }

  if request.is_finished() { return :finished }
  match request.state {
    :approved(_) => if request.has_follow_up() { :to_check } else { :ready }
    :received | :awaiting_approval(_) => :waiting
    :denied(_) | :expired => :turned_down
  }
}

// Each section starts with the requests that changed most recently.
pub fn render(
  record: Record,
  leftovers: Leftovers,
  warnings: [LogLine] = [],
  shows_finished: Bool = false,
) -> Text {
  requests = record.requests.values().sorted_by(request => -entered_at(request).micros())
  var lines: List<Text> = warnings.map(warning => "Warning: {warning}")
  if not warnings.is_empty() { lines.push("") }

  var sections = requests.group_by(request => section_of(request))
  not_shown = if shows_finished { none } else { sections.swap_remove(:finished) }
  for section in Section.all {
    members = sections.get(section) else []
    if members.is_empty() and not section.is_shown_empty { continue }
    lines.push("{section.title} ({members.size})")
    for request in members { lines.append(describe(request)) }
    lines.push("")
  }

  if not leftovers.set_aside.is_empty() {
    lines.push("Set aside ({leftovers.set_aside.size})")
    for (message, obstacle) in leftovers.set_aside {
      lines.push("- {message.subject}")
      lines.push("    {origin(message)}: {obstacle.reason}")
    }

    lines.push("")
  }

  lines.push("Messages not about accounts: {leftovers.unrelated}")
  if not_shown is some(finished) { lines.push("Finished, not shown: {finished.size}") }

  // Senders wrote much of this, and mustn't be able to add a line or to control the terminal.
  lines.map(line => "{printf.replace_control_chars(line)}\n").join("")
}

fn describe(request: Request) -> List<Text> {
  submission = request.submission
  var lines: List<Text> = [
    "- {submission.subject}",
    "    from {show_sender(submission.requester)} at {show_time(submission.received_at)}, <{submission.id}>",
    "    {explain(request)}",
  ]

  // A tag may change what's asked for, and an older version may have accepted another subject.
  if request.state.decision() is some(decision)
      and not submission.matches_with_tags(decision.reply.subject) {
    lines.push("    under the subject \"{decision.reply.subject}\"")
  }

  for identity, ignored in request.latest_objections() {
    if request.state.decision() is some(decision) and Identity.of(decision.reply) == identity {
      continue
    }

    lines.push("    ignored a reply {origin(ignored.reply)}{show_words(ignored.reply)}")
    lines.push("      because {ignored.objection.reason}")
  }

  for entry in request.history {
    if entry.event is :finished(action) {
      lines.push("    {show_action(action, entry.recorded_at)}")
    }
  }

  lines.push("    in this state since the run at {show_time(entered_at(request))}")
  lines
}

fn explain(request: Request) -> Text {
  deadline = show_time(request.submission.deadline())
  match request.state {
    :received => match request.submission.requester {
      :address(_) => "received, but the directory lists nobody else as the requester's manager"
      :malformed(_) => "received, but it has to be sent again with a well-formed From field"
    }
    :awaiting_approval(manager) => "awaiting approval by {manager} until {deadline}"
    :approved(decision) => "approved {show_decision(decision)}"
    :denied(decision) => "denied {show_decision(decision)}"
    :expired => "expired at {deadline}, with no decision from a listed manager"
  }
}

fn entered_at(request: Request) -> Moment {
  entry = request.history.last_where(entry => entry.event is :entered(_))
    else panic("a request's history starts with its first state")
  entry.recorded_at
}

fn show_decision(decision: Decision) -> Text {
  "by {decision.manager} {show_receipt(decision.reply)}{show_words(decision.reply)}"
}

fn show_action(action: Action, at: Moment) -> Text {
  done = match action.kind {
    :set_up => "set up"
    :dismissed => "dismissed"
  }

  note = if action.note is some(text) { ": \"{text}\"" } else { "" }
  "{done} by {action.operator} at {show_time(at)}{note}"
}

fn origin(message: Message) -> Text { "from {show_sender(message.sender)} {show_receipt(message)}" }

fn show_words(message: Message) -> Text {
  if message.excerpt.is_empty() { "" } else { ": \"{message.excerpt}\"" }
}

fn show_sender(sender: Sender) -> Text {
  match sender {
    :address(address) => "{address}"
    :malformed(field) => "a malformed sender ({field})"
  }
}

fn show_receipt(message: Message) -> Text {
  if message.received_at is some(moment) { "at {show_time(moment)}" } else { "at an unknown time" }
}

fn show_time(moment: Moment) -> Text { "{time.format(moment).cut('.').0.replace("T", " ")} UTC" }
