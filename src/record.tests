import ./request { State }
import ./samples {
  action_by, ann_reports_to, no_one_listed, person, reply_from, reply_mail, request_mail, start,
  week,
}
import ./verdict { Verdict }

fn processed(mailbox: [Mail]) -> (Record, Leftovers) {
  var record = Record.new()
  leftovers = record.process(mailbox, ann_reports_to("maria"), start + 2h)
  (record, leftovers)
}

fn obstacles_in(mailbox: [Mail]) -> List<Obstacle> {
  processed(mailbox).1.set_aside.map(((_, obstacle)) => obstacle)
}

fn Record.state_of(self, id: Str) -> State { (@requests.get(id) else panic("no request")).state }

test "a reply decides just the request in its thread, wherever it is in the mailbox" {
  (record, leftovers) =
    processed([reply_mail(["x", "b", "b"]), request_mail("a"), request_mail("b")])
  expect record.state_of("a") is :awaiting_approval(_)
  expect record.state_of("b") is :approved(_)
  expect leftovers == Leftovers {}
}

test "a request starts a thread, and its subject has the word account" {
  subject = each("Account request", "[IT] new ACCOUNTS, please", "Fwd: account")
  expect processed([request_mail("a", subject)]).0.requests.size == 1
  expect processed([Mail { ..request_mail("a"), ancestor_ids: ["a"] }]).0.requests.size == 1

  (record, leftovers) = processed([request_mail("a", each("", "Printer", "Accounting"))])
  expect record.requests.is_empty() and leftovers == Leftovers { unrelated: 1 }
}

test "mail that can't be followed is set aside" {
  undated = Mail {
    message: Message { ..request_mail("a").message, received_at: none },
    ancestor_ids: [],
  }

  expect obstacles_in([request_mail(none)]) == [:no_id]
  expect obstacles_in([undated]) == [:no_receipt_time]
  expect obstacles_in([request_mail("a"), reply_mail(["b"]), reply_mail([])])
    == [:unknown_request, :unknown_request]
  expect obstacles_in([request_mail("a"), request_mail("b"), reply_mail(["a", "b"])])
    == [:several_requests]
}

test "a second message with a request's id can't replace it or extend its week" {
  first = request_mail("a")
  later = Message { ..first.message, received_at: start + 1h }
  (message, obstacles) = each<(Message, List<Obstacle>)>(
    (later, []),
    (Message { ..later, subject: "Admin account" }, [:reused_id]),
    (Message { ..later, sender: person("eve") }, [:reused_id]),
  )

  second = Mail { message, ancestor_ids: [] }
  mailbox = each([first, second], [second, first])
  expect processed(mailbox).0.requests == processed([first]).0.requests
  expect obstacles_in(mailbox) == obstacles
}

test "a decision outlasts its mail and its manager, and an open request still expires" {
  verdict = each(Verdict.approves, Verdict.denies)
  (before, _) = processed([
    request_mail("a"),
    reply_mail(["a"], reply_from("maria", verdict)),
    request_mail("b"),
  ])
  var record = copy before
  _ = record.process([], each(no_one_listed(), ann_reports_to("bob")), start + week * 2)
  expect record.requests.get("a") == before.requests.get("a")
  expect record.state_of("b") == :expired
}

test "a record reads back as it was saved" (subject: Text, field: Text, verdict: Verdict) {
  stranger = Message { ..reply_from("bob", verdict), sender: :malformed(field), excerpt: subject }
  (record, _) = processed([
    request_mail("a"),
    request_mail(field, "account {subject}"),
    reply_mail(["a"], stranger),
    reply_mail(["a"], reply_from("maria", verdict)),
  ])

  expect Record.decode(record.encode()) == record
}

test "a reply that was ignored doesn't revive an expired request once it can be read" {
  var record = Record.new()
  ignored = reply_mail(["a"], reply_from("maria", :unclear))
  _ = record.process([request_mail("a"), ignored], ann_reports_to("maria"), start + week * 2)
  before = copy record

  excerpt = each("", "Words that used to be taken for a quote")
  reread = Mail { ..ignored, message: Message { ..ignored.message, verdict: :approves, excerpt } }
  _ = record.process([reread], ann_reports_to("maria"), start + week * 3)
  expect record.state_of("a") == :expired
  expect record == before
}

test "each id that can't take an action is named" {
  var record = processed([request_mail("a"), reply_mail(["a"]), request_mail("b")]).0
  expect record.finish_each(
    Set.of(["A", "a", "b"]),
    action_by("it", :set_up),
    start,
  ) fails Refused { refusals: [("A", :unknown_id), ("b", :not_approved)] }
}

test "an action finishes just the named requests, and reads back as it was saved" (note: Text?) {
  var record = processed([request_mail("a"), request_mail("b"), request_mail("c")]).0
  record.finish_each(Set.of(["a", "c"]), action_by("it", :dismissed, note), start)
  expect record.requests.map((_, request) => request.is_finished()) == [true, false, true]
  expect Record.decode(record.encode()) == record
}

test "a record is refused if it shows a set-up that can't have happened" {
  var record = processed([request_mail("a"), reply_mail(["a"]), request_mail("b")]).0
  record.finish_each(Set.of(["a"]), action_by("desk", :dismissed, "why"), start)
  record.finish_each(Set.of(["a"]), action_by("it", :set_up), start)
  var waiting = processed([request_mail("b")]).0
  waiting.finish_each(Set.of(["b"]), action_by("it", :dismissed, "why"), start)

  edited = each(
    record.encode().replace("it@corp", "ann@corp"),
    record.encode().replace("dismissed", "set_up"),
    waiting.encode().replace("dismissed", "set_up"),
  )

  expect Record.decode(edited) fails json.Error { .. }
}
