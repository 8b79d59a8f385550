import ./samples {
  action_by, ann_reports_to, anns_submission, no_one_listed, person, reply_from, start, week,
}
import ./verdict { Verdict }

fn reviewed(replies: [Message], manager: Str = "maria", delay: Duration = 2h) -> Request {
  var request = Request.new(anns_submission(), start + delay)
  request.review(replies, ann_reports_to(manager), start + delay)
  request
}

fn State.word(self) -> Text {
  match self {
    :received => "received"
    :awaiting_approval(_) => "awaiting"
    :approved(_) => "approved"
    :denied(_) => "denied"
    :expired => "expired"
  }
}

fn Request.story(self) -> Text {
  words = @history.map(entry => match entry.event {
    :entered(state) => state.word()
    :ignored(_, objection) => "({objection.name})"
    :finished(action) => "[{action.kind.name}]"
  })

  words.join(" ")
}

test "a request is received, awaits approval, and is then approved, denied or expired" {
  expect reviewed([reply_from("maria", :approves)]).story() == "received awaiting approved"
  expect reviewed([reply_from("maria", :denies)]).story() == "received awaiting denied"
  expect reviewed([], delay: week).story() == "received awaiting"
  expect reviewed([], delay: week + 1s).story() == "received awaiting expired"
}

test "a reply that came in time counts, however late the tool is run" {
  expect reviewed([reply_from("maria", :approves, week)], delay: week * 50).state is :approved(_)
}

test "the first decision to be received stands, and a denial wins a tie" {
  yes = reply_from("maria", :approves, 1h)
  expect reviewed([reply_from("maria", :denies, 2h), yes]).story()
    == "received awaiting approved (already_decided)"
  expect reviewed([yes, reply_from("maria", :denies, each(1m, 1h))]).story()
    == "received awaiting denied (already_decided)"
}

test "seeing the same replies again adds nothing" {
  replies = [reply_from("bob", :approves), reply_from("maria", each(Verdict.all))]
  delay = each(2h, week * 2)
  var request = reviewed(replies, delay: delay)
  request.review(replies[..] + replies, ann_reports_to("maria"), start + delay + 1h)
  expect request == reviewed(replies, delay: delay)
}

test "correcting the directory lets an earlier reply count" {
  replies = [reply_from("maria", :approves)]
  var request = Request.new(anns_submission(), start)
  request.review(replies, no_one_listed(), start + 2h)
  request.review(replies, ann_reports_to("maria"), start + 3h)
  expect request.story() == "received (no_manager) awaiting approved"
}

test "a new manager's old reply doesn't revive an expired request" {
  replies = [reply_from("bob", :approves)]
  var request = reviewed(replies, delay: week * 2)
  request.review(replies, ann_reports_to("bob"), start + week * 20)
  expect request.story() == "received awaiting (not_manager) expired"
}

test "an expired request is only decided by a reply that came in time" {
  var request = reviewed([], delay: week * 2)
  replies = [reply_from("maria", :denies, week + 1s)]
  request.review(replies, ann_reports_to("maria"), start + week * 3)
  request.review([reply_from("maria", :approves)], ann_reports_to("maria"), start + week * 3)
  expect request.story() == "received awaiting expired (too_late) approved"
}

test "a second copy that reads as unclear doesn't hide a decision from an expired request" {
  decision = reply_from("maria", each(Verdict.approves, Verdict.denies))
  var request = reviewed([], delay: week * 2)
  replies = [Message { ..decision, verdict: :unclear }, decision]
  request.review(replies, ann_reports_to("maria"), start + week * 3)
  expect request.state.decision()?.reply == decision
}

type Person = ann | bob | maria
type Day = Int where -1 <= it <= 9

fn replies_of(sent: [(Person, Verdict, Day)]) -> List<Message> {
  sent.map(((person, verdict, day)) => reply_from(person.name, verdict, day * 24h))
}

// Goes through the week a day at a time, as the spec's reader would.
fn expected_state(sent: [(Person, Verdict, Day)], today: Day) -> Str {
  for day in 0..=7 {
    if sent.has((:maria, :denies, day)) { return "denied" }
    if sent.has((:maria, :approves, day)) { return "approved" }
  }

  if today > 7 { "expired" } else { "awaiting" }
}

test "matches a simple model" (sent: List<(Person, Verdict, Day)>, today: Day) {
  expect reviewed(replies_of(sent), delay: today * 24h).state.word() == expected_state(sent, today)
}

test "running every day ends as running once does" (sent: List<(Person, Verdict, Day)>) {
  var request = Request.new(anns_submission(), start)
  for today in 0..=9 {
    so_far = sent.filter(((_, _, day)) => day <= today)
    request.review(replies_of(so_far), ann_reports_to("maria"), start + today * 24h)
  }

  expect request.state.word() == expected_state(sent, 9)
}

test "a follow-up is any word from the approver but an approval, from the approval's second on" {
  name = each("maria", "bob", "ann")
  verdict = each(Verdict.all)
  delay = each(1h - 1s, 1h, 1h + 1s, week * 50)
  later = Message { ..reply_from(name, verdict, delay), id: "later@corp", subject: "Lunch" }

  var request = reviewed([reply_from("maria", :approves, 1h)])
  expect not request.has_follow_up()
  request.review([later], each(ann_reports_to("maria"), ann_reports_to("bob")), start + 3h)
  expect request.state is :approved(_)
  expect request.has_follow_up()
    == (name == "maria" and verdict is :denies | :unclear | :unreadable and delay >= 1h)
}

test "a reply with no receipt time may have come after the approval" {
  undated = Message { ..reply_from("maria", :denies), received_at: none }
  expect reviewed([undated, reply_from("maria", :approves)]).has_follow_up()
}

test "only an approved request has follow-ups" {
  first = reply_from("maria", each(Verdict.denies, Verdict.unclear))
  expect not reviewed([first, reply_from("maria", :unclear, 2h)]).has_follow_up()
}

test "a follow-up counts even if it was recorded before its approval" {
  var request = reviewed([reply_from("maria", :unclear, 2h)], delay: each(3h, week * 2))
  request.review([reply_from("maria", :approves, 1h)], ann_reports_to("maria"), start + week * 3)
  expect request.has_follow_up()
}

test "an approval that was once misread or cut off isn't its own follow-up" {
  approval = reply_from("maria", :approves)
  var request =
    reviewed([Message { ..approval, verdict: each(Verdict.unclear, Verdict.unreadable) }])
  request.review([approval], ann_reports_to("maria"), start + 3h)
  expect request.state is :approved(_) and not request.has_follow_up()
}

test "a second approval that was once misread is no follow-up" {
  approvals = [reply_from("maria", :approves, 1h), reply_from("maria", :approves, 2h)]
  var request = reviewed(approvals.map(reply => Message { ..reply, verdict: :unclear }))
  request.review(approvals, ann_reports_to("maria"), start + 3h)
  expect request.state is :approved(_) and not request.has_follow_up()
}

test "with no Message-ID, other words in the approval's second are a follow-up" {
  approval = Message { ..reply_from("maria", :approves), id: none, excerpt: "Approved" }
  expect reviewed([approval, Message { ..approval, verdict: :unclear, excerpt: "Wait" }])
    .has_follow_up()
}

test "a damaged reply that's now known to be automatic isn't recorded again" {
  damaged = reply_from("maria", :unreadable, 2h)
  before = reviewed([reply_from("maria", :approves), damaged])
  var request = copy before
  reread = Message { ..damaged, verdict: :automatic_and_unreadable }
  request.review([reread], ann_reports_to("maria"), start + 3h)
  expect request == before
}

fn Request.act(edit self, kind: ActionKind, operator: Str = "it") -> Refusal? {
  @finish(action_by(operator, kind), start + 2h)
}

test "an approved request is set up once, even if it was dismissed" {
  var request = reviewed([reply_from("maria", :approves)])
  expect not request.is_finished()
  expect request.act(:dismissed) is none and request.is_finished()
  expect request.act(:dismissed) == :already_finished
  expect request.act(:set_up) is none and request.is_finished()
  expect request.act(:set_up) == :already_set_up
  expect request.act(:dismissed) == :already_finished
  expect request.story() == "received awaiting approved [dismissed] [set_up]"
}

test "any other request can only be dismissed" {
  var request = each(
    Request.new(anns_submission(), start),
    reviewed([]),
    reviewed([], delay: week * 2),
    reviewed([reply_from("maria", :denies)]),
  )

  before = copy request
  expect request.act(:set_up) == :not_approved and request == before
  expect request.act(:dismissed) is none and request.is_finished()
  expect request.state == before.state
}

test "nobody finishes their own request" {
  var request = reviewed([reply_from("maria", :approves)])
  expect request.act(each(ActionKind.all), "ann") == :own_request
  expect request.story() == "received awaiting approved"
}

test "nobody finishes their own request under another label, but anyone else may use one" {
  requester = person(each("ann", "ann+vpn"))
  var request = Request.new(Submission { ..anns_submission(), requester }, start)
  request.review([reply_from("maria", :approves)], ann_reports_to("maria"), start + 2h)

  kind = each(ActionKind.all)
  expect request.act(kind, each("ann", "ann+", "ann+vpn", "ann+it")) == :own_request
  expect request.story() == "received awaiting approved"
  expect request.act(kind, each("it+ann", "+ann", "anna")) is none
}

test "a dismissed request is still decided, and only an approval brings it back" {
  (verdict, state) =
    each<(Verdict, Str)>((:approves, "approved"), (:denies, "denied"), (:unclear, "expired"))

  var request = reviewed([], delay: each(2h, week * 2))
  _ = request.act(:dismissed)
  request.review([reply_from("maria", verdict)], ann_reports_to("maria"), start + week * 3)
  expect request.state.word() == state
  expect request.is_finished() == (verdict != :approves)
}

test "only a new follow-up brings an approved request back, whatever the run's time" {
  seen = [reply_from("maria", :approves), reply_from("maria", :unclear, 2h)]
  var request = reviewed(seen)
  _ = request.act(:set_up)
  now = start + each(-week, 2h, week * 9)
  others: List<Message> = [
    reply_from("bob", :denies, 3h),
    reply_from("maria", :approves, 3h),
    reply_from("maria", :automatic, 3h),
    reply_from("maria", :denies, 1m),
  ]

  request.review(others + seen, ann_reports_to("bob"), now)
  expect request.is_finished()
  request.review([reply_from("maria", :denies, 3h)], ann_reports_to("bob"), now)
  expect not request.is_finished()
  expect request.act(:set_up) == :already_set_up
  expect request.act(:dismissed) is none and request.is_finished()
}
