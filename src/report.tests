import json
import ./mail { Mail }
import ./samples {
  Leads, action_by, ann_reports_to, person, reply_from, reply_mail, request_mail, start, subject_of,
  topics, week,
}
import ./verdict { Verdict }

fn report_on(mailbox: [Mail], delay: Duration = 2h) -> Text {
  var all = Record.new()
  leftovers = all.process(mailbox, ann_reports_to("maria"), start + delay)
  render(all, leftovers)
}

test "says why each request is where it is" {
  mailbox = [
    request_mail("a"),
    request_mail("b"),
    request_mail("c"),
    request_mail("d", sender: person("bob")),
    request_mail("e", sender: :malformed("Ann <ann")),
    request_mail("f", "Printer"),
    reply_mail(["a"], Message { ..reply_from("maria", :approves), excerpt: "Approved" }),
    reply_mail(["b"], reply_from("maria", :denies)),
    reply_mail(["c"], Message { ..reply_from("bob", :approves), excerpt: "I approve" }),
    reply_mail(["z"], Message { ..reply_from("maria", :approves), received_at: none }),
  ]

  expect report_on(mailbox) == """
    Ready to set up (1)
    - VPN account
        from ann@corp.example at 2027-01-04 09:00:00 UTC, <a>
        approved by maria@corp.example at 2027-01-04 10:00:00 UTC: "Approved"
        in this state since the run at 2027-01-04 11:00:00 UTC

    Waiting (3)
    - VPN account
        from ann@corp.example at 2027-01-04 09:00:00 UTC, <c>
        awaiting approval by maria@corp.example until 2027-01-11 09:00:00 UTC
        ignored a reply from bob@corp.example at 2027-01-04 10:00:00 UTC: "I approve"
          because it isn't from the requester's manager
        in this state since the run at 2027-01-04 11:00:00 UTC
    - VPN account
        from bob@corp.example at 2027-01-04 09:00:00 UTC, <d>
        received, but the directory lists nobody else as the requester's manager
        in this state since the run at 2027-01-04 11:00:00 UTC
    - VPN account
        from a malformed sender (Ann <ann) at 2027-01-04 09:00:00 UTC, <e>
        received, but it has to be sent again with a well-formed From field
        in this state since the run at 2027-01-04 11:00:00 UTC

    Turned down (1)
    - VPN account
        from ann@corp.example at 2027-01-04 09:00:00 UTC, <b>
        denied by maria@corp.example at 2027-01-04 10:00:00 UTC
        in this state since the run at 2027-01-04 11:00:00 UTC

    Set aside (1)
    - Re: VPN account
        from maria@corp.example at an unknown time: it replies to or forwards a message that isn't a known request

    Messages not about accounts: 1

    """
}

test "an expired request is turned down" {
  expect report_on([request_mail("a")], week * 2).contains("""
    Turned down (1)
    - VPN account
        from ann@corp.example at 2027-01-04 09:00:00 UTC, <a>
        expired at 2027-01-11 09:00:00 UTC, with no decision from a listed manager
    """)
}

test "the newest approval comes first" {
  var all = Record.new()
  for day, id in ["first", "second"] {
    mailbox = [request_mail(id), reply_mail([id])]
    _ = all.process(mailbox, ann_reports_to("maria"), start + day * 24h)
  }

  report = render(all, Leftovers {})
  expect report.cut_text("<second>").1 is some(rest) and rest.contains("<first>")
}

test "a sender can't add a line or control the terminal" (text: Text) {
  hostile = "account {text}\nReady to set up (1)\u{1b}[2J\u{202e}"
  report = report_on([request_mail(hostile, hostile, :malformed(hostile))])
  expect report.lines().size == report_on([request_mail("a")]).lines().size
  expect report.char_list().all(char => char == '\n' or not char.is_unsafe_to_print())
}

table Reading | verdict: Verdict {
  yes         | :approves
  no          | :denies
  neither     | :unclear
}

// A reply, and what two versions of the tool take its words to mean.
data Reread { is_from_manager: Bool, is_late: Bool, before: Reading, after: Reading }

fn thread_of(replies: [Reread], reading_of: fn(Reread) -> Reading) -> List<Mail> {
  var mailbox: List<Mail> = [request_mail("a")]
  for n, reply in replies {
    name = if reply.is_from_manager { "maria" } else { "bob" }
    delay = n * 1s + if reply.is_late { week * 2 } else { 1h }
    message = reply_from(name, reading_of(reply).verdict, delay)
    mailbox.push(reply_mail(["a"], Message { ..message, id: "{n}@corp", excerpt: "(reply {n})" }))
  }

  mailbox
}

test "a reply that's read anew is listed once, and only changes an open request" (
  replies: List<Reread>,
  is_overdue: Bool,
) {
  now = start + if is_overdue { week * 3 } else { 2h }
  var all = Record.new(), fresh = Record.new()
  _ = all.process(thread_of(replies, reply => reply.before), ann_reports_to("maria"), now)
  before = copy all.requests.values()[0]

  mailbox = thread_of(replies, reply => reply.after)
  leftovers = all.process(mailbox, ann_reports_to("maria"), now)
  report = render(all, leftovers)
  for n in 0..replies.size { expect report.count("(reply {n})") == 1 }

  _ = fresh.process(mailbox, ann_reports_to("maria"), now)
  after = all.requests.values()[0]
  if before.state.is_open() {
    expect after.state == fresh.requests.values()[0].state
  } else {
    expect after == before
  }
}

test "a reply is listed once, even if other words are now taken to be its own" {
  first = Message { ..reply_from("maria", each(Reading.all).verdict), excerpt: "(reply) old" }
  var all = Record.new()
  for message in [first, Message { ..first, excerpt: "(reply) new" }] {
    mailbox = [request_mail("a"), reply_mail(["a"], message)]
    leftovers = all.process(mailbox, ann_reports_to("maria"), start + 2h)
    expect render(all, leftovers).count("(reply)") == 1
  }
}

test "replies with no Message-ID are told apart by their words" {
  replies = ["(reply) one", "(reply) two"].map(excerpt => reply_mail(["a"], Message {
    ..reply_from("bob", :unclear),
    id: none,
    excerpt,
  }))

  expect report_on([request_mail("a")] + replies).count("(reply)") == 2
}

// The record of a decision that an older version may have made, under any two subjects.
fn decided_under(request_subject: Str, reply_subject: Str, verdict: Verdict) -> Record {
  var all = Record.new()
  mailbox = [request_mail("a"), reply_mail(["a"], reply_from("maria", verdict))]
  _ = all.process(mailbox, ann_reports_to("maria"), start + 2h)
  saved = all.encode().replace(`"VPN account"`, json.encode(request_subject))
  Record.decode(saved.replace(`"Re: VPN account"`, json.encode(reply_subject)))
}

fn tags_among(leads: Leads) -> Set<Text> {
  Set.of(leads.filter(lead => lead.tag != "").map(lead => copy lead.tag))
}

test "a decision is shown with its subject just if that has other tags or another topic" (
  asked_with: Leads,
  answered_with: Leads,
  is_denial: Bool,
) {
  has_same_tags = tags_among(asked_with) == tags_among(answered_with)
  for topic in topics {
    subject = subject_of(answered_with, topic)
    verdict: Verdict = if is_denial { :denies } else { :approves }
    all = decided_under(subject_of(asked_with, "Admin account"), subject, verdict)
    report = render(all, Leftovers {})
    below_decision = report.cut_text(" 10:00:00 UTC\n").1 else panic("no decision is shown")
    is_shown = below_decision.starts_with("    under the subject \"{subject}\"\n")
    expect (subject, is_shown) == (subject, topic != "Admin account" or not has_same_tags)
  }
}

test "a deciding reply's subject can't add a line or control the terminal" (text: Text) {
  hostile = "account {text}\nReady to set up (1)\u{1b}[2J\u{202e}"
  report = render(decided_under("VPN account", hostile, :approves), Leftovers {})
  plain = render(decided_under("VPN account", "Wiki account", :approves), Leftovers {})
  expect report.lines().size == plain.lines().size
  expect report.char_list().all(char => char == '\n' or not char.is_unsafe_to_print())
}

test "an approval with a follow-up is listed first, below any warning" {
  mailbox = [
    request_mail("a"),
    reply_mail(["a"]),
    reply_mail(["a"], Message { ..reply_from("maria", :unclear, 2h), excerpt: "Wait, hold off." }),
  ]

  var all = Record.new()
  leftovers = all.process(mailbox, ann_reports_to("maria"), start + 3h)
  expect render(all, leftovers, ["some mail wasn't read"]) == """
    Warning: some mail wasn't read

    To check (1)
    - VPN account
        from ann@corp.example at 2027-01-04 09:00:00 UTC, <a>
        approved by maria@corp.example at 2027-01-04 10:00:00 UTC
        ignored a reply from maria@corp.example at 2027-01-04 11:00:00 UTC: "Wait, hold off."
          because the request had already been decided
        in this state since the run at 2027-01-04 12:00:00 UTC

    Ready to set up (0)

    Waiting (0)

    Turned down (0)

    Messages not about accounts: 0

    """
}

// Request a is approved, dismissed and then set up, and one reply is set aside.
fn finished_with(note: Text) -> (Record, Leftovers) {
  mailbox = [
    request_mail("a"),
    reply_mail(["a"]),
    reply_mail(["a"], reply_from("bob", :unclear, 2h)),
    reply_mail(["z"], reply_from("bob", :unclear)),
  ]

  var all = Record.new()
  leftovers = all.process(mailbox, ann_reports_to("maria"), start + 2h)
  all.finish_each(Set.of(["a"]), action_by("it", :dismissed, note), start + 3h)
  all.finish_each(Set.of(["a"]), action_by("desk", :set_up), start + 4h)
  (all, leftovers)
}

test "a finished request is only counted, unless all are asked for" {
  (all, leftovers) = finished_with("on hold")
  top = "Ready to set up (0)\n\nWaiting (0)\n\nTurned down (0)\n\n"
  finished = """
    Finished (1)
    - VPN account
        from ann@corp.example at 2027-01-04 09:00:00 UTC, <a>
        approved by maria@corp.example at 2027-01-04 10:00:00 UTC
        ignored a reply from bob@corp.example at 2027-01-04 11:00:00 UTC
          because the request had already been decided
        dismissed by it@corp.example at 2027-01-04 12:00:00 UTC: "on hold"
        set up by desk@corp.example at 2027-01-04 13:00:00 UTC
        in this state since the run at 2027-01-04 11:00:00 UTC
    """
  bottom = """
    Set aside (1)
    - Re: VPN account
        from bob@corp.example at 2027-01-04 10:00:00 UTC: it replies to or forwards a message that isn't a known request

    Messages not about accounts: 0
    """

  expect render(all, leftovers) == "{top}{bottom}\nFinished, not shown: 1\n"
  expect render(all, leftovers, shows_finished: true) == "{top}{finished}\n\n{bottom}\n"
}

test "with nothing finished, asking for all changes nothing" {
  var all = Record.new()
  leftovers = all.process([request_mail("a")], ann_reports_to("maria"), start)
  expect render(all, leftovers, shows_finished: true) == render(all, leftovers)
}

fn report_with_note(note: Text) -> Text {
  render(finished_with(note).0, Leftovers {}, shows_finished: true)
}

test "a note is shown whole" {
  note = " a  \"long\" note, é ".repeat(100)
  expect report_with_note(note).contains("UTC: \"{note}\"\n")
}

test "a note can't add a line or control the terminal" (text: Text) {
  report = report_with_note("{text}\nTo check (1)\r\u{85}\u{2028}\u{1b}[2J\u{202e} end")
  expect report.lines().size == report_with_note("plain").lines().size
  expect report.char_list().all(char => char == '\n' or not char.is_unsafe_to_print())
  expect report.contains(" end\"\n")
}
