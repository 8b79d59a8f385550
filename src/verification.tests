import unicode
import ./samples {
  Leads, ann_reports_to, anns_submission, no_one_listed, reply_from, subject_of, topics, week,
}
import ./verdict { Verdict }

fn objection_to(reply: Message, directory: Directory) -> Objection? {
  if verify(reply, anns_submission(), directory) is :ignore(objection) { objection } else { none }
}

test "the manager decides, up to exactly seven days after the request" {
  delay = each(0s, 1h, week)
  directory = ann_reports_to("maria")
  reply = reply_from("maria", :approves, delay)
  expect verify(reply, anns_submission(), directory) is :approve(approval)
    and open(approval) == Grant {
      submission: anns_submission(),
      decision: Decision { manager: Address("maria@corp.example"), reply },
    }

  expect verify(reply_from("maria", :denies, delay), anns_submission(), directory) is :deny(_)
}

test "each reply that doesn't count has its reason" {
  directory = ann_reports_to("maria")
  verdict = each(Verdict.approves, Verdict.denies)
  good = reply_from("maria", verdict)
  expect objection_to(Message { ..good, sender: :malformed("maria@corp.example") }, directory)
    == :malformed_from
  expect objection_to(good, no_one_listed()) == :no_manager
  expect objection_to(reply_from("ann", verdict), ann_reports_to("ann")) == :no_manager
  expect objection_to(reply_from("ann", verdict), directory) == :not_manager
  expect objection_to(reply_from("bob", verdict), directory) == :not_manager
  expect objection_to(Message { ..good, received_at: none }, directory) == :no_receipt_time
  expect objection_to(reply_from("maria", verdict, -1s), directory) == :too_early
  expect objection_to(reply_from("maria", verdict, week + 1s), directory) == :too_late
  expect objection_to(Message { ..good, subject: "Re: Friday off" }, directory) == :other_subject
  expect objection_to(reply_from("maria", :unreadable), directory) == :unreadable
  expect objection_to(reply_from("maria", :automatic), directory) == :automatic
  expect objection_to(reply_from("maria", :unclear), directory) == :unclear
}

test "a reply needn't repeat a tag that the help desk's copy has, or a Fwd:" {
  subject = each("[Help desk] VPN account", "FW: VPN account", "[#12] Fwd: [IT] VPN account")
  submission = Submission { ..anns_submission(), subject }
  expect verify(reply_from("maria", :approves), submission, ann_reports_to("maria")) is :approve(_)
}

test "a subject that's only a tag still has to be repeated" {
  submission = Submission { ..anns_submission(), subject: "[Admin account]" }
  expect verify(reply_from("maria", :approves), submission, ann_reports_to("maria"))
    is :ignore(:other_subject)
}

test "an approval of some other matter doesn't approve an account" {
  (asked, answered) = each(
    ("[Admin account] Friday off", "Re: Friday off"),
    ("Admin account", "Re: Admin accounting course"),
  )

  submission = Submission { ..anns_submission(), subject: asked }
  reply = Message { ..reply_from("maria", :approves), subject: answered }
  expect verify(reply, submission, ann_reports_to("maria")) is :ignore(:other_subject)
}

table SubjectPart | text: Str {
  tag             | "[IT] "
  bracket         | "["
  forward         | "Fwd: "
  short_forward   | "FW:"
  words           | "VPN account "
}

test "a reply that repeats the request's whole subject always has the right one" (
  parts: List<SubjectPart>,
  text: Text,
) {
  subject = parts.map(part => part.text).join("") + text
  if unicode.trim(subject).is_empty() { return }  // No request has a blank subject.
  submission = Submission { ..anns_submission(), subject }
  reply = Message { ..reply_from("maria", :approves), subject: "Re: {subject}" }
  expect verify(reply, submission, ann_reports_to("maria")) is :approve(_)
}

test "a reply decides just if it has the request's subject, whatever leads either" (
  asked_with: Leads,
  answered_with: Leads,
  is_denial: Bool,
) {
  good = reply_from("maria", if is_denial { :denies } else { :approves })
  directory = ann_reports_to("maria")
  for asked in topics {
    submission = Submission { ..anns_submission(), subject: subject_of(asked_with, asked) }
    for answered in topics {
      reply = Message { ..good, subject: subject_of(answered_with, answered) }
      decides = verify(reply, submission, directory) is not :ignore(_)

      // A no-break space just before "account" hides that word.
      hides_account = mentions_account(submission.subject) and not mentions_account(reply.subject)
      expect (asked, answered, decides)
        == (asked, answered, asked == answered and not hides_account)
    }
  }
}
