// Decides whether a reply counts. Only this module can create an Approval.

import ./address { Address, Sender }
import ./directory { Directory }
import ./identity { Fingerprint }
import ./mail { Message }
import ./subjects { mentions_account, tags_of, topic_of }

// What was asked for, by whom and when.
pub data Submission { id: Text, requester: Sender, subject: Text, received_at: Moment }

// The reply that decided a request, and who the requester's manager was at the time.
pub data Decision { manager: Address, reply: Message }

// A request can't be approved without one of these.
pub sealed Approval

// What an Approval holds. Naming the request keeps it from being used for another.
pub data Grant { submission: Submission, decision: Decision }

pub type Ruling = approve(Approval<Grant>) | deny(Decision) | ignore(Objection)

// Why a reply didn't count.
pub table Objection | reason: Str {
  malformed_from    | "its From field is malformed"
  no_manager        | "no manager was known for the requester"
  not_manager       | "it isn't from the requester's manager"
  no_receipt_time   | "its top Received field has no readable time"
  too_early         | "it was received before the request"
  too_late          | "it was received more than seven days after the request"
  other_subject     | "its subject isn't the request's"
  unreadable        | "it's damaged, or has no text"
  automatic         | "it was sent automatically"
  unclear           | "its unquoted text is no plain approval or denial"
  already_decided   | "the request had already been decided"
}

// The last moment at which a reply may be received.
pub fn Submission.deadline(self) -> Moment { @received_at + 7 * 24h }

// Whether a reply's subject is about this request. Its topic alone may not mention an account.
pub fn Submission.matches(self, subject: Str) -> Bool {
  topic_of(subject) == topic_of(@subject)
    and (mentions_account(subject) or not mentions_account(@subject))
}

// Whether the subject matches, and each leading tag of either is in both.
pub fn Submission.matches_with_tags(self, subject: Str) -> Bool {
  @matches(subject) and tags_of(subject) == tags_of(@subject)
}

pub fn Submission.manager_in(self, directory: Directory) -> Address? {
  claim every manager: Address {
    (result == manager)
      == (@requester is :address(employee)
        and directory.lists(employee, manager)
        and manager.plain() != employee.plain())
  }

  :address(employee) = @requester else return none
  directory.manager_of(employee)
}

// Whether the reply is from the listed manager, who isn't the requester.
pub spec fn is_from_manager(reply: Message, submission: Submission, directory: Directory) -> Bool {
  reply.sender is :address(sender)
    and submission.requester is :address(employee)
    and directory.lists(employee, sender)
    and sender.plain() != employee.plain()
}

// Whether the server received the reply in the seven days that began with the request.
pub spec fn is_in_time(reply: Message, submission: Submission) -> Bool {
  reply.received_at is some(at)
    and 0 <= at.micros() - submission.received_at.micros() <= 604_800 * 1_000_000
}

// Whether the subjects are equal apart from their prefixes and tags, and the reply's mentions an
// account if the request's does.
pub spec fn is_same_matter(reply_subject: Str, request_subject: Str) -> Bool {
  opaque

  topic_of(reply_subject) == topic_of(request_subject)
    and (mentions_account(reply_subject) or not mentions_account(request_subject))
}

// Whether the reply's verdict has to be followed.
pub spec fn counts(reply: Message, submission: Submission, directory: Directory) -> Bool {
  is_from_manager(reply, submission, directory)
    and is_in_time(reply, submission)
    and is_same_matter(reply.subject, submission.subject)
    and reply.verdict is :approves | :denies
}

pub fn verify(reply: Message, submission: Submission, directory: Directory) -> Ruling {
  claim (result is not :ignore(_)) == counts(reply, submission, directory)
  claim if result is :approve(approval) {
    reply.verdict is :approves
      and open(approval).decision.reply == reply
      and reply.sender == :address(open(approval).decision.manager)
  }

  claim if result is :deny(decision) {
    reply.verdict is :denies
      and decision.reply == reply
      and reply.sender == :address(decision.manager)
  }

  :address(sender) = reply.sender else return :ignore(:malformed_from)
  manager = submission.manager_in(directory) else return :ignore(:no_manager)
  if sender != manager { return :ignore(:not_manager) }

  received_at = reply.received_at else return :ignore(:no_receipt_time)
  if received_at < submission.received_at { return :ignore(:too_early) }
  if received_at > submission.deadline() { return :ignore(:too_late) }

  // The requester chooses the thread's ids, and could give the manager some other question to
  // approve under the same ones.
  if not submission.matches(reply.subject) { return :ignore(:other_subject) }

  decision = Decision { manager, reply }
  match reply.verdict {
    :approves => :approve(Approval(Grant { submission, decision }))
    :denies => :deny(decision)
    :unclear => :ignore(:unclear)
    :automatic => :ignore(:automatic)
    :unreadable | :automatic_and_unreadable => :ignore(:unreadable)
  }
}

pub fn open(approval: Approval<Grant>) -> Grant { reveal approval }

// Whether the reply may hold second thoughts about this approval. A reply with no receipt time may
// have come after it.
pub fn Decision.is_followed_up_by(self, reply: Message) -> Bool {
  // Only the approver can hold an account up, and no later doubt of theirs is passed over.
  claim if result { reply.sender == :address(@manager) }
  claim if reply.sender == :address(@manager)
      and reply.verdict is :denies | :unclear | :unreadable
      and reply.received_at is some(at)
      and @reply.received_at is some(approved_at)
      and at > approved_at {
    result
  }

  is_earlier =
    reply.received_at is some(at) and @reply.received_at is some(approved_at) and at < approved_at
  reply.sender == :address(@manager)
    and reply.verdict is not (:approves | :automatic | :automatic_and_unreadable)
    and not is_earlier
    and Fingerprint.of(reply) != Fingerprint.of(@reply)  // It may be the approval, but damaged.
}
