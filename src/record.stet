// Every request that has been seen, and the sorting of a mailbox into requests and their replies.

import json { Json }
import ./directory { Directory }
import ./mail { Mail, Message }
import ./request { Action, Refusal, Request, is_justified, is_unanswered }
import ./subjects { mentions_account }
import ./verification { Submission, counts }

// The requests are keyed by their Message-ID.
pub type Record { pub readonly requests: Map<Text, Request> }
  claim every method { @follows(old self) }

Record is Json { is_saved = true }

// Whether this still has each earlier request, with its decision and its history.
pub spec fn Record.follows(self, earlier: Record) -> Bool {
  every id, before in earlier.requests {
    @requests.get(id) is some(after) and after.follows(before)
  }
}

// Why a message that seems to be about an account belongs to no request.
pub table Obstacle | reason: Str {
  no_id            | "it has no Message-ID for a reply to name"
  no_receipt_time  | "its top Received field has no readable time"
  reused_id        | "a different request has the same Message-ID"
  unknown_request  | "it replies to or forwards a message that isn't a known request"
  several_requests | "it replies to more than one request"
}

// The mail that isn't in the record.
pub data Leftovers { set_aside: List<(Message, Obstacle)> = [], unrelated: Int = 0 }

// The ids whose requests can't take an action.
pub data Refused { refusals: List<(Text, Refusal)> }

spec fn rests_on_mail(id: Str, request: Request, mailbox: [Mail], directory: Directory) -> Bool {
  (:approved(decision) | :denied(decision)) = request.state else return true
  is_reply_to(id, decision.reply, mailbox)
    and is_justified(request.state, request.submission, [decision.reply], directory)
}

spec fn is_reply_to(id: Str, reply: Message, mailbox: [Mail]) -> Bool {
  any mail in mailbox { mail.message == reply and mail.ancestor_ids.has(id) }
}

// Whether the mail follows this request, and no other that's in the record.
spec fn Record.is_in_thread(self, id: Str, mail: Mail) -> Bool {
  mail.message.id != id
    and mail.ancestor_ids.has(id)
    and every other in mail.ancestor_ids { other == id or not @requests.has(other) }
}

// Whether the request is new or open, or has expired without having ignored this reply.
spec fn Record.can_be_decided_by(self, id: Str, reply: Message) -> Bool {
  request = @requests.get(id) else return true
  request.can_be_decided_by(reply)
}

// Whether an undecided request has expired just if its seven days are up, and one that had expired
// has stayed so, unless it was decided by a reply that it hadn't ignored.
spec fn keeps_time(after: Request, before: Request?, directory: Directory, now: Moment) -> Bool {
  if before is some(earlier) and earlier.state is :expired {
    (:approved(decision) | :denied(decision)) = after.state else return after.state is :expired
    return earlier.can_be_decided_by(decision.reply)
  }

  after.state is :approved(_) | :denied(_)
    or is_unanswered(after.state, after.submission, directory, now)
}

// The mail's id, if it's a request that has one and has a receipt time.
spec fn request_id(mail: Mail) -> Text? {
  if is_request(mail) and mail.message.received_at is not none { mail.message.id } else { none }
}

// Whether a request in the mailbox says all that the submission does, and none with its id was
// received earlier.
spec fn is_first_request(id: Text, submission: Submission, mailbox: [Mail]) -> Bool {
  submission.id == id
    and (any mail in mailbox {
      request_id(mail) == id
        and mail.message.sender == submission.requester
        and mail.message.subject == submission.subject
        and mail.message.received_at == submission.received_at
    })
    and every mail in mailbox {
      if request_id(mail) == id and mail.message.received_at is some(at) {
        submission.received_at <= at
      }
    }
}

pub fn Record.new() -> Record { Record { requests: Map() } }

pub fn Record.decode(saved: [u8]) -> Record { json.decode_saved<Record>(saved) }

pub fn Record.encode(self) -> Text { "{json.pretty(json.encode(self))}\n" }

// Finishes each of these requests. If it fails, others may have been finished, so don't save it.
pub fn Record.finish_each(edit self, ids: Set<Text>, action: Action, now: Moment) {
  claim succeeds == every id in ids {
    (old @requests).get(id) is some(before) and before.can_take(action)
  }

  claim if succeeds {
    every id, after in @requests {
      (old @requests).get(id) is some(before)
        and if ids.has(id) { after.is_finished_from(before, action, now) } else { after == before }
    }
  }

  var refusals = List<(Text, Refusal)>()
  for id in ids {
    invariant @follows(old self)
    invariant every other, after in @requests {
      (old @requests).get(other) is some(before)
        and if ids.has(other) and not _rest.has(other) and before.can_take(action) {
          after.is_finished_from(before, action, now)
        } else {
          after == before
        }
    }

    invariant refusals.is_empty() == every other in ids {
      _rest.has(other) or ((old @requests).get(other) is some(before) and before.can_take(action))
    }

    refusal: Refusal? = if edit @requests.get(id) is some(request) {
      request.finish(action, now)
    } else {
      :unknown_id
    }

    if refusal is some(reason) { refusals.push((id, reason)) }
  }

  if not refusals.is_empty() { fail Refused { refusals } }
}

// Adds the mailbox's new requests, and brings every request up to date, even if its mail is gone.
pub fn Record.process(edit self, mailbox: [Mail], directory: Directory, now: Moment) -> Leftovers {
  // Every new decision is the manager's, in time, in a reply to that very request.
  claim every id, after in @requests {
    (old @requests).get(id)?.state == after.state or rests_on_mail(id, after, mailbox, directory)
  }

  // No answer in a request's thread is missed. The first stands, and a denial wins a tie.
  claim every id, after in @requests {
    every mail in mailbox {
      if @is_in_thread(id, mail)
          and counts(mail.message, after.submission, directory)
          and (old self).can_be_decided_by(id, mail.message) {
        after.state.stands_against(mail.message)
      }
    }
  }

  // An unanswered request expires when its seven days are up, and no sooner.
  claim every id, after in @requests { keeps_time(after, (old @requests).get(id), directory, now) }

  // A request is only finished if it already was, and has had no approval or follow-up since.
  claim every id, after in @requests {
    after.is_finished()
      == ((old @requests).get(id) is some(before)
        and before.is_finished()
        and not after.has_news_since(before))
  }

  // No follow-up in a request's thread is missed.
  claim every id, after in @requests {
    every mail in mailbox {
      if @is_in_thread(id, mail) { after.keeps_follow_up(mail.message) }
    }
  }

  // No request is missed, and a new one's sender and time are those of its first message.
  claim every mail in mailbox {
    if request_id(mail) is some(id) { @requests.has(id) }
  }

  claim every id, after in @requests {
    (old @requests).has(id) or is_first_request(id, after.submission, mailbox)
  }

  @admit_each(first_submissions(mailbox), now)
  spec admitted = self

  var leftovers = Leftovers {}
  for mail in mailbox {
    if is_request(mail) and @obstacle_to(mail.message) is some(obstacle) {
      leftovers.set_aside.push((mail.message, obstacle))
    }
  }

  replies = @replies_by_request(mailbox, edit leftovers)
  @review_each(replies, directory, now)

  // Reviewing adds no request, so each thread is still the one that its replies were sorted into.
  prove every id, after in @requests {
    every mail in mailbox {
      if @is_in_thread(id, mail)
          and counts(mail.message, after.submission, directory)
          and (old self).can_be_decided_by(id, mail.message) {
        after.state.stands_against(mail.message)
      }
    }
  } by {
    prove admitted.is_in_thread(id, mail)
  }

  prove every id, after in @requests {
    every mail in mailbox {
      if @is_in_thread(id, mail) { after.keeps_follow_up(mail.message) }
    }
  } by {
    prove admitted.is_in_thread(id, mail)
  }

  leftovers
}

fn Record.admit_each(edit self, submissions: Map<Text, Submission>, now: Moment) {
  claim every id, _ in submissions { @requests.has(id) }
  claim @only_adds(old self, submissions)

  for id, submission in submissions {
    invariant @follows(old self) and @only_adds(old self, submissions)

    if not @requests.has(id) { @requests[id] = Request.new(submission, now) }
  }
}

// Whether each request is as it was, or is one of these submissions and has just been received.
spec fn Record.only_adds(self, earlier: Record, submissions: Map<Text, Submission>) -> Bool {
  every id, after in @requests {
    match earlier.requests.get(id) {
      some(before) => after == before
      none => after.state is :received
        and not after.is_finished()
        and submissions.get(id) == after.submission
    }
  }
}

fn Record.review_each(
  edit self,
  replies: Map<Text, List<Message>>,
  directory: Directory,
  now: Moment,
) {
  claim every id, after in @requests {
    (old @requests).get(id) is some(before)
      and is_review_of(after, before, replies.get(id) else [], directory, now)
  }

  for id, edit request in @requests {
    spec before = request
    request.review(replies.get(id) else [], directory, now)
    prove is_review_of(request, before, replies.get(id) else [], directory, now)
  }
}

// What `Request.review` claims of a request before and after it.
spec fn is_review_of(
  after: Request,
  before: Request,
  replies: [Message],
  directory: Directory,
  now: Moment,
) -> Bool {
  opaque

  after.submission == before.submission
    and (after.state == before.state
      or is_justified(after.state, after.submission, replies, directory))
    and keeps_time(after, before, directory, now)
    and after.is_finished() == (before.is_finished() and not after.has_news_since(before))
    and (every reply in replies { after.keeps_follow_up(reply) })
    and every reply in replies {
      if counts(reply, after.submission, directory) and before.can_be_decided_by(reply) {
        after.state.stands_against(reply)
      }
    }
}

fn is_request(mail: Mail) -> Bool {
  starts_thread = mail.ancestor_ids.all(id => id == mail.message.id)
    and not mail.message.subject.lower_ascii().starts_with("re:")
  starts_thread and mentions_account(mail.message.subject)
}

// Returns the first request to be received under each id. A mailbox needn't be in order of time,
// and a request that's sent again mustn't extend its seven days.
fn first_submissions(mailbox: [Mail]) -> Map<Text, Submission> {
  claim every id, submission in result { is_first_request(id, submission, mailbox) }
  claim every mail in mailbox {
    if request_id(mail) is some(id) { result.has(id) }
  }

  var firsts = Map<Text, Submission>()
  for at, mail in mailbox {
    invariant every id, submission in firsts { is_first_request(id, submission, mailbox[..at]) }
    invariant every earlier in mailbox[..at] {
      if request_id(earlier) is some(id) { firsts.has(id) }
    }

    if not is_request(mail) { continue }
    message = mail.message
    id = message.id else continue
    received_at = message.received_at else continue
    if firsts.get(id) is some(first) and first.received_at <= received_at { continue }
    firsts[id] = Submission { id, requester: message.sender, subject: message.subject, received_at }
  }

  firsts
}

// Returns why a request isn't in the record, unless it is or it's a copy of one that is.
fn Record.obstacle_to(self, message: Message) -> Obstacle? {
  id = message.id else return :no_id
  if message.received_at is none { return :no_receipt_time }
  known = (@requests.get(id) else panic("each request's id has been admitted")).submission
  is_copy = known.requester == message.sender and known.subject == message.subject
  if is_copy { none } else { :reused_id }
}

fn Record.replies_by_request(
  self,
  mailbox: [Mail],
  edit leftovers: Leftovers,
) -> Map<Text, List<Message>> {
  claim every id, thread in result {
    every reply in thread { is_reply_to(id, reply, mailbox) }
  }

  claim every id, _ in @requests {
    every mail in mailbox {
      if @is_in_thread(id, mail) { result.get(id) is some(thread) and thread.has(mail.message) }
    }
  }

  var replies = Map<Text, List<Message>>()
  for at, mail in mailbox {
    invariant every id, _ in @requests {
      every earlier in mailbox[..at] {
        if @is_in_thread(id, earlier) {
          replies.get(id) is some(thread) and thread.has(earlier.message)
        }
      }
    }

    prove every id, _ in @requests {
      if @is_in_thread(id, mail) { not is_request(mail) }
    }

    if is_request(mail) { continue }
    match @requests_before(mail) {
      [id] => replies.get_or_insert(id, []).push(mail.message)
      [] if mentions_account(mail.message.subject) => {
        leftovers.set_aside.push((mail.message, :unknown_request))
      }
      [] => leftovers.unrelated += 1
      else => leftovers.set_aside.push((mail.message, :several_requests))
    }
  }

  replies
}

// Returns the ids of the requests that the mail follows, each once.
fn Record.requests_before(self, mail: Mail) -> List<Text> {
  claim every id in result { mail.ancestor_ids.has(id) }
  claim every id, _ in @requests {
    if @is_in_thread(id, mail) { result == [id] }
  }

  Set.of(mail.ancestor_ids.filter(id => @requests.has(id))).keys()
}
