// One request's state machine, and the history that it keeps for the audit.
//
//     received <-> awaiting approval -> approved or denied, for good
//
// Either open state expires after seven days. An expired request can still be decided, by a reply
// that came in time and that no run has ignored.

part request_terms

import json { Json }
import ./address { Address }
import ./directory { Directory }
import ./identity { Identity }
import ./mail { Message }
import ./verification {
  Approval, Decision, Grant, Objection, Submission, counts, is_from_manager, is_in_time,
  is_same_matter,
}

pub type State =
  | received  // No manager is known for the requester.
  | awaiting_approval(manager: Address)
  | approved(Decision)
  | denied(Decision)
  | expired

pub fn State.is_open(self) -> Bool { self is :received | :awaiting_approval(_) }

pub fn State.decision(self) -> read Decision? {
  match self {
    :approved(decision) | :denied(decision) => decision
    :received | :awaiting_approval(_) | :expired => none
  }
}

// What an operator did to finish a request.
pub data Action { kind: ActionKind, operator: Address, note: Text? }

pub type ActionKind = set_up | dismissed

// Why a request can't take an action.
pub table Refusal  | reason: LogLine {
  unknown_id       | "it isn't in the record"
  own_request      | "the operator is its requester"
  not_approved     | "the record doesn't show it as approved"
  already_set_up   | "it has already been set up"
  already_finished | "it's already finished"
}

pub type Event = entered(State) | ignored(reply: Message, objection: Objection) | finished(Action)

pub data Entry { recorded_at: Moment, event: Event }

pub data Ignored { reply: Message, objection: Objection }

pub type Request {
  pub readonly submission: Submission,
  pub readonly state: State,
  pub readonly history: List<Entry>,
}
  claim every method { @follows(old self) }
  // No new action is by the requester, under any label.
  claim every method {
    every at, entry in @history {
      if at >= (old @history).size and entry.event is :finished(action) {
        not (@submission.requester is :address(own) and own.plain() == action.operator.plain())
      }
    }
  }
  // This is also tested when a record is read, so a state that its history contradicts is refused.
  claim @history.filter(entry => entry.event is :entered(_)).last()?.event == :entered(@state)
  // An account is only set up once, if it was approved, and nobody finishes their own request.
  // This compares whole addresses, since an older record may have an action under another label.
  claim @history.count(entry => entry.event is :finished(Action { kind: :set_up, .. })) <= 1
  claim every entry in @history {
    if entry.event is :finished(action) {
      @submission.requester != :address(action.operator)
        and (action.kind is :dismissed or @state is :approved(_))
    }
  }

pub Request is Json

// ## The state machine

pub fn Request.new(submission: Submission, now: Moment) -> Request {
  Request {
    submission,
    state: :received,
    history: [Entry { recorded_at: now, event: :entered(:received) }],
  }
}

// Brings the request up to date with its replies, which may be in any order and may have been seen
// before. Each claim here is one part of what `Record.process` claims, and README.md calls proved.
pub fn Request.review(edit self, replies: [Message], directory: Directory, now: Moment) {
  // Who decides: only the manager, in time, under the request's subject.
  claim @state == old @state or is_justified(@state, @submission, replies, directory)

  // No answer is missed. The first to be received stands, and a denial wins a tie.
  claim every reply in replies {
    if counts(reply, @submission, directory) and (old self).can_be_decided_by(reply) {
      @state.stands_against(reply)
    }
  }

  // Expiry: an unanswered request waits for its seven days, and then expires.
  claim if old @state is :received | :awaiting_approval(_)
      and not replies.any(r => counts(r, @submission, directory)) {
    is_unanswered(@state, @submission, directory, now)
  }

  // It's never opened again, and a reply that it ignored stays ignored.
  claim if old @state is :expired { @state is not (:received | :awaiting_approval(_)) }
  claim if old @state is :expired and @state.decision() is some(decision) {
    not (old self).has_ignored(decision.reply)
  }

  // Mail finishes nothing. An approval or a follow-up brings a request back, and nothing else does.
  claim @is_finished() == ((old self).is_finished() and not @has_news_since(old self))

  // No follow-up is missed.
  claim every reply in replies { @keeps_follow_up(reply) }

  was_open = @state.is_open()
  if was_open { @await_manager(directory, now) }

  objections = @latest_objections()

  // While a request is open its replies are judged afresh, since the directory may have been
  // corrected. After that, neither a new manager nor a new reading may bring an old reply to life.
  ordered =
    in_receipt_order(replies.filter(reply => was_open or not objections.has(Identity.of(reply))))
  @follow_each(ordered, objections, directory, now)
  if @state.is_open() and now > @submission.deadline() { @enter(:expired, now) }
  proof only_news_unfinishes(self, old self)
}

fn Request.await_manager(edit self, directory: Directory, now: Moment) {
  proved require @state.is_open()
  claim match @submission.manager_in(directory) {
    some(manager) => @state == :awaiting_approval(manager)
    none => @state is :received
  }

  claim @only_gains_mail(old self)

  match @submission.manager_in(directory) {
    some(manager) => @enter(:awaiting_approval(manager), now)
    none => @enter(:received, now)
  }
}

// If an approval and a denial were received in the same second, the denial comes first.
fn in_receipt_order(take replies: List<Message>) -> List<Message> {
  claim is_permutation(result, old replies)
  claim is_in_receipt_order(result)

  replies.sort_by(reply => (reply.received_at else Moment.epoch(), reply.verdict is :approves))
  replies
}

// Follows the first reply that counts, and records each objection that's new.
fn Request.follow_each(
  edit self,
  replies: [Message],
  take objections: Map<Identity, Ignored>,
  directory: Directory,
  now: Moment,
) {
  proved require is_in_receipt_order(replies)
  proved require every identity, _ in objections { @has_recorded(identity) }
  claim @state == old @state or any reply in replies {
    counts(reply, @submission, directory) and @state.is_decided_by(reply)
  }

  claim every reply in replies {
    if old @state is not (:approved(_) | :denied(_)) and counts(reply, @submission, directory) {
      @state.stands_against(reply)
    }
  }

  claim @only_gains_mail(old self)
  claim every reply in replies { @keeps_follow_up(reply) }

  for at, reply in replies {
    invariant @state.is_outcome_of(replies[..at], old self, directory)
    invariant @only_gains_mail(old self)
    invariant every identity, _ in objections { @has_recorded(identity) }
    invariant every earlier in replies[..at] {
      @has_recorded(Identity.of(earlier))
        or (@state.decision() is some(decision)
          and Identity.of(decision.reply) == Identity.of(earlier))
    }

    objection = @follow(reply, directory, now) else continue
    identity = Identity.of(reply)
    if objections.get(identity)?.objection != objection {
      objections[identity] = Ignored { reply, objection }
      @history.push(Entry { recorded_at: now, event: :ignored(reply, objection) })
    }
  }
}

// Does what the reply says, or returns why not.
fn Request.follow(edit self, reply: Message, directory: Directory, now: Moment) -> Objection? {
  claim if old @state is not (:approved(_) | :denied(_)) and counts(reply, @submission, directory) {
    @state.is_decided_by(reply)
  } else {
    @state == old @state
  }

  claim @only_gains_mail(old self)
  claim if result is none {
    @state.decision() is some(decision) and Identity.of(decision.reply) == Identity.of(reply)
  }

  if @state.decision() is some(decision) {
    return if Identity.of(decision.reply) == Identity.of(reply) { none } else { :already_decided }
  }

  match verification.verify(reply, @submission, directory) {
    :approve(approval) => @approve(approval, now)
    :deny(decision) => @enter(:denied(decision), now)
    :ignore(objection) => return objection
  }

  none
}

fn Request.approve(edit self, approval: Approval<Grant>, now: Moment) {
  proved require @state.decision() is none
  proved require verification.open(approval).submission == @submission

  @enter(:approved(verification.open(approval).decision), now)
}

// Every change of state is made here.
fn Request.enter(edit self, state: State, now: Moment) {
  proved require @state.decision() is none

  if state == @state { return }
  @state = state
  @history.push(Entry { recorded_at: now, event: :entered(state) })
}

// ## Ignored replies and follow-ups

// Returns each ignored reply as it was last recorded, and the reason, by the reply's identity.
pub fn Request.latest_objections(self) -> Map<Identity, Ignored> {
  claim every entry in @history {
    if entry.event is :ignored(reply, _) { result.has(Identity.of(reply)) }
  }

  claim every identity, _ in result { @has_recorded(identity) }

  var objections = Map<Identity, Ignored>()
  for entry in @history {
    if entry.event is :ignored(reply, objection) {
      objections[Identity.of(reply)] = Ignored { reply, objection }
    }
  }

  objections
}

// Each reply counts as it was last recorded, since an older version may have misread it.
pub fn Request.has_follow_up(self) -> Bool {
  :approved(approval) = @state else return false
  @latest_objections().any((_, ignored) => approval.is_followed_up_by(ignored.reply))
}

// ## Finishing

// Records the action, or returns why not.
pub fn Request.finish(edit self, action: Action, now: Moment) -> Refusal? {
  claim (result is none) == (old self).can_take(action)
  claim if result is none { @is_finished_from(old self, action, now) } else { self == old self }

  // Finishing changes neither the state nor which replies can still decide it.
  claim @state == old @state
  claim every reply: Message {
    @can_be_decided_by(reply) == (old self).can_be_decided_by(reply)
  }

  if @submission.requester.is_owner_of(action.operator) { return :own_request }
  match action.kind {
    :set_up => {
      if @state is not :approved(_) { return :not_approved }
      if @history.any(entry => entry.event is :finished(Action { kind: :set_up, .. })) {
        return :already_set_up
      }
    }
    :dismissed => if @is_finished() { return :already_finished }
  }

  @history.push(Entry { recorded_at: now, event: :finished(action) })
  none
}

// This goes by the history's order and not by its times, which --now can set back.
pub fn Request.is_finished(self) -> Bool {
  at = @history.find_last_where(entry => entry.event is :finished(_)) else return false
  not @history[at..].any(entry => entry.event.needs_attention(@state))
}

// Whether this is a request's approval, or a follow-up to it.
fn Event.needs_attention(self, state: State) -> Bool {
  match self {
    :entered(entered) => entered is :approved(_)
    :ignored(reply, _) => state is :approved(approval) and approval.is_followed_up_by(reply)
    :finished(_) => false
  }
}
