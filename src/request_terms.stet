// The terms that the claims about a request are written in. None of this runs. It's kept apart from
// the code that it judges, so that one slip can't change both.

part of request

// Whether this is a fair later version of a request: a decision stands, and history only grows.
pub spec fn Request.follows(self, earlier: Request) -> Bool {
  @submission == earlier.submission
    and (earlier.state is not (:approved(_) | :denied(_)) or @state == earlier.state)
    and @history.size >= earlier.history.size
    and @history[..earlier.history.size] == earlier.history
}

// ## Deciding

// Whether an approved or denied state rests on one of these replies, which says so, is from the
// manager whom the decision names, came in time, and has the request's subject.
pub spec fn is_justified(
  state: State,
  submission: Submission,
  replies: [Message],
  directory: Directory,
) -> Bool {
  (:approved(decision) | :denied(decision)) = state else return true
  replies.has(decision.reply)
    and decision.reply.sender == :address(decision.manager)
    and decision.reply.verdict == (if state is :approved(_) { :approves } else { :denies })
    and is_from_manager(decision.reply, submission, directory)
    and is_in_time(decision.reply, submission)
    and is_same_matter(decision.reply.subject, submission.subject)
}

// Whether this is the state of a request that has had no answer. It has expired if its seven days
// are up, and otherwise it awaits the listed manager, if there is one.
pub spec fn is_unanswered(
  state: State,
  submission: Submission,
  directory: Directory,
  now: Moment,
) -> Bool {
  if now - submission.received_at > 168h { return state is :expired }
  match state {
    :received => submission.manager_in(directory) is none
    :awaiting_approval(manager) => submission.manager_in(directory) == manager
    :approved(_) | :denied(_) | :expired => false
  }
}

// Whether the history says that this reply was ignored, however it was read then.
spec fn Request.has_ignored(self, reply: Message) -> Bool {
  any entry in @history {
    entry.event is :ignored(earlier, _)
      and earlier.verdict is not (:automatic | :unreadable | :automatic_and_unreadable)
      and Message { ..earlier, verdict: reply.verdict, excerpt: reply.excerpt } == reply
      and (reply.id is not none or earlier.excerpt == reply.excerpt)
  }
}

// Whether the request is open, or has expired without having ignored this reply.
pub spec fn Request.can_be_decided_by(self, reply: Message) -> Bool {
  @state is :received | :awaiting_approval(_) or (@state is :expired and not @has_ignored(reply))
}

// Whether the server received this reply first, or it's a denial that ties with an approval.
pub spec fn comes_before(reply: Message, other: Message) -> Bool {
  reply.received_at is some(at)
    and other.received_at is some(other_at)
    and (at < other_at
      or (at == other_at and reply.verdict is :denies and other.verdict is :approves))
}

spec fn is_in_receipt_order(replies: [Message]) -> Bool {
  every later in 0..replies.size {
    every earlier in 0..later { not comes_before(replies[later], replies[earlier]) }
  }
}

// Whether this is a decision, by this reply or by one that it doesn't come before.
pub spec fn State.stands_against(self, reply: Message) -> Bool {
  (:approved(decision) | :denied(decision)) = self else return false
  not comes_before(reply, decision.reply)
}

// Whether this is what the first reply that counts makes of the request's state, if there is one.
spec fn State.is_outcome_of(
  self,
  replies: [Message],
  before: Request,
  directory: Directory,
) -> Bool {
  if before.state is :approved(_) | :denied(_) { return self == before.state }
  match replies.find_where(reply => counts(reply, before.submission, directory)) {
    some(first) => @is_decided_by(replies[first])
    none => self == before.state
  }
}

spec fn State.is_decided_by(self, reply: Message) -> Bool {
  (:approved(decision) | :denied(decision)) = self else return false
  decision.reply == reply
    and reply.sender == :address(decision.manager)
    and reply.verdict == (if self is :approved(_) { :approves } else { :denies })
}

// ## Follow-ups

// Whether the request has been approved, or has had a follow-up recorded, since it was like this.
pub spec fn Request.has_news_since(self, earlier: Request) -> Bool {
  :approved(approval) = @state else return false
  earlier.state is not :approved(_) or any at, entry in @history {
    at >= earlier.history.size
      and entry.event is :ignored(reply, _)
      and approval.is_followed_up_by(reply)
  }
}

// Whether the history has this reply, if it's a follow-up.
pub spec fn Request.keeps_follow_up(self, reply: Message) -> Bool {
  :approved(approval) = @state else return true
  not approval.is_followed_up_by(reply) or @has_recorded(Identity.of(reply))
}

pub spec fn Request.has_recorded(self, identity: Identity) -> Bool {
  any entry in @history {
    entry.event is :ignored(reply, _) and Identity.of(reply) == identity
  }
}

// Whether the history has gained no action, and has gained an approval just if the state has.
spec fn Request.only_gains_mail(self, earlier: Request) -> Bool {
  is_newly_approved = @state is :approved(_) and earlier.state is not :approved(_)
  @follows(earlier)
    and (every at, entry in @history {
      if at >= earlier.history.size {
        entry.event is not :finished(_)
          and (entry.event is not :entered(:approved(_)) or is_newly_approved)
      }
    })
    and (not is_newly_approved or any at, entry in @history {
      at >= earlier.history.size and entry.event is :entered(:approved(_))
    })
}

proof fn only_news_unfinishes(after: Request, before: Request) {
  require after.only_gains_mail(before)
  claim after.is_finished() == (before.is_finished() and not after.has_news_since(before))
}

// ## Actions

pub spec fn Request.can_take(self, action: Action) -> Bool {
  opaque

  if @submission.requester is :address(own) and own.plain() == action.operator.plain() {
    return false
  }

  if action.kind is :dismissed { return not @is_finished() }
  @state is :approved(_) and every entry in @history {
    if entry.event is :finished(earlier) { earlier.kind is :dismissed }
  }
}

// Whether this is the earlier request, finished, with nothing changed but the action's entry.
pub spec fn Request.is_finished_from(self, earlier: Request, action: Action, now: Moment) -> Bool {
  opaque

  @is_finished()
    and @submission == earlier.submission
    and @state == earlier.state
    and @history == earlier.history + [Entry { recorded_at: now, event: :finished(action) }]
}
