// When two messages are the same one.
//
// The record may come from a run that saw a damaged copy, or from a version of this tool that read
// the words differently. So what they were taken to mean never counts.

import ./address { Sender }
import ./mail { Message }

// What every copy of a message has in common. The words only count if there's no id.
pub data Fingerprint {
  id: Text?,
  sender: Sender,
  received_at: Moment?,
  subject: Text,
  excerpt: Text,
}

pub fn Fingerprint.of(message: Message) -> Fingerprint {
  Fingerprint {
    id: message.id,
    sender: message.sender,
    received_at: message.received_at,
    subject: message.subject,
    excerpt: if message.id is none { message.excerpt } else { "" },
  }
}

// What a later run recognizes a reply by. A sound copy of one that was damaged or automatic is a
// new reply, so that it can still decide.
pub data Identity { fingerprint: Fingerprint, condition: Condition }

pub type Condition = sound | automatic | damaged

pub fn Identity.of(message: Message) -> Identity {
  Identity {
    fingerprint: Fingerprint.of(message),
    condition: match message.verdict {
      :approves | :denies | :unclear => :sound
      :automatic => :automatic

      // Older versions recorded both as :unreadable, and such a reply mustn't be recorded again.
      :unreadable | :automatic_and_unreadable => :damaged
    },
  }
}
