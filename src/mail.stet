// Reads the facts that matter from one email.

import unicode
import extra/mime
import ./address { Sender }
import ./body { Body }
import ./header
import ./reading { Reading }
import ./verdict { Verdict }

pub data Message {
  id: Text?,
  sender: Sender,
  received_at: Moment?,  // by the help desk's server
  subject: Text,
  verdict: Verdict,
  excerpt: Text,  // the start of the sender's own words
}

// A message and its place in a thread. `ancestor_ids` are the messages that it follows.
pub data Mail { message: Message, ancestor_ids: List<Text> }

const excerpt_bytes = 200

// Any bytes make a Mail, so that one damaged message can't hold up the rest of the mailbox.
pub fn Mail.parse(bytes: [u8]) -> Mail {
  (root, problems) = mime.parse(bytes, mime.Limits {})
  headers = root.headers

  // A message that's cut off, or still being delivered, may stop right after "Approved".
  // mailbox.stet relies on this when it passes on the part of a message that's before a cut.
  is_whole = problems.is_empty() and bytes.ends_with("\n")
  body = if is_whole { Body.of(root) } else { none }
  reading = Reading.of(body, header.is_automatic(headers))
  message = Message {
    id: header.message_ids(headers, "message-id").first(),
    sender: Sender.parse(header.raw_values(headers, "from")),
    received_at: header.receipt_time(headers),
    subject: on_one_line(headers.get_text("subject") else ""),
    verdict: reading.verdict,
    excerpt: excerpt_of(reading.own_words),
  }

  Mail {
    message,
    ancestor_ids: header.message_ids(headers, "in-reply-to")
      + header.message_ids(headers, "references"),
  }
}

fn excerpt_of(own_words: Str) -> Text {
  words = on_one_line(own_words)
  if words.size <= excerpt_bytes { words } else { "{words.first_bytes(excerpt_bytes)}..." }
}

pub fn on_one_line(text: Str) -> Text { unicode.trim(text).words().list().join(" ") }
