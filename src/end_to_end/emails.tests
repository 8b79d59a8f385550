// Builds the mailboxes that the end-to-end tests run on.
import zone
import ../main { january }

pub const thursday = january(7, "09:00")
pub const maria = "Maria <maria@corp.example>"

pub data Email {
  id: Text?,
  parent: Text? = none,  // the id in its In-Reply-To field
  sender: Text,
  received_at: Moment,
  subject: Text,
  fields: List<Text> = [],  // any other lines of its header
  body: Text,
}

// Request 3 is <3@corp.example>, and is received at 09:03 on Thursday.
pub fn request(
  number: Int = 1,
  subject: Str = "VPN account for Ann",
  sender: Str = "ann@corp.example",
) -> Email {
  Email {
    id: "{number}@corp.example",
    sender,
    received_at: thursday + number * 1m,
    subject,
    body: "Please set this up.",
  }
}

// The reply's id is made from its delay, so that a later reply has another.
pub fn Email.reply(self, body: Str, sender: Str = maria, after: Duration = 1h) -> Email {
  Email {
    id: @id.map(id => "{after.seconds()}.{id}"),
    parent: @id,
    sender,
    received_at: @received_at + after,
    subject: "Re: {@subject}",
    body,
  }
}

pub fn Email.at(self, received_at: Moment) -> Email { Email { ..self, received_at } }

pub fn Email.under(self, subject: Str) -> Email { Email { ..self, subject } }

pub fn Email.with_id(self, id: Text?) -> Email { Email { ..self, id } }

pub fn Email.with_field(self, field: Text) -> Email { Email { ..self, fields: @fields + [field] } }

// The message as it's stored in an mbox file.
pub fn Email.text(self) -> Text {
  stamp = zone.format("%d %b %Y %H:%M:%S +0000", @received_at)
  var header: List<Text> = ["Received: by mx.corp.example; {stamp}", "From: {@sender}"]
  header.extend(@fields)
  header.push("Subject: {@subject}")
  if @id is some(id) { header.push("Message-ID: <{id}>") }
  if @parent is some(parent) { header.push("In-Reply-To: <{parent}>") }
  "From someone@corp.example Mon Jan  4 09:00:00 2027\n{header.join("\n")}\n\n{@body}\n\n"
}

pub fn inbox_of(emails: [Email]) -> Text { emails.map(email => email.text()).join("") }

// A mailbox with this message and one reply to it.
pub fn Email.answered(self, body: Str, sender: Str = maria) -> Text {
  inbox_of([self, @reply(body, sender)])
}
