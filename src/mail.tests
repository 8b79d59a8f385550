import tasks
import time
import ./address { Address }

pub fn message_of(text: Str) -> Message { Mail.parse(text).message }

pub fn multipart(kind: Str, parts: [Text]) -> Text {
  body = parts.map(part => "--b\n{part}\n").join("")
  "Content-Type: multipart/{kind}; boundary=b\n\n{body}--b--\n"
}

test "reads a reply" {
  text = """
    Received: from laptop (helo=a;b) by mx.corp.example;
     Mon, 4 Jan 2027 10:00:00 +0100 (CET)
    From: Maria
     <maria@corp.example>
    Subject: =?utf-8?Q?Re:_Caf=C3=A9=0Aaccount?=
    Message-ID: <3@corp.example>
    In-Reply-To: <2@corp.example>
    References: <1@corp.example>

    Approved.
    Maria

    > May I?

    """

  expect Mail.parse(text.replace("\n", each("\n", "\r\n"))) == Mail {
    message: Message {
      id: "3@corp.example",
      sender: :address(Address("maria@corp.example")),
      received_at: time.parse("2027-01-04T09:00:00Z"),
      subject: "Re: Café account",
      verdict: :approves,
      excerpt: "Approved. Maria",
    },
    ancestor_ids: ["2@corp.example", "1@corp.example"],
  }
}

test "a damaged message is unreadable" {
  text = each(
    "From: maria@corp.example\n\nApproved",
    "From: maria@corp.example\nstray line\nSubject: x\n\nApproved\n",
    "Subject: x\rFrom: eve@evil.example\nFrom: maria@corp.example\n\nApproved\n",
    "Content-Type: multipart/mixed; boundary=b\n\n--b\n\nApproved\n",
    "Content-Transfer-Encoding: rot13\n\nApproved\n",
  )

  expect message_of(text).verdict == :unreadable
}

test "an automatic reply decides nothing" {
  expect message_of("Auto-Submitted: auto-replied\n\nApproved\n").verdict == :automatic
  expect message_of("Auto-Submitted: no\n\nApproved\n").verdict == :approves
}

test "a long excerpt is cut between characters" {
  expect message_of("\na{"é".repeat(200)}\n").excerpt == "a{"é".repeat(99)}..."
}

test "any bytes can be read" (bytes: List<u8>) { _ = Mail.parse(bytes) }

pub const uuencoded_file = "begin 644 a\n#86)C\n`\nend\n"

// A field of about this many bytes, folded as a mail server would.
fn long_field(start: Str, size: Int) -> Text {
  "{start}{"\n {"a".repeat(48)}".repeat(size / 50)}\n"
}

// Fails the test if that takes more than this many bytes of memory for each of the message's.
fn read_within(factor: Int, text: Str) -> Mail {
  tasks.isolated(limits: tasks.Limits { memory: factor * text.size }, () => Mail.parse(text))
}

test "many uuencoded files below a long header take little memory" {
  text = "{long_field("X-Pad: a", 50_000)}\n{"{uuencoded_file}x\n".repeat(10_000)}"
  expect read_within(30, text).message.verdict == :unclear
}

// What a sender can make long in a header.
table Padding | start: Str {
  other       | "X-Pad: a"
  subject     | "Subject: a"
  parameter   | "Content-Type: text/plain; format=flowed; x=a"
  charset     | "Content-Type: text/plain; charset=a"
  page        | "Content-Type: text/html; x=a"
  parts       | "Content-Type: multipart/mixed; boundary=p; x=a"
  encoding    | "Content-Transfer-Encoding: 8bit"
  disposition | "Content-Disposition: inline; x=a"
}

// What a sender can repeat in a body.
table Filler   | text: Str {
  file         | "begin 644 a\n#86)C\n`\nend\n"
  file_and_gap | "begin 644 a\n#86)C\n`\nend\nx\n"
  damaged_file | "begin 644 a\n#86)C\nx\n"
  part         | "--p\n\nx\n"
  blank        | "\n"
  flowed       | "a \n"
  sentence     | "Approved. "
  greeting     | "Hi a, "
  heading      | "On 1 a\nb wrote:\n> c\n\n"
  quote        | "<blockquote>a</blockquote>"
}

// What a sender can put around both.
type Wrapper = mixed | alternative | related | message
type Wrappers = List<Wrapper> where it.size <= 3

test "no message takes memory out of proportion to its size" (
  padding: Padding,
  wrappers: Wrappers,
) {
  for filler in Filler.all {
    body = filler.text.repeat(20_000 / filler.text.size)
    var text = "{long_field(padding.start, 20_000)}\n{body}\n--p--\n"
    for at, wrapper in wrappers {
      text = if wrapper is :message {
        "Content-Type: message/rfc822\n\n{text}"
      } else {
        "Content-Type: multipart/{wrapper.name}; boundary=w{at}\n\n--w{at}\n{text}\n--w{at}--\n"
      }
    }

    _ = read_within(100, text)
  }
}
