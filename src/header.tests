import time
import ./from_grammar { address_by_grammar }
import ./mail { Mail, message_of, on_one_line }

const received = "Received: by mx.corp.example; Mon, 4 Jan 2027 10:00:00 +0100\n"

const backdated = "Received: by laptop; 1 Jan 2027 00:00 +0000\nDate: 1 Jan 2027 00:00 +0000\n\n"

test "only the top Received field gives the time" {
  expect message_of(received + backdated).received_at == time.parse("2027-01-04T09:00:00Z")
  expect message_of("Date: 1 Jan 2027 00:00 +0000\n\n").received_at is none

  stamp = each(
    "",
    "; soon",
    "; 4 Jan 2027 10:00",
    "; 31 Dec 9999 23:00 -0500",
    "; 31 Dec 1969 23:00 +0000",
  )
  expect message_of("Received: by mx{stamp}\n{backdated}").received_at is none
}

// Minutes from UTC, and seconds into 2027.
type Offset = Int where -720 <= it <= 840
type Second = Int where 0 <= it < 365 * 86_400

fn stamp_of(moment: Moment, offset: Offset) -> Text {
  sign = if offset < 0 { "-" } else { "+" }
  local = zone.format("%d %b %Y %H:%M:%S", moment + offset * 1m)
  "{local} {sign}{(offset.abs() / 60).zero_pad(2)}{(offset.abs() % 60).zero_pad(2)}"
}

test "no zone, and no date that the sender wrote, moves the receipt time" (
  second: Second,
  offset: Offset,
  forged: Second,
  name: Text,
) {
  new_year = Moment.from_seconds(1_798_761_600)
  moment = new_year + second * 1s
  lie = stamp_of(new_year + forged * 1s, 0)
  text = """
    Date: {lie}
    Received: from {on_one_line(name)}; {lie} by mx.corp.example;
     {stamp_of(moment, offset)}
    Received: by mx.corp.example; {lie}

    Approved

    """

  expect message_of(text).received_at == moment
}

test "a date in the sender's envelope address doesn't backdate a reply" {
  text = """
    Received: by mx.corp.example; 20 Jan 2027 10:00:00 +0000 (UTC)
     (envelope-from "; 5 Jan 2027 10:00 +0000 ("@corp.example)

    """

  expect message_of(text).received_at is none
}

// What a sender can get a server to copy into its Received field.
table Echo  | text: Str {
  word      | "x"
  semicolon | ";"
  opening   | "("
  closing   | ")"
  zone      | " +1400 "
  date      | "; 5 Jan 2027 10:00 +0000 ("
}

test "a receipt time is the server's own, whatever the field repeats of the sender's" (
  helo: List<Echo>,
  envelope: List<Echo>,
) {
  before = helo.map(echo => echo.text).join("")
  after = envelope.map(echo => echo.text).join("")
  stamp = "Wed, 20 Jan 2027 10:00:00 {each("+0000", "+0000 (UTC)", "GMT")}"
  at = message_of("Received: from x ({before}) by mx; {stamp} (from {after})\n\n").received_at

  // With a second date in the field, there may be no telling which is the server's.
  is_ambiguous = at is none and (helo + envelope).has(:date)
  if not is_ambiguous { expect at == time.parse("2027-01-20T10:00:00Z") }
}

// Header lines that name Maria. `senders` is how many From fields each adds, and `is_sound` is
// whether that's a well-formed one.
table HeaderLine | text: Str                                       | senders: Int | is_sound: Bool {
  plain          | "From: Maria <maria@corp.example>"              | 1            | true
  upper_case     | "FROM:maria@corp.example"                       | 1            | true
  folded         | "from: Maria\n\t<maria@corp.example>"           | 1            | true
  spaced         | "From : maria@corp.example"                     | 1            | true
  blank          | "From:"                                         | 1            | false
  folded_list    | "From: maria@corp.example\n , eve@evil.example" | 1            | false
  folded_address | "From: maria@corp.\n example"                   | 1            | false
  encoded        | "From: =?utf-8?Q?maria=40corp.example?="        | 1            | false
  in_subject     | "Subject: Hello\n From: maria@corp.example"     | 0            | false
  resent         | "Resent-From: maria@corp.example"               | 0            | false
  return_path    | "Return-Path: <maria@corp.example>"             | 0            | false
}

test "a message has a sender just if its header has one From field, which is sound" {
  first = each(HeaderLine.all)
  ending = each("\n", "\r\n")
  for second in HeaderLine.all {
    for third in HeaderLine.all {
      lines = [first, second, third]
      header = lines.map(line => "{line.text}\n").join("")
      sender = message_of("{header}\nFrom: maria@corp.example\n".replace("\n", ending)).sender
      is_sound = lines.sum(line => line.senders) == 1 and lines.any(line => line.is_sound)
      expect (header, sender is :address(_)) == (header, is_sound)
    }
  }
}

test "no byte in a From line makes a malformed field approve" {
  field = each(" maria@corp.example", " Maria <maria@corp.example>").bytes
  for at in 0..=field.size {
    for byte in 0..256 {
      value = concat([field[..at], [u8(byte)], field[at..]])
      message = Mail.parse(concat(["From:", value, "\nSubject: x\n\nApproved\n"])).message
      if message.sender is :address(address) and message.verdict is :approves {
        // Neither the CR of a CR LF nor a line break before a space is part of the value.
        unfolded = (value.strip_suffix("\r") else value).replace("\n ", " ")
        expect (at, byte, address_by_grammar(unfolded) else "malformed")
          == (at, byte, Text(address))
      }
    }
  }
}

test "a second From field makes the sender malformed" {
  second = each("From: eve@evil.example", "FROM: maria@corp.example", "From : eve@evil.example")
  expect message_of("From: maria@corp.example\n{second}\n\nApproved\n").sender is :malformed(_)
}

test "Sender and Reply-To don't stand in for From" {
  text = "Sender: maria@corp.example\nReply-To: maria@corp.example\n\nApproved\n"
  expect message_of(text).sender == :malformed("")
}
