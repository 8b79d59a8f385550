// Values that several modules' tests share. Ann asks for an account, and Maria is her manager.
import ./address { Sender }
import ./directory { Directory }
import ./mail { Message }
import ./verdict { Verdict }
import ./verification { Submission }

pub const start = Moment.from_seconds(1_799_053_200)  // 2027-01-04 09:00 UTC
pub const week = 168h

pub fn person(name: Str) -> Sender { Sender.parse([copy "{name}@corp.example".bytes]) }

pub fn ann_reports_to(manager: Str) -> Directory {
  Directory.parse("employee,manager\nann@corp.example,{manager}@corp.example\n")
}

pub fn no_one_listed() -> Directory { Directory.parse("employee,manager\n") }

pub fn anns_submission() -> Submission {
  Submission { id: "1@corp", requester: person("ann"), subject: "VPN account", received_at: start }
}

pub fn reply_from(name: Str, verdict: Verdict, delay: Duration = 1h) -> Message {
  Message {
    id: "{verdict.name}@corp",  // Replies that say different things are different messages.
    sender: person(name),
    received_at: start + delay,
    subject: "Re: VPN account",
    verdict,
    excerpt: "",
  }
}
