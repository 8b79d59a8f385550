// Values that several modules' tests share. Ann asks for an account, and Maria is her manager.
import ./address { Address, Sender }
import ./directory { Directory }
import ./mail { Mail, Message }
import ./request { Action, ActionKind }
import ./verdict { Verdict }
import ./verification { Submission }

pub const start = Moment.from_seconds(1_799_053_200)  // 2027-01-04 09:00 UTC
pub const week = 168h

pub fn person(name: Str) -> Sender { Sender.parse([copy "{name}@corp.example".bytes]) }

pub fn ann_reports_to(manager: Str) -> Directory {
  Directory.parse("employee,manager\nann@corp.example,{manager}@corp.example\n")
}

pub fn no_one_listed() -> Directory { Directory.parse("employee,manager\n") }

pub fn anns_submission() -> Submission {
  Submission { id: "1@corp", requester: person("ann"), subject: "VPN account", received_at: start }
}

pub fn reply_from(name: Str, verdict: Verdict, delay: Duration = 1h) -> Message {
  Message {
    id: "{verdict.name}@corp",  // Replies that say different things are different messages.
    sender: person(name),
    received_at: start + delay,
    subject: "Re: VPN account",
    verdict,
    excerpt: "",
  }
}

pub fn request_mail(
  id: Text?,
  subject: Str = "VPN account",
  take sender: Sender = person("ann"),
) -> Mail {
  Mail {
    message: Message { ..reply_from("ann", :unclear, 0s), id, sender, subject },
    ancestor_ids: [],
  }
}

pub fn reply_mail(
  take ancestor_ids: List<Text>,
  take message: Message = reply_from("maria", :approves),
) -> Mail {
  Mail { message, ancestor_ids }
}

pub fn action_by(name: Str, kind: ActionKind, take note: Text? = none) -> Action {
  Action { kind, operator: Address("{name}@corp.example"), note }
}

// What mail systems put at the start of a subject.
pub table Lead | text: Str    | tag: Str {
  reply        | "Re: "       | ""
  tight_reply  | "RE:"        | ""
  forward      | "Fwd: "      | ""
  fw           | "fW:\u{a0}"  | ""
  aw           | "AW: "       | ""
  wg           | "wg: "       | ""
  sv           | "Sv: "       | ""
  antw         | "Antw: "     | ""
  admin        | "[Admin] "   | "Admin"
  tight_admin  | "[Admin]"    | "Admin"
  ticket       | "[Re: #12] " | "Re: #12"
}

pub type Leads = List<Lead> where it.size <= 4

pub fn subject_of(leads: Leads, topic: Str) -> Text {
  leads.map(lead => lead.text).join("") + topic
}

// No two of these ask for the same thing.
pub const topics: List<Text> = [
  "Admin account",
  "admin account",
  "Close the Admin account",
  "Admin account closure",
  "Admin account [old]",
  "Close Re: Admin account",
  "Close [IT] Admin account",
  "No: Admin account",
  "Ref: Admin account",
  "Re Admin account",
  "[Admin account",
  "[Admin account]",
  "[Wiki account]",
  "account",
]
