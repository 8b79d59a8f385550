fn verdict_of(text: Str) -> Verdict { read_verdict(text.lines()) }

test "a plain approval approves" {
  text = each(
    "Approved",
    "APPROVED!!",
    "I approve this request.",
    "It’s approved",
    "Yes, approved - thanks",
    "Approved thank you",
    "Hi Ann, approved.",
    "Hi IT team,\n\nThanks. Approved.\nMaria",
    "Approved. She starts on Monday. Let me know if you need more.",
    "Approved.\n\nIf you are not the intended recipient, delete this message.",
  )

  expect verdict_of(text) == :approves
}

test "a plain denial denies" {
  text = each(
    "Denied",
    "Not approved.",
    "No, I don't approve",
    "Sorry, rejected: there's no budget",
    "Hello,\n\nDenied. Only Bob's was approved.",
  )

  expect verdict_of(text) == :denies
}

test "a mention of approval decides nothing" {
  text = each(
    "",
    "Yes",
    "No",
    "Approved?",
    "Approved!?",
    "Is this approved",
    "Please approve",
    "Unapproved",
    "Not approved yet",
    "Denied?",
    "Bob approved this last year.",
    `"Approved"`,
    "Bob> approved",
    "Approved.pdf",
    "Approved: no",
    "Approved:\nnothing so far",
    "Bob told me:\nApproved",
    "Hi Bob said:\nApproved",
    "Am 4. Januar schrieb Bob:\n\nApproved",
  )

  expect verdict_of(text) == :unclear
}

test "an approval that's taken back or has a condition decides nothing" {
  text = each(
    "Approved if HR agrees",
    "Approved, but read-only",
    "Approved. If HR agrees.",
    "Approved... not!",
    "Approved\nby Bob, not by me",
    "Approved.\n\nBut wait for HR.",
    "Approved.\n\nSorry, wrong thread. Denied.",
  )

  expect verdict_of(text) == :unclear
}

test "punctuation doesn't hide that an approval is taken back" {
  text = each(
    "Approved. (But only read-only.)",
    "Approved\n(if HR agrees)",
    "Approved.\n- only if HR agrees",
    "Approved.\n\nHowever:\n- no admin rights",
    "Approved. Sorry, but no.",
    "Approved. Correction: not approved.",
    "Approved. Oops, denied.",
  )

  expect verdict_of(text) == :unclear
}

table Ornament | before: Str | after: Str {
  bare         | ""          | ""
  brackets     | "("         | ")"
  bold         | "*"         | "*"
  italic       | "_"         | "_"
  quoted       | "“"         | "”"
  bullet       | "- "        | ""
  numbered     | "1) "       | ""
  emoji        | "⚠ "        | ""
  colon        | ""          | ":"
  ellipsis     | "…"         | "…"
  question     | ""          | "?"
}

fn Ornament.around(self, words: Str) -> Text { "{@before}{words}{@after}" }

test "whatever takes an approval back does so however it's punctuated" {
  ornament = each(Ornament.all)
  for words in reversals + conditions + denials {
    for start in ["", "Sorry, ", "Thanks Ann, "] {
      for rest in [start + ornament.around(words), ornament.around(start + words)] {
        for text in ["Approved. {rest}", "Approved\n{rest}\nMaria"] {
          expect (text, verdict_of(text)) == (text, :unclear)
        }
      }
    }
  }
}

// What a manager may put between an approval and her second thoughts.
table Aside | text: Str {
  nothing   | ""
  sentence  | "I misread it. "
  question  | "Is this for production? "
  bracketed | "(See the ticket.) "
  quoted    | `HR said "no budget." `
  curly     | "HR said “really?!” "
  ellipsis  | "Let me see… "
  dots      | "Let me see..."
  tab       | "I misread it.\t"
  wide      | "I misread it.\u{2003}"
  semicolon | "I misread it;"
  line      | "I misread it\n"
}

table Preface | text: Str {
  sorry       | "Sorry"
  sorry_name  | "Sorry Ann"
  courtesy    | "OK"
  thanks      | "Many thanks"
  name        | "Thanks Ann"
  long_name   | "Hi Jean-Luc O’Neil"
  titled      | "Dear Dr. Lee"
  team        | "Thank you IT help desk"
}

table Joint | text: Str {
  space     | " "
  comma     | ", "
  dash      | " -- "
  colon     | ":"
  bracket   | " ("
  emoji     | " 🙈 "
}

type Prefaces = List<(Preface, Joint)> where it.size <= 2

// The text with a line break in place of each one of its spaces, and with none.
fn wrappings(text: Str) -> List<Text> {
  var all: List<Text> = [text]
  for at, byte in text.bytes {
    if byte == ' ' { all.push("{text[..at]}\n{text[at + 1..]}") }
  }

  all
}

test "the listed words take an approval back, however they're led up to, punctuated or wrapped" (
  aside: Aside,
  prefaces: Prefaces,
  ornament: Ornament,
) {
  start = aside.text + prefaces.map(((preface, joint)) => "{preface.text}{joint.text}").join("")
  for words in denials + (reversals + conditions).map(word => "{word} HR agrees") {
    for text in wrappings("Approved. {start}{ornament.around(words)}\nMaria") {
      expect (text, verdict_of(text)) == (text, :unclear)
    }
  }
}

test "a denial takes an approval back wherever punctuation sets it off" (
  before: Joint,
  after: Joint,
  inside: Joint,
) {
  if before is :space or after is :space { return }
  for denial in denials {
    phrase = denial.replace(" ", inside.text)
    text = "Approved.\n\nWrong thread{before.text}{phrase}{after.text}my mistake"
    for version in wrappings(text) + [text.replace(" ", "\n")] {
      expect (version, verdict_of(version)) == (version, :unclear)
    }
  }
}

test "listed words in the middle of a sentence leave an approval alone" {
  rest = each(
    "He keeps getting access\ndenied errors.",
    `The portal says "denied".`,
    "Her last request (denied) was another matter.",
    "See https://corp.example/denied or mail it@corp.no today.",
    "Version 1.2 only.",
    "Fine, but not admin",
    "Sorry, I meant denied.",
    "Sorry it's not sooner.",
    "Sorry I only saw this now.",
    "Do not set it up yet.",
    "Thanks, let me know if it fails.",
    "Thanks, I'm not in tomorrow.",
    "Thanks don't wait for me.",
    "Thanks\nLet me know when it's done.",
    "Thanks\nMaria\nDo not print this.",
  )

  expect verdict_of("Approved. {rest}") == :approves
}

test "a denial in any later clause takes an approval back" {
  text = "Approved.\n\n{each("Oops,", "Correction:", "I misread it -")} {each(denials)}."
  expect verdict_of(text) == :unclear
}

test "punctuation doesn't make other words take an approval back" {
  words = each("Thanks Ann", "Noël starts on Monday, not Tuesday", "Sorry for the delay", "")
  expect verdict_of("Approved. {each(Ornament.all).around(words)}") == :approves
}

test "nothing approves without the word" (lines: List<Text>) {
  text = lines.join("\n")
  if verdict_of(text) == :approves { expect text.lower_ascii().contains("approve") }
}

test "nothing that follows a denial undoes it" (rest: Text) {
  expect verdict_of("Denied. {rest}") == :denies
}

test "a greeting or thanks doesn't hide a quote, a question, a condition or a refusal" {
  text = each(
    "Hi Cho said,\n\nApproved.",
    "Hi Bob said: Approved",
    "Hi was this\napproved",
    "Hi\r> Bob. Approved",
    "Hi if possible, approved",
    "Hello not approved,\n\nApproved.",
    "Approved. Thanks Ann, but wait for HR.",
    "Approved. Many thanks if HR agrees.",
    "Approved.\n\nThanks Ann, denied.",
  )

  expect verdict_of(text) == :unclear
}

const thanks_phrases: List<Text> = ["Thanks", "Thank you", "Many thanks"]

const greeting_phrases: List<Text> =
  ["Hi", "Hello", "Hey", "Dear", "Good morning", "Good afternoon", "Good evening"] + thanks_phrases

// Replies that don't approve, with a * wherever a greeting could be put.
const non_approvals: List<Text> = [
  "*Approved?",
  "*Is this *approved",
  "*\"Approved\"",
  "*Cho said,\n\n*Approved",
  "*Cho told me:\n*Approved",
  "*If HR agrees, *approved",
  "*Approved, *if HR agrees",
  "*Approved. *If HR agrees",
  "*Approved\n*once HR agrees",
  "*Approved.\n\n*But wait for HR",
  "*No,\n\n*Approved",
  "*Not\n*approved",
  "*Not approved",
  "*Approved.\n\n*Denied",
  "*Approved.\n\n*Sorry, *I don't approve",
]

test "no greeting, wherever it's put, makes a reply approve" {
  reply = each(non_approvals)
  expect verdict_of(reply.replace("*", "")) != :approves

  phrase = each(greeting_phrases)
  for name in ["", " Ann", " IT help desk"] {
    for ending in [", ", ". ", " - ", ",\n"] {
      for at, byte in reply.bytes {
        if byte != '*' { continue }
        text = "{reply[..at]}{phrase}{name}{ending}{reply[at..]}".replace("*", "")
        expect (text, verdict_of(text)) != (text, :approves)
      }
    }
  }
}

// Each of these would change what an approval beside it means.
const non_names: List<Text> = [
  "Cho approved", "denied", "rejected", "declined", "refused", "no", "NOT", "never", "don’t",
  "can't", "(not)", "no…", "but", "wait", "if", "unless", "once", "pending", "provided", "maybe",
  "read-only", "Ann?", "\"Ann", "Cho said", "Cho writes", "is this", "> Bob", "|Bob",
]

test "a word that decides, negates, sets a condition, asks or quotes is never a name" {
  word = each(non_names)
  for phrase in greeting_phrases {
    for name in [word, "Ann {word}", "{word} Ann"] {
      for text in ["{phrase} {name},\n\nApproved.", "Approved, {phrase} {name}."] {
        expect (text, verdict_of(text)) != (text, :approves)
      }
    }
  }

  expect verdict_of("{word},\n\nApproved.") != :approves
}

test "a manager's everyday reply decides" {
  approval = each(
    "Ann,\n\nApproved.",
    "Good morning Ann,\n\nApproved.",
    "Hi IT help desk,\n\nApproved.",
    "Thanks Ann. Approved.",
    "Approved, please proceed.",
    "Approved, thanks Ann.",
    "Approved, many thanks.",
    "Good morning Ann,\n\nApproved, please proceed.",
    "Hi IT help desk,\n\nApproved, thanks Bob.\n\nMaria",
    "Thanks Ann. Approved, many thanks.",
  )

  expect verdict_of(approval) == :approves
  expect verdict_of("Denied because there is no budget.") == :denies
}

const names: List<Text> = [
  "", " Ann", " all", " IT help desk", " Jean-Luc O’Neil", " Noël", " Said", " Will & May", " 美咲",
  " Dr. Lee", " Ann B. Lee", " I.T. team",
]

// Every way to begin a reply that isn't part of the decision.
fn openings() -> List<Text> {
  var all: List<Text> = ["Ann,\n", "\nJean-Luc,\n\n", "Said,\n", "Ann,\n\nThanks Bob. ", "Hi J. "]
  for phrase in greeting_phrases {
    all.push("{phrase.upper_ascii()} ANN,\n\nOK thanks Bob, hi Cho, ")
    for name in names {
      for ending in [", ", ". ", "! ", " - ", "\n", ",\n\n"] { all.push("{phrase}{name}{ending}") }
    }
  }

  all
}

test "no greeting or thanks before a decision changes it" {
  (reply, verdict) = each<(Str, Verdict)>(
    ("Approved", :approves),
    ("I approve this request.\n\nMaria", :approves),
    ("Yes, it's approved, please proceed.", :approves),
    ("Denied", :denies),
    ("No, I don't approve", :denies),
    ("Sorry, request rejected because it costs too much.", :denies),
  )

  for opening in openings() {
    expect (opening, verdict_of(opening + reply)) == (opening, verdict)
  }
}

test "any approval may go on with thanks, or ask the help desk to proceed" {
  approval = each(approvals)
  var closings: List<Text> = ["please proceed", "please set it up", "please proceed, thanks Ann"]
  for phrase in thanks_phrases { closings.append(names.map(name => "{phrase}{name}")) }
  for closing in closings {
    expect (closing, verdict_of("{approval}, {closing}.")) == (closing, :approves)
    for rest in ["?", " if HR agrees", ", if HR agrees", ". But wait", "\nonce HR agrees"] {
      expect (closing, verdict_of("{approval}, {closing}{rest}")) == (closing, :unclear)
    }
  }
}

test "any denial may give any reason after because" (reason: Text) {
  for denial in denials {
    expect verdict_of("{denial} because of costs, {reason}") == :denies
    expect verdict_of("Approved.\n\n{denial} because of costs, {reason}") == :unclear
  }
}

test "wording that's just outside those forms decides nothing" {
  text = each(
    "Hi Ann and Bob Lee,\n\nApproved.",
    "Ann Lee,\n\nApproved.",
    "Ann\n\nApproved.",
    "Ann, approved.",
    "Hi Bob,\nAnn,\nApproved.",
    "\"Ann,\n\nApproved.\n\nCho\"",
    "Dear Ann:\n\nApproved.",
    "Hi, tentatively, approved",
    "History,  thanks\nApproved",
    "Thanks Cho approved",
    "Hi Cho denied",
    "Please proceed.",
    "Please proceed, approved.",
    "Approved please proceed",
    "Approved - please proceed",
    "Approved, Ann.",
    "Approved, hi Ann.",
    "Approved, thanks for now.",
    "Approved, thanks (two weeks).",
    "Approved, thanks, two weeks.",
    "Approved, thanks Ann and Bob Lee.",
    "Approved because she needs it.",
    "Denied because of what?",
    "Bob's was denied because of costs.",
  )

  expect verdict_of(text) == :unclear
}

test "thanks that stand after an approval leave it alone" {
  rest =
    each("Thanks Ann.", "Thanks for waiting until Monday.", "Many thanks,\nMaria", "Hi to Bob!")
  expect verdict_of("Approved. {rest}") == :approves
}

// The phrase with the courtesy at each place, and whether that's inside it.
fn with_courtesy(phrase: Str, courtesy: Str) -> List<(Text, Bool)> {
  var all: List<(Text, Bool)> = [("{courtesy} {phrase}", false), ("{phrase} {courtesy}", false)]
  for at, byte in phrase.bytes {
    if byte == ' ' { all.push(("{phrase[..at]} {courtesy}{phrase[at..]}", true)) }
  }

  all
}

test "any courtesy may stand before or after any decision's phrase, and never inside it" {
  courtesy = each(courtesies)
  for phrase in approvals + denials {
    verdict: Verdict = if denials.has(phrase) { :denies } else { :approves }
    ending = if denials.has(phrase) {
      " because it's {phrase} {courtesy} by HR"
    } else {
      ", thanks"
    }

    for (words, is_inside) in with_courtesy(phrase, courtesy) {
      for text in [words, "Hi Ann, {words}.", words + ending] {
        expect (text, verdict_of(text)) == (text, if is_inside { :unclear } else { verdict })
      }
    }
  }
}

test "a denial takes an approval back, wherever a courtesy stands in it" {
  courtesy = each(courtesies)
  for denial in denials {
    for (words, _) in with_courtesy(denial, courtesy) {
      for text in ["Approved.\n\n{words}", "Approved.\n\nThanks {words}"] {
        expect (text, verdict_of(text)) == (text, :unclear)
      }
    }
  }
}
