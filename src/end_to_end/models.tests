// Drawn mailboxes and actions, compared with simple models that share no code with the program.
import server/scenarios { read_file, run_command, write_file }
import ../main { report_on, run_tool, saved_record, staff, with_tool }
import ../record { Record }
import ../request as state_machine { ActionKind, Entry }
import ./emails { Email, inbox_of, request, thursday }

// Each asks for an account on the day that's given, and names the request after themselves.
table Employee | day: Int | manager: Writer {
  ann          | 0        | :maria
  bob          | 1        | :cho
}

table Writer | field: Str {
  maria      | "Maria <MARIA@corp.example>"
  cho        | "cho@corp.example"
  ann        | "ann@corp.example"
  impostor   | `"maria@corp.example" <eve@evil.example>`
  malformed  | "cho@corp.example <maria@corp.example>"
}

table Wording | body: Str {
  approval    | "Hi,\n\nApproved.\n\n> Denied"
  denial      | "Denied.\n\n> Approved"
  quote       | "> Approved"
}

// What an employee adds to their address.
table Label | text: Str {
  absent    | ""
  empty     | "+"
  word      | "+vpn"
  two_words | "+maria+cho"
}

type Day = Int where 0 <= it <= 9
type Letter = (Writer, Wording, Employee, Day)
type Letters = List<Letter> where it.size <= 12

fn time_of(day: Int) -> Moment { thursday + day * 24h }

fn Employee.request(self, label: Label) -> Email {
  asked = request(subject: "Account", sender: "{@name}{label.text}@corp.example")
  asked.with_id("{@name}@x").at(time_of(@day))
}

// The mail that the server received on these days, with the requests last.
fn mail_between(first: Int, last: Int, letters: [Letter], label: Label) -> Text {
  var emails = List<Email>()
  for n, (writer, wording, employee, day) in letters {
    if not (first <= day <= last) { continue }
    emails.push(Email {
      id: "{n}@x",
      sender: writer.field,
      received_at: time_of(day),
      subject: "Re: Account",
      fields: ["References: <{employee.name}@x> <other@x>"],
      body: wording.body,
    })
  }

  for employee in Employee.all {
    if first <= employee.day <= last { emails.push(employee.request(label)) }
  }

  inbox_of(emails)
}

// The request's section of the report, and the first word about its state, as the spec has them.
fn expected_standing(employee: Employee, letters: Letters, today: Day) -> Str {
  if today < employee.day { return "not listed" }
  for day in employee.day..=min(today, employee.day + 7) {
    if letters.has((employee.manager, :denial, employee, day)) { return "Turned down: denied" }
    if letters.has((employee.manager, :approval, employee, day)) {
      has_follow_up = letters.any(((writer, wording, about, sent)) => {
        (writer, about) == (employee.manager, employee)
          and wording != :approval
          and day <= sent <= today
      })

      return if has_follow_up { "To check: approved" } else { "Ready to set up: approved" }
    }
  }

  if today > employee.day + 7 { "Turned down: expired" } else { "Waiting: awaiting" }
}

fn standing_in(text: Str, employee: Employee) -> Text {
  for section in text.split_text("\n\n") {
    rest = section.cut_text("<{employee.name}@x>\n").1 else continue
    return "{section.cut_text(" (").0}: {rest.trim().cut(' ').0}"
  }

  "not listed"
}

test "each run's report matches a simple model" (
  letters: Letters,
  days: (Day, Day, Day),
  is_emptied: Bool,
  label: Label,
) with scenarios {
  with_tool(() => {
    write_file("staff.csv", "{staff}bob@corp.example,cho@corp.example\n")
    var first = 0
    for today in [days.0, days.1, days.2].sorted() {
      text = report_on(mail_between(first, today, letters, label), now: time_of(today))
      for employee in Employee.all {
        expect standing_in(text, employee) == expected_standing(employee, letters, today)
        expect text.contains("\n    from {employee.name}{label.text}@corp.example at ")
          == (today >= employee.day)
      }

      if is_emptied { first = today + 1 }
    }
  })
}

// What happens before and in one run. The mail may be from any day, and so may the clock.
data Visit {
  answers: Answers,
  other_letter: Letter?,
  action: (ActionKind, Employee)?,
  is_by_bob: Bool,
  operator_label: Label,
  today: Day,
}

type Answers = List<(Wording, Employee, Day)> where it.size <= 2
type Visits = List<Visit> where it.size <= 8

// The model's view of one request: what decided it, and what has happened to it since.
data Standing {
  is_known: Bool = false,
  decision: (Wording, Int)? = none,
  is_overdue: Bool = false,
  follow_ups: Int = 0,
  is_finished: Bool = false,
  actions: List<ActionKind> = [],
}

fn Standing.can_take(self, kind: ActionKind) -> Bool {
  match kind {
    :set_up => @decision is some((:approval, _)) and not @actions.has(:set_up)
    :dismissed => @is_known and not @is_finished
  }
}

fn Standing.read_mail(edit self, employee: Employee, letters: [Letter], today: Day) {
  @is_known = true
  if today > employee.day + 7 { @is_overdue = true }
  for day in employee.day..=employee.day + 7 {
    for wording in [Wording.denial, Wording.approval] {
      if @decision is none and letters.has((employee.manager, wording, employee, day)) {
        @decision = (wording, day)
        if wording is :approval { @is_finished = false }
      }
    }
  }

  some((:approval, approved_on)) = @decision else return
  follow_ups = letters.count(((writer, wording, about, day)) => {
    (writer, about) == (employee.manager, employee) and wording != :approval and day >= approved_on
  })

  if follow_ups > @follow_ups { @is_finished = false }
  @follow_ups = follow_ups
}

fn Standing.text(self) -> Text {
  (section, state) = match @decision {
    some((:approval, _)) =>
      (if @follow_ups > 0 { "To check" } else { "Ready to set up" }, "approved")
    some(_) => ("Turned down", "denied")
    none => if @is_overdue { ("Turned down", "expired") } else { ("Waiting", "awaiting") }
  }

  "{if @is_finished { "Finished" } else { section }}: {state}"
}

// The saved histories, without their actions.
fn histories_in(file: Str) -> List<List<Entry>> {
  Record.decode(saved_record(file)).requests.values().map(request => {
    request.history.filter(entry => entry.event is not :finished(_))
  })
}

test "actions match a simple model, and change nothing else in the record" (
  visits: Visits,
  label: Label,
) with scenarios {
  with_tool(() => {
    write_file("staff.csv", "{staff}bob@corp.example,cho@corp.example\n")
    var letters = List<Letter>(), standings = [Standing {}, Standing {}]
    for visit in visits {
      for (wording, about, day) in visit.answers {
        letters.push((about.manager, wording, about, day))
      }

      if visit.other_letter is some(letter) { letters.push(letter) }
      write_file("inbox", mail_between(0, 9, letters, label))
      now = time_of(visit.today)

      var options = ""
      if visit.action is some((kind, employee)) {
        option = if kind is :set_up { "--set-up" } else { "--dismiss" }
        operator = if visit.is_by_bob { "bob" } else { "it" }
        address = "{operator}{visit.operator_label.text}@corp.example"
        options = "{option} {employee.name}@x --by {address} --note why"
        edit standing = standings[Int(employee)]
        if operator == employee.name or not standing.can_take(kind) {
          saved = read_file("record.json")
          outcome = run_tool(options, now)
          expect outcome.exit_code == 1 and outcome.stdout == ""
          expect read_file("record.json") == saved
          options = ""
        } else {
          standing.actions.push(kind)
          standing.is_finished = true
        }
      }

      text = run_tool("--all {options}", now).stdout
      for employee in Employee.all {
        standings[Int(employee)].read_mail(employee, letters, visit.today)
        expect standing_in(text, employee) == standings[Int(employee)].text()
      }

      expect text.count("UTC: \"why\"") == standings.sum(standing => standing.actions.size)
      _ = run_command("--now {now} inbox staff.csv untouched.json")
      expect histories_in("record.json") == histories_in("untouched.json")
    }
  })
}
