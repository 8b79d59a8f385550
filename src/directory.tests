fn manager_in(text: Str, employee: Str) -> Text? {
  Directory.parse(text).manager_of(Address(employee)).map(manager => Text(manager))
}

test "an employee's manager is found, whatever the case, spacing and other columns" {
  text =
    "\u{feff}Name, Manager ,Employee\r\n\"Lee, Ann\", Maria@Corp.example , ANN@corp.example\r\n"
  expect manager_in(text, "ann@corp.example") == "maria@corp.example"
  expect manager_in(text, "maria@corp.example") is none
}

test "someone with a blank manager, or who is their own, has none" {
  manager = each("", "CEO@corp.example")
  expect manager_in("employee,manager\nceo@corp.example,{manager}\n", "ceo@corp.example") is none
}

test "nobody is their own manager under another label" {
  employee = each("ann@corp.example", "ann+vpn@corp.example")
  manager = each("ann@corp.example", "ann+@corp.example", "ann+boss@corp.example")
  expect manager_in("employee,manager\n{employee},{manager}\n", employee) is none
}

test "a manager's address keeps its label" {
  manager = each("maria+it@corp.example", "ann+it@other.example", "+ann@corp.example")
  expect manager_in("employee,manager\nann@corp.example,{manager}\n", "ann@corp.example") == manager
}

test "a label makes nobody their own manager" {
  text = "employee,manager\nceo@corp.example,{each("ceo", "ceo+vpn")}@corp.example\n"
  expect manager_in(text, "ceo+vpn@corp.example") is none
}

test "a plus address whose row gives no manager has the plain address's" {
  manager = each("", "ann@corp.example", "ann+vpn@corp.example", "ann+boss@corp.example")
  text = "employee,manager\nann+vpn@corp.example,{manager}\nann@corp.example,maria@corp.example\n"
  expect manager_in(text, "ann+vpn@corp.example") == "maria@corp.example"
}

test "an employee may be listed twice, but only with the same manager" {
  text = "employee,manager\na@x.example,m@x.example\nA@x.example,"
  expect manager_in("{text}m@x.example", "a@x.example") == "m@x.example"
  expect Directory.parse("{text}n@x.example") fails DirectoryError {
    line: 3,
    problem: :two_managers,
  }
}

type Person = ann | bob | cho

test "each employee has the manager that their rows give" (rows: List<(Person, Person?)>) {
  var text = "manager,employee\n"
  for (employee, manager) in rows {
    text.add(
      "{manager.map(person => "{person.name}@x.example") else ""},{employee.name}@X.example\n"
    )
  }

  if rows.any(
    a => rows.any(b => a.0 == b.0 and a.1 is not none and b.1 is not none and a.1 != b.1)
  ) {
    expect Directory.parse(text) fails DirectoryError { problem: :two_managers, .. }
    return
  }

  for employee in Person.all {
    for manager in Person.all {
      is_found = manager_in(text, "{employee.name}@x.example") == "{manager.name}@x.example"
      expect is_found == (rows.has((employee, manager)) and manager != employee)
    }
  }
}

test "a bad directory is refused, with the line" {
  expect Directory.parse(
    each("", "a@x.example,m@x.example\n", "employee,boss\n")
  ) fails DirectoryError { line: 1, problem: :missing_column }
  expect Directory.parse("employee,manager\nAnn,m@x.example\n") fails DirectoryError {
    line: 2,
    problem: :bad_employee,
  }

  expect Directory.parse("employee,manager\n\na@x.example,M <m@x.example>\n") fails DirectoryError {
    line: 3,
    problem: :bad_manager,
  }

  expect Directory.parse("employee,manager\na@x.example\n") fails csv.ParseError { line: 2, .. }
}

table Spelling | local_part: Str | owner: Spelling {
  ann          | "ann"           | :ann
  ann_lab      | "ann+lab"       | :ann
  ann_lab_2    | "ann+lab+2"     | :ann
  bob          | "bob"           | :bob
  bob_ann      | "bob+ann"       | :bob
  plus_ann     | "+ann"          | :plus_ann
  plus_ann_lab | "+ann+lab"      | :plus_ann_lab
}

fn Spelling.address(self) -> Text { "{@local_part}@x.example" }

test "each address has its own row's manager, or else its owner's" (
  rows: Map<Spelling, Spelling?>,
) {
  var text = "employee,manager\n"
  for employee, manager in rows {
    text.add("{employee.address()},{manager?.address() else ""}\n")
  }

  for sender in Spelling.all {
    listed = [sender, sender.owner].filter_map(employee => try rows.get(employee))
    expected = listed.first_where(manager => manager.owner != sender.owner)
    expect (sender, manager_in(text, sender.address())) == (sender, expected?.address())
  }
}
