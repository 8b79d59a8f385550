// The directory file, which says who manages whom.

import csv
import ./address { Address }

pub type Directory { managers: Map<Address, Address> }

pub data DirectoryError { line: Int, problem: Problem }

pub table Problem | message: LogLine {
  missing_column  | "the header needs the columns employee and manager"
  bad_employee    | "the employee isn't an email address"
  bad_manager     | "the manager isn't an email address"
  two_managers    | "an earlier line gives this employee a different manager"
}

// Reads CSV with the columns employee and manager. One bad row fails the whole file, since a
// decision that's made from a wrong directory can't be undone.
pub fn Directory.parse(text: Str) -> Directory {
  var rows = csv.named_reader(text, ',')
  rows.rename_columns(name => name.trim().lower_ascii())
  no_column = DirectoryError { line: 1, problem: :missing_column }
  employee_column = rows.names.find("employee") else fail no_column
  manager_column = rows.names.find("manager") else fail no_column

  var managers = Map<Address, Address>()
  while rows.next() {
    line = rows.line
    employee = Address.parse(rows.row[employee_column].trim())
      else fail DirectoryError { line, problem: :bad_employee }
    manager_cell = rows.row[manager_column].trim()
    if manager_cell.is_empty() { continue }

    manager = Address.parse(manager_cell) else fail DirectoryError { line, problem: :bad_manager }
    if managers.get(employee) is some(earlier) and earlier != manager {
      fail DirectoryError { line, problem: :two_managers }
    }

    managers[employee] = manager
  }

  Directory { managers }
}

// Whether the directory has a row with this address and this manager, who is someone else.
pub spec fn Directory.has_row(self, address: Address, manager: Address) -> Bool {
  @managers.get(address) == manager and manager.plain() != address.plain()
}

// Whether the directory gives a manager for this very address.
pub spec fn Directory.covers(self, address: Address) -> Bool {
  @managers.get(address) is some(manager) and @has_row(address, manager)
}

// Whether this is the manager for the whole address or, if it has none, for the plain address.
pub spec fn Directory.lists(self, employee: Address, manager: Address) -> Bool {
  opaque

  @has_row(if @covers(employee) { employee } else { employee.plain() }, manager)
}

// Returns who may decide the requests that come from this address.
pub fn Directory.manager_of(self, employee: Address) -> Address? {
  claim every manager: Address { (result == manager) == @lists(employee, manager) }

  // No label lets anyone decide their own request.
  claim if result is some(manager) { manager.plain() != employee.plain() }

  @manager_in_row(employee) else @manager_in_row(employee.plain())
}

// A label doesn't change whom a request goes to, unless the directory gives it a manager.
pub proof fn label_keeps_manager(directory: Directory, employee: Address) {
  require not directory.covers(employee)

  claim directory.manager_of(employee) == directory.manager_of(employee.plain())
}

// Directories often list the head of a company as their own manager, which counts as having none,
// under any label.
fn Directory.manager_in_row(self, address: Address) -> Address? {
  manager = try @managers.get(address)
  if manager.plain() == address.plain() { none } else { manager }
}
