import ./from_grammar { address_by_grammar }

fn sender_of(field: Str) -> Sender { Sender.parse([copy field.bytes]) }

const maria = Sender.address(Address("maria@corp.example"))

test "a well-formed From field gives its address" {
  field = each(
    "maria@corp.example",
    "<maria@corp.example>",
    "Maria Diaz <maria@corp.example>",
    "Maria J. O'Neil <MARIA@Corp.Example>",
    "María <maria@corp.example>",
    `"Diaz, Maria" <maria@corp.example>`,
    `"Maria \"M\" <Diaz>" <maria@corp.example>`,
    "=?utf-8?Q?Mar=C3=ADa?= <maria@corp.example>",
    "maria@corp.example (Maria Diaz)",
    "Maria (Sales (EU)) <maria@corp.example>",
  )

  expect sender_of(field) == maria
  expect address_by_grammar(field) == "maria@corp.example"
}

test "an address in a name or a comment isn't the sender" {
  field = each(
    `"maria@corp.example" <eve@evil.example>`,
    `"Maria <maria@corp.example>" <eve@evil.example>`,
    "eve@evil.example (<maria@corp.example>)",
    "=?utf-8?Q?=3Cmaria=40corp.example=3E?= <eve@evil.example>",
  )

  expect sender_of(field) == :address(Address("eve@evil.example"))
}

test "a malformed From field has no address" {
  field = each(
    "",
    "maria",
    "<>",
    "Maria maria@corp.example",
    "Maria <maria@corp.example",
    "maria@corp.example>",
    "<<maria@corp.example>>",
    "Maria <maria@corp.example> extra",
    "eve@evil.example <maria@corp.example>",
    "<eve@evil.example> <maria@corp.example>",
    "maria@corp.example, eve@evil.example",
    "maria@corp.example,",
    "Diaz, Maria <maria@corp.example>",
    "Managers: maria@corp.example;",
    `"Maria <maria@corp.example>`,
    "(Maria <maria@corp.example>",
    "Maria) <maria@corp.example>",
    "maria@corp.example (Maria",
    "<@evil.example:maria@corp.example>",
    "maria@corp.example@evil.example",
    "maria @ corp.example",
    "ma(x)ria@corp.example",
    `"maria"@corp.example`,
    "maria.@corp.example",
    "maria@corp.example.",
    "mаria@corp.example",  // The second letter is Cyrillic.
    "=?utf-8?Q?maria?=@corp.example",
    "Eve\u{0} <maria@corp.example>",
    "Eve\r <maria@corp.example>",
    ".<maria@corp.example>",
  )

  expect sender_of(field) == :malformed(field)
}

test "a From field that isn't UTF-8 is malformed" {
  expect Sender.parse([concat(["Mar", [0xed], "a <maria@corp.example>"])]) is :malformed(_)
}

test "a message needs exactly one From field" {
  field = copy "maria@corp.example".bytes
  expect Sender.parse([]) == :malformed("")
  expect Sender.parse([field, field]) is :malformed(_)
}

test "nothing that's put before another address makes it the manager's" (name: Text) {
  expect sender_of("{name} <eve@evil.example>") != maria
  expect sender_of("maria@corp.example{name} <eve@evil.example>") != maria
  expect sender_of("<maria@corp.example>{name} <eve@evil.example>") != maria
}

// A field may be refused although it fits the grammar, but never the other way around.
fn expect_fits_grammar(field: [u8]) {
  if Sender.parse([copy field]) is :address(address) {
    shown = field.utf8_lossy()
    expect (shown, address_by_grammar(field) else "malformed") == (shown, Text(address))
  }
}

const pieces: List<Text> = [
  "", "maria@corp.example", "Eve", " ", "<", ">", "(", ")", "\"", "\\", "@", ",", ":", ";", ".",
  "[",
]

test "no three pieces around the manager's address make a malformed field hers" {
  first = each(pieces)
  for second in pieces {
    for third in pieces {
      around: List<Text> = [first, second, third]
      for address in ["maria@corp.example", "<maria@corp.example>"] {
        for at in 0..=3 {
          expect_fits_grammar(around[..at].join("") + address + around[at..].join(""))
        }
      }
    }
  }
}

// Text that would change a field's meaning if it weren't in a quoted string or a comment.
table Decoy | text: Str {
  name      | "María"
  address   | "eve@evil.example"
  bracketed | " <eve@evil.example>"
  list      | ", : ;"
  quote     | `\"`
  backslash | `\\`
  closing   | `\)`
  nested    | "(x)"
}

type Word = atom | initial | encoded | quoted(List<Decoy>) | comment(List<Decoy>)
type Name = List<Word> where it.size <= 4

data Mailbox { name: Name, is_bare: Bool, is_upper_case: Bool, remark: List<Decoy>? }

fn Word.text(self) -> Text {
  match self {
    :atom => "O'Neil"
    :initial => "J."
    :encoded => "=?utf-8?Q?Mar=C3=ADa?="
    :quoted(decoys) => "\"{decoys.map(decoy => decoy.text).join("")}\""
    :comment(decoys) => "({decoys.map(decoy => decoy.text).join("")})"
  }
}

// A well-formed From field of Maria's.
fn Mailbox.field(self) -> Text {
  address = if @is_upper_case { "MARIA@Corp.Example" } else { "maria@corp.example" }
  remark = if @remark is some(decoys) { " {Word.comment(decoys).text()}" } else { "" }
  if @is_bare { return "{address}{remark}" }
  "{@name.map(word => "{word.text()} ").join("")}<{address}>{remark}"
}

test "any well-formed From field gives its own address" (mailbox: Mailbox) {
  expect address_by_grammar(mailbox.field()) == "maria@corp.example"
  expect sender_of(mailbox.field()) == maria
}

test "a byte that's added, changed or lost is never repaired" (mailbox: Mailbox, byte: u8) {
  field = mailbox.field().into_bytes()
  for at in 0..field.size {
    expect_fits_grammar(concat([field[..at], [byte], field[at..]]))
    expect_fits_grammar(concat([field[..at], [byte], field[at + 1..]]))
    expect_fits_grammar(concat([field[..at], field[at + 1..]]))
    expect_fits_grammar(field[..at])
  }
}

test "no byte, anywhere in a field, makes a malformed one pass" {
  field = each("maria@corp.example", `M "a" (b) <maria@corp.example>`).bytes
  for at in 0..=field.size {
    for byte in 0..256 {
      expect_fits_grammar(concat([field[..at], [u8(byte)], field[at..]]))
    }
  }
}

test "two mailboxes are malformed, whatever is between them" (first: Mailbox, second: Mailbox) {
  for between in pieces {
    expect sender_of(first.field() + between + second.field()) is :malformed(_)
  }
}

fn plain_of(text: Str) -> Text {
  Text((Address.parse(text) else panic("not an address")).plain())
}

test "a label runs from the first + up to the @" {
  name = each("ann", "ann+vpn", "Ann+VPN", "ann+lab+2", "ann+", "ann++", "ann+maria.diaz")
  expect plain_of("{name}@corp.example") == "ann@corp.example"
  expect plain_of("{name}@other.example") == "ann@other.example"
}

test "an address that starts with + has no label, and no other character starts one" {
  name = each("+", "++", "+ann", "+ann+vpn", "ann-vpn", "ann.vpn", "ann_vpn", "ann=vpn")
  expect plain_of("{name}@corp.example") == "{name}@corp.example"
}
