fn sender_of(field: Str) -> Sender { Sender.parse([copy field.bytes]) }

const maria = Sender.address(Address("maria@corp.example"))

test "a well-formed From field gives its address" {
  field = each(
    "maria@corp.example",
    "<maria@corp.example>",
    "Maria Diaz <maria@corp.example>",
    "Maria J. O'Neil <MARIA@Corp.Example>",
    "María <maria@corp.example>",
    `"Diaz, Maria" <maria@corp.example>`,
    `"Maria \"M\" <Diaz>" <maria@corp.example>`,
    "=?utf-8?Q?Mar=C3=ADa?= <maria@corp.example>",
    "maria@corp.example (Maria Diaz)",
    "Maria (Sales (EU)) <maria@corp.example>",
  )

  expect sender_of(field) == maria
}

test "an address in a name or a comment isn't the sender" {
  field = each(
    `"maria@corp.example" <eve@evil.example>`,
    `"Maria <maria@corp.example>" <eve@evil.example>`,
    "eve@evil.example (<maria@corp.example>)",
    "=?utf-8?Q?=3Cmaria=40corp.example=3E?= <eve@evil.example>",
  )

  expect sender_of(field) == :address(Address("eve@evil.example"))
}

test "a malformed From field has no address" {
  field = each(
    "",
    "maria",
    "<>",
    "Maria maria@corp.example",
    "Maria <maria@corp.example",
    "maria@corp.example>",
    "<<maria@corp.example>>",
    "Maria <maria@corp.example> extra",
    "eve@evil.example <maria@corp.example>",
    "<eve@evil.example> <maria@corp.example>",
    "maria@corp.example, eve@evil.example",
    "maria@corp.example,",
    "Diaz, Maria <maria@corp.example>",
    "Managers: maria@corp.example;",
    `"Maria <maria@corp.example>`,
    "(Maria <maria@corp.example>",
    "Maria) <maria@corp.example>",
    "maria@corp.example (Maria",
    "<@evil.example:maria@corp.example>",
    "maria@corp.example@evil.example",
    "maria @ corp.example",
    "ma(x)ria@corp.example",
    `"maria"@corp.example`,
    "maria.@corp.example",
    "maria@corp.example.",
    "mаria@corp.example",  // The second letter is Cyrillic.
    "=?utf-8?Q?maria?=@corp.example",
    "Eve\u{0} <maria@corp.example>",
    "Eve\r <maria@corp.example>",
  )

  expect sender_of(field) == :malformed(field)
}

test "a message needs exactly one From field" {
  field = copy "maria@corp.example".bytes
  expect Sender.parse([]) == :malformed("")
  expect Sender.parse([field, field]) is :malformed(_)
}

test "nothing that's put before another address makes it the manager's" (name: Text) {
  expect sender_of("{name} <eve@evil.example>") != maria
  expect sender_of("maria@corp.example{name} <eve@evil.example>") != maria
  expect sender_of("<maria@corp.example>{name} <eve@evil.example>") != maria
}
