fn verdict_of(text: Str) -> Verdict { read_verdict(text.lines()) }

test "a plain approval approves" {
  text = each(
    "Approved",
    "APPROVED!!",
    "I approve this request.",
    "It’s approved",
    "Yes, approved - thanks",
    "Approved thank you",
    "Hi Ann, approved.",
    "Hi IT team,\n\nThanks. Approved.\nMaria",
    "Approved. She starts on Monday. Let me know if you need more.",
    "Approved.\n\nIf you are not the intended recipient, delete this message.",
  )

  expect verdict_of(text) == :approves
}

test "a plain denial denies" {
  text = each(
    "Denied",
    "Not approved.",
    "No, I don't approve",
    "Sorry, rejected: there's no budget",
    "Hello,\n\nDenied. Only Bob's was approved.",
  )

  expect verdict_of(text) == :denies
}

test "a mention of approval decides nothing" {
  text = each(
    "",
    "Yes",
    "No",
    "Approved?",
    "Approved!?",
    "Is this approved",
    "Please approve",
    "Unapproved",
    "Not approved yet",
    "Denied?",
    "Bob approved this last year.",
    `"Approved"`,
    "Bob> approved",
    "Approved.pdf",
    "Approved: no",
    "Approved:\nnothing so far",
    "Bob told me:\nApproved",
    "Hi Bob said:\nApproved",
    "Am 4. Januar schrieb Bob:\n\nApproved",
  )

  expect verdict_of(text) == :unclear
}

test "an approval that's taken back or has a condition decides nothing" {
  text = each(
    "Approved if HR agrees",
    "Approved, but read-only",
    "Approved. If HR agrees.",
    "Approved... not!",
    "Approved\nby Bob, not by me",
    "Approved.\n\nBut wait for HR.",
    "Approved.\n\nSorry, wrong thread. Denied.",
  )

  expect verdict_of(text) == :unclear
}

test "nothing approves without the word" (lines: List<Text>) {
  text = lines.join("\n")
  if verdict_of(text) == :approves { expect text.lower_ascii().contains("approve") }
}

test "nothing that follows a denial undoes it" (rest: Text) {
  expect verdict_of("Denied. {rest}") == :denies
}

test "a greeting or thanks doesn't hide a quote, a question, a condition or a refusal" {
  text = each(
    "Hi Cho said,\n\nApproved.",
    "Hi Bob said: Approved",
    "Hi was this\napproved",
    "Hi if possible, approved",
    "Hello not approved,\n\nApproved.",
    "Approved. Thanks Ann, but wait for HR.",
    "Approved. Many thanks if HR agrees.",
    "Approved.\n\nThanks Ann, denied.",
  )

  expect verdict_of(text) == :unclear
}
