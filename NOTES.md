# Notes

## Rules that always hold
The known exceptions are under [Limits](README.md#limits) in README.md.

1. Only the manager that the directory lists for me can approve or deny my request, and I can never do it myself, under any label.
2. A malformed From field never approves.
3. An "approved" that's only quoted never approves.
4. A reply that the server received more than seven days after the request never approves it.
5. Once a request is approved or denied it stays so, whatever happens to the mailbox or the directory.
6. Nothing that the record says about a request is ever lost or rewritten.
7. If my manager clearly answers in time, under my request's subject, my request is decided.
8. A greeting or thanks never turns a quote, a question, a condition or a refusal into an approval.
9. A greeting or thanks before my manager's decision doesn't change the decision.
10. A reply decides my request only if it has my request's subject, apart from leading prefixes and tags.
11. A decision that was made under other tags or another subject is never reported without that subject.
12. Whenever a run warns that mail may not have been read, its report says so too.
13. An account is recorded as set up only if its request was approved, only once, and never by its requester, under any label.
14. An approval or a follow-up is in every report from the run that first records it until an operator finishes its request in a later run.
15. Finishing a request never changes whether or how it's decided.
16. A request from a plus address goes to the same manager as one from the plain address, unless the directory gives the whole address a manager.
17. The report and the record always show the address that a request came from.
18. Mail that follows a broken delivery is never lost without a warning, except after a cut just past a line's leading `>`. See "Mail can go unread" in those limits.
19. An approval that my manager takes back in the same reply, in the listed words, never approves, however she punctuates or wraps it, except after a wrapped name such as "Sales team". See "A request can be approved although the manager didn't mean it" in those limits.
20. No mail makes a run take memory out of proportion to its size.

## Other rules

### Requests and replies
- A request is any message that starts a thread and has the word "account" or "accounts" in its subject, even a bank's newsletter or an out-of-office reply. The word isn't found if a character that isn't ASCII touches it, as in "account—urgent".
- A request is "received" while no manager is known for its sender, and "awaiting approval" once one is. Either expires after seven days.
- If several requests share a Message-ID, the first to be received is the request, unless one is already in the record.
- A reply belongs to the one request that its In-Reply-To and References name.
- A message is set aside if it's a request with no Message-ID, no receipt time or another request's id, a reply that names two requests, or a reply about an account that names none. The report lists those, and the record doesn't.
- A denial is held to the same rules of sender, time and subject as an approval.
- Attachments, messages that are damaged or cut off in mid-line, and replies marked Auto-Submitted decide nothing. A damaged message can still be a request.

### Addresses and the directory
- A well-formed From is one field with one mailbox, whose address is plain ASCII. Groups, quoted local parts, bytes that aren't UTF-8, an unquoted `@` or comma in the name, and an unquoted dot at its start are malformed.
- Addresses are compared without regard to case, and are kept in lower case.
- A label runs from an address's first `+` up to the `@`, at any domain, unless the address starts with `+`. Addresses that only differ in their labels are one employee's, even it+ann@ and it+maria@. A row for ann+lab@ covers neither ann+lab+2@ nor ann@.
- A manager's address has to match label and all, so maria+it@ is never the listed maria@, nor the other way around.
- A blank manager means none, and a plus address whose row gives none has its plain address's. A bad address, or two managers for one employee, stops the run.

### Time
- The receipt time is the date in the top Received field, which needs a time zone. There is none if a comment after that date holds a semicolon and another date, since the sender may have written either.
- Seven days is 168 hours, and a reply on the last second counts.
- `--now` takes an RFC 3339 time, with its seconds and its zone. It may be earlier than the last run, and a reply that was received after it still counts.

### Subjects
- Any `[tag]`, `Re:`, `Fw:`, `Fwd:`, `AW:`, `WG:`, `SV:` and `Antw:` are dropped from the start of both subjects, in any order and letter case. If a subject has nothing else, the last of them stays. What remains has to be equal, in letter case too, and the reply's subject has to have the word "account" or "accounts" itself.
- The report shows a deciding reply's subject if either subject has a leading tag that the other lacks, or if they wouldn't match today. The tags' order and repeats don't matter, and their letter case does.

### The decision's words
- The decision is the first sentence of the manager's own text that isn't a greeting, and is one of the phrases in src/verdict.stet. So "Yes", "Approved?" and "Approved if HR agrees" decide nothing.
- Its line has to start with a letter, since any punctuation may mark a quote. A line such as ": Approved" is still shown as the manager's words, and can still take an approval back.
- A greeting is "Hi", "Hello", "Hey", "Dear", "Good morning", "Good afternoon", "Good evening", "Thanks", "Thank you" or "Many thanks", with a name of up to three words. A first line that's a one-word name and a comma is one too.
- Punctuation or a line break has to part a name from the decision, no comma may come before the name, and no colon may end its line. So "Thanks Cho approved", "Thanks, Ann. Approved." and "Approved." below "Dear Ann:" decide nothing. The full stop in "Dear Dr. Lee" or after an initial ends no sentence, unless a decision follows it.
- Any word can be in a name but those in src/names.stet, which decide, negate, set a condition, ask or report someone's words. Nor can one with a question mark or a quotation mark, or that starts with `>` or `|`. After an approval, or alone on the first line, each word of a name also has to start with a letter, `&` or `@`.
- After a comma, an approval may go on with thanks and a name, "please proceed" or "please set it up". A denial may go on with any reason, after a comma or "because". So "Denied, why?" and "Not approved, yet" deny, though "Denied because of what?" decides nothing.
- A courtesy such as "yes", "OK" or "go ahead" may stand before or after a phrase, and never inside it, so "Not sure approved" decides nothing.

### Taking an approval back
- An approval decides nothing if a later clause is a denial, or a later sentence starts with a word such as "but". A word such as "if" only counts in the approval's own paragraph, so "Approved. Please proceed once HR agrees." approves, as does "Approved" above a blank line and "If HR agrees".
- "Sorry", a courtesy, a greeting and a name may come before those words, with any punctuation. A name after "sorry" has to be in capitalized words other than "I".
- The denial has to fill its clause, apart from such words before or after it, any "because", and a courtesy inside it. Any line break or mark sets a clause off, except quotation marks, `*`, `_`, `&`, `@`, a `-` or `/` that joins two words, and a closing bracket after the denial. The denial may itself be split by any of them. So "Wrong thread (not approved)" takes an approval back, and "access denied errors" and "Sorry, I meant denied" don't.
- A later sentence starts on each line, after the approval's own phrase, and after `.`, `!`, `?`, `;` or `…`. The full stops in "1.5" and "it@corp.no" start none.
- Before a word such as "but", a name may go on past one comma or line break if the rest of it is in capitalized words other than "I". Past a line break, it may also go on in a word that doesn't start as a sentence does. So "Thanks, Ann, but not admin" takes an approval back.

### Quotes
- Quoted text is a line that starts with `>` or `|` or is indented by anything but a single space, the rest of its paragraph, and all that follows a signature mark, a rule of dashes or underscores, a `From:` line, or a "wrote:" with no marked quote. Only English headings count, so below "Von:" with no quote marks, a requester's "Not urgent." takes back the manager's "Approved".
- The line just above a "wrote:" is the first half of a wrapped heading, and so isn't shown, if it starts with "On" and has a number, or two if it ends as a sentence does. It's still the manager's own if it would take an approval back, or if the "wrote:" line starts with "On" itself.
- Only two kinds of quoted line can take an approval back: either half of a heading that ends with "wrote:", and an indented one that goes on from the manager's own with no blank line between. So "But not admin" is missed in an indented paragraph, just below a `>` line, below a rule of dashes, after an inline picture, or below a quote in a reply that's read from its HTML.
- An approval, unlike a denial, decides nothing if its line or a later unquoted line of its paragraph ends with `:` or `：`, since it may be in a quote's heading. In flowed text, its line includes those that it wraps into. The colon that ends a later "On … wrote:" doesn't count, however that's wrapped. A heading is missed if it's wrapped so that a later line is blank, is indented, looks quoted, or starts an "On … wrote:".

### Forms of text
- A reply's plain version is read, and only its first text part. Its HTML is read, down to the first quote, if there's no plain version, or that has no quote marks although the HTML has a `<blockquote>`. Otherwise, if the HTML has a quote, the plain version only decides if the HTML starts with the same decision outside its quotes. Only a `<blockquote>` is taken to end, so an answer below any other quote element decides nothing.
- Flowed text only decides if it gives the same decision line by line and with its wrapped lines joined. So "Approved requests need a cost centre." decides nothing wherever it wraps. In other text a line break ends the first sentence, so the same words approve if they're wrapped after "Approved".
- Zero-width spaces and the direction marks U+200E and U+200F are removed before the text is read.

### The mailbox and its warnings
- The mailbox needn't end with a blank line. If it ends inside a message's header, that message isn't read, and the run warns of it.
- Content-Length is trusted, because without it a body in a mailbox from Dovecot or mutt could hold a forged reply. If it covers what look like other messages, those aren't read, and the run warns of it.
- A message is cut off where a separator line starts in mid-line, after anything but `>` marks alone. A separator with a date in the usual form needs a header field, or the message's end, on the next line. Any other that the mbox reader accepts needs Received, Return-Path or Delivered-To there, and no semicolon of its own.
- Such a message gets one warning, and is read just up to its first cut. A From field that's cut is malformed, and a message that's cut in its separator line counts as not about accounts. A cut inside the word "From " is blamed on the message before, or at the very start makes the file invalid.
- Warnings go to standard error, and begin the report, one to a line in mailbox order, above one blank line. The record doesn't keep them, so each stops once its message is out of the mailbox.

### From one run to the next
- Each run judges an open request's replies afresh, by that run's directory and today's rules, so an ignored reply can come to count if it's still in the mailbox. The report then stops listing it as ignored.
- A reply is known by its Message-ID, sender, receipt time and subject, and if it has no Message-ID, by the text that the record keeps. It's listed once, even if its words are now read differently. A sound copy of one that was damaged or automatic is a new reply.
- What older versions recorded stands as it was recorded. That includes a decision or an action by the requester under another label, and a damaged reply that wasn't recorded as automatic, and so is a follow-up. Versions from before actions refuse a record that has one.

### Follow-ups and actions
- A follow-up is any recorded reply from the manager who approved, even "Thanks", however late, and whatever its subject or today's directory says. It may be damaged, have no receipt time, or come in the approval's own second. It isn't one if it's read as an approval, is marked Auto-Submitted, was received before the approval, or is a damaged copy of the approval with its Message-ID.
- `--set-up` takes an approved request even if it's been dismissed or has a follow-up. It can't be used in one run with `--dismiss`.
- Actions are judged by the record as the last run left it, so a request that's new or newly approved in this run's mail is refused. If any ID is refused, each such ID is named, there's no report, and nothing is recorded, not even the new mail.
- An ID's letter case matters, and it needs both angle brackets or neither. `--by` and `--note` apply to every ID in the run, and if one is repeated, its last value is used.
- A note is kept as it was given, and each control character in it is shown as U+FFFD. A blank one counts as none, but even a blank `--note` is a wrong argument without an action. One that looks like an option has to be joined on, as in `--note=-x`.
- Whether a request is finished, and the order of the lines for its actions, go by the order of the runs, whatever `--now` says.
- Each section of the report starts with the latest change of state.
