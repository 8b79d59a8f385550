# Notes

## Rules that always hold
1. Only the manager that the directory lists for me can approve or deny my request, and I can never do it myself, under any label.
2. A malformed From field never approves.
3. An "approved" that's only quoted never approves.
4. A reply that the server received more than seven days after the request never approves it.
5. Once a request is approved or denied it stays so, whatever happens to the mailbox or the directory.
6. Nothing that the record says about a request is ever lost or rewritten.
7. If my manager clearly answers in time, under my request's subject, my request is decided.
8. A greeting or thanks never turns a quote, a question, a condition or a refusal into an approval.
9. A greeting or thanks before my manager's decision doesn't change the decision.
10. A reply decides my request only if it has my request's subject, apart from leading prefixes and tags.
11. A decision that was made under other tags or another subject is never reported without that subject.
12. Whenever a run warns that mail may not have been read, its report says so too.
13. An account is recorded as set up only if its request was approved, only once, and never by its requester, under any label.
14. An approval or a follow-up is in every report from the run that first records it until an operator finishes its request in a later run.
15. Finishing a request never changes whether or how it's decided.
16. A request from a plus address goes to the same manager as one from the plain address, unless the directory gives the whole address a manager.
17. The report and the record always show the address that a request came from.
18. Mail that follows a broken delivery is never lost without a warning, except in the limit that README.md gives for a cut just after a line's leading `>`.
19. An approval that my manager takes back in the same reply, in the listed words, never approves, however she punctuates or wraps it, except in the limit that README.md gives for a wrapped name such as "Sales team but not admin".
20. No mail makes a run take memory out of proportion to its size.

## Other rules
- A request is any message that starts a thread and has the word "account" or "accounts" in its subject. That takes in a bank's newsletter, and an out-of-office reply that names no earlier message. The word isn't found if a character that isn't ASCII touches it, as in "account—urgent".
- A request is "received" while no manager is known for it, because its From field is malformed or the directory has none. It's "awaiting approval" once one is. Either expires after seven days.
- The requester is the request's sender. Addresses are compared without regard to case.
- A plain address is an address without its label, which runs from the first `+` up to the `@`, at any domain. An address that starts with `+` has no label, even if it has a second `+`. Addresses with the same plain address are one employee's, even if different people share it, as with it+ann@ and it+maria@. There are no other aliases.
- A request's manager is the one that the directory gives for its whole address, or else for its plain address. So a row for ann+lab@ covers neither ann+lab+2@ nor ann@.
- A row gives no manager if it lists the employee as their own, whatever label either address has. If that row is for a plus address, the plain address's manager is used.
- A reply has to come from the manager's address just as it's listed, label included. So one from maria+it@ neither decides nor is a follow-up if the manager is maria@, nor the other way around.
- The From field is trusted. Anyone who can get a message with the manager's address into the mailbox can approve.
- A well-formed From is one field with one mailbox, whose address is plain ASCII. Groups, quoted local parts, bytes that aren't UTF-8, an unquoted `@` or comma in the name, and an unquoted dot at its start are malformed.
- The receipt time is the date in the top Received field, which needs a time zone. There is none if a comment after that date holds a semicolon and another date, since the sender may have written either. The Date field and the mbox separator line are never used.
- Seven days is 168 hours, and a reply on the last second counts. One that was received before its request doesn't.
- A reply belongs to the one request that its In-Reply-To and References name. One that names two is set aside, even if it's a denial and its subject fits just one.
- Any `[tag]`, `Re:`, `Fw:`, `Fwd:`, `AW:`, `WG:`, `SV:` and `Antw:` are dropped from the start of both subjects, in any order and letter case. If a subject has nothing else, the last of them stays. What remains has to be equal, in letter case too, and the reply's subject has to have the word "account" or "accounts" itself.
- A tag refuses nothing. If either subject has a leading tag that the other lacks, the report shows the deciding reply's subject below the decision. The tags' order and repeats don't matter, and their letter case does. It's shown too for a recorded decision whose subjects wouldn't match today.
- A denial is held to the same rules as an approval. The first decision to be received stands, and a denial wins a tie. A manager can't take an approval back in a later reply, but that reply is a follow-up.
- The decision has to be the first sentence of the manager's own text, after the greetings and thanks that README.md lists, and one of the phrases in src/verdict.stet. Punctuation or a line break has to part it from a name, so "Thanks Cho approved" decides nothing.
- No comma may come between a greeting and its name, and no colon may end a greeting's line. So "Thanks, Ann. Approved." and "Approved." below "Dear Ann:" decide nothing. They have the same form as "Thanks, tentatively. Approved." and as the heading of a quote.
- Anything after a denial and a comma is taken for a reason, so "Denied, why?" and "Not approved, yet" deny, for good.
- Courtesies may stand before or after a decision's phrase, and never inside it, so "Not sure approved" and "I sure approve" decide nothing. A denial with one inside it still takes an earlier approval in the same reply back.
- The full stop after a title or an initial in a greeting or thanks, as in "Dear Dr. Lee", doesn't end the sentence unless a decision follows it.
- "Yes", "Approved?", "Denied because of what?" and "Approved if HR agrees" decide nothing. Nor does an approval that's followed by a denial, or by a sentence that starts with a word such as "but", even after "sorry", a greeting or thanks, and a name, with or without commas. A name after "sorry" has to be in capitalized words other than "I". Brackets, bullets and other punctuation around those words make no difference. The manager can reply again.
- A later denial has to fill a clause, apart from such words before or after it and any "because". Any line break or mark sets a clause off, except quotation marks, `*`, `_`, `&`, `@`, a `-` or `/` that joins two words, and a closing bracket after the denial. The denial may itself be split by any of them. So "Wrong thread (not approved)" takes an approval back, and "access denied errors" and "Sorry, I meant denied" don't.
- A later sentence starts on each line, and after `.`, `!`, `?`, `;` or `…`, whatever marks or spaces follow. The full stops in "1.5" and "it@corp.no" start none. The word after the approval's own phrase counts as a start too.
- Before a word such as "but", a name may go on past one comma or line break if the rest of it is in capitalized words other than "I". Past a line break, it may also go on in a word that doesn't start as a sentence does. So "Thanks, Ann, but not admin" takes an approval back, and "Let me know if it fails" below "Thanks" doesn't. Nor does "Sales team but not admin" there, which has the same form.
- A later sentence only sets a condition if it starts with a listed word, in the approval's own paragraph, and the owner wants no more words listed. So "Approved. Please proceed once HR agrees." approves, as does "Approved" above "as long as HR agrees", or above a blank line and "If HR agrees".
- A word that decides, negates, sets a condition, asks or reports someone's words is never a name. src/verdict.stet lists them, and any other word can be one. So "Hi Cho said," isn't a greeting. Nor is one with a question mark, a quotation mark or a word that starts with `>` or `|`, or that ends its line with a colon. After an approval, or alone on the first line, each word of a name also has to start with a letter, `&` or `@`.
- Quoted text is a line that starts with `>` or `|` or is indented by anything but a single space, the rest of its paragraph, and all that follows a signature mark, a rule of dashes or underscores, a `From:` line, or a "wrote:" with no marked quote.
- A decision's line has to start with a letter, since any punctuation may mark a quote. So ": Approved" and "…Denied" decide nothing. The line is still shown as the manager's words, and it can still take an approval back.
- Only English headings end the manager's text. Below "Von:" with no quote marks, a requester's "Not urgent." takes back the manager's "Approved".
- The line just above a "wrote:" is the first half of a wrapped heading, and so isn't shown, if it starts with "On" and has a number, or two if it ends as a sentence does. It's still the manager's own if it would take an approval back, or if the "wrote:" line starts with "On" itself.
- Two kinds of quoted line can still take an approval back: either half of a heading that ends with "wrote:", and an indented one that goes on from the manager's own with no blank line between. No other can, since it may be someone else's. So "Approved" approves although "But not admin" follows in an indented paragraph, on the line just below a `>` quote, below a rule of dashes, after an inline picture, or below a quote in a reply that's read from its HTML.
- An approval decides nothing if its line, or a later unquoted line of its paragraph, ends with `:` or `：`. It may be a quote's heading, with a name that the requester chose. In flowed text, its line includes those that it wraps into. A denial isn't affected.
- That counts a line that ends with "wrote:", unless it ends a heading that starts a line below the approval with the word "On". Such a heading may be wrapped over any number of lines, but a colon at the end of an earlier one still counts.
- A reply's plain version is read. Its HTML is read, down to the first quote, if there's no plain version, or that has no quote marks although the HTML has a `<blockquote>`. Otherwise, if the HTML has a quote, the plain version only decides if the HTML starts with the same decision outside its quotes. Only a `<blockquote>` is taken to end, so an answer below any other quote element decides nothing.
- Flowed text only decides if it gives the same decision line by line and with its wrapped lines joined. So "Approved requests need a cost centre." and "Denied requests are listed here." decide nothing wherever they wrap, and nor does a decision that wraps inside its phrase. In other text a line break ends the first sentence, so the same words decide if they're wrapped after "Approved" or "Denied".
- Zero-width spaces and direction marks are removed from a reply's text before it's read.
- Attachments, messages that are damaged or cut off in mid-line, and replies marked Auto-Submitted decide nothing.
- The mailbox needn't end with a blank line. So a last reply that's been delivered just up to the end of a line is taken as whole, and "Approved" approves although "if HR agrees" was to follow.
- If the mailbox ends inside a message's header, that message isn't read, and the run warns of it.
- Content-Length is trusted, because without it a body in a mailbox from Dovecot or mutt could hold a forged reply. If it covers what look like other messages, those aren't read, even if one is a denial. The run goes on, and its warning gives the message's place in the mailbox.
- A message is cut off where a separator line starts in mid-line, after anything but `>` marks alone. A separator with a date in the usual form needs a header field, or the message's end, on the next line. Any other that the mbox reader accepts needs Received, Return-Path or Delivered-To there, and no semicolon of its own.
- Such a message gets one warning, and is read just up to its first cut. If that's in its header, it has only the fields before the cut, and a From field that's cut is malformed. If it's in its separator line, nothing is left, and it counts as not about accounts.
- A cut inside a separator's first word, "From ", is blamed on the message before it. At the very start of the mailbox, it makes the file invalid.
- All warnings go to standard error. They also begin the report, one to a line in mailbox order, above one blank line. They don't change the exit code, and the record doesn't keep them.
- Each run judges an open request's replies afresh, by that run's directory and today's rules of wording, so an earlier reply can come to count if it's still in the mailbox. The report then stops listing it as ignored, and the history keeps the old entry. Once the request is recorded as expired, replies that were already ignored stay ignored.
- Expiry isn't final. A reply that the server received in time still counts if the tool first sees it after the request expired, as when an earlier run had a stale copy of the mailbox.
- A reply is known by its Message-ID, sender, receipt time and subject, and if it has no Message-ID, by the text that the record keeps. It's listed once, even if its words are now read differently.
- A blank manager in the directory means none. A bad address, or two managers for one employee, stops the run.
- If several requests share a Message-ID, the first to be received is the request, wherever it is in the mailbox. One that's already in the record is never replaced.
- A message is set aside if it's a request with no Message-ID, no receipt time or another request's id, or a reply about an account that fits no single request. The report lists those, and the record doesn't.
- A follow-up is a recorded reply to an approved request from the manager who approved it, however late, and whatever its subject or today's directory says. One that's read as an approval, is marked Auto-Submitted, or was received before the approval doesn't count, even if it's a denial that a later run first sees. Nor does a damaged copy of the approval itself, if it has the approval's Message-ID.
- So a reply is a follow-up if it's damaged, has no receipt time, or came in the approval's own second. One that's set aside, or whose From field is malformed, isn't.
- A recorded reply counts as it was last recorded, even if it would be read differently today. Older versions didn't record that a damaged reply was automatic, so such a one counts.
- `--set-up` takes an approved request that has never been set up, even a dismissed one or one that has a follow-up. `--dismiss` takes any request that isn't finished. Neither may be by the requester, whatever label either address has, but anyone can dismiss a request whose From field is malformed.
- Older versions let a requester decide or finish their own request under another label. A record that shows this still opens, and the decision or action stands.
- Actions are judged by the record as the last run left it, so a request that's new or newly approved in this run's mail is refused. If any ID is refused, each such ID is named and nothing is recorded, not even the new mail.
- An ID's letter case matters, and it needs both angle brackets or neither. `--by` and `--note` apply to every ID in the run, and if one is repeated, its last value is used.
- A note is kept as it was given, and each control character in it is shown as U+FFFD. A blank one counts as none, but even a blank `--note` is a wrong argument without an action. One that looks like an option has to be joined on, as in `--note=-x`.
- A finished request stops being finished when it becomes approved or a new follow-up is recorded, even later in the run that finished it, and at no other time. That goes by the order of the runs, as do the lines for a request's actions, whatever `--now` says.
- Each section starts with the latest change of state. An action or a follow-up moves nothing in that order.
- The report and the record keep the first 200 bytes of each reply's own text. Times are in UTC.
- `--now` takes an RFC 3339 time, with its seconds and its zone. It may be earlier than the last run, and a reply that was received after it still counts.
