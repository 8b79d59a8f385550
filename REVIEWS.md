# Reviews

## 2027-01-07, at 354b734

Below, Ann (ann@corp.example) mails "VPN account", the directory lists maria@corp.example as her manager, and Maria replies in time under "Re: VPN account", unless a case says otherwise.

### What I tried
- Every character in a label, odd From and Received fields, the edge of the seven days, odd directories and Message-IDs, and about 100 replies in plain text, HTML and both.
- The same mail twice, a message inside another, mailboxes and records that are cut short, a record behind a link, swapped files, a full output, and twelve operators setting one account up at once.
- 50,000 requests, a 40 MB attachment, very long subjects, headers and replies, and 90,000 random or damaged replies. Nothing panicked, no run took over 3 s, and a second run gave the same report.

No case lost a record's contents, changed a recorded decision, or let a late reply or a wrong sender decide.

### Bugs, worst first

**1. A manager's denial is dropped, and the request is approved.** Maria replies:

    Approved.
    On 2nd thought, denied.
    On 4 Jan 2027, Ann Lee wrote:
    > Please

- Right: it decides nothing. NOTES.md says so of "an approval that's followed by a denial", and README.md says that the usual heading needs no blank line. It does decide nothing with "second" for "2nd", or with a blank line above the heading.
- Seen: "Ready to set up", for good. The report and the record quote her as just `"Approved."`, with no "...", so an operator who reads her words as README.md asks can't notice.
- The same happens with "Approved.", a blank line, and "On the S3 admin rights, not approved." just above the heading. Sent after the account is set up, that reply should be a follow-up, but the request stays hidden as finished.

**2. A request from a plus address with `!` or `%` in its label gets no manager.** Ann writes from ann+urgent!@corp.example or ann+100%@corp.example, and Maria replies "Approved".
- Right: approved. The ticket allows "any label", and rule 16 sends it to Ann's manager. Both addresses are valid under RFC 5322, and well-formed as NOTES.md defines that. Every other punctuation mark that an unquoted address can hold works.
- Seen: "from a malformed sender", "received, but it has to be sent again with a well-formed From field", and Maria's reply is ignored. Ann can then `--dismiss` it with `--by ann@corp.example`, though it's her own. Adding a directory row for the address stops the run with "the employee isn't an email address".

**3. An approval that's quoted with a colon approves.** Maria's mail program marks quotes with ": ", an old and now rare style, and she replies:

    : Approved

    Who wrote this? I don't agree.

- Right: it decides nothing. SPEC.md ignores quoted approvals. Even if the line counts as her own, README.md allows only a greeting or a courtesy before the phrase. With `#` or `}` as the mark, it does decide nothing.
- Seen: "Ready to set up", for good.

**4. A directory row that should count as blank stops the run.** The directory has both `ann@corp.example,maria@corp.example` and `ann@corp.example,ann+boss@corp.example`, in either order.
- Right: Maria is the manager. README.md says that a row with one of Ann's own addresses "counts as blank", NOTES.md that it "gives no manager", and a blank row beside Maria's is accepted.
- Seen: exit code 1, "an earlier line gives this employee a different manager", and no report. `ann@corp.example,ann@corp.example` does the same.

**5. A request can't be dismissed by the ID that the report shows.** Its Message-ID holds a control character or a direction mark, such as `<a`, U+200E, `@c>`. Anyone who can mail the help desk can send one.
- Right: `--dismiss` takes it, since README.md says "The ID is the one in the report".
- Seen: the report shows U+FFFD in that place, and that ID is refused, with "nothing was recorded".

**6. A message with no Content-Length field gets the Content-Length warning.** Ann's body has the line "The proxy drops Content-Length, see below.", and then `>From ann@corp.example`, escaped as the mail server should.
- Right: no warning, since there's no such field and all the mail was read.
- Seen: the report begins "Warning: message 1 may hide other messages in its Content-Length".

### For the owner to decide
Each of these follows README.md or NOTES.md, or falls in a gap that they name. I saw each, and each could hurt someone.

1. **Should asking again in a finished request's thread be shown?** Ann's account is set up. She replies in that thread under the subject "Payroll account", and Maria replies "Approved". The report says only "Finished, not shown: 1", so nobody learns of either message without `--all`. It's the same if someone asks again by replying to their expired, dismissed request, as README.md's Bob might.
2. **Should more second thoughts bring a finished request back?** None of these leaves a sign in the usual report: "Hold off" from maria+it@, "Denied" from the manager whom the directory lists today, and Maria's "Approved. Do not give her admin though."
3. **Should these approve?** Each does, for good, and the report shows the words:
   - "Approved. Sorry, I meant denied.", "Approved. Do not set it up yet.", "Approved. Fine, but not admin" and "Approved... ?"
   - "Approved" above a blank line and "No.", "Request declined.", "I can't approve this." or "If HR agrees". In HTML, each `<p>` makes such a blank line.
   - "Approved" above "as long as HR agrees", or below "Hardly," or "Hi Cho mentioned,"
   - "Approved." below a quoted "Can I take Friday off?", and then "No." below the quoted question about the account
   - a quote's heading with no colon, if the requester calls herself "Approved. Ann", and a quote that's only set off by its style.
4. **Should the report say when it leaves some of the manager's words out?** In each of these, the request is approved and she's quoted as just "Approved", so README.md's advice to read her words doesn't help:
   - "But not admin" follows in an indented paragraph, just below a `>` line, or below an `<hr>`
   - "Sorry, denied." is below the quote, in a reply that's read from its HTML
   - the HTML is `Approved <q>if</q> HR agrees`
   - "Approved" is struck out in the HTML version, which the plain one can't show
   - a run saw the mailbox just before her next line, "if HR agrees", was delivered. Later runs see the whole reply, and still say nothing.
5. **Should an earlier refusal put an approval under "To check"?** It's "Ready to set up" if Maria's earlier "Denied" was ignored for its subject, was first seen by a later run, or was hidden by a Content-Length, which gets a warning.
6. **May a requester choose her approver?** With a row that gives ann+lab@ to Omar, Ann can ask for a payroll account from that address. Omar's "Approved" then counts, even after Maria's "Denied". Also, a row that gives Ann an alias of hers that isn't a plus address, such as ann.lee@, lets her approve her own request.
7. **Should a requester be able to keep a follow-up out of the record?** If Ann sends a new request with the Message-ID of Maria's approval, a "Hold off" in reply to that approval names two requests. It's set aside without its words, and the first request stays finished.
8. **Should a timely approval be lost to the time of a run?** If the first run to see it comes after the seven days, and the directory lacks Ann or the reply is delivered only up to "Hi Ann,", the request expires. A later run with everything in place leaves it so.
9. **Should a request be missed over a dash?** One with the subject "account—urgent" is only counted under "Messages not about accounts".

## 2027-01-07, at baa2103

A second look at the same code, where the first review didn't go. Its bugs and questions aren't repeated. Ann and Maria are as above.

### What I tried
- Where a reply's sentences end, wrapped and flowed lines, HTML tables and lists, signed mail, kinds of attachment, transfer encodings and twelve charsets.
- Forms of the mbox separator, CRLF, a mail store's own fields, and a delivery that broke off before more mail came.
- IDs that look like options, extreme `--now` times, other JSON as the record, spreadsheet exports as the directory, pipes as inputs, a run that's killed or can't save, and another run between an operator's report and their action.
- 80,000 messages with random bytes and encodings in their headers and text, each run twice. The report and the record came out the same. 50,000 replies to one request and a directory of 500,000 rows each took under a second, and a 10 MB table pasted below "Approved" took 6 s.

No case damaged a record or changed a recorded decision.

### Bugs, worst first

**1. An approval that's taken back in the same reply still approves.** Maria replies with any one of these:

| Her reply | It rightly decides nothing with |
|-|-|
| `Approved. Oh, is this for production? Not approved.` | a line break after the `?` |
| `Approved. Sorry not approved.` | a comma after "Sorry" |
| `Approved. Sorry but not for admin.` | a comma after "Sorry" |
| `Approved. Thanks Ann I don't approve.` | a comma after "Ann" |
| `Approved.`, and below it `Sorry, I mixed this up with the request that Bob sent last week. I do not approve.`, which her mail program wraps before "approve", as flowed text or not | no wrap |

- Right: it decides nothing. NOTES.md says so of "an approval that's followed by a denial, or by a sentence that starts with a word such as "but", even after "sorry", or a greeting or thanks and a name". Each of these uses a listed phrase or word.
- Seen: "Ready to set up", for good, though the report does quote her words. Sent after the account is set up, the first two should be follow-ups, but the report says only "Finished, not shown: 1".
- "Denied." or "But not admin." is also missed after a sentence on its line that ends with `.)`, `."` or `…`, or with a full stop and a tab.

**2. Mail that follows a broken delivery is lost, with no warning.** Bob's message about a printer was cut off in mid-line, as by a crash, and the next delivery was added straight after it:

    The printer is jammedFrom maria@corp.example Mon Jan  4 11:00:00 2027
    Received: by mx.corp.example; 4 Jan 2027 11:00:00 +0000
    From: Maria <maria@corp.example>
    ...

- Right: the second message is read, or the run warns. README.md says "If some mail may not have been read", the report begins with a `Warning:` line.
- Seen: no warning, and the message is nowhere in the report or the record. If it's Maria's "Wait, hold off.", the request stays "Ready to set up". If it's her "Denied", her later "Approved" decides. If it's a request, it's missed.
- If the message that was cut is Maria's "Approved. Sorry, denied.", ending at "Sorr", it approves once more mail follows. NOTES.md says that one that's "cut off in mid-line" decides nothing, and it doesn't while it's the last.

**3. One 620 KB mail from a stranger makes every run take 3.8 GB.** Its subject is "Hello", its header has 100 KB of padding in a folded field, and its body is these five lines, 20,000 times:

    begin 644 a
    #86)C
    `
    end
    x

- Right: it's counted as not about accounts, at little cost. With "begun" for "begin", the run takes 23 MB.
- Seen: 3,846 MB. Doubling both parts takes four times the memory: 249 MB for a 155 KB mail, and 971 MB for 310 KB. I went no higher. Under `ulimit -d 2000000`, the run ends with "The program ran out of memory", exit code 102 and no report, and doesn't say which message to remove. The mail has to be crafted, but anyone who can mail the help desk can send it.

**4. A clear answer decides nothing.** Maria's whole reply is "Approved" in bold, so the HTML version has `<b>Approved</b>` and the plain one `*Approved*`.
- Right: approved. README.md says that "Approved" or "Denied" as the whole reply "always works", and rule 7 that a clear answer decides.
- Seen: "its unquoted text is no plain approval or denial". The report lists the reply, but nothing tells Maria.
- The same happens with a bold "Denied", and with "Approved" if it's signed with inline PGP, is in HTML beside an empty plain version, or has the direction mark U+061C before it, although NOTES.md says that those are removed.
- Against rule 9, it also happens when a greeting makes flowed text wrap inside the phrase: "Good afternoon Christopher Montgomery, thank you. Yes, this request is approved.", wrapped before its last word. Without the greeting or the wrap, that approves.

**5. An attachment approves.** Maria's reply has no text. Its one part is a multipart/alternative with `Content-Disposition: attachment; filename=x`, whose text is "Approved". That's a rare form.
- Right: it decides nothing, as NOTES.md says of attachments, and as an attached text file or message does.
- Seen: "Ready to set up", for good.

**6. The mailbox's first message vanishes if it has an X-IMAP field.** Ann's request, or Maria's "Denied" in a mailbox that was just emptied, is ordinary mail apart from the field `X-IMAP: 1 2`. That's rare too.
- Right: it's read, as it would be in second place, or the run warns.
- Seen: it's not listed, counted or warned of.

### For the owner to decide
Each of these follows README.md or NOTES.md, or falls in a gap that they name. I saw each.

1. **Should an action finish news that its operator hasn't seen?** An operator reads "Ready to set up". A colleague's run, or a scheduled one, then records Maria's "Wait, hold off." The first operator's `--set-up` succeeds, and their report says only "Finished, not shown: 1". In the same way, `--dismiss` hides a waiting request that another run has just approved.
2. **Should a Content-Length that runs past the end of the mailbox get a warning?** In a mailbox like Dovecot's, Ann's body holds a forged "Approved" from Maria, with its own separator line. Whole, that gets the warning and approves nothing. If the file is cut short later in her body, as when a run overlaps its delivery, the forgery approves for good, with no warning. So does a whole file with one more blank line at its end.
3. **Should a refusal in a second text part count?** A multipart/mixed reply has "Approved" and then "Sorry, denied.", as two text parts with no picture between them. It approves, and she's quoted as just "Approved".
4. **Should a denial that's corrected in the same reply be final?** "Rejected. That was the last one. Approved this time." denies for good, as does "Denied: no" above "Approved: yes".
5. **Should the report say that the record is new?** With a mistyped record name, an account that's been set up is "Ready to set up" again. Only standard error says that a new record was started, so someone who reads a saved report can't tell.
