# Notes

## Open questions
- **Does the mail server reject forged senders?** The spec trusts the From field, so the tool does too. Anyone who can get a message with the manager's address into the mailbox can approve.
- **Which messages are requests?** For now, any that starts a thread and has the word "account" or "accounts" in its subject.
- **Is expiry final?** The spec only says so of approved and denied. For now, a reply that the server received in time still counts if the tool first sees it after the request expired, as when an earlier run had a stale copy of the mailbox.
- **Can a manager take an approval back?** Not by the spec. For now, the first decision stands, and a later denial is shown beside it.
- **May someone who is listed as their own manager approve their own request?** For now, no. They count as having no manager.

## Rules that always hold
1. Only the manager that the directory lists for me can approve or deny my request, and I can never do it myself.
2. A malformed From field never approves.
3. An "approved" that's only quoted never approves.
4. A reply that the server received more than seven days after the request never approves it.
5. Once a request is approved or denied it stays so, whatever happens to the mailbox or the directory.
6. Nothing that the record says about a request is ever lost or rewritten.
7. If my manager clearly answers in time, my request is decided.
