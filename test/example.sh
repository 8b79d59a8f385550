#!/bin/sh
# Runs the built program on the example in README.md.
set -eu
examples=$(dirname "$0")/../examples

"$PROGRAM" --now 2027-01-07T12:00:00Z "$examples/helpdesk.mbox" "$examples/directory.csv" \
  record.json > first
diff - first <<'END'
Ready to set up (1)
- VPN account for Ann
    from ann@corp.example at 2026-12-01 09:00:00 UTC, <1@corp.example>
    approved by maria@corp.example at 2026-12-01 11:00:00 UTC: "Approved, thanks."
    in this state since the run at 2027-01-07 12:00:00 UTC

Waiting (0)

Turned down (1)
- Payroll account for Bob
    from bob@corp.example at 2026-12-01 10:00:00 UTC, <2@corp.example>
    expired at 2026-12-08 10:00:00 UTC, with no decision from a listed manager
    ignored a reply from cho@corp.example at 2026-12-01 12:00:00 UTC: "Approved"
      because it isn't from the requester's manager
    ignored a reply from maria@corp.example at 2026-12-02 09:00:00 UTC: "Why does Bob need this?"
      because its unquoted text is no plain approval or denial
    ignored a reply from maria@corp.example at 2026-12-09 09:00:00 UTC: "Approved."
      because it was received more than seven days after the request
    in this state since the run at 2027-01-07 12:00:00 UTC

Messages not about accounts: 0
END

# Cho's old "Approved" doesn't count once Cho becomes Bob's manager, and Ann keeps her approval.
cp record.json before.json
printf 'employee,manager\nbob@corp.example,cho@corp.example\n' > reorganized.csv
"$PROGRAM" "$examples/helpdesk.mbox" reorganized.csv record.json > second
diff first second
cmp before.json record.json

# Naming an input as the record doesn't overwrite it.
cp "$examples/helpdesk.mbox" inbox
code=0
"$PROGRAM" inbox reorganized.csv inbox || code=$?
[ "$code" = 1 ]
cmp inbox "$examples/helpdesk.mbox"
