#!/bin/sh
# Runs the built program on the example in README.md.
set -eu
examples=$(dirname "$0")/../examples

"$PROGRAM" --now 2027-01-07T12:00:00Z "$examples/helpdesk.mbox" "$examples/directory.csv" \
  record.json > first
diff - first <<'END'
Ready to set up (1)
- VPN account for Ann
    from ann@corp.example at 2026-12-01 09:00:00 UTC, <1@corp.example>
    approved by maria@corp.example at 2026-12-01 11:00:00 UTC: "Approved, thanks."
    in this state since the run at 2027-01-07 12:00:00 UTC

Waiting (0)

Turned down (1)
- Payroll account for Bob
    from bob@corp.example at 2026-12-01 10:00:00 UTC, <2@corp.example>
    expired at 2026-12-08 10:00:00 UTC, with no decision from a listed manager
    ignored a reply from cho@corp.example at 2026-12-01 12:00:00 UTC: "Approved"
      because it isn't from the requester's manager
    ignored a reply from maria@corp.example at 2026-12-02 09:00:00 UTC: "Why does Bob need this?"
      because its unquoted text is no plain approval or denial
    ignored a reply from maria@corp.example at 2026-12-09 09:00:00 UTC: "Approved."
      because it was received more than seven days after the request
    in this state since the run at 2027-01-07 12:00:00 UTC

Messages not about accounts: 0
END

# Cho's old "Approved" doesn't count once Cho becomes Bob's manager, and Ann keeps her approval.
cp record.json before.json
printf 'employee,manager\nbob@corp.example,cho@corp.example\n' > reorganized.csv
"$PROGRAM" "$examples/helpdesk.mbox" reorganized.csv record.json > second
diff first second
cmp before.json record.json

# Naming an input as the record doesn't overwrite it.
cp "$examples/helpdesk.mbox" inbox
code=0
"$PROGRAM" inbox reorganized.csv inbox || code=$?
[ "$code" = 1 ]
cmp inbox "$examples/helpdesk.mbox"

# "Setting accounts up" in README.md.
run_at() {
  now=$1 mailbox=$2
  shift 2
  "$PROGRAM" --now "2027-01-07T$now:00Z" "$@" "$examples/$mailbox" "$examples/directory.csv" \
    record.json > report
}

run_at 13:00 helpdesk.mbox --set-up 1@corp.example --by it@corp.example --note "login ann"
run_at 13:05 helpdesk.mbox --dismiss 2@corp.example --by it@corp.example --note "Bob will ask again"
[ "$(tail -n 1 report)" = 'Finished, not shown: 2' ]

run_at 16:00 afternoon.mbox
diff - report <<'END'
To check (1)
- VPN account for Ann
    from ann@corp.example at 2026-12-01 09:00:00 UTC, <1@corp.example>
    approved by maria@corp.example at 2026-12-01 11:00:00 UTC: "Approved, thanks."
    ignored a reply from maria@corp.example at 2027-01-07 15:00:00 UTC: "Wait, hold off."
      because the request had already been decided
    set up by it@corp.example at 2027-01-07 13:00:00 UTC: "login ann"
    in this state since the run at 2027-01-07 12:00:00 UTC

Ready to set up (0)

Waiting (0)

Turned down (0)

Messages not about accounts: 0
Finished, not shown: 1
END

# A note that isn't UTF-8 mustn't leave a record that can't be opened.
run_at 17:00 afternoon.mbox --dismiss 1@corp.example --by it@corp.example --note "$(printf 'ferm\351')"
run_at 17:05 afternoon.mbox --all
grep -qx 'Finished (2)' report
grep -q 'dismissed by it@corp.example at 2027-01-07 17:00:00 UTC: "ferm' report
