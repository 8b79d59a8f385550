#!/bin/sh
# Runs the built program on far more mail than a small team gets: 20,000 approved requests, one
# thread of 20,000 replies, and some very long messages. Then it sets them all up in one run, and
# reads 30,000 follow-ups. Every other request comes from a plus address with a long label.
set -eu

awk 'BEGIN {
  print "employee,manager"
  for (n = 0; n <= 20000; n++) print "user" n "@corp.example,boss" n "@corp.example"
}' > directory.csv

awk '
function header(sender, id, parent) {
  print "\nFrom " sender "@corp.example Tue Dec  1 09:00:00 2026"
  print "Received: by mx.corp.example; Tue, 1 Dec 2026 09:00:00 +0000"
  print "From: " sender "@corp.example\nSubject: Account\nMessage-ID: <" id "@corp.example>"
  if (parent != "") print "In-Reply-To: <" parent "@corp.example>"
}
function long_reply(id, type, start, piece) {
  header("boss0", id, "request0")
  printf "Content-Type: text/%s\n\n%s", type, start
  for (i = 0; i < 200000; i++) printf "%s", piece
  print ""
}
BEGIN {
  for (i = 0; i < 13; i++) label = label "+lab"
  for (n = 0; n <= 20000; n++) {
    header("user" n (n % 2 ? label : ""), "request" n, ""); print "\nPlease"
  }
  for (n = 1; n <= 20000; n++) {
    header("boss" n, "answer" n, "request" n); print "\nApproved\n\n> Please"
    header("user" n, "noise" n, "request0"); print "\nApproved"
  }
  long_reply("sentences", "plain", "", "Let me think, about it. ")
  long_reply("attributions", "plain", "", "Bob wrote:\n\n> Approved\n")
  long_reply("greetings", "plain", "", "Hi Dr. Lee, thanks Ann, ")
  long_reply("blanks", "plain", "Bob wrote:\n", "\n")
  long_reply("courtesies", "plain", "Not ", "sure ")
  long_reply("colons", "plain", "Approved.\n", "Ann Lee\nwrites:\n")
  long_reply("nested", "html", "", "<div><b>x")
  header("boss0", "both", "request0")
  print "Content-Type: multipart/alternative; boundary=b\n\n--b\n\nApproved\n\n> Please\n--b"
  print "Content-Type: text/html\n"
  for (i = 0; i < 200000; i++) printf "<blockquote>Approved</blockquote>x"
  print "\n--b--"
}' | tail -n +2 > inbox

start=$(date +%s)
"$PROGRAM" inbox directory.csv record.json > first
"$PROGRAM" inbox directory.csv record.json > second
echo "two runs on 60,000 messages took $(( $(date +%s) - start )) s"

cmp first second
grep -qx 'Ready to set up (20000)' first
grep -qx 'Turned down (1)' first
[ "$(grep -c '^    from user[0-9]*+lab' first)" = 10000 ]
[ "$(grep -c 'ignored a reply' first)" = 20008 ]

awk '
function follow_up(id, n) {
  print "From boss" n "@corp.example Wed Dec  2 09:00:00 2026"
  print "Received: by mx.corp.example; Wed, 2 Dec 2026 09:00:00 +0000"
  print "From: boss" n "@corp.example\nSubject: Wait\nMessage-ID: <" id "@corp.example>"
  print "In-Reply-To: <request" n "@corp.example>\n\nHold off\n"
}
BEGIN {
  for (n = 1; n <= 10000; n++) follow_up("doubt" n, n)
  for (n = 1; n <= 20000; n++) follow_up("again" n, 1)
}' > later

start=$(date +%s)
"$PROGRAM" $(seq -f '--set-up=request%g@corp.example' 20000) --by it@corp.example \
  later directory.csv record.json > third
"$PROGRAM" --all --dismiss request1@corp.example --by it@corp.example --note closed \
  later directory.csv record.json > fourth
echo "two runs with actions took $(( $(date +%s) - start )) s"

grep -qx 'To check (10000)' third
grep -qx 'Ready to set up (0)' third
grep -qx 'Finished, not shown: 10000' third
grep -qx 'To check (9999)' fourth
grep -qx 'Finished (10001)' fourth
[ "$(grep -c '^    set up by' fourth)" = 20000 ]
