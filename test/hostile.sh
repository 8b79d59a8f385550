#!/bin/sh
# Runs the built program on mail that is made to be costly to read, most of it a megabyte or more.
# The tests in src/mail.tests put a bound on memory.
set -eu

printf 'employee,manager\nann@corp.example,maria@corp.example\n' > directory.csv

awk '
function repeat(piece, times) { for (i = 0; i < times; i++) printf "%s", piece }
function header() {
  print "\nFrom x@elsewhere.example Thu Jan  7 10:31:00 2027"
  print "Received: by mx.corp.example; Thu, 7 Jan 2027 10:31:00 +0000"
  print "From: x@elsewhere.example\nSubject: Hello"
}
function flowed(start, piece) {
  header()
  printf "Content-Type: text/plain; format=flowed\n\n%s", start
  repeat(piece, 200000)
  print ""
}
BEGIN {
  header()
  print "X-Pad: a"
  repeat(" aaaaaaaaaaaaaaaaaaaaaaaaaaaaaaaaaaaaaaaaaaaaaaaa\n", 1000)
  print ""
  repeat("begin 644 a\n#86)C\n`\nend\nx\n", 10000)

  flowed("Approved. ", "hi-")
  flowed("Approved. I ", "ok sure ")
  flowed("Approved. ", "Thanks Dr. Lee, \n")
  flowed("Approved.\n", "On 1 a\nb wrote:\n> c\n\n")
  flowed("x", "From ")
  flowed("", "xFrom a@b\nA: b\n")
  flowed("", "xFrom a@b Thu Jan  7 10:31:00 2027\nA: b\n")
}' | tail -n +2 > inbox

start=$(date +%s)
"$PROGRAM" inbox directory.csv record.json > report
echo "the run took $(( $(date +%s) - start )) s"

diff - report <<'END'
Warning: message 8 may be cut off, and may hide another message

Ready to set up (0)

Waiting (0)

Turned down (0)

Messages not about accounts: 8
END
