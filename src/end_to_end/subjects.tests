// Which subjects a reply may decide under, and when the report shows its subject.
import server/scenarios { read_file_bytes, write_file }
import ../main { january, report_on, with_tool }
import ./emails { Email, inbox_of, request }

fn answered_under(asked: Email, subject: Str, body: Str) -> Text {
  inbox_of([asked, asked.reply(body).under(subject)])
}

test "a reply only decides under the request's subject, apart from prefixes" with scenarios {
  inbox = answered_under(request(1, "Admin account"), "Re: Close the Admin account", "Approved")
    + answered_under(request(2, "Payroll account"), "Re: Payroll account closure", "Denied")
    + answered_under(request(3, "Fwd: VPN account"), "aw: RE: WG: VPN account", "Approved")
  with_tool(() => {
    expect report_on(inbox) == """
      Ready to set up (1)
      - Fwd: VPN account
          from ann@corp.example at 2027-01-07 09:03:00 UTC, <3@corp.example>
          approved by maria@corp.example at 2027-01-07 10:03:00 UTC: "Approved"
          in this state since the run at 2027-01-07 12:00:00 UTC

      Waiting (2)
      - Admin account
          from ann@corp.example at 2027-01-07 09:01:00 UTC, <1@corp.example>
          awaiting approval by maria@corp.example until 2027-01-14 09:01:00 UTC
          ignored a reply from maria@corp.example at 2027-01-07 10:01:00 UTC: "Approved"
            because its subject isn't the request's
          in this state since the run at 2027-01-07 12:00:00 UTC
      - Payroll account
          from ann@corp.example at 2027-01-07 09:02:00 UTC, <2@corp.example>
          awaiting approval by maria@corp.example until 2027-01-14 09:02:00 UTC
          ignored a reply from maria@corp.example at 2027-01-07 10:02:00 UTC: "Denied"
            because its subject isn't the request's
          in this state since the run at 2027-01-07 12:00:00 UTC

      Turned down (0)

      Messages not about accounts: 0

      """
  })
}

test "a decision under other tags is shown with its subject" with scenarios {
  inbox = answered_under(request(1, "[Admin] Wiki account"), "Re: Wiki account", "Approved")
    + answered_under(request(2, "[help] VPN account"), "[help] Re: VPN account", "Approved")
    + answered_under(request(3, "Payroll account"), "Re: [EXTERNAL] Payroll account", "Denied")
  with_tool(() => {
    expect report_on(inbox) == """
      Ready to set up (2)
      - [Admin] Wiki account
          from ann@corp.example at 2027-01-07 09:01:00 UTC, <1@corp.example>
          approved by maria@corp.example at 2027-01-07 10:01:00 UTC: "Approved"
          under the subject "Re: Wiki account"
          in this state since the run at 2027-01-07 12:00:00 UTC
      - [help] VPN account
          from ann@corp.example at 2027-01-07 09:02:00 UTC, <2@corp.example>
          approved by maria@corp.example at 2027-01-07 10:02:00 UTC: "Approved"
          in this state since the run at 2027-01-07 12:00:00 UTC

      Waiting (0)

      Turned down (1)
      - Payroll account
          from ann@corp.example at 2027-01-07 09:03:00 UTC, <3@corp.example>
          denied by maria@corp.example at 2027-01-07 10:03:00 UTC: "Denied"
          under the subject "Re: [EXTERNAL] Payroll account"
          in this state since the run at 2027-01-07 12:00:00 UTC

      Messages not about accounts: 0

      """
  })
}

// Saved by the version that let a reply's subject add words to the request's.
const other_subject_record = embed "../golden/other_subject.json"

test "a recorded decision under another subject stands, and is shown with it" with scenarios {
  asked = request(1, "Admin account").with_id("q1@corp.example").at(january(4, "09:01"))
  reply = asked.reply("Approved").with_id("r1@corp.example").under("Re: Close the Admin account")
  inbox = inbox_of([asked, reply])
  with_tool(() => {
    write_file("record.json", other_subject_record)
    expect report_on(inbox) == """
      Ready to set up (1)
      - Admin account
          from ann@corp.example at 2027-01-04 09:01:00 UTC, <q1@corp.example>
          approved by maria@corp.example at 2027-01-04 10:01:00 UTC: "Approved"
          under the subject "Re: Close the Admin account"
          in this state since the run at 2027-01-05 08:00:00 UTC

      Waiting (0)

      Turned down (0)

      Messages not about accounts: 0

      """
    expect read_file_bytes("record.json") == copy other_subject_record
  })
}
