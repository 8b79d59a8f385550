import ./drafts { Draft }
import ./mail { message_of, multipart, uuencoded_file }
import ./verdict { Verdict }

test "the text is decoded before quotes are looked for" {
  base64 = "Content-Transfer-Encoding: base64\n\n"
  printable = "Content-Transfer-Encoding: quoted-printable\n\n"
  expect message_of("{base64}QXBwcm92ZWQ=\n").verdict == :approves
  expect message_of("{printable}Appro=\nved\n").verdict == :approves
  expect message_of("{printable}=3E Bob said =\nApproved\n").verdict == :unclear
}

test "an attachment or a forwarded message never approves" {
  attached = each(
    "Content-Type: message/rfc822\n\nFrom: maria@corp.example\n\nApproved",
    "Content-Disposition: attachment\n\nApproved",
    "Content-Disposition: inline; filename=bob.txt\n\nApproved",
  )

  expect message_of(multipart("mixed", ["\nSee this", attached])).verdict == :unclear
  expect message_of(multipart("mixed", [attached])).verdict == :unreadable
  expect message_of(multipart("mixed", ["\nApproved", attached])).verdict == :approves
}

test "HTML is read if there's no plain text" {
  page = "Content-Type: text/html\n\n"
  expect message_of("{page}<p>Approved</p><blockquote>Denied</blockquote>\n").verdict == :approves
  expect message_of("{page}<blockquote>\nApproved\n</blockquote>\n").verdict == :unclear
  expect message_of("{page}<div>&gt; Approved</div>\n").verdict == :unclear
  expect message_of(multipart("alternative", ["\nDenied", "{page}Approved"])).verdict == :denies
}

test "an HTML reply says what its own words do, whatever it quotes" (draft: Draft) {
  is_read = draft.markup.is_textual() or not draft.is_below_quote
  expect message_of(draft.html_part()).verdict
    == if is_read { draft.answer.verdict } else { :unclear }
}

table Tag        | html: Str {
  end_blockquote | "</blockquote>"
  end_div        | "</div>"
  end_q          | "</q>"
  end_page       | "</body></html><html><body>"
  comment        | "<!-- -->"
  paragraph      | "<p>"
}

test "no HTML inside a quote can end it" (draft: Draft, tags: List<Tag>, text: Text) {
  if draft.markup.is_textual() { return }
  injected = tags.map(tag => tag.html).join("") + text
  expect message_of(draft.html_part(injected)).verdict
    == if draft.is_below_quote { :unclear } else { draft.answer.verdict }
}

test "a zero-width space doesn't hide a decision" {
  expect message_of("Content-Type: text/html\n\n<div>Denied&#8203;</div>\n").verdict == :denies
}

test "a mark that can't be seen changes no verdict, wherever it is" {
  mark = each("\u{200b}", "\u{200e}", "\u{200f}", "\u{2060}", "\u{feff}")
  body = each("Approved", "Denied.", "> Approved", "  Approved", "Approved.\nBut wait")
  for at in 0..=body.size {
    expected = message_of("\n{body}\n").verdict
    marked = "{body[..at]}{mark}{body[at..]}"
    plain = "Content-Type: text/plain; charset=utf-8\n\n{marked}\n"
    page = "Content-Type: text/html; charset=utf-8\n\n<pre>{marked}</pre><blockquote>May I?\n"
    for text in [plain, page, multipart("alternative", ["{plain}\n> May I?", page])] {
      expect (text, message_of(text).verdict) == (text, expected)
    }
  }
}

test "the text that's read is the first beside any uuencoded files" {
  (body, verdict, words) = each<(Text, Verdict, Text)>(
    ("Approved\n{uuencoded_file}Denied\n{uuencoded_file}", :approves, "Approved"),
    ("\n{uuencoded_file}{uuencoded_file}Denied\n", :denies, "Denied"),
    ("Approved\nbegin 644 a\nDenied\n", :unclear, "Approved begin 644 a Denied"),
    ("{uuencoded_file}{uuencoded_file}", :unreadable, ""),
  )

  part = "Content-Type: text/plain\n\n{body}"
  for text in [part, multipart("mixed", [part]), multipart("alternative", [part])] {
    message = message_of(text)
    expect (message.verdict, message.excerpt) == (verdict, words)
  }
}
