test "keeps the lines that a reader sees" {
  source = """
    <html><head><title>Approved</title><style>p \{ margin: 0 }</style></head>
    <body><!-- Approved -->
      <div>Hi,</div><div><br></div>
      <p>Not
    <b>approved</b> &amp; closed<br>Maria</p>
    """

  expect text_above_quote(source) == "Hi,\n\nNot approved & closed\nMaria\n\n"
}

test "stops at the first quote" {
  quote = each(
    "<blockquote>Approved</blockquote>",
    "<BLOCKQUOTE type=cite></blockquote>Approved</blockquote>",
    `<div class="gmail_quote">Approved</div>`,
    `<div class="yahoo_quoted">Approved</div>`,
    `<div id="divRplyFwdMsg"></div>Approved`,
    `<div type="cite">Approved</div>`,
    "<hr>Approved",
    "<q>Approved</q>",
  )

  expect text_above_quote("<div>Mine</div>{quote}") == "Mine\n"
}

test "struck text is marked" {
  expect text_above_quote("<s>Approved</s>") == "[struck out] Approved"
}

test "preformatted text keeps the line breaks and indents that mark a quote" {
  expect text_above_quote("<pre>Hi\n&gt; Approved\n  Approved</pre> a\nb")
    == "Hi\n> Approved\n  Approved\na b"
}

test "the text around quotes goes on after a blockquote, but after no other quote" {
  source = "a<blockquote>1<blockquote>2</blockquote><hr>3</blockquote>b<blockquote>4</blockquote>c"
  rest = each("", "<q>5</q>6", "<hr><blockquote>5</blockquote>6", "<blockquote>5")
  expect text_around_quotes(source + rest) == "a\n>\n\nb\n>\n\nc"
  expect text_around_quotes("<p>a</p></blockquote>") is none
}
