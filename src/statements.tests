fn complaint(text: Str) -> Text {
  _ = read_all(text) catch e { return "{e.line}: {e.message}" }
  "accepted"
}

test "a line has a keyword, a subject, options and flags" {
  [cable] = read_all("\n# it's a comment\n  cable F1 from=a fiber to=b  # so's this\n")
    else panic("there's one statement")
  expect cable.line == 3 and cable.keyword == :cable and cable.subject == "F1"
  expect cable.required("from") == "a" and cable.option("to") == "b"
  expect cable.option("to-port") is none and cable.has_flag("fiber")
  expect cable.required("to-port") fails Mistake { line: 3, message: "cable F1 needs to-port=" }
}

test "a file from Windows is read, with its quoted titles" {
  statements = read_all("\u{feff}festival \"Rock 'n' Roll\"\r\ntent a title=\"Bar #2 = Café\"\r\n")
  expect statements[0].subject == "Rock 'n' Roll"
  expect statements[1].option("title") == "Bar #2 = Café"
}

test "each mistake names its line" {
  expect complaint("\ntent") == "2: tent needs a name"
  expect complaint("tent a title=\"b") == "1: a quote is left open, or the line ends in a backslash"
  expect complaint("tnet a").starts_with("1: a line can't begin with \"tnet\", only with festival,")
  expect complaint("ports a copper") == "1: ports has no option \"copper\" (it has poe= fiber)"
  expect complaint("festival Green Fields")
    == "1: festival has no option \"Fields\" (put quotes round a title)"
  expect complaint("ports a poe=4 poe=7") == "1: poe is given twice"
  expect complaint("ports a fiber fiber") == "1: fiber is given twice"
  expect complaint("ports a fiber=no") == "1: fiber takes no value"
  expect complaint("ports a {each("poe", "poe=")}") == "1: poe needs a value, as in poe=..."
}
