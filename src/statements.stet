// The syntax of a site file. Each line is a keyword, a subject and some options, as in
//
//     tent bar title="Main Bar"  # a comment
import shlex

// Something in the site file that the technician has to change.
pub data Mistake { line: Int, message: Text }

// `options` are written as name=value, and `flags` stand alone.
pub table Keyword | options: Str                 | flags: Str {
  festival        | ""                           | ""
  network         | "vlan gateway"               | "management"
  model           | "budget"                     | ""
  ports           | "poe"                        | "fiber"
  kind            | "network tagged poe"         | "fiber card-reader"
  tent            | "title"                      | ""
  switch          | "model"                      | ""
  device          | "kind count switch port was" | ""
  cable           | "from to from-port to-port"  | "fiber"
}

pub type Statement {
  pub readonly line: Int,
  pub readonly keyword: Keyword,
  pub readonly subject: Text,
  options: Map<Text, Text> = Map(),
  flags: Set<Text> = Set(),
}

pub fn Statement.mistake(self, message: Str) -> Mistake { Mistake { line: @line, message } }

pub fn Statement.has_flag(self, flag: Str) -> Bool { @flags.has(flag) }

pub fn Statement.option(self, name: Str) -> Str? { try @options.get(name) }

pub fn Statement.required(self, name: Str) -> Str {
  @option(name) else fail @mistake("{@keyword.name} {@subject} needs {name}=")
}

fn Statement.add_word(edit self, word: Str) {
  (name, value) = word.cut('=')
  if @options.has(name) or @flags.has(name) { fail @mistake("{name} is given twice") }

  if @keyword.options.words().has(name) {
    if value is not some(text) or text.is_empty() {
      fail @mistake("{name} needs a value, as in {name}=...")
    }

    @options[name] = text
  } else if @keyword.flags.words().has(name) {
    if value is not none { fail @mistake("{name} takes no value") }
    @flags.add(name)
  } else {
    known = @keyword.options.words().map(option => "{option}=")
      + @keyword.flags.words().map(flag => "{flag}")
    hint = if known.is_empty() { "put quotes round a title" } else { "it has {known.join(" ")}" }
    fail @mistake("{@keyword.name} has no option \"{name}\" ({hint})")
  }
}

// Returns none for a line that's blank or only a comment.
fn read_line(line: Int, text: Str) -> Statement? {
  words = shlex.split(text, skip_comments: true)
    else fail Mistake { line, message: "a quote is left open, or the line ends in a backslash" }
  first = try words.first()
  keyword = Keyword.from_name(first) else {
    known = Keyword.all.map(each => each.name).join(", ")
    fail Mistake { line, message: "a line can't begin with \"{first}\", only with {known}" }
  }

  subject = words.get(1) else fail Mistake { line, message: "{first} needs a name" }
  var statement = Statement { line, keyword, subject }
  for word in words[2..] { statement.add_word(word) }
  statement
}

pub fn read_all(text: Str) -> List<Statement> {
  var statements = List<Statement>()
  for index, line in text.trim_prefix("\u{feff}").lines() {
    if read_line(index + 1, line) is some(statement) { statements.push(statement) }
  }

  statements
}
