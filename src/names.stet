// The names of one sort of thing in a site file, each with its position. Names become host names
// and file names, so they're plain ASCII, and case doesn't tell two of them apart.
import ./name_key { NameKey }
import ./statements { Keyword, Statement }

const max_name_size = 32  // The longest name that a switch accepts for a VLAN.

pub type Names { keyword: Keyword, positions: Map<NameKey, Size> = Map() }

pub fn Names.new(keyword: Keyword) -> Names { Names { keyword } }

// The subjects of all the statements that have this keyword.
pub fn Names.of(statements: [Statement], keyword: Keyword) -> Names {
  var names = Names(keyword)
  for statement in statements {
    if statement.keyword == keyword { names.declare(statement, statement.subject) }
  }

  names
}

pub fn is_name(text: Str) -> Bool {
  1 <= text.size <= max_name_size
    and not text.starts_with("-")
    and text.bytes.all(byte => byte.is_letter() or byte.is_digit() or byte == '-')
}

pub fn check_name(statement: Statement, name: Str) {
  if not is_name(name) {
    fail statement.mistake(
      "\"{name}\" isn't a name: use up to {max_name_size} letters, digits and inner hyphens"
    )
  }
}

pub fn Names.declare(edit self, statement: Statement, name: Str) {
  check_name(statement, name)
  key = NameKey(name)
  if @positions.has(key) {
    fail statement.mistake("there's already a {@keyword.name} {name}")
  }

  @positions[key] = @positions.size
}

pub fn Names.find(self, statement: Statement, name: Str) -> Size {
  @positions.get(NameKey(name)) else fail statement.mistake("there's no {@keyword.name} \"{name}\"")
}
