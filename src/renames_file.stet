// The file in which a plan lists the renames that mustn't be done again.
import csv
import ./name_key { NameKey }
import ./names { is_name }
import ./site { Rename }

const columns: List<Text> = ["device", "was"]

pub fn write(renames: Set<Rename>) -> Text {
  var writer = csv.Writer.for_programs(',')
  writer.write_row(columns)
  for rename in renames {
    writer.write_row([rename.name.lower_case, rename.was.lower_case])
  }

  writer.take_text()
}

pub fn parse(text: Str) -> Set<Rename>? {
  rows = csv.rows(text, ',') catch _ { return none }
  if rows.first() != columns { return none }
  var renames = Set<Rename>()
  for row in rows[1..] {
    if row is not [name, was] or not is_name(name) or not is_name(was) { return none }
    renames.add(Rename { name: NameKey(name), was: NameKey(was) })
  }

  renames
}
