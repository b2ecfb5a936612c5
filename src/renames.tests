import ./samples { readers }
import ./site_file

test "a rename isn't listed as done if no other device has the old name" {
  devices = each("cider was=spare", "desk count=2 was=desk, desk", "a was=A", "a was=b, b-c")
  expect repeatable_renames(site_file.parse(readers(devices))).is_empty()
}

test "a rename is listed as done if another device has the old name with a number" {
  devices = "a was=b{each("", " count=1")}, {each("b count=1", "B-7")}"
  expect repeatable_renames(site_file.parse(readers(devices))).keys()
    == [Rename { name: NameKey("a"), was: NameKey("b") }]
}
