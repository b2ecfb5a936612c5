test "a label and a description are read as they were written, even with their own words as names" {
  name = each("F1", "cable", "to")
  occupant = each(Occupant.device(name), Occupant.cable(name, name, "Gi0/8"))
  expect Occupant.from_label(occupant.label()) == occupant
  expect Occupant.from_description(occupant.description()) == occupant
}

test "a cable's label isn't taken for its description, nor the other way round" {
  expect Occupant.from_description("F1 to bar Gi0/8") is none
  expect Occupant.from_label("cable F1 to bar Gi0/8") is none
}
