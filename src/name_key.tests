test "two names have one key exactly when they differ by no more than case" {
  (name, other, is_same) = each(
    ("Bar-1", "bAR-1", true),
    ("bar-1", "bar-1", true),
    ("bar-1", "bar-2", false),
    ("bar", "bar-1", false),
  )
  expect (NameKey(name) == NameKey(other)) == is_same
  expect is_same_name(name, other) == is_same
}
