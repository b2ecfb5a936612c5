// Case never tells two names apart. So a name is compared and looked up as a NameKey, and one
// that's kept as text is a spelling, to be shown as it was written.

pub type NameKey { pub readonly lower_case: Text }

pub fn NameKey.new(name: Str) -> NameKey { NameKey { lower_case: name.lower_ascii() } }

// Whether they have the same key, without making either.
pub fn is_same_name(name: Str, other: Str) -> Bool { name.equals_no_case_ascii(other) }
