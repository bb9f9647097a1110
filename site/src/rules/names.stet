import text_search

// No two members, purchases or other grants in the books have the same id.
pub type Id = Size

pub type Name = Text where not it.is_blank(), "can't be left blank"

// One person under two spellings would have their hours counted twice, so case, accents and spacing
// make no difference.
pub fn key_of(name: Str) -> Text { text_search.fold(name).words().list().join(" ") }

pub fn is_same_name(a: Str, b: Str) -> Bool { key_of(a) == key_of(b) }

pub fn are_distinct(names: [Text]) -> Bool {
  claim result == names.all_distinct(name => key_of(name))

  Set.of(names.map(name => key_of(name))).size == names.size
}

expect is_same_name("Iñaki  Agirre ", "INAKI AGIRRE")
expect not is_same_name("Ane Agirre", "Ana Agirre")
