import text_search
import unicode

// No two members, purchases or other grants in the books have the same id.
pub type Id = Size

pub type Name = Text where not it.is_blank(), "can't be left blank"

// One person under two spellings would have their hours counted twice, so case, accents and spacing
// make no difference. Saved books are refused if two names have one key, so a key that made more
// names alike would lock people out of their books. Widen `is_same_name` instead.
pub fn key_of(name: Str) -> Text { text_search.fold(name).words().list().join(" ") }

// A name that's pasted may also have a thin space, or a character that can't be seen at all.
pub fn is_same_name(a: Str, b: Str) -> Bool {
  key_of(a) == key_of(b) or key_of(as_seen(a)) == key_of(as_seen(b))
}

fn as_seen(name: Str) -> Text {
  unicode.words(unicode.split_where(name, unicode.is_default_ignorable).join("")).join(" ")
}

pub fn are_distinct(names: [Text]) -> Bool {
  claim result == names.all_distinct(name => key_of(name))

  Set.of(names.map(name => key_of(name))).size == names.size
}

expect is_same_name("Iñaki  Agirre ", "INAKI AGIRRE")
expect not is_same_name("Ane Agirre", "Ana Agirre")
