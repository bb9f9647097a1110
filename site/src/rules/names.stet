import text_search
import unicode

// No two members, purchases or other grants in the books have the same id.
pub type Id = Size

pub type Name = Text where not it.is_blank(), "can't be left blank"

// This is the older and weaker test of names, to which "F 1" and "F1" differ. By itself it only
// decides whether saved books open, so a key that made more names alike would lock people out of
// their books. Widen `likeness_of` instead.
pub fn older_key_of(name: Str) -> Text { text_search.fold(name).words().list().join(" ") }

// One person under two spellings would have their hours counted twice, so case, accents and spaces
// make no difference. A name that's pasted may also have a character that can't be seen at all.
fn likeness_of(name: Str) -> Text {
  unicode.words(unicode.split_where(older_key_of(name), unicode.is_default_ignorable).join(""))
    .join("")
}

pub fn is_same_name(a: Str, b: Str) -> Bool { likeness_of(a) == likeness_of(b) }

// Returns the places of each set of names that are one name. Only older books have any.
pub fn twins_among(names: [Text]) -> List<List<Size>> {
  var places = Map<Text, List<Size>>()
  for place, name in names { places.get_or_insert(likeness_of(name), []).push(place) }
  places.values().filter(twins => twins.size > 1)
}

pub fn are_distinct_enough_to_open(names: [Text]) -> Bool {
  claim result == names.all_distinct(name => older_key_of(name))

  Set.of(names.map(name => older_key_of(name))).size == names.size
}

expect is_same_name("Iñaki  Agirre ", "INAKI AGIRRE")
expect not is_same_name("Ane Agirre", "Ana Agirre")
