import text_search

// Members, purchases and other grants are each given an id that's never used again.
pub type Id = Size

pub type Name = Text where not it.is_blank(), "can't be left blank"

// One person under two spellings would have their hours counted twice, so case, accents and spacing
// make no difference.
pub fn is_same_name(a: Str, b: Str) -> Bool {
  text_search.fold(a).words().list() == text_search.fold(b).words().list()
}

expect is_same_name("Iñaki  Agirre ", "INAKI AGIRRE")
expect not is_same_name("Ane Agirre", "Ana Agirre")
