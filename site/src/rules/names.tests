import ../testing/spellings { Written }

test "two names are one exactly when they're alike with their spaces left out" (
  all: List<Written>,
) {
  for a in all {
    for b in all { expect is_same_name(a.text(), b.text()) == a.is_like(b) }
  }
}
