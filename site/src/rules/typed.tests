import ../testing/disguises { Disguise }

test "words are found anywhere in a name, however it's typed" (disguise: Disguise) {
  (name, is_there) = each(("Knot Shared Ltd", true), ("NÓT SHARED", true), ("Shared Notes", false))
  expect has_words(disguise.over(name), "Not shared") == is_there
  expect shows_words(disguise.over(name), "Not shared") == is_there
}

test "an accent that stands alone parts the words that are shown, and not those that a name has" {
  name = "Not \u{301} shared"
  expect has_words(name, "Not shared") and not shows_words(name, "Not shared")
}
