test "case and the way an accent is typed are ignored" {
  expect ignore_case("Straße") == ignore_case("STRASSE")
  expect ignore_case("Caf\u{e9}") == ignore_case("cafe\u{301}")
  expect ignore_case("caf\u{e9}") != ignore_case("cafe")
  expect ignore_case("panels") != ignore_case("panel")
}

test "plurals and possessives fold with their singulars" {
  (singular, variant) = each(
    ("panel", "Panels"),
    ("city", "cities"),
    ("movie", "movies"),
    ("tie", "ties"),
    ("day", "days"),
    ("glass", "glasses"),
    ("box", "boxes"),
    ("batch", "batches"),
    ("cache", "caches"),
    ("dish", "dishes"),
    ("virus", "viruses"),
    ("bus", "buses"),
    ("hero", "heroes"),
    ("waltz", "waltzes"),
    ("quiz", "quizzes"),
    ("gas", "gases"),
    ("bias", "biases"),
    ("menu", "menus"),
    ("GPU", "GPUs"),
    ("user", "user's"),
    ("user", "user’s"),
    ("user", "users'"),
    ("user", "users’"),
  )
  expect english_plurals(singular) == english_plurals(variant)
}

test "words that only look like plurals are kept apart" {
  (word, other) = each(("its", "it"), ("loss", "los"), ("plus", "plu"), ("she", "sh"))
  expect english_plurals(word) != english_plurals(other)
}

test "a final e or a hyphen can make a different word" {
  (word, other) = each(("plane", "plan"), ("notes", "not"), ("re-sign", "resign"))
  expect english_plurals(word) != english_plurals(other)
}

test "folding plurals never erases a token" (token: Text) {
  expect english_plurals(token).is_empty() == ignore_case(token).is_empty()
}
