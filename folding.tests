test "case and the way an accent is typed are ignored" {
  expect ignore_case("Straße") == ignore_case("STRASSE")
  expect ignore_case("Caf\u{e9}") == ignore_case("cafe\u{301}")
  expect ignore_case("caf\u{e9}") != ignore_case("cafe")
  expect ignore_case("panels") != ignore_case("panel")
}

test "plurals and possessives fold with their singulars" {
  (singular, variant) = each(
    ("panel", "Panels"),
    ("city", "cities"),
    ("movie", "movies"),
    ("tie", "ties"),
    ("day", "days"),
    ("glass", "glasses"),
    ("box", "boxes"),
    ("batch", "batches"),
    ("cache", "caches"),
    ("dish", "dishes"),
    ("virus", "viruses"),
    ("bus", "buses"),
    ("hero", "heroes"),
    ("waltz", "waltzes"),
    ("quiz", "quizzes"),
    ("gas", "gases"),
    ("bias", "biases"),
    ("menu", "menus"),
    ("GPU", "GPUs"),
    ("CPU", "CPUs"),
    ("alias", "aliases"),
    ("atlas", "atlases"),
    ("canvas", "canvases"),
    ("lens", "lenses'"),
    ("bureau", "bureaus"),
    ("guru", "gurus"),
    ("plateau", "plateaus"),
    ("user", "user's"),
    ("user", "user’s"),
    ("user", "users'"),
    ("user", "users’"),
  )
  expect english_plurals(singular) == english_plurals(variant)
}

// Spells a noun's regular plurals. One that ends in o may have either, as "photo" and "hero" do.
fn plurals_of(noun: Str) -> List<Text> {
  if ["s", "x", "z", "ch", "sh"].any(ending => noun.ends_with(ending)) { return ["{noun}es"] }
  if noun.ends_with("o") { return ["{noun}s", "{noun}es"] }
  if noun.strip_suffix("y") is some(stem) and not "aeiou".contains(stem.last_bytes(1)) {
    return ["{stem}ies"]
  }

  ["{noun}s"]
}

// Spelling can't tell "menus" from "virus", or "bias" from "ideas", so these go by a list of words.
fn is_ambiguous(noun: Str) -> Bool {
  noun.ends_with("u")
    or (noun.ends_with("s") and not (noun.ends_with("ss") or noun.ends_with("us")))
}

test "however a noun ends, it folds with its regular plurals and its possessives" {
  start = each("", "k", "kar")
  letters = "abcdefghijklmnopqrstuvwxyz".char_list()
  for noun in letters.flat_map(a => letters.map(b => "k{start}{a}{b}")) {
    if is_ambiguous(noun) { continue }
    for plural in plurals_of(noun) {
      for variant in [plural, "{plural}'", "{noun}'s"] {
        expect english_plurals(variant) == english_plurals(noun)
      }
    }
  }
}

test "words that only look like plurals are kept apart" {
  (word, other) = each(
    ("its", "it"),
    ("loss", "los"),
    ("plus", "plu"),
    ("she", "sh"),
    ("news", "new"),
    ("lens", "Len"),
    ("HTTPS", "HTTP"),
    ("https's", "http's"),
  )
  expect english_plurals(word) != english_plurals(other)
}

test "a final e or a hyphen can make a different word" {
  (word, other) = each(
    ("plane", "plan"),
    ("notes", "not"),
    ("re-sign", "resign"),
    ("uses", "us"),
    ("does", "do"),
    ("abuse", "Abu"),
    ("tense", "ten"),
  )
  expect english_plurals(word) != english_plurals(other)
}

test "folding plurals never erases a token" (token: Text) {
  expect english_plurals(token).is_empty() == ignore_case(token).is_empty()
}

test "wherever a word has apostrophes, it doesn't matter which kind" (parts: List<Text>) {
  ending = each("", "s", "es", "ies")
  straight = english_plurals(parts.join("'") + ending)
  expect english_plurals(parts.join("’") + ending) == straight
  expect english_plurals(parts.chunks(2).map(pair => pair.join("’")).join("'") + ending) == straight
}
