// Ways to fold a word's variants together. Each turns a token into a key, and tokens that have the
// same key count as the same word.

pub module

import unicode

// Ignores case, whitespace at either end, and whether an accent was typed as its own character.
pub fn ignore_case(token: Str) -> Text { unicode.name_key(token) }

// Also ignores regular English plurals and possessives, and whether an apostrophe is straight or
// curly. Apart from a few common words, it goes by spelling alone. So it misses "mice", "ads",
// "emus" and "irises", and takes "goods" for the plural of "good". A key needn't be a real word.
pub fn english_plurals(token: Str) -> Text {
  key = ignore_case(token).replace("’", "'")
  word = without_possessive(key)
  if known_singular(word) is some(singular) { return singular }
  without_silent_ending(without_plural_s(word))
}

// Spelling misleads about these: "bias" looks like a plural, and "menus" doesn't.
table known_singular(word: Str) -> Str? {
  "alias" or "aliases"   => "alias"
  "atlas" or "atlases"   => "atlas"
  "bias" or "biases"     => "bias"
  "canvas" or "canvases" => "canvas"
  "gases"                => "gas"
  "https"                => "https"
  "lens" or "lenses"     => "lens"
  "news"                 => "news"
  "bureaus"              => "bureau"
  "cpus"                 => "cpu"
  "gpus"                 => "gpu"
  "gurus"                => "guru"
  "menus"                => "menu"
  "plateaus"             => "plateau"
  "quizzes"              => "quiz"
  else                   => none
}

fn without_possessive(word: Str) -> Str {
  for ending in ["'s", "'"] {
    if word.strip_suffix(ending) is some(owner) and not owner.is_empty() { return owner }
  }

  word
}

// Very short words, such as "gas" and "its", and those like "glass" and "virus" aren't plurals.
fn without_plural_s(word: Str) -> Str {
  if word.size <= 3 or word.ends_with("ss") or word.ends_with("us") { return word }
  word.trim_suffix("s")
}

// Spelling doesn't say whether "-ies" comes from "city" or "movie", or "-uses" from "virus" or
// "house". So the singular is folded too, and both meet at "movy" or "hous".
fn without_silent_ending(word: Str) -> Text {
  if word.size <= 3 { return word }
  if word.strip_suffix("ie") is some(stem) { return "{stem}y" }
  if ["sse", "use", "xe", "ze", "che", "she", "oe"].any(ending => word.ends_with(ending)) {
    return word.trim_suffix("e")
  }

  word
}
