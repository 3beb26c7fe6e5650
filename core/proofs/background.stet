// What background.stet's claims rest on.

part of background

proof fn window_matches_tokens(
  rules: Lexicon,
  known: [Text],
  tokens: [Text],
  terms: [Term?],
  start: Int,
  size: Int,
  keys: [Text],
) {
  require lexicon.encodes(rules, known, tokens, terms), 0 <= start < terms.size
  require size >= 1

  claim begins_with(known, terms[start..], keys)
    == (keys.size >= 1 and rules.begins_at(tokens, keys, start))
  claim begins_with(known, terms[start..].first_items(size), keys)
    == (keys.size <= size and begins_with(known, terms[start..], keys))
}
