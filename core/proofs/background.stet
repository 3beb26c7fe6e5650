// What background.stet's claims rest on.

part of background

// Each entry has a phrase of its own, which is that of an earlier entry and one more word.
spec fn is_trie(counts: Map<(Int, Term), Int>, known: [Text], phrases: [List<Text>]) -> Bool {
  phrases.size == counts.size
    and phrases.all_distinct(phrase => phrase)
    and every entry, line in counts.entry_list() {
      root <= line.key.0 < entry
        and line.key.1 < known.size
        and phrases[entry] == phrase_at(phrases, line.key.0) + [known[line.key.1]]
    }
}

spec fn phrase_at(phrases: [List<Text>], entry: Int) -> [Text] {
  if 0 <= entry < phrases.size { phrases[entry] } else { [] }
}

proof fn window_matches_tokens(
  rules: Lexicon,
  known: [Text],
  tokens: [Text],
  terms: [Term?],
  start: Int,
  size: Int,
  keys: [Text],
) {
  require lexicon.encodes(rules, known, tokens, terms), 0 <= start < terms.size
  require size >= 1

  claim begins_with(known, terms[start..], keys)
    == (keys.size >= 1 and rules.begins_at(tokens, keys, start))
  claim begins_with(known, terms[start..].first_items(size), keys)
    == (keys.size <= size and begins_with(known, terms[start..], keys))
}

proof fn key_is_found(counted: Background, entry: Int, key: Text) {
  require root <= entry < counted.phrases.size

  claim if counted.phrases.has(phrase_at(counted.phrases, entry) + [key]) {
    counted.vocabulary.find(key) is some(term) and counted.counts.has((entry, term))
  }
}

proof fn beginning_has_an_entry(counted: Background, keys: [Text], size: Int) {
  require 1 <= size <= keys.size
  decreases keys.size - size

  claim if counted.phrases.has(keys) { counted.phrases.has(keys[..size]) }

  if size < keys.size { beginning_has_an_entry(counted, keys, size + 1) }
}
