// Counts phrases in the background collection.

import ./lexicon { Lexicon, Term, Vocabulary }

// The counts are a trie, so that a phrase takes one small entry however long it is. An entry's key
// is the position of the entry for all but its last word, and then that word.
pub type Background {
  pub readonly token_count: Int = 0,
  vocabulary: Vocabulary = Vocabulary.new(),
  counts: Map<(Int, Term), Int> = Map(),
}

// What stands before a phrase's first word.
const root = -1

pub fn Background.new() -> Background { Background {} }

// Counts each run of up to max_words words.
pub fn Background.add_document(edit self, lexicon: Lexicon, tokens: [Text], max_words: Int) {
  terms = @vocabulary.encode(lexicon, tokens)
  for start in 0..terms.size {
    var entry = root
    for slot in terms[start..].first_items(max_words) {
      term = slot else break
      entry = @counts.position_or_insert((entry, term), 0)
      @counts.value_at(entry) += 1
    }
  }

  @token_count += tokens.size
}

// Returns how often the phrase with these keys occurs.
pub fn Background.count(self, keys: [Text]) -> Int {
  require not keys.is_empty()

  var entry = root
  for key in keys {
    term = @vocabulary.find(key) else return 0
    entry = @counts.position((entry, term)) else return 0
  }

  @counts.value_at(entry)
}

// Says whether a phrase that occurs `count` times in a text of token_count tokens is rarer here.
// It compares whole numbers, since floats could round two close rates the wrong way.
pub fn Background.is_rarer(self, keys: [Text], count: Size, token_count: Size) -> Bool {
  here = @count(keys)
  here == 0 or i128(here) * i128(token_count) < i128(count) * i128(@token_count)
}
