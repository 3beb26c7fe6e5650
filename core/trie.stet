// Holds a value for each of some phrases, and for each of their beginnings.
//
// A phrase takes one small entry however long it is, and neither the number of phrases nor their
// length slows a step from one word to the next. An entry is known by its position.
//
// A Word is whatever its owner can look up fastest, such as a term or a key. Claims always speak of
// keys, so a call that's given a word is also given its key, which is never compiled.

pub type Trie<Word: Key + Copy + Owned, Value: Plain> {
  // Each is stored under the entry for all but its phrase's last word, and then that word.
  pub readonly entries: Map<(Int, Word), Value>,
  // The keys of each entry's phrase.
  pub readonly phrases: ProofOnly<List<List<Text>>>,
}
  claim @phrases.size == @entries.size and @phrases.all_distinct(phrase => phrase)

  // Each entry's phrase is that of an earlier entry and one more word.
  claim every entry, line in @entries.entry_list() {
    root <= line.key.0 < entry
      and @phrases[entry] == phrase_at(@phrases, line.key.0) + [last_key(@phrases[entry])]
  }

// What stands before a phrase's first word.
pub const root = -1

pub fn Trie.new() -> Trie<Word, Value> {
  claim result.phrases.size == 0

  Trie { entries: Map(), phrases: proof_only([]) }
}

// Returns the entry for another's phrase and one more word. If it's new, it's added as `blank`.
pub fn Trie.add_next(edit self, entry: Int, word: Word, key: ProofOnly<Text>, blank: Value) -> Int {
  spec keys = (old self).phrase(entry) + [key]

  proved require @is_entry(entry), @stands_for(word, key)

  claim @is_entry_of(result, keys)
  claim if (old self).has(keys) {
    identical(self, old self)
  } else {
    @phrases == old @phrases + [keys]
      and identical(
        @entries.entry_list(),
        (old @entries).entry_list() + [MapEntry { key: (entry, word), value: blank }],
      )
  }

  next = @entries.position_or_insert((entry, word), blank)
  @phrases = proof_only(if next < @phrases.size { @phrases } else { @phrases + [keys] })
  next
}

// Returns the entry for another's phrase and one more word, or none if no phrase goes on that way.
pub fn Trie.find_next(self, entry: Int, word: Word, key: ProofOnly<Text>) -> Int? {
  spec keys = @phrase(entry) + [key]

  proved require @is_entry(entry), @stands_for(word, key)

  claim if result is some(next) { @is_entry_of(next, keys) } else { not @has(keys) }

  @entries.position((entry, word))
}

pub fn Trie.set_value_at(edit self, entry: Int, value: Value) {
  proved require 0 <= entry < @phrases.size

  @entries.value_at(entry) = value
}

pub spec fn Trie.has(self, keys: [Text]) -> Bool { @phrases.has(keys) }

// The value of the phrase with these keys, or `blank` if it has no entry.
pub spec fn Trie.get(self, keys: [Text], blank: Value) -> Value {
  if @phrases.find(keys) is some(entry) { @entries.entry_list()[entry].value } else { blank }
}

// The root counts as an entry, whose phrase has no words.
pub spec fn Trie.is_entry(self, entry: Int) -> Bool { root <= entry < @phrases.size }

pub spec fn Trie.is_entry_of(self, entry: Int, keys: [Text]) -> Bool {
  @is_entry(entry) and @phrase(entry) == keys
}

// The keys of an entry's phrase.
pub spec fn Trie.phrase(self, entry: Int) -> [Text] { phrase_at(@phrases, entry) }

// The entries that are stored under this word are those whose phrases end with this key.
pub spec fn Trie.stands_for(self, word: Word, key: Text) -> Bool {
  every entry, line in @entries.entry_list() {
    (line.key.1 == word) == (last_key(@phrases[entry]) == key)
  }
}

pub spec fn last_key(keys: [Text]) -> Text { keys.last() else "" }

spec fn phrase_at(phrases: [List<Text>], entry: Int) -> [Text] {
  if 0 <= entry < phrases.size { phrases[entry] } else { [] }
}

pub proof fn beginning_has_an_entry<Word: Key + Copy + Owned, Value: Plain>(
  trie: Trie<Word, Value>,
  keys: [Text],
  size: Int,
) {
  require 1 <= size <= keys.size
  decreases keys.size - size

  claim if trie.has(keys) { trie.has(keys[..size]) }

  if size < keys.size { beginning_has_an_entry(trie, keys, size + 1) }
}
