// Counts phrases in the background collection.

import ./lexicon { Lexicon, Term, Vocabulary }

// The counts are a trie, so that a phrase takes one small entry however long it is. An entry's key
// is the position of the entry for all but its last word, and then that word.
pub type Background {
  pub readonly token_count: Int = 0,
  vocabulary: Vocabulary = Vocabulary.new(),
  counts: Map<(Int, Term), Int> = Map(),
}

// A line of a frequency table: a word or a phrase, as tokens, and how often it occurs.
pub data Count { words: List<Text>, count: Int }

// The number in a case is the index of the Count that's at fault.
pub type CountError = negative_count(Int) | more_than_the_tokens(Int) | bad_token_count

CountError is Shown {
  fn text(self) -> Text {
    match self {
      :negative_count(index) => "count {index} is negative"
      :more_than_the_tokens(index) => "count {index}, with its variants, exceeds the token count"
      :bad_token_count => "the token count is negative, or takes the background past 2^56 tokens"
    }
  }
}

// What stands before a phrase's first word.
const root = -1

pub fn Background.new() -> Background { Background {} }

// Counts each run of up to max_words words.
pub fn Background.add_document(edit self, lexicon: Lexicon, tokens: [Text], max_words: Int) {
  terms = @vocabulary.encode(lexicon, tokens)
  for start in 0..terms.size {
    var entry = root
    for slot in terms[start..].first_items(max_words) {
      term = slot else break
      entry = @counts.position_or_insert((entry, term), 0)
      @counts.value_at(entry) += 1
    }
  }

  @token_count += tokens.size
}

// Adds a table of counts that was made from token_count tokens.
pub fn Background.add_counts(edit self, lexicon: Lexicon, counts: [Count], token_count: Int)
    fails CountError {
  claim if fails { identical(self, old self) }

  if not 0 <= token_count <= (1 << 56) - @token_count { fail :bad_token_count }
  for keys, count in fold_counts(lexicon, counts, token_count) {
    var entry = root
    for key in keys {
      entry = @counts.position_or_insert((entry, @vocabulary.add_key(key)), 0)
    }

    @counts.value_at(entry) += count
  }

  @token_count += token_count
}

// Checks the counts, and adds up those of each phrase's variants. It leaves out lines that no
// phrase could match, since they have no words or have a boundary.
fn fold_counts(lexicon: Lexicon, counts: [Count], token_count: Int) -> Map<List<Text>, Int>
    fails CountError {
  var totals = Map<List<Text>, Int>()
  for index, line in counts {
    if line.count < 0 { fail :negative_count(index) }
    keys = line.words.filter_map(word => lexicon.key(word))
    if keys.is_empty() or keys.size < line.words.size { continue }

    edit total = totals.get_or_insert(keys, 0)
    if line.count > token_count - total { fail :more_than_the_tokens(index) }
    total += line.count
  }

  totals
}

// Returns how often the phrase with these keys occurs.
pub fn Background.count(self, keys: [Text]) -> Int {
  require not keys.is_empty()

  var entry = root
  for key in keys {
    term = @vocabulary.find(key) else return 0
    entry = @counts.position((entry, term)) else return 0
  }

  @counts.value_at(entry)
}

// Says whether a phrase that occurs `count` times in a text of token_count tokens is rarer here.
// It compares whole numbers, since floats could round two close rates the wrong way.
pub fn Background.is_rarer(self, keys: [Text], count: Size, token_count: Size) -> Bool {
  claim result == @has_less(keys, count, token_count)

  here = @count(keys)
  here == 0 or i128(here) * i128(token_count) < i128(count) * i128(@token_count)
}

// The background either lacks the phrase, or has less of it for each token than a text does.
pub spec fn Background.has_less(self, keys: [Text], count: Int, token_count: Int) -> Bool {
  opaque

  @count(keys) == 0 or @count(keys) * token_count < count * @token_count
}
