// Counts phrases in the background collection.

part proofs/background

import ./lexicon { Lexicon, Term, Vocabulary, begins_with }
import ./names { NameTrie }
import ./trie { Trie, beginning_has_an_entry, last_key, root }

pub type Background {
  pub readonly token_count: Int = 0,
  vocabulary: Vocabulary = Vocabulary.new(),
  counts: Trie<Term, Int> = Trie.new(),
}
  claim every entry, line in @counts.entries.entry_list() {
    line.key.1 < @vocabulary.known.size
      and @vocabulary.known[line.key.1] == last_key(@counts.phrases[entry])
  }

  claim @token_count >= 0 and every _, count in @counts.entries { 0 <= count <= @token_count }

// A line of a frequency table: a word or a phrase, as tokens, and how often it occurs.
pub data Count { words: List<Text>, count: Int }

// The number in a case is the index of the Count that's at fault.
pub type CountError = negative_count(Int) | more_than_the_tokens(Int) | bad_token_count

CountError is Shown {
  fn text(self) -> Text {
    match self {
      :negative_count(index) => "count {index} is negative"
      :more_than_the_tokens(index) => "count {index}, with its variants, exceeds the token count"
      :bad_token_count => "the token count is negative, or takes the background past 2^56 tokens"
    }
  }
}

pub fn Background.new() -> Background {
  claim result.token_count == 0 and every keys: List<Text> { result.times(keys) == 0 }
  claim every lexicon: Lexicon { result.follows(lexicon) }

  Background {}
}

// Counts each run of up to max_words words, and each longer one that's a name or the beginning of
// one. Without that, a long name would seem to be absent from the background.
pub fn Background.add_document(
  edit self,
  lexicon: Lexicon,
  tokens: [Text],
  max_words: Int,
  name_trie: NameTrie,
) {
  proved require @follows(lexicon), max_words >= 1

  claim @follows(lexicon) and @token_count == old @token_count + tokens.size
  claim every keys: List<Text> {
    @times(keys)
      == (old self).times(keys)
        + if is_counted(keys, max_words, name_trie) { lexicon.times_in(tokens, keys) } else { 0 }
  }

  terms = @vocabulary.encode(lexicon, tokens)
  spec known = @vocabulary.known

  for start in 0..terms.size {
    invariant @follows(lexicon) and @vocabulary.known == known
    invariant @token_count == old @token_count + start
    invariant every keys: List<Text> {
      @times(keys)
        == (old self).times(keys)
          + if is_counted(keys, max_words, name_trie) {
            lexicon.times_before(tokens, keys, start)
          } else {
            0
          }
    }

    reach = if name_trie.longest > max_words {
      name_trie.reach(@vocabulary.known, terms[start..])
    } else {
      0
    }

    size = max(max_words, reach)
    prove every keys: List<Text> {
      if begins_with(known, terms[start..], keys) {
        is_counted(keys, max_words, name_trie) == (keys.size <= size)
      }
    }

    @add_token(terms[start..].first_items(size))
    prove every keys: List<Text> {
      begins_with(known, terms[start..].first_items(size), keys)
        == (is_counted(keys, max_words, name_trie) and lexicon.begins_at(tokens, keys, start))
    } by {
      window_matches_tokens(lexicon, known, tokens, terms, start, size, keys)
    }
  }
}

// Counts the first slot's token, and each phrase that begins there.
fn Background.add_token(edit self, slots: [Term?]) {
  proved require every slot in slots {
    if slot is some(term) { term < @vocabulary.known.size }
  }

  claim identical(@vocabulary, old @vocabulary) and @token_count == old @token_count + 1
  claim every keys: List<Text> {
    @times(keys) == (old self).times(keys) + Int(begins_with(@vocabulary.known, slots, keys))
  }

  @token_count += 1
  var entry = root
  for at, slot in slots {
    invariant @counts.is_entry(entry) and @counts.phrase(entry).size == at
    invariant at == 0 or begins_with(@vocabulary.known, slots, @counts.phrase(entry))
    invariant every keys: List<Text> {
      @times(keys)
        == (old self).times(keys)
          + Int(keys.size <= at and begins_with(@vocabulary.known, slots, keys))
    }

    term = slot else break
    entry = @add_next(entry, term)
    @add_to(entry, 1)
  }
}

// Returns the entry for another's phrase and one more word, which it adds if it's new.
fn Background.add_next(edit self, entry: Int, term: Term) -> Int {
  proved require @counts.is_entry(entry), term < @vocabulary.known.size

  claim identical(@vocabulary, old @vocabulary) and @token_count == old @token_count
  claim 0 <= result < @counts.phrases.size
  claim @counts.phrases[result] == (old @counts).phrase(entry) + [@vocabulary.known[term]]
  claim every keys: List<Text> { @times(keys) == (old self).times(keys) }

  @counts.add_next(entry, term, proof_only(@vocabulary.known[term]), 0)
}

fn Background.add_to(edit self, entry: Int, count: Int) {
  proved require 0 <= entry < @counts.phrases.size,
    0 <= count <= @token_count - @times(@counts.phrases[entry])

  claim identical(self, Background { ..old self, counts: @counts })
  claim @counts.phrases == old @counts.phrases
  claim every keys: List<Text> {
    @times(keys) == (old self).times(keys) + if keys == @counts.phrases[entry] { count } else { 0 }
  }

  @counts.set_value_at(entry, @counts.entries.value_at(entry) + count)
}

// Adds a table of counts that was made from token_count tokens.
pub fn Background.add_counts(edit self, lexicon: Lexicon, counts: [Count], token_count: Int)
    fails CountError {
  proved require @follows(lexicon)

  claim @follows(lexicon)
  claim fails == not (old self).can_add(lexicon, counts, token_count)
  claim if fails { identical(self, old self) }
  claim if succeeds { @token_count == old @token_count + token_count }
  claim if succeeds {
    every keys: List<Text> {
      @times(keys) == (old self).times(keys) + times_listed(lexicon, counts, keys)
    }
  }

  // The sums here and in fold_counts are wide so that they're safe without the type's claims, which
  // an importer's release doesn't always use.
  if token_count < 0 or i128(@token_count) + i128(token_count) > 1 << 56 { fail :bad_token_count }
  totals = fold_counts(lexicon, counts, token_count)
  @token_count += token_count
  for keys, count in totals {
    invariant every other: List<Text> {
      @times(other)
        == (old self).times(other) + if _rest.has(other) { 0 } else { totals.get(other) else 0 }
    }

    @add_phrase(keys, count)
  }
}

fn Background.add_phrase(edit self, keys: [Text], count: Int) {
  proved require not keys.is_empty(), 0 <= count <= @token_count - @times(keys)

  claim @token_count == old @token_count
  claim every lexicon: Lexicon {
    if (old self).follows(lexicon) { @follows(lexicon) }
  }

  claim every other: List<Text> {
    @times(other) == (old self).times(other) + if other == keys { count } else { 0 }
  }

  var entry = root
  for at, key in keys {
    invariant @counts.is_entry_of(entry, keys[..at])
    invariant every other: List<Text> { @times(other) == (old self).times(other) }

    term = @vocabulary.add_key(key)
    entry = @add_next(entry, term)
  }

  @add_to(entry, count)
}

// Checks the counts, and adds up those of each phrase's variants. It leaves out lines that no
// phrase could match, since they have no words or have a boundary.
fn fold_counts(lexicon: Lexicon, counts: [Count], token_count: Int) -> Map<List<Text>, Int>
    fails CountError {
  proved require token_count >= 0

  claim fails == not is_possible(lexicon, counts, token_count)
  claim if succeeds {
    (every keys, total in result { not keys.is_empty() and 0 <= total <= token_count })
      and every keys: List<Text> {
        (result.get(keys) else 0) == times_listed(lexicon, counts, keys)
      }
  }

  var totals = Map<List<Text>, Int>()
  for index, line in counts {
    invariant every done in counts[..index] { done.count >= 0 }
    invariant every keys, total in totals { not keys.is_empty() and 0 <= total <= token_count }
    invariant every keys: List<Text> {
      (totals.get(keys) else 0) == times_listed(lexicon, counts[..index], keys)
    }

    if line.count < 0 { fail :negative_count(index) }
    keys = lexicon.phrase_keys(line.words) else continue

    edit total = totals.get_or_insert(keys, 0)
    if i128(total) + i128(line.count) > token_count { fail :more_than_the_tokens(index) }
    total += line.count
  }

  totals
}

// Returns how often the phrase with these keys occurs.
pub fn Background.count(self, keys: [Text]) -> Int {
  proved require not keys.is_empty()

  claim result == @times(keys)

  var entry = root
  for at, key in keys {
    invariant @counts.is_entry_of(entry, keys[..at])

    proof beginning_has_an_entry(@counts, keys, at + 1)
    term = @vocabulary.find(key) else return 0
    entry = @counts.find_next(entry, term, proof_only(key)) else return 0
  }

  @counts.entries.value_at(entry)
}

// Says whether a phrase that occurs `count` times in a text of token_count tokens is rarer here.
// It compares whole numbers, since floats could round two close rates the wrong way.
pub fn Background.is_rarer(self, keys: [Text], count: Size, token_count: Size) -> Bool {
  proved require not keys.is_empty()

  claim result == @has_less(keys, count, token_count)

  here = @count(keys)
  here == 0 or i128(here) * i128(token_count) < i128(count) * i128(@token_count)
}

// The background either lacks the phrase, or has less of it for each token than a text does.
pub spec fn Background.has_less(self, keys: [Text], count: Int, token_count: Int) -> Bool {
  opaque

  @times(keys) == 0 or @times(keys) * token_count < count * @token_count
}

// A document adds its occurrences of the phrase with these keys.
pub spec fn is_counted(keys: [Text], max_words: Int, name_trie: NameTrie) -> Bool {
  keys.size >= 1 and (keys.size <= max_words or name_trie.has_beginning(keys))
}

// How often the phrase with these keys has been counted.
pub spec fn Background.times(self, keys: [Text]) -> Int { @counts.get(keys, 0) }

pub spec fn Background.follows(self, lexicon: Lexicon) -> Bool { @vocabulary.follows(lexicon) }

// What a table's lines for the phrase with these keys add up to.
pub spec fn times_listed(lexicon: Lexicon, counts: [Count], keys: [Text]) -> Int {
  counts.sum(line => if lexicon.is_phrase(line.words, keys) { line.count } else { 0 })
}

pub spec fn Background.can_add(self, lexicon: Lexicon, counts: [Count], token_count: Int) -> Bool {
  0 <= token_count
    and @token_count + token_count <= 1 << 56
    and is_possible(lexicon, counts, token_count)
}

// No count is negative, and no phrase occurs more often than there are tokens.
pub spec fn is_possible(lexicon: Lexicon, counts: [Count], token_count: Int) -> Bool {
  (every line in counts { line.count >= 0 })
    and every keys: List<Text> { times_listed(lexicon, counts, keys) <= token_count }
}
