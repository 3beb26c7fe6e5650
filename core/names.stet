// Holds the names that the caller vouches for, and finds the long ones in a text.

part proofs/names

import ./lexicon { Lexicon, Term, begins_with }
import ./runs { Run }
import ./trie { Trie, beginning_has_an_entry, last_key, root }

pub type NameTrie {
  // Each beginning of a name has an entry, whose value says whether it's a whole name.
  trie: Trie<Text, Bool> = Trie.new(),
  // How many words the longest name has.
  pub readonly longest: Size = 0,
}
  claim every entry, line in @trie.entries.entry_list() {
    line.key.1 == last_key(@trie.phrases[entry])
  }
  claim every keys in @trie.phrases { keys.size <= @longest }

// A run that's a name or the beginning of one, and its entry.
data Beginning { run: Run, entry: Int }

// Leaves out the names that no phrase could match, since they have no words or have a boundary.
pub fn NameTrie.new(lexicon: Lexicon, names: [List<Text>]) -> NameTrie {
  claim every keys: List<Text> {
    result.has(keys) == any words in names { lexicon.is_phrase(words, keys) }
  }

  var name_trie = NameTrie {}
  for words in names {
    if lexicon.phrase_keys(words) is some(keys) { name_trie.add(keys) }
  }

  name_trie
}

fn NameTrie.add(edit self, keys: [Text]) {
  proved require not keys.is_empty()

  claim every other: List<Text> { @has(other) == ((old self).has(other) or other == keys) }

  @longest = max(@longest, keys.size)
  var entry = root
  for at, key in keys {
    invariant @trie.is_entry_of(entry, keys[..at]) and keys.size <= @longest
    invariant every other: List<Text> { @has(other) == (old self).has(other) }

    entry = @add_next(entry, key)
  }

  @trie.set_value_at(entry, true)
}

// Returns the entry for another's words and one more, which it adds if it's new.
fn NameTrie.add_next(edit self, entry: Int, key: Text) -> Int {
  proved require @trie.is_entry(entry), @trie.phrase(entry).size < @longest

  claim @trie.is_entry_of(result, (old @trie).phrase(entry) + [key]) and @longest == old @longest
  claim every keys: List<Text> { @has(keys) == (old self).has(keys) }

  @trie.add_next(entry, key, proof_only(key), false)
}

// Says whether the terms are a name.
pub fn NameTrie.includes(self, known: [Text], terms: [Term]) -> Bool {
  proved require not terms.is_empty(), lexicon.are_known(known, terms)

  claim result == @is_name(known, terms)

  @entry_of(known, terms) is some(entry) and @trie.entries.value_at(entry)
}

// Returns the terms of the runs that are names.
pub fn NameTrie.among(self, known: [Text], found: [Run]) -> Set<List<Term>> {
  proved require every run in found {
    not run.terms.is_empty() and lexicon.are_known(known, run.terms)
  }

  claim @are_among(known, found, result)

  var name_terms = Set<List<Term>>()
  for run in found {
    invariant every terms in name_terms { @is_name(known, terms) }

    if @includes(known, run.terms) { name_terms.add(run.terms) }
  }

  name_terms
}

// Returns how many of the slots, from the first, are a name or the beginning of one.
pub fn NameTrie.reach(self, known: [Text], slots: [Term?]) -> Size {
  proved require every slot in slots {
    if slot is some(term) { term < known.size }
  }

  claim every keys: List<Text> {
    if begins_with(known, slots, keys) { @has_beginning(keys) == (keys.size <= result) }
  }

  var entry = root
  for at, slot in slots {
    invariant @trie.is_entry(entry) and @trie.phrase(entry).size == at
    invariant at == 0 or begins_with(known, slots, @trie.phrase(entry))
    invariant every keys: List<Text> {
      if begins_with(known, slots, keys) and keys.size <= at { @has_beginning(keys) }
    }

    term = slot else return at
    prove every keys: List<Text> {
      if begins_with(known, slots, keys) and keys.size > at and @has_beginning(keys) {
        @has_beginning(@trie.phrase(entry) + [known[term]])
      }
    } by {
      beginning_has_an_entry(@trie, keys, at + 1)
    }

    entry = @find_next(entry, known[term]) else return at
  }

  slots.size
}

// Returns each name of more than max_words words that occurs at least min_count times. `found` has
// the runs of up to max_words words that do, and only those that begin a name are followed further.
pub fn NameTrie.find_long(
  self,
  known: [Text],
  text: [List<Term?>],
  found: [Run],
  max_words: Int,
  min_count: Int,
) -> List<Run> {
  proved require max_words >= 1, min_count >= 1, runs.uses_only(known, text)
  proved require runs.are_runs(text, found, 1, max_words, min_count)

  claim @are_names(known, text, result, max_words + 1, @longest, min_count)

  if @longest <= max_words { return [] }

  var beginnings = @beginnings_among(known, text, found, max_words, min_count), long = List<Run>()
  for size in max_words..@longest {
    // `beginnings` has all those of this size, and `long` has the names up to it.
    invariant @are_beginnings(known, text, beginnings, size, min_count)
    invariant @are_names(known, text, long, max_words + 1, size, min_count)

    beginnings = @extend_all(known, text, beginnings, size, min_count)
    whole = @whole_ones(beginnings)
    proof names_are_all(self, known, text, beginnings, whole, size + 1, min_count)
    long.append(whole)
  }

  long
}

// Returns the beginnings of one size.
fn NameTrie.beginnings_among(
  self,
  known: [Text],
  text: [List<Term?>],
  found: [Run],
  size: Int,
  min_count: Int,
) -> List<Beginning> {
  proved require size >= 1, min_count >= 1, runs.uses_only(known, text)
  proved require runs.are_runs(text, found, 1, size, min_count)

  claim @are_beginnings(known, text, result, size, min_count)

  var beginnings = List<Beginning>()
  for at, run in found {
    invariant every beginning in beginnings {
      every j in at..found.size { beginning.run.terms != found[j].terms }
    }

    proof runs.terms_are_known(known, text, run)
    if run.terms.size == size and @entry_of(known, run.terms) is some(entry) {
      beginnings.push(Beginning { run, entry })
    }
  }

  beginnings
}

// Returns the beginnings that are whole names.
fn NameTrie.whole_ones(self, beginnings: [Beginning]) -> List<Run> {
  proved require every beginning in beginnings { 0 <= beginning.entry < @trie.phrases.size }
  proved require beginnings.all_distinct(beginning => beginning.run.terms)

  claim @are_whole_ones(beginnings, result)

  beginnings
    .filter(beginning => @trie.entries.value_at(beginning.entry))
    .map(beginning => beginning.run)
}

// Given the beginnings of one size, returns those of the next.
fn NameTrie.extend_all(
  self,
  known: [Text],
  text: [List<Term?>],
  beginnings: [Beginning],
  size: Int,
  min_count: Int,
) -> List<Beginning> {
  proved require size >= 1, min_count >= 1, runs.uses_only(known, text)
  proved require @are_beginnings(known, text, beginnings, size, min_count)

  claim @are_beginnings(known, text, result, size + 1, min_count)

  var longer = List<Beginning>()
  for at, beginning in beginnings {
    invariant @are_some_beginnings(known, text, longer, size + 1, min_count)
    invariant every found in longer {
      every j in at..beginnings.size { found.run.terms[..size] != beginnings[j].run.terms }
    }

    longer.append(@extensions(known, text, beginning, min_count))
  }

  proof extensions_are_all(self, known, text, beginnings, longer, size, min_count)
  longer
}

// Returns the beginnings that are one word longer than this one, and common enough.
fn NameTrie.extensions(
  self,
  known: [Text],
  text: [List<Term?>],
  beginning: Beginning,
  min_count: Int,
) -> List<Beginning> {
  spec terms = beginning.run.terms

  proved require min_count >= 1, runs.uses_only(known, text), @is_beginning(known, text, beginning)

  claim @are_some_beginnings(known, text, result, terms.size + 1, min_count)
  claim every found in result { found.run.terms[..terms.size] == terms }
  claim @has_extensions(known, text, result, terms, min_count)

  extended = runs.extensions(text, beginning.run, min_count)
  spec all = extended

  var longer = List<Beginning>()
  for at, run in take extended {
    invariant @are_some_beginnings(known, text, longer, terms.size + 1, min_count)
    invariant every found in longer { found.run.terms[..terms.size] == terms }
    invariant every found in longer {
      every j in at..all.size { found.run.terms != all[j].terms }
    }

    invariant every done in all[..at] {
      if @begins_name(known, done.terms) { lists(longer, done.terms) }
    }

    proof runs.terms_are_known(known, text, run)
    key = known[run.terms[beginning.run.terms.size]]
    prove lexicon.spell(known, run.terms) == lexicon.spell(known, terms) + [key]
    if @find_next(beginning.entry, key) is some(entry) { longer.push(Beginning { run, entry }) }
  }

  longer
}

// Returns none if no name begins with the terms.
fn NameTrie.entry_of(self, known: [Text], terms: [Term]) -> Int? {
  proved require not terms.is_empty(), lexicon.are_known(known, terms)

  spec keys = lexicon.spell(known, terms)

  claim if result is some(entry) {
    @trie.is_entry_of(entry, keys)
  } else {
    not @has_beginning(keys)
  }

  var entry = root
  for at, term in terms {
    invariant @trie.is_entry_of(entry, keys[..at])

    proof beginning_has_an_entry(@trie, keys, at + 1)
    entry = try @find_next(entry, known[term])
  }

  entry
}

// Returns the entry for another's words and one more, or none if no name goes on that way.
fn NameTrie.find_next(self, entry: Int, key: Text) -> Int? {
  proved require @trie.is_entry(entry)

  spec keys = @trie.phrase(entry) + [key]
  claim if result is some(next) { @trie.is_entry_of(next, keys) } else { not @has_beginning(keys) }

  @trie.find_next(entry, key, proof_only(key))
}

// The phrase with these keys is a name.
pub spec fn NameTrie.has(self, keys: [Text]) -> Bool { @trie.get(keys, false) }

// The phrase with these keys is a name or the beginning of one.
pub spec fn NameTrie.has_beginning(self, keys: [Text]) -> Bool {
  claim if result { keys.size <= @longest }

  @trie.has(keys)
}

pub spec fn NameTrie.is_name(self, known: [Text], terms: [Term]) -> Bool {
  opaque

  claim if result { 1 <= terms.size <= @longest }

  lexicon.are_known(known, terms) and @has(lexicon.spell(known, terms))
}

// The set has a run's terms just when they're a name.
pub spec fn NameTrie.are_among(
  self,
  known: [Text],
  found: [Run],
  name_terms: Set<List<Term>>,
) -> Bool {
  every run in found { name_terms.has(run.terms) == @is_name(known, run.terms) }
}

// These are all the names of `shortest` to `longest` words that are common enough, once each.
pub spec fn NameTrie.are_names(
  self,
  known: [Text],
  text: [List<Term?>],
  found: [Run],
  shortest: Int,
  longest: Int,
  min_count: Int,
) -> Bool {
  found.all_distinct(run => run.terms)
    and (every run in found {
      runs.is_exact(text, run)
        and @is_name(known, run.terms)
        and shortest <= run.terms.size <= longest
        and run.places.size >= min_count
    })
    and every terms: List<Term> {
      if shortest <= terms.size <= longest
          and @is_name(known, terms)
          and runs.times(text, terms) >= min_count {
        runs.lists(found, terms)
      }
    }
}
