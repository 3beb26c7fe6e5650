// Holds the names that the caller vouches for, and finds the long ones in a text.

import ./lexicon { Lexicon, Term }
import ./runs { Run }

// The names are a trie, so that neither their number nor their length slows a step through it. Each
// beginning of a name has an entry, whose key is the position of the entry for all but its last
// word, and then that word's key. Its value says whether it's a whole name.
pub type Names {
  entries: Map<(Int, Text), Bool> = Map(),
  // How many words the longest name has.
  pub readonly longest: Size = 0,
}

// A run that's a name or the beginning of one, and its entry.
data Beginning { run: Run, entry: Int }

// What stands before a name's first word.
const root = -1

// Leaves out the names that no phrase could match, since they have no words or have a boundary.
pub fn Names.new(lexicon: Lexicon, given: [List<Text>]) -> Names {
  var names = Names {}
  for words in given {
    if lexicon.phrase_keys(words) is some(keys) { names.add(keys) }
  }

  names
}

fn Names.add(edit self, keys: [Text]) {
  proved require not keys.is_empty()

  @longest = max(@longest, keys.size)
  var entry = root
  for key in keys { entry = @entries.position_or_insert((entry, key), false) }
  @entries.value_at(entry) = true
}

// Says whether the terms are a name. `known` has the key of each term.
pub fn Names.includes(self, known: [Text], terms: [Term]) -> Bool {
  proved require not terms.is_empty(), lexicon.are_known(known, terms)

  @entry_of(known, terms) is some(entry) and @entries.value_at(entry)
}

// Returns how many of the slots, from the first, are a name or the beginning of one.
pub fn Names.reach(self, known: [Text], slots: [Term?]) -> Size {
  proved require every slot in slots {
    if slot is some(term) { term < known.size }
  }

  var entry = root
  for at, slot in slots {
    term = slot else return at
    entry = @entry_after(entry, known[term]) else return at
  }

  slots.size
}

// Returns each name of more than max_words words that occurs at least min_count times. `found` has
// the runs of up to max_words words that do, and only those that begin a name are followed further.
pub fn Names.find_long(
  self,
  known: [Text],
  text: [List<Term?>],
  found: [Run],
  max_words: Int,
  min_count: Int,
) -> List<Run> {
  if @longest <= max_words { return [] }

  var beginnings = List<Beginning>(), long = List<Run>()
  for run in found {
    if run.terms.size == max_words and @entry_of(known, run.terms) is some(entry) {
      beginnings.push(Beginning { run, entry })
    }
  }

  for size in max_words..@longest {
    beginnings = @extend_all(known, text, beginnings, size, min_count)
    for beginning in beginnings {
      if @entries.value_at(beginning.entry) { long.push(beginning.run) }
    }
  }

  long
}

// Given the beginnings of one size, returns those of the next.
fn Names.extend_all(
  self,
  known: [Text],
  text: [List<Term?>],
  beginnings: [Beginning],
  size: Int,
  min_count: Int,
) -> List<Beginning> {
  var longer = List<Beginning>()
  for beginning in beginnings {
    extended = runs.extensions(text, beginning.run, min_count)
    for run in take extended {
      if @entry_after(beginning.entry, known[run.terms[size]]) is some(entry) {
        longer.push(Beginning { run, entry })
      }
    }
  }

  longer
}

// Returns none if no name begins with the terms.
fn Names.entry_of(self, known: [Text], terms: [Term]) -> Int? {
  proved require not terms.is_empty(), lexicon.are_known(known, terms)

  var entry = root
  for term in terms { entry = try @entry_after(entry, known[term]) }
  entry
}

// Returns the entry for another's words and one more, or none if no name goes on that way.
fn Names.entry_after(self, entry: Int, key: Text) -> Int? { @entries.position((entry, key)) }
