// What names.stet's claims rest on.

part of names

spec fn NameTrie.begins_name(self, known: [Text], terms: [Term]) -> Bool {
  opaque

  lexicon.are_known(known, terms) and @has_beginning(lexicon.spell(known, terms))
}

spec fn NameTrie.is_beginning(
  self,
  known: [Text],
  text: [List<Term?>],
  beginning: Beginning,
) -> Bool {
  opaque

  runs.is_exact(text, beginning.run)
    and lexicon.are_known(known, beginning.run.terms)
    and beginning.entry != root
    and @trie.is_entry_of(beginning.entry, lexicon.spell(known, beginning.run.terms))
}

spec fn NameTrie.are_some_beginnings(
  self,
  known: [Text],
  text: [List<Term?>],
  beginnings: [Beginning],
  size: Int,
  min_count: Int,
) -> Bool {
  beginnings.all_distinct(beginning => beginning.run.terms) and every beginning in beginnings {
    @is_beginning(known, text, beginning)
      and beginning.run.terms.size == size
      and beginning.run.places.size >= min_count
  }
}

// These are all the beginnings of one size that are common enough, once each.
spec fn NameTrie.are_beginnings(
  self,
  known: [Text],
  text: [List<Term?>],
  beginnings: [Beginning],
  size: Int,
  min_count: Int,
) -> Bool {
  @are_some_beginnings(known, text, beginnings, size, min_count) and every terms: List<Term> {
    if terms.size == size and @begins_name(known, terms) and runs.times(text, terms) >= min_count {
      lists(beginnings, terms)
    }
  }
}

spec fn lists(beginnings: [Beginning], terms: [Term]) -> Bool {
  any beginning in beginnings { beginning.run.terms == terms }
}

spec fn NameTrie.has_extensions(
  self,
  known: [Text],
  text: [List<Term?>],
  longer: [Beginning],
  terms: [Term],
  min_count: Int,
) -> Bool {
  every term: Term {
    if @begins_name(known, terms + [term]) and runs.times(text, terms + [term]) >= min_count {
      lists(longer, terms + [term])
    }
  }
}

proof fn extensions_are_all(
  name_trie: NameTrie,
  known: [Text],
  text: [List<Term?>],
  beginnings: [Beginning],
  longer: [Beginning],
  size: Int,
  min_count: Int,
) {
  require size >= 1, name_trie.are_beginnings(known, text, beginnings, size, min_count)
  require name_trie.are_some_beginnings(known, text, longer, size + 1, min_count)
  require every beginning in beginnings {
    name_trie.has_extensions(known, text, longer, beginning.run.terms, min_count)
  }

  claim name_trie.are_beginnings(known, text, longer, size + 1, min_count)

  prove every terms: List<Term> {
    if terms.size == size + 1
        and name_trie.begins_name(known, terms)
        and runs.times(text, terms) >= min_count {
      lists(longer, terms)
    }
  } by {
    // Without their last word, they begin a name and are common enough, so they were extended.
    runs.part_is_no_rarer(text, terms, 0, size)
    prove terms == terms[..size] + [terms[size]]
  }
}

spec fn NameTrie.is_whole(self, entry: Int) -> Bool {
  0 <= entry < @trie.entries.size and @trie.entries.entry_list()[entry].value
}

spec fn NameTrie.are_whole_ones(self, beginnings: [Beginning], whole: [Run]) -> Bool {
  whole.all_distinct(run => run.terms)
    and (every run in whole {
      any beginning in beginnings { beginning.run == run and @is_whole(beginning.entry) }
    })
    and every beginning in beginnings {
      if @is_whole(beginning.entry) { whole.has(beginning.run) }
    }
}

proof fn names_are_all(
  name_trie: NameTrie,
  known: [Text],
  text: [List<Term?>],
  beginnings: [Beginning],
  whole: [Run],
  size: Int,
  min_count: Int,
) {
  require name_trie.are_beginnings(known, text, beginnings, size, min_count)
  require name_trie.are_whole_ones(beginnings, whole)

  claim name_trie.are_names(known, text, whole, size, size, min_count)
}
