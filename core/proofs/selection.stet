// What selection.stet's claims rest on.

part of phrases

// An eligible run is either a repeated one that was kept, or a long name, and never both.
proof fn short_and_long_are_all(
  extractor: Extractor,
  known: [Text],
  text: [List<Term?>],
  token_count: Int,
  repeated: [Run],
  short: [Run],
  long: [Run],
  min_count: Int,
) {
  spec name_trie = extractor.name_trie

  require runs.are_runs(text, repeated, 1, extractor.max_words, min_count)
  require name_trie.are_names(
    known,
    text,
    long,
    extractor.max_words + 1,
    name_trie.longest,
    min_count,
  )
  require every run in repeated {
    run.places.size == runs.times(text, run.terms) and lexicon.are_known(known, run.terms)
  }

  require short.all_distinct(run => run.terms)
  require every run in short {
    repeated.has(run) and extractor.is_eligible(known, text, token_count, run.terms, min_count)
  }

  require every run in repeated {
    if extractor.is_eligible(known, text, token_count, run.terms, min_count) { short.has(run) }
  }

  require every run in long { run.places.size == runs.times(text, run.terms) }

  claim are_counted(known, text, short + long)
  claim every terms: List<Term> {
    runs.lists(short + long, terms)
      == extractor.is_eligible(known, text, token_count, terms, min_count)
  }
}

// The halves of a run that's common enough are common enough too, so their counts are known.
proof fn parts_are_counted(
  text: [List<Term?>],
  found: [Run],
  frequencies: Frequencies,
  terms: [Term],
  min_count: Int,
  max_words: Int,
) {
  require runs.has_each(text, found, 1, max_words, min_count)
  require every run in found { frequencies.count(run.terms) == runs.times(text, run.terms) }
  require terms.size <= Size.max_items()
  require 1 <= terms.size <= max_words, runs.times(text, terms) >= min_count

  claim frequencies.has_parts(terms)
  claim is_cohesive(text, frequencies.token_count, terms)
    == every cut in 1..terms.size { frequencies.halves_attract(terms, cut) }

  prove every cut in 1..terms.size {
    frequencies.count(terms[..cut]) == runs.times(text, terms[..cut])
      and frequencies.count(terms[cut..]) == runs.times(text, terms[cut..])
  } by {
    runs.part_is_no_rarer(text, terms, 0, cut)
    runs.part_is_no_rarer(text, terms, cut, terms.size)
  }
}

proof fn sizes_agree(
  extractor: Extractor,
  documents: [List<Text>],
  known: [Text],
  text: [List<Term?>],
) {
  require extractor.encodes(documents, known, text)

  claim size_of(documents) == text.sum(terms => terms.size)
}
