// What selection.stet's claims rest on.

part of phrases

// This is what `select` claims of its candidates and choices.
spec fn Extractor.has_selected(
  self,
  documents: [List<Text>],
  selection: Selection,
  min_count: Int,
) -> Bool {
  (keys, text) = (selection.keys, selection.text)
  min_count >= 1
    and @encodes(documents, keys, text)
    and keys.size <= Size.max_items()
    and @are_candidates(keys, text, size_of(documents), selection.proposed, min_count)
    and @names.are_among(keys, selection.proposed, selection.named)
    and fragments.are_chosen_from(selection.proposed, selection.named, selection.chosen)
}

// The text is the documents' encoding, and `keys` has the key of each of its terms.
spec fn Extractor.encodes(
  self,
  documents: [List<Text>],
  keys: [Text],
  text: [List<Term?>],
) -> Bool {
  lexicon.encodes_all(@lexicon, keys, documents, text) and lexicon.is_distinct(keys)
}

// This is `qualifies`, for terms.
spec fn Extractor.is_candidate(
  self,
  keys: [Text],
  text: [List<Term?>],
  token_count: Int,
  terms: [Term],
  min_count: Int,
) -> Bool {
  @is_eligible(keys, text, token_count, terms, min_count)
    and @background.has_less(lexicon.spell(keys, terms), runs.times(text, terms), token_count)
}

// The terms are a candidate, unless the background rules them out.
spec fn Extractor.is_eligible(
  self,
  keys: [Text],
  text: [List<Term?>],
  token_count: Int,
  terms: [Term],
  min_count: Int,
) -> Bool {
  terms.size >= 1
    and runs.times(text, terms) >= min_count
    and (@names.is_name(keys, terms)
      or terms.size <= @max_words and is_cohesive(text, token_count, terms))
}

// The runs are all the candidates, once each and with their exact places.
spec fn Extractor.are_candidates(
  self,
  keys: [Text],
  text: [List<Term?>],
  token_count: Int,
  found: [Run],
  min_count: Int,
) -> Bool {
  found.all_distinct(run => run.terms)
    and (every run in found {
      runs.is_exact(text, run)
        and lexicon.are_known(keys, run.terms)
        and run.places.size == runs.times(text, run.terms)
        and run.places.size >= min_count
        and @is_candidate(keys, text, token_count, run.terms, min_count)
    })
    and every terms: List<Term> {
      if @is_candidate(keys, text, token_count, terms, min_count) { runs.lists(found, terms) }
    }
}

// The runs are all the eligible ones, once each and with their exact places.
spec fn Extractor.are_eligible(
  self,
  keys: [Text],
  text: [List<Term?>],
  token_count: Int,
  found: [Run],
  min_count: Int,
) -> Bool {
  found.all_distinct(run => run.terms)
    and (every run in found {
      runs.is_exact(text, run)
        and lexicon.are_known(keys, run.terms)
        and run.places.size == runs.times(text, run.terms)
        and @is_eligible(keys, text, token_count, run.terms, min_count)
    })
    and every terms: List<Term> {
      if @is_eligible(keys, text, token_count, terms, min_count) { runs.lists(found, terms) }
    }
}

// An eligible run is either a repeated one that was kept, or a long name, and never both.
proof fn short_and_long_are_all(
  extractor: Extractor,
  keys: [Text],
  text: [List<Term?>],
  token_count: Int,
  repeated: [Run],
  short: [Run],
  long: [Run],
  min_count: Int,
) {
  spec names = extractor.names

  require runs.are_runs(text, repeated, 1, extractor.max_words, min_count)
  require names.are_names(keys, text, long, extractor.max_words + 1, names.longest, min_count)
  require every run in repeated {
    run.places.size == runs.times(text, run.terms) and lexicon.are_known(keys, run.terms)
  }

  require short.all_distinct(run => run.terms)
  require every run in short {
    repeated.has(run) and extractor.is_eligible(keys, text, token_count, run.terms, min_count)
  }

  require every run in repeated {
    if extractor.is_eligible(keys, text, token_count, run.terms, min_count) { short.has(run) }
  }

  require every run in long { run.places.size == runs.times(text, run.terms) }

  claim extractor.are_eligible(keys, text, token_count, short + long, min_count)
}

spec fn is_cohesive(text: [List<Term?>], token_count: Int, terms: [Term]) -> Bool {
  opaque

  every cut in 1..terms.size {
    cohesion.beats_chance(
      runs.times(text, terms),
      runs.times(text, terms[..cut]),
      runs.times(text, terms[cut..]),
      token_count,
    )
  }
}

// The halves of a run that's common enough are common enough too, so their counts are known.
proof fn parts_are_counted(
  text: [List<Term?>],
  found: [Run],
  frequencies: Frequencies,
  terms: [Term],
  min_count: Int,
  max_words: Int,
) {
  require runs.has_each(text, found, 1, max_words, min_count)
  require every run in found { frequencies.count(run.terms) == runs.times(text, run.terms) }
  require terms.size <= Size.max_items()
  require 1 <= terms.size <= max_words, runs.times(text, terms) >= min_count

  claim frequencies.has_parts(terms)
  claim is_cohesive(text, frequencies.token_count, terms)
    == every cut in 1..terms.size { frequencies.halves_attract(terms, cut) }

  prove every cut in 1..terms.size {
    frequencies.count(terms[..cut]) == runs.times(text, terms[..cut])
      and frequencies.count(terms[cut..]) == runs.times(text, terms[cut..])
  } by {
    runs.part_is_no_rarer(text, terms, 0, cut)
    runs.part_is_no_rarer(text, terms, cut, terms.size)
  }
}

proof fn sizes_agree(
  extractor: Extractor,
  documents: [List<Text>],
  keys: [Text],
  text: [List<Term?>],
) {
  require extractor.encodes(documents, keys, text)

  claim size_of(documents) == text.sum(terms => terms.size)
}

spec fn shows(documents: [List<Text>], phrase: Phrase, run: Run) -> Bool {
  phrase.occurrences == run.places
    and phrase.words.size == run.terms.size
    and is_verbatim(documents, phrase.words, run.places)
    and is_commonest(documents, phrase.words, run.places)
}
