// Carries what's known of a run's terms over to the words that are shown for it, and back.

part of phrases

spec fn shows(documents: [List<Text>], phrase: Phrase, run: Run) -> Bool {
  phrase.occurrences == run.places
    and phrase.words.size == run.terms.size
    and is_verbatim(documents, phrase.words, run.places)
    and is_commonest(documents, phrase.words, run.places)
}

spec fn Extractor.stands_for(
  self,
  documents: [List<Text>],
  keys: [Text],
  words: [Text],
  run: Run,
) -> Bool {
  @has_exact_places(documents, words, run.places)
    and (every word in words { not @is_boundary(word) })
    and @spells(keys, run.terms, words)
    and lexicon.are_known(keys, run.terms)
    and @keys_of(words) == lexicon.spell(keys, run.terms)
}

proof fn form_stands_for_its_run(
  extractor: Extractor,
  documents: [List<Text>],
  keys: [Text],
  text: [List<Term?>],
  run: Run,
  words: [Text],
) {
  require lexicon.encodes_all(extractor.lexicon, keys, documents, text), lexicon.is_distinct(keys)
  require runs.is_exact(text, run), is_verbatim(documents, words, run.places)
  require words.size == run.terms.size, words.size >= 1

  claim extractor.stands_for(documents, keys, words, run)
}

proof fn given_names_are_held(extractor: Extractor, given: [List<Text>], words: [Text]) {
  spec keys = extractor.keys_of(words)

  require extractor.names.has(keys) == any name in given { extractor.lexicon.is_phrase(name, keys) }

  claim extractor.is_name(words) == any name in given { extractor.are_variants(name, words) }
}

// This is `qualifies`, for terms.
spec fn Extractor.is_candidate(
  self,
  keys: [Text],
  text: [List<Term?>],
  token_count: Int,
  terms: [Term],
  min_count: Int,
) -> Bool {
  @is_eligible(keys, text, token_count, terms, min_count)
    and @background.has_less(lexicon.spell(keys, terms), runs.times(text, terms), token_count)
}

// The terms are a candidate, unless the background rules them out.
spec fn Extractor.is_eligible(
  self,
  keys: [Text],
  text: [List<Term?>],
  token_count: Int,
  terms: [Term],
  min_count: Int,
) -> Bool {
  terms.size >= 1
    and runs.times(text, terms) >= min_count
    and (@names.is_name(keys, terms)
      or terms.size <= @max_words and is_cohesive(text, token_count, terms))
}

// The runs are all the candidates, once each and with their exact places.
spec fn Extractor.are_candidates(
  self,
  keys: [Text],
  text: [List<Term?>],
  token_count: Int,
  found: [Run],
  min_count: Int,
) -> Bool {
  found.all_distinct(run => run.terms)
    and (every run in found {
      runs.is_exact(text, run)
        and lexicon.are_known(keys, run.terms)
        and run.places.size == runs.times(text, run.terms)
        and run.places.size >= min_count
        and @is_candidate(keys, text, token_count, run.terms, min_count)
    })
    and every terms: List<Term> {
      if @is_candidate(keys, text, token_count, terms, min_count) { runs.lists(found, terms) }
    }
}

// The runs are all the eligible ones, once each and with their exact places.
spec fn Extractor.are_eligible(
  self,
  keys: [Text],
  text: [List<Term?>],
  token_count: Int,
  found: [Run],
  min_count: Int,
) -> Bool {
  found.all_distinct(run => run.terms)
    and (every run in found {
      runs.is_exact(text, run)
        and lexicon.are_known(keys, run.terms)
        and run.places.size == runs.times(text, run.terms)
        and @is_eligible(keys, text, token_count, run.terms, min_count)
    })
    and every terms: List<Term> {
      if @is_eligible(keys, text, token_count, terms, min_count) { runs.lists(found, terms) }
    }
}

// An eligible run is either a repeated one that was kept, or a long name, and never both.
proof fn short_and_long_are_all(
  extractor: Extractor,
  keys: [Text],
  text: [List<Term?>],
  token_count: Int,
  repeated: [Run],
  short: [Run],
  long: [Run],
  min_count: Int,
) {
  spec names = extractor.names

  require runs.are_runs(text, repeated, 1, extractor.max_words, min_count)
  require names.are_names(keys, text, long, extractor.max_words + 1, names.longest, min_count)
  require every run in repeated {
    run.places.size == runs.times(text, run.terms) and lexicon.are_known(keys, run.terms)
  }

  require short.all_distinct(run => run.terms)
  require every run in short {
    repeated.has(run) and extractor.is_eligible(keys, text, token_count, run.terms, min_count)
  }

  require every run in repeated {
    if extractor.is_eligible(keys, text, token_count, run.terms, min_count) { short.has(run) }
  }

  require every run in long { run.places.size == runs.times(text, run.terms) }

  claim extractor.are_eligible(keys, text, token_count, short + long, min_count)
}

spec fn is_cohesive(text: [List<Term?>], token_count: Int, terms: [Term]) -> Bool {
  opaque

  every cut in 1..terms.size {
    cohesion.beats_chance(
      runs.times(text, terms),
      runs.times(text, terms[..cut]),
      runs.times(text, terms[cut..]),
      token_count,
    )
  }
}

// The halves of a run that's common enough are common enough too, so their counts are known.
proof fn parts_are_counted(
  text: [List<Term?>],
  found: [Run],
  frequencies: Frequencies,
  terms: [Term],
  min_count: Int,
  max_words: Int,
) {
  require runs.has_each(text, found, 1, max_words, min_count)
  require every run in found { frequencies.count(run.terms) == runs.times(text, run.terms) }
  require terms.size <= Size.max_items()
  require 1 <= terms.size <= max_words, runs.times(text, terms) >= min_count

  claim frequencies.has_parts(terms)
  claim is_cohesive(text, frequencies.token_count, terms)
    == every cut in 1..terms.size { frequencies.halves_attract(terms, cut) }

  prove every cut in 1..terms.size {
    frequencies.count(terms[..cut]) == runs.times(text, terms[..cut])
      and frequencies.count(terms[cut..]) == runs.times(text, terms[cut..])
  } by {
    runs.part_is_no_rarer(text, terms, 0, cut)
    runs.part_is_no_rarer(text, terms, cut, terms.size)
  }
}

// The text is the documents' encoding, and `keys` has the key of each of its terms.
spec fn Extractor.encodes(
  self,
  documents: [List<Text>],
  keys: [Text],
  text: [List<Term?>],
) -> Bool {
  lexicon.encodes_all(@lexicon, keys, documents, text) and lexicon.is_distinct(keys)
}

spec fn Extractor.spells(self, keys: [Text], terms: [Term], words: [Text]) -> Bool {
  terms.size == words.size and every k in 0..terms.size {
    terms[k] < keys.size and @lexicon.key(words[k]) == keys[terms[k]]
  }
}

proof fn counts_agree(
  extractor: Extractor,
  documents: [List<Text>],
  keys: [Text],
  text: [List<Term?>],
  terms: [Term],
  words: [Text],
) {
  require extractor.encodes(documents, keys, text), extractor.spells(keys, terms, words)

  claim extractor.times_in_all(documents, words) == runs.times(text, terms)

  prove every at in 0..text.size {
    extractor.times_in(documents[at], words) == runs.times_in(text[at], terms)
  } by {
    prove every start in 0..text[at].size {
      extractor.lexicon.begins_at(documents[at], extractor.keys_of(words), start)
        == runs.begins_at(text[at], terms, start)
    }
  }

  prove documents.map(tokens => extractor.times_in(tokens, words))
    == text.map(document => runs.times_in(document, terms))
}

proof fn candidate_qualifies(
  extractor: Extractor,
  documents: [List<Text>],
  keys: [Text],
  text: [List<Term?>],
  terms: [Term],
  words: [Text],
  min_count: Int,
) {
  require extractor.encodes(documents, keys, text), extractor.spells(keys, terms, words)

  claim extractor.times_in_all(documents, words) == runs.times(text, terms)
  claim extractor.qualifies(documents, words, min_count)
    == extractor.is_candidate(keys, text, size_of(documents), terms, min_count)

  counts_agree(extractor, documents, keys, text, terms, words)
  prove extractor.keys_of(words) == lexicon.spell(keys, terms)
  prove every cut in 1..terms.size {
    extractor.times_in_all(documents, words[..cut]) == runs.times(text, terms[..cut])
      and extractor.times_in_all(documents, words[cut..]) == runs.times(text, terms[cut..])
  } by {
    counts_agree(extractor, documents, keys, text, terms[..cut], words[..cut])
    counts_agree(extractor, documents, keys, text, terms[cut..], words[cut..])
  }

  prove extractor.holds_together(documents, words) == is_cohesive(text, size_of(documents), terms)
}

proof fn qualifying_exceeds_chance(
  extractor: Extractor,
  documents: [List<Text>],
  words: [Text],
  min_count: Int,
) {
  require extractor.qualifies(documents, words, min_count)

  claim extractor.is_name(words) or extractor.exceeds_chance(documents, words)
}

proof fn all_are_shown(documents: [List<Text>], chosen: [Choice], best: [Int], phrases: [Phrase]) {
  require best.size == chosen.size, phrases.size == best.size, best.all_distinct(index => index)
  require every at, index in best {
    0 <= index < chosen.size and shows(documents, phrases[at], chosen[index].run)
  }

  claim every choice in chosen {
    any phrase in phrases { shows(documents, phrase, choice.run) }
  }

  pigeonhole_in_range(best, index => index, 0, chosen.size)
}

// Words that occur in the documents have terms.
proof fn words_have_terms(
  extractor: Extractor,
  documents: [List<Text>],
  keys: [Text],
  text: [List<Term?>],
  words: [Text],
) {
  require extractor.encodes(documents, keys, text), extractor.times_in_all(documents, words) >= 1
  require keys.size <= Size.max_items()

  claim extractor.spells(keys, extractor.terms_of(keys, words), words)

  wanted = extractor.keys_of(words)
  prove every at in 0..documents.size {
    if extractor.times_in(documents[at], words) >= 1 { has_keys(keys, wanted) }
  } by {
    keys_are_known(extractor.lexicon, keys, documents[at], text[at], wanted, documents[at].size)
  }
}

spec fn has_keys(keys: [Text], wanted: [Text]) -> Bool {
  every key in wanted { key != "" and keys.has(key) }
}

proof fn keys_are_known(
  rules: Lexicon,
  keys: [Text],
  tokens: [Text],
  slots: [Term?],
  wanted: [Text],
  end: Int,
) {
  require lexicon.encodes(rules, keys, tokens, slots), rules.times_before(tokens, wanted, end) >= 1
  decreases end

  claim has_keys(keys, wanted)

  if not rules.begins_at(tokens, wanted, end - 1) {
    keys_are_known(rules, keys, tokens, slots, wanted, end - 1)
  }
}

spec fn Extractor.terms_of(self, keys: [Text], words: [Text]) -> [Term] {
  @keys_of(words).map(key => Term(min(keys.find(key) else 0, 1 << 56)))
}

// This is what `select` claims of its candidates and choices.
spec fn Extractor.has_selected(
  self,
  documents: [List<Text>],
  selection: Selection,
  min_count: Int,
) -> Bool {
  (keys, text) = (selection.keys, selection.text)
  min_count >= 1
    and @encodes(documents, keys, text)
    and keys.size <= Size.max_items()
    and @are_candidates(keys, text, size_of(documents), selection.proposed, min_count)
    and @names.are_among(keys, selection.proposed, selection.named)
    and fragments.are_chosen_from(selection.proposed, selection.named, selection.chosen)
}

// The words qualify, and have the run's size and places. They're a name just when it is.
spec fn Extractor.matches(
  self,
  documents: [List<Text>],
  selection: Selection,
  run: Run,
  words: [Text],
  min_count: Int,
) -> Bool {
  words.size == run.terms.size
    and words.size >= 1
    and @qualifies(documents, words, min_count)
    and @times_in_all(documents, words) == run.places.size
    and @has_exact_places(documents, words, run.places)
    and @is_name(words) == selection.named.has(run.terms)
}

proof fn spelling_matches(
  extractor: Extractor,
  documents: [List<Text>],
  selection: Selection,
  run: Run,
  words: [Text],
  min_count: Int,
) {
  spec keys = selection.keys

  require extractor.has_selected(documents, selection, min_count), selection.proposed.has(run)
  require extractor.spells(keys, run.terms, words)

  claim extractor.matches(documents, selection, run, words, min_count)

  candidate_qualifies(extractor, documents, keys, selection.text, run.terms, words, min_count)
  places_agree(extractor, documents, keys, selection.text, run, words)
  prove extractor.keys_of(words) == lexicon.spell(keys, run.terms)
}

proof fn places_agree(
  extractor: Extractor,
  documents: [List<Text>],
  keys: [Text],
  text: [List<Term?>],
  run: Run,
  words: [Text],
) {
  require extractor.encodes(documents, keys, text), extractor.spells(keys, run.terms, words)
  require words.size >= 1, runs.is_exact(text, run)

  claim extractor.has_exact_places(documents, words, run.places)
}

proof fn qualifying_words_were_proposed(
  extractor: Extractor,
  documents: [List<Text>],
  selection: Selection,
  words: [Text],
  min_count: Int,
) {
  spec keys = selection.keys

  require extractor.has_selected(documents, selection, min_count)
  require words.size <= Size.max_items(), extractor.qualifies(documents, words, min_count)

  claim any run in selection.proposed { extractor.spells(keys, run.terms, words) }

  terms = extractor.terms_of(keys, words)
  words_have_terms(extractor, documents, keys, selection.text, words)
  candidate_qualifies(extractor, documents, keys, selection.text, terms, words, min_count)
}

proof fn none_is_missed(
  extractor: Extractor,
  documents: [List<Text>],
  selection: Selection,
  phrases: [Phrase],
  words: [Text],
  min_count: Int,
) {
  require extractor.has_selected(documents, selection, min_count)
  require words.size <= Size.max_items(), extractor.qualifies(documents, words, min_count)
  require every choice in selection.chosen {
    any phrase in phrases { shows(documents, phrase, choice.run) }
  }

  claim extractor.is_listed_or_hidden(documents, phrases, words, min_count)

  qualifying_words_were_proposed(extractor, documents, selection, words, min_count)
  prove every run in selection.proposed {
    if extractor.spells(selection.keys, run.terms, words) {
      extractor.is_listed_or_hidden(documents, phrases, words, min_count)
    }
  } by {
    spelling_matches(extractor, documents, selection, run, words, min_count)
    cuts_agree(extractor, documents, selection, run, words, min_count)
    fragments.each_is_overlapped(selection.proposed, selection.named, selection.chosen, run)
    words_are_accounted_for(extractor, documents, run, selection.chosen, phrases, words)
  }
}

proof fn words_are_accounted_for(
  extractor: Extractor,
  documents: [List<Text>],
  run: Run,
  chosen: [Choice],
  phrases: [Phrase],
  words: [Text],
) {
  require words.size == run.terms.size, extractor.has_exact_places(documents, words, run.places)
  require run.places.size == extractor.times_in_all(documents, words)
  require every choice in chosen {
    any phrase in phrases { shows(documents, phrase, choice.run) }
  }

  claim if fragments.is_accounted_for(run, chosen) {
    any phrase in phrases { extractor.accounts_for(documents, phrase, words) }
  }

  claim if fragments.is_kept_whole(run, chosen) {
    any phrase in phrases { extractor.covers_all(documents, phrase, words) }
  }

  claim if fragments.has_overlap(run, chosen) {
    any phrase in phrases { extractor.overlaps_all(documents, phrase, words) }
  }
}

proof fn sizes_agree(
  extractor: Extractor,
  documents: [List<Text>],
  keys: [Text],
  text: [List<Term?>],
) {
  require extractor.encodes(documents, keys, text)

  claim size_of(documents) == text.sum(terms => terms.size)
}
