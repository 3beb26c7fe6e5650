// Carries what's known of a run's terms over to the words that are shown for it, and back.

part of phrases

spec fn Extractor.stands_for(
  self,
  documents: [List<Text>],
  keys: [Text],
  words: [Text],
  run: Run,
) -> Bool {
  @has_exact_places(documents, words, run.places)
    and (every word in words { not @is_boundary(word) })
    and @spells(keys, run.terms, words)
    and lexicon.are_known(keys, run.terms)
    and @keys_of(words) == lexicon.spell(keys, run.terms)
}

proof fn form_stands_for_its_run(
  extractor: Extractor,
  documents: [List<Text>],
  keys: [Text],
  text: [List<Term?>],
  run: Run,
  words: [Text],
) {
  require lexicon.encodes_all(extractor.lexicon, keys, documents, text), lexicon.is_distinct(keys)
  require runs.is_exact(text, run), is_verbatim(documents, words, run.places)
  require words.size == run.terms.size, words.size >= 1

  claim extractor.stands_for(documents, keys, words, run)
}

proof fn given_names_are_held(extractor: Extractor, given: [List<Text>], words: [Text]) {
  spec keys = extractor.keys_of(words)

  require extractor.names.has(keys) == any name in given { extractor.lexicon.is_phrase(name, keys) }

  claim extractor.is_name(words) == any name in given { extractor.are_variants(name, words) }
}

spec fn Extractor.spells(self, keys: [Text], terms: [Term], words: [Text]) -> Bool {
  terms.size == words.size and every k in 0..terms.size {
    terms[k] < keys.size and @lexicon.key(words[k]) == keys[terms[k]]
  }
}

proof fn counts_agree(
  extractor: Extractor,
  documents: [List<Text>],
  keys: [Text],
  text: [List<Term?>],
  terms: [Term],
  words: [Text],
) {
  require extractor.encodes(documents, keys, text), extractor.spells(keys, terms, words)

  claim extractor.times_in_all(documents, words) == runs.times(text, terms)

  prove every at in 0..text.size {
    extractor.times_in(documents[at], words) == runs.times_in(text[at], terms)
  } by {
    prove every start in 0..text[at].size {
      extractor.lexicon.begins_at(documents[at], extractor.keys_of(words), start)
        == runs.begins_at(text[at], terms, start)
    }
  }

  prove documents.map(tokens => extractor.times_in(tokens, words))
    == text.map(document => runs.times_in(document, terms))
}

proof fn candidate_qualifies(
  extractor: Extractor,
  documents: [List<Text>],
  keys: [Text],
  text: [List<Term?>],
  terms: [Term],
  words: [Text],
  min_count: Int,
) {
  require extractor.encodes(documents, keys, text), extractor.spells(keys, terms, words)

  claim extractor.times_in_all(documents, words) == runs.times(text, terms)
  claim extractor.qualifies(documents, words, min_count)
    == extractor.is_candidate(keys, text, size_of(documents), terms, min_count)

  counts_agree(extractor, documents, keys, text, terms, words)
  prove extractor.keys_of(words) == lexicon.spell(keys, terms)
  prove every cut in 1..terms.size {
    extractor.times_in_all(documents, words[..cut]) == runs.times(text, terms[..cut])
      and extractor.times_in_all(documents, words[cut..]) == runs.times(text, terms[cut..])
  } by {
    counts_agree(extractor, documents, keys, text, terms[..cut], words[..cut])
    counts_agree(extractor, documents, keys, text, terms[cut..], words[cut..])
  }

  prove extractor.holds_together(documents, words) == is_cohesive(text, size_of(documents), terms)
}

proof fn qualifying_exceeds_chance(
  extractor: Extractor,
  documents: [List<Text>],
  words: [Text],
  min_count: Int,
) {
  require extractor.qualifies(documents, words, min_count)

  claim extractor.is_name(words) or extractor.exceeds_chance(documents, words)
}

// Words that occur in the documents have terms.
proof fn words_have_terms(
  extractor: Extractor,
  documents: [List<Text>],
  keys: [Text],
  text: [List<Term?>],
  words: [Text],
) {
  require extractor.encodes(documents, keys, text), extractor.times_in_all(documents, words) >= 1
  require keys.size <= Size.max_items()

  claim extractor.spells(keys, extractor.terms_of(keys, words), words)

  wanted = extractor.keys_of(words)
  prove every at in 0..documents.size {
    if extractor.times_in(documents[at], words) >= 1 { has_keys(keys, wanted) }
  } by {
    keys_are_known(extractor.lexicon, keys, documents[at], text[at], wanted, documents[at].size)
  }
}

spec fn has_keys(keys: [Text], wanted: [Text]) -> Bool {
  every key in wanted { key != "" and keys.has(key) }
}

proof fn keys_are_known(
  rules: Lexicon,
  keys: [Text],
  tokens: [Text],
  slots: [Term?],
  wanted: [Text],
  end: Int,
) {
  require lexicon.encodes(rules, keys, tokens, slots), rules.times_before(tokens, wanted, end) >= 1
  decreases end

  claim has_keys(keys, wanted)

  if not rules.begins_at(tokens, wanted, end - 1) {
    keys_are_known(rules, keys, tokens, slots, wanted, end - 1)
  }
}

spec fn Extractor.terms_of(self, keys: [Text], words: [Text]) -> [Term] {
  @keys_of(words).map(key => Term(min(keys.find(key) else 0, 1 << 56)))
}

// The words qualify, and have the run's size and places. They're a name just when it is.
spec fn Extractor.matches(
  self,
  documents: [List<Text>],
  selection: Selection,
  run: Run,
  words: [Text],
  min_count: Int,
) -> Bool {
  words.size == run.terms.size
    and words.size >= 1
    and @qualifies(documents, words, min_count)
    and @times_in_all(documents, words) == run.places.size
    and @has_exact_places(documents, words, run.places)
    and @is_name(words) == selection.named.has(run.terms)
}

proof fn spelling_matches(
  extractor: Extractor,
  documents: [List<Text>],
  selection: Selection,
  run: Run,
  words: [Text],
  min_count: Int,
) {
  spec keys = selection.keys

  require extractor.has_selected(documents, selection, min_count), selection.proposed.has(run)
  require extractor.spells(keys, run.terms, words)

  claim extractor.matches(documents, selection, run, words, min_count)

  candidate_qualifies(extractor, documents, keys, selection.text, run.terms, words, min_count)
  places_agree(extractor, documents, keys, selection.text, run, words)
  prove extractor.keys_of(words) == lexicon.spell(keys, run.terms)
}

proof fn places_agree(
  extractor: Extractor,
  documents: [List<Text>],
  keys: [Text],
  text: [List<Term?>],
  run: Run,
  words: [Text],
) {
  require extractor.encodes(documents, keys, text), extractor.spells(keys, run.terms, words)
  require words.size >= 1, runs.is_exact(text, run)

  claim extractor.has_exact_places(documents, words, run.places)
}
