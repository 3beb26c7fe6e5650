// Carries what's known of a run's terms over to the words that are shown for it, and back.

part of phrases

// Each phrase shows the choice at its index, and no two show the same one.
spec fn show_choices(
  documents: [List<Text>],
  phrases: [Phrase],
  chosen: [Choice],
  indexes: [Int],
) -> Bool {
  phrases.size == indexes.size
    and indexes.all_distinct(index => index)
    and every at, index in indexes {
      0 <= index < chosen.size and shows(documents, phrases[at], chosen[index].run)
    }
}

// The words have the run's terms and places. They qualify, and don't always cut a name.
spec fn Extractor.is_fit_to_list(
  self,
  documents: [List<Text>],
  known: [Text],
  words: [Text],
  run: Run,
  min_count: Int,
) -> Bool {
  @stands_for(documents, known, words, run)
    and run.places.size == @times_in_all(documents, words)
    and @qualifies(documents, words, min_count)
    and not @cuts_a_name(documents, words, min_count)
}

// What's known of a chosen run holds for the words that are shown for it.
proof fn shown_phrase_is_fit(
  extractor: Extractor,
  documents: [List<Text>],
  selection: Selection,
  run: Run,
  phrase: Phrase,
  min_count: Int,
) {
  require extractor.has_selected(documents, selection, min_count), shows(documents, phrase, run)
  require any choice in selection.chosen { choice.run == run }

  claim extractor.is_fit_to_list(documents, selection.known, phrase.words, run, min_count)

  form_stands_for_its_run(extractor, documents, selection.known, selection.text, run, phrase.words)
  spelling_matches(extractor, documents, selection, run, phrase.words, min_count)
  cuts_agree(extractor, documents, selection, run, phrase.words, min_count)
}

// The words of each phrase are fit to list, and no two phrases are variants.
spec fn Extractor.are_fit_to_list(
  self,
  documents: [List<Text>],
  selection: Selection,
  best: [Int],
  phrases: [Phrase],
  min_count: Int,
) -> Bool {
  phrases.size == best.size
    and (every at, phrase in phrases {
      0 <= best[at] < selection.chosen.size
        and @is_fit_to_list(
          documents,
          selection.known,
          phrase.words,
          selection.chosen[best[at]].run,
          min_count,
        )
    })
    and every j in 0..phrases.size {
      every i in 0..j { @keys_of(phrases[i].words) != @keys_of(phrases[j].words) }
    }
}

// This goes by induction, since a step about every phrase only covers the calls of `fold` that
// return, and the next step couldn't use it.
proof fn shown_phrases_are_fit(
  extractor: Extractor,
  documents: [List<Text>],
  selection: Selection,
  best: [Int],
  phrases: [Phrase],
  min_count: Int,
) {
  spec known = selection.known
  spec chosen = selection.chosen

  require extractor.has_selected(documents, selection, min_count)
  require show_choices(documents, phrases, chosen, best)
  decreases phrases.size

  claim extractor.are_fit_to_list(documents, selection, best, phrases, min_count)

  if phrases.size > 0 {
    last = phrases.size - 1
    shown_phrases_are_fit(extractor, documents, selection, best[..last], phrases[..last], min_count)
    shown_phrase_is_fit(
      extractor,
      documents,
      selection,
      chosen[best[last]].run,
      phrases[last],
      min_count,
    )
    prove every at in 0..last {
      lexicon.spell(known, chosen[best[at]].run.terms)
        != lexicon.spell(known, chosen[best[last]].run.terms)
    } by {
      lexicon.keys_tell_terms_apart(known, chosen[best[at]].run.terms, chosen[best[last]].run.terms)
    }
  }
}

spec fn Extractor.stands_for(
  self,
  documents: [List<Text>],
  known: [Text],
  words: [Text],
  run: Run,
) -> Bool {
  @has_exact_places(documents, words, run.places)
    and (every word in words { not @is_boundary(word) })
    and @spells(known, run.terms, words)
    and lexicon.are_known(known, run.terms)
    and @keys_of(words) == lexicon.spell(known, run.terms)
}

proof fn form_stands_for_its_run(
  extractor: Extractor,
  documents: [List<Text>],
  known: [Text],
  text: [List<Term?>],
  run: Run,
  words: [Text],
) {
  require lexicon.encodes_all(extractor.lexicon, known, documents, text), lexicon.is_distinct(known)
  require runs.is_exact(text, run), is_verbatim(documents, words, run.places)
  require words.size == run.terms.size, words.size >= 1

  claim extractor.stands_for(documents, known, words, run)
}

proof fn given_names_are_held(extractor: Extractor, names: [List<Text>], words: [Text]) {
  spec keys = extractor.keys_of(words)

  require extractor.name_trie.has(keys)
    == any name in names { extractor.lexicon.is_phrase(name, keys) }

  claim extractor.is_name(words) == any name in names { extractor.are_variants(name, words) }
}

spec fn Extractor.spells(self, known: [Text], terms: [Term], words: [Text]) -> Bool {
  terms.size == words.size and every k in 0..terms.size {
    terms[k] < known.size and @lexicon.key(words[k]) == known[terms[k]]
  }
}

proof fn counts_agree(
  extractor: Extractor,
  documents: [List<Text>],
  known: [Text],
  text: [List<Term?>],
  terms: [Term],
  words: [Text],
) {
  require extractor.encodes(documents, known, text), extractor.spells(known, terms, words)

  claim extractor.times_in_all(documents, words) == runs.times(text, terms)

  prove every at in 0..text.size {
    extractor.times_in(documents[at], words) == runs.times_in(text[at], terms)
  } by {
    prove every start in 0..text[at].size {
      extractor.lexicon.begins_at(documents[at], extractor.keys_of(words), start)
        == runs.begins_at(text[at], terms, start)
    }
  }

  prove documents.map(tokens => extractor.times_in(tokens, words))
    == text.map(document => runs.times_in(document, terms))
}

proof fn candidate_qualifies(
  extractor: Extractor,
  documents: [List<Text>],
  known: [Text],
  text: [List<Term?>],
  terms: [Term],
  words: [Text],
  min_count: Int,
) {
  require extractor.encodes(documents, known, text), extractor.spells(known, terms, words)

  claim extractor.times_in_all(documents, words) == runs.times(text, terms)
  claim extractor.qualifies(documents, words, min_count)
    == extractor.is_candidate(known, text, size_of(documents), terms, min_count)

  counts_agree(extractor, documents, known, text, terms, words)
  prove every cut in 1..terms.size {
    extractor.times_in_all(documents, words[..cut]) == runs.times(text, terms[..cut])
      and extractor.times_in_all(documents, words[cut..]) == runs.times(text, terms[cut..])
  } by {
    counts_agree(extractor, documents, known, text, terms[..cut], words[..cut])
    counts_agree(extractor, documents, known, text, terms[cut..], words[cut..])
  }

  prove extractor.holds_together(documents, words) == is_cohesive(text, size_of(documents), terms)
}

proof fn qualifying_exceeds_chance(
  extractor: Extractor,
  documents: [List<Text>],
  words: [Text],
  min_count: Int,
) {
  require extractor.qualifies(documents, words, min_count)

  claim extractor.is_name(words) or extractor.exceeds_chance(documents, words)
}

// Words that occur in the documents have terms.
proof fn words_have_terms(
  extractor: Extractor,
  documents: [List<Text>],
  known: [Text],
  text: [List<Term?>],
  words: [Text],
) {
  require extractor.encodes(documents, known, text), extractor.times_in_all(documents, words) >= 1
  require known.size <= Size.max_items()

  claim extractor.spells(known, extractor.terms_of(known, words), words)

  keys = extractor.keys_of(words)
  prove every at in 0..documents.size {
    if extractor.times_in(documents[at], words) >= 1 { has_keys(known, keys) }
  } by {
    keys_are_known(extractor.lexicon, known, documents[at], text[at], keys, documents[at].size)
  }
}

spec fn has_keys(known: [Text], keys: [Text]) -> Bool {
  every key in keys { key != "" and known.has(key) }
}

proof fn keys_are_known(
  rules: Lexicon,
  known: [Text],
  tokens: [Text],
  slots: [Term?],
  keys: [Text],
  end: Int,
) {
  require lexicon.encodes(rules, known, tokens, slots), rules.times_before(tokens, keys, end) >= 1
  decreases end

  claim has_keys(known, keys)

  if not rules.begins_at(tokens, keys, end - 1) {
    keys_are_known(rules, known, tokens, slots, keys, end - 1)
  }
}

spec fn Extractor.terms_of(self, known: [Text], words: [Text]) -> [Term] {
  @keys_of(words).map(key => Term(min(known.find(key) else 0, 1 << 56)))
}

// The words qualify, and have the run's size and places. They're a name just when it is.
spec fn Extractor.matches(
  self,
  documents: [List<Text>],
  selection: Selection,
  run: Run,
  words: [Text],
  min_count: Int,
) -> Bool {
  words.size == run.terms.size
    and words.size >= 1
    and @qualifies(documents, words, min_count)
    and @times_in_all(documents, words) == run.places.size
    and @has_exact_places(documents, words, run.places)
    and @is_name(words) == selection.name_terms.has(run.terms)
}

proof fn spelling_matches(
  extractor: Extractor,
  documents: [List<Text>],
  selection: Selection,
  run: Run,
  words: [Text],
  min_count: Int,
) {
  spec known = selection.known

  require extractor.has_selected(documents, selection, min_count), selection.proposed.has(run)
  require extractor.spells(known, run.terms, words)

  claim extractor.matches(documents, selection, run, words, min_count)

  candidate_qualifies(extractor, documents, known, selection.text, run.terms, words, min_count)
  places_agree(extractor, documents, known, selection.text, run, words)
  prove extractor.keys_of(words) == lexicon.spell(known, run.terms)
}

proof fn places_agree(
  extractor: Extractor,
  documents: [List<Text>],
  known: [Text],
  text: [List<Term?>],
  run: Run,
  words: [Text],
) {
  require extractor.encodes(documents, known, text), extractor.spells(known, run.terms, words)
  require words.size >= 1, runs.is_exact(text, run)

  claim extractor.has_exact_places(documents, words, run.places)
}
