// Shows that words which qualify are only left off the list for the reasons that guarantees.stet
// gives, and that a run cuts a name just when its words do.

part of phrases

// A list that the limit didn't cut short shows every choice, which is why nothing is missed.
proof fn whole_list_misses_none(
  extractor: Extractor,
  documents: [List<Text>],
  selection: Selection,
  best: [Int],
  phrases: [Phrase],
  min_count: Int,
) {
  require extractor.has_selected(documents, selection, min_count)
  require show_choices(documents, phrases, selection.chosen, best)

  claim if phrases.size == selection.chosen.size {
    every words: List<Text> {
      if extractor.qualifies(documents, words, min_count) {
        extractor.is_listed_or_hidden(documents, phrases, words, min_count)
      }
    }
  }

  if phrases.size == selection.chosen.size {
    all_are_shown(documents, selection.chosen, best, phrases)
    prove every words: List<Text> {
      if extractor.qualifies(documents, words, min_count) {
        extractor.is_listed_or_hidden(documents, phrases, words, min_count)
      }
    } by {
      none_is_missed(extractor, documents, selection, phrases, words, min_count)
    }
  }
}

proof fn none_is_missed(
  extractor: Extractor,
  documents: [List<Text>],
  selection: Selection,
  phrases: [Phrase],
  words: [Text],
  min_count: Int,
) {
  require extractor.has_selected(documents, selection, min_count)
  require words.size <= Size.max_items(), extractor.qualifies(documents, words, min_count)
  require every choice in selection.chosen {
    any phrase in phrases { shows(documents, phrase, choice.run) }
  }

  claim extractor.is_listed_or_hidden(documents, phrases, words, min_count)

  qualifying_words_were_proposed(extractor, documents, selection, words, min_count)
  prove every run in selection.proposed {
    if extractor.spells(selection.known, run.terms, words) {
      extractor.is_listed_or_hidden(documents, phrases, words, min_count)
    }
  } by {
    spelling_matches(extractor, documents, selection, run, words, min_count)
    cuts_agree(extractor, documents, selection, run, words, min_count)
    fragments.each_is_overlapped(selection.proposed, selection.name_terms, selection.chosen, run)
    overlaps_agree(extractor, documents, run, selection.chosen, phrases, words)
  }
}

proof fn overlaps_agree(
  extractor: Extractor,
  documents: [List<Text>],
  run: Run,
  chosen: [Choice],
  phrases: [Phrase],
  words: [Text],
) {
  require words.size == run.terms.size, extractor.has_exact_places(documents, words, run.places)
  require run.places.size == extractor.times_in_all(documents, words)
  require every choice in chosen {
    any phrase in phrases { shows(documents, phrase, choice.run) }
  }

  claim if fragments.is_overlapped_by_earlier(run, chosen) {
    any phrase in phrases { extractor.accounts_for(documents, phrase, words) }
  }

  claim if fragments.is_covered(run, chosen) {
    any phrase in phrases { extractor.covers_all(documents, phrase, words) }
  }

  claim if fragments.is_overlapped(run, chosen) {
    any phrase in phrases { extractor.overlaps_all(documents, phrase, words) }
  }
}

proof fn all_are_shown(documents: [List<Text>], chosen: [Choice], best: [Int], phrases: [Phrase]) {
  require show_choices(documents, phrases, chosen, best), best.size == chosen.size

  claim every choice in chosen {
    any phrase in phrases { shows(documents, phrase, choice.run) }
  }

  // There are as many different indexes as choices.
  pigeonhole_in_range(best, index => index, 0, chosen.size)
}

proof fn qualifying_words_were_proposed(
  extractor: Extractor,
  documents: [List<Text>],
  selection: Selection,
  words: [Text],
  min_count: Int,
) {
  spec known = selection.known

  require extractor.has_selected(documents, selection, min_count)
  require words.size <= Size.max_items(), extractor.qualifies(documents, words, min_count)

  claim any run in selection.proposed { extractor.spells(known, run.terms, words) }

  terms = extractor.terms_of(known, words)
  words_have_terms(extractor, documents, known, selection.text, words)
  candidate_qualifies(extractor, documents, known, selection.text, terms, words, min_count)
}

proof fn cuts_agree(
  extractor: Extractor,
  documents: [List<Text>],
  selection: Selection,
  run: Run,
  words: [Text],
  min_count: Int,
) {
  spec run_cuts = fragments.cuts_a_name(selection.proposed, selection.name_terms, run)

  require extractor.has_selected(documents, selection, min_count), selection.proposed.has(run)
  require extractor.spells(selection.known, run.terms, words)

  claim extractor.cuts_a_name(documents, words, min_count) == run_cuts

  spelling_matches(extractor, documents, selection, run, words, min_count)

  // A name that the run cuts is spelled by the tokens at its first place.
  prove every name in selection.proposed {
    if not selection.name_terms.has(run.terms)
        and selection.name_terms.has(name.terms)
        and fragments.always_cuts(run, name) {
      extractor.cuts_a_name(documents, words, min_count)
    }
  } by {
    form = first_form(documents, name)
    first_form_spells(extractor, documents, selection.known, selection.text, name)
    spelling_matches(extractor, documents, selection, name, form, min_count)
    always_cuts_agrees(extractor, documents, run, words, name, form)
  }

  // A name that the words cut was proposed.
  prove every form: List<Text> {
    if not extractor.is_name(words)
        and extractor.is_name(form)
        and extractor.qualifies(documents, form, min_count)
        and extractor.always_cuts(documents, words, form) {
      run_cuts
    }
  } by {
    qualifying_words_were_proposed(extractor, documents, selection, form, min_count)
    prove every name in selection.proposed {
      if extractor.spells(selection.known, name.terms, form) { run_cuts }
    } by {
      spelling_matches(extractor, documents, selection, name, form, min_count)
      always_cuts_agrees(extractor, documents, run, words, name, form)
    }
  }
}

spec fn first_form(documents: [List<Text>], run: Run) -> [Text] {
  place = run.places.first() else return []
  if not fits(documents, place, run.terms.size) { return [] }
  documents[place.document][place.start..place.start + run.terms.size]
}

proof fn first_form_spells(
  extractor: Extractor,
  documents: [List<Text>],
  known: [Text],
  text: [List<Term?>],
  run: Run,
) {
  require extractor.encodes(documents, known, text), runs.is_exact(text, run), run.places.size >= 1

  claim extractor.spells(known, run.terms, first_form(documents, run))
}

proof fn always_cuts_agrees(
  extractor: Extractor,
  documents: [List<Text>],
  run: Run,
  words: [Text],
  name: Run,
  form: [Text],
) {
  require words.size == run.terms.size, extractor.has_exact_places(documents, words, run.places)
  require form.size == name.terms.size, extractor.has_exact_places(documents, form, name.places)

  claim extractor.always_cuts(documents, words, form) == fragments.always_cuts(run, name)
}
