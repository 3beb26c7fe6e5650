// Carries what's known of a draft's terms over to the words of its link.

part of phrases

spec fn are_documents_of(places: [Place], indexes: [Size]) -> Bool {
  is_ascending(indexes) and every index: Size {
    indexes.has(index) == any place in places { place.document == index }
  }
}

spec fn Extractor.has_key(self, tokens: [Text], key: Text) -> Bool {
  any token in tokens { @lexicon.key(token) == key }
}

spec fn Extractor.are_terms_in(self, known: [Text], tokens: [Text], terms: Set<Term>) -> Bool {
  every term: Term {
    if term < known.size { terms.has(term) == @has_key(tokens, known[term]) }
  }
}

// The draft has the score, the documents and the added terms of the choice at its index.
spec fn comes_from(selection: Selection, in_query: Set<Term>, draft: Draft) -> Bool {
  0 <= draft.index < min(selection.chosen.size, selection.scores.size)
    and identical(draft.score, selection.scores[draft.index])
    and sums_up(draft, selection.chosen[draft.index].run, in_query)
}

spec fn sums_up(draft: Draft, run: Run, in_query: Set<Term>) -> Bool {
  opaque

  are_documents_of(run.places, draft.results) and every term: Term {
    draft.added.has(term) == (run.terms.has(term) and not in_query.has(term))
  }
}

spec fn are_all_drafts(selection: Selection, in_query: Set<Term>, found: [Draft]) -> Bool {
  (every draft in found { comes_from(selection, in_query, draft) })
    and every index in 0..selection.chosen.size {
      any draft in found { draft.index == index }
    }
}

spec fn is_form_of(documents: [List<Text>], words: [Text], run: Run) -> Bool {
  words.size == run.terms.size and is_verbatim(documents, words, run.places)
}

spec fn is_link_for(
  documents: [List<Text>],
  selection: Selection,
  draft: Draft,
  link: Link,
) -> Bool {
  0 <= draft.index < selection.chosen.size
    and is_form_of(documents, link.phrase.words, selection.chosen[draft.index].run)
    and link.results == draft.results
}

// Each choice is offered or ruled out, in whichever form it's shown.
spec fn Extractor.misses_none(
  self,
  documents: [List<Text>],
  query: [Text],
  selection: Selection,
  min_results: Int,
  links: [Link],
) -> Bool {
  opaque

  every choice in selection.chosen {
    every words: List<Text> {
      if is_form_of(documents, words, choice.run) {
        @is_offered_or_ruled_out(documents, query, words, min_results, links)
      }
    }
  }
}

// The draft has the results that the words occur in, and the terms of those that they add.
spec fn Extractor.describes(
  self,
  documents: [List<Text>],
  query: [Text],
  known: [Text],
  words: [Text],
  draft: Draft,
) -> Bool {
  opaque

  @are_results_of(documents, words, draft.results)
    and (every word in words {
      any term: Term { term < known.size and @lexicon.key(word) == known[term] }
    })
    and every term: Term {
      draft.added.has(term)
        == (term < known.size and @has_key(words, known[term]) and not @has_key(query, known[term]))
    }
}

// This is what it takes to make a draft of each choice, and then a link.
proof fn choices_occur(
  extractor: Extractor,
  documents: [List<Text>],
  selection: Selection,
  min_count: Int,
) {
  require extractor.has_selected(documents, selection, min_count)

  claim selection.scores.size == selection.chosen.size
  claim every choice in selection.chosen {
    choice.run.places.size >= 1
      and runs.in_reading_order(choice.run.places)
      and runs.fits(documents, choice.run)
  }
}

proof fn draft_leads_within(
  extractor: Extractor,
  documents: [List<Text>],
  selection: Selection,
  min_count: Int,
  in_query: Set<Term>,
  draft: Draft,
) {
  require extractor.has_selected(documents, selection, min_count)
  require comes_from(selection, in_query, draft)

  claim picking.leads_within(draft, documents.size)
}

proof fn form_describes_draft(
  extractor: Extractor,
  documents: [List<Text>],
  query: [Text],
  selection: Selection,
  min_count: Int,
  in_query: Set<Term>,
  draft: Draft,
  words: [Text],
) {
  spec known = selection.known

  require extractor.has_selected(documents, selection, min_count)
  require extractor.are_terms_in(known, query, in_query), comes_from(selection, in_query, draft)
  require is_form_of(documents, words, selection.chosen[draft.index].run)

  claim extractor.describes(documents, query, known, words, draft)

  run = selection.chosen[draft.index].run
  form_stands_for_its_run(extractor, documents, known, selection.text, run, words)
  run_describes_draft(extractor, documents, query, known, in_query, run, draft, words)
}

// With a whole selection in view, the search for this is long.
proof fn run_describes_draft(
  extractor: Extractor,
  documents: [List<Text>],
  query: [Text],
  known: [Text],
  in_query: Set<Term>,
  run: Run,
  draft: Draft,
  words: [Text],
) {
  require extractor.stands_for(documents, known, words, run), lexicon.is_distinct(known)
  require extractor.are_terms_in(known, query, in_query), sums_up(draft, run, in_query)

  claim extractor.describes(documents, query, known, words, draft)
}

proof fn words_match_terms(
  extractor: Extractor,
  documents: [List<Text>],
  query: [Text],
  known: [Text],
  words: [Text],
  draft: Draft,
) {
  require extractor.describes(documents, query, known, words, draft)

  claim extractor.are_results_of(documents, words, draft.results)
  claim extractor.adds_a_word(query, words) == not draft.added.is_empty()
}

proof fn repeats_match(
  extractor: Extractor,
  documents: [List<Text>],
  query: [Text],
  known: [Text],
  words: [Text],
  draft: Draft,
  other_words: [Text],
  other: Draft,
) {
  require extractor.describes(documents, query, known, words, draft)
  require extractor.describes(documents, query, known, other_words, other)

  claim picking.repeats(other, draft)
    == (draft.results == other.results or extractor.add_the_same(query, words, other_words))
}

proof fn links_match_their_drafts(
  extractor: Extractor,
  documents: [List<Text>],
  query: [Text],
  selection: Selection,
  min_count: Int,
  in_query: Set<Term>,
  picked: [Draft],
  links: [Link],
) {
  spec known = selection.known

  require extractor.has_selected(documents, selection, min_count)
  require extractor.are_terms_in(known, query, in_query)
  require links.size == picked.size, picking.has_no_repeats(picked)
  require every at, draft in picked {
    comes_from(selection, in_query, draft)
      and not draft.added.is_empty()
      and is_link_for(documents, selection, draft, links[at])
  }

  claim every at, link in links {
    extractor.describes(documents, query, known, link.phrase.words, picked[at])
  }

  claim every link in links {
    extractor.are_results_of(documents, link.phrase.words, link.results)
      and extractor.adds_a_word(query, link.phrase.words)
  }

  claim extractor.all_differ(query, links)

  prove every at, link in links {
    extractor.describes(documents, query, known, link.phrase.words, picked[at])
      and extractor.are_results_of(documents, link.phrase.words, link.results)
      and extractor.adds_a_word(query, link.phrase.words)
  } by {
    words = link.phrase.words
    form_describes_draft(
      extractor,
      documents,
      query,
      selection,
      min_count,
      in_query,
      picked[at],
      words,
    )
    words_match_terms(extractor, documents, query, known, words, picked[at])
  }

  prove every j in 0..links.size {
    every i in 0..j {
      not extractor.add_the_same(query, links[i].phrase.words, links[j].phrase.words)
    }
  } by {
    (a, b) = (links[i].phrase.words, links[j].phrase.words)
    repeats_match(extractor, documents, query, known, a, picked[i], b, picked[j])
  }
}

proof fn ascending_lists_match(a: [Size], b: [Size]) {
  require is_ascending(a), is_ascending(b)
  require every index: Size { a.has(index) == b.has(index) }
  decreases a.size

  claim a == b

  if a.size > 0 and b.size > 0 { ascending_lists_match(a[..a.size - 1], b[..b.size - 1]) }
}

proof fn draft_is_offered(
  extractor: Extractor,
  documents: [List<Text>],
  query: [Text],
  known: [Text],
  words: [Text],
  draft: Draft,
  min_results: Positive,
  picked: [Draft],
  links: [Link],
) {
  require extractor.describes(documents, query, known, words, draft), links.size == picked.size
  require every at, link in links {
    link.results == picked[at].results
      and extractor.describes(documents, query, known, link.phrase.words, picked[at])
  }

  require if min_results <= draft.results.size < documents.size and not draft.added.is_empty() {
    picking.is_repeated_in(draft, picked)
  }

  claim extractor.is_offered_or_ruled_out(documents, query, words, min_results, links)

  prove every reached: List<Size> {
    if extractor.are_results_of(documents, words, reached) { reached == draft.results }
  } by {
    ascending_lists_match(reached, draft.results)
  }

  // A repeat in terms is a repeat in words.
  prove every at, link in links {
    if picking.repeats(draft, picked[at]) {
      link.results == draft.results or extractor.add_the_same(query, link.phrase.words, words)
    }
  } by {
    // Each draft describes its own words.
    repeats_match(extractor, documents, query, known, link.phrase.words, picked[at], words, draft)
  }
}

proof fn choices_are_offered(
  extractor: Extractor,
  documents: [List<Text>],
  query: [Text],
  selection: Selection,
  min_count: Int,
  in_query: Set<Term>,
  min_results: Positive,
  found: [Draft],
  picked: [Draft],
  links: [Link],
) {
  spec known = selection.known

  require extractor.has_selected(documents, selection, min_count)
  require extractor.are_terms_in(known, query, in_query)
  require are_all_drafts(selection, in_query, found), links.size == picked.size
  require every at, link in links {
    link.results == picked[at].results
      and extractor.describes(documents, query, known, link.phrase.words, picked[at])
  }

  require every draft in found {
    if min_results <= draft.results.size < documents.size and not draft.added.is_empty() {
      picking.is_repeated_in(draft, picked)
    }
  }

  claim extractor.misses_none(documents, query, selection, min_results, links)

  prove every draft in found {
    every words: List<Text> {
      if is_form_of(documents, words, selection.chosen[draft.index].run) {
        extractor.is_offered_or_ruled_out(documents, query, words, min_results, links)
      }
    }
  } by {
    form_describes_draft(extractor, documents, query, selection, min_count, in_query, draft, words)
    draft_is_offered(extractor, documents, query, known, words, draft, min_results, picked, links)
  }
}

proof fn choices_are_listed(extractor: Extractor, documents: [List<Text>], options: Options) {
  require options.limit == 1 << 56

  claim if extractor.extract(documents, options) returns phrases {
    all = extractor.select(documents, options.min_count)
    every index, choice in all.chosen {
      any phrase in phrases {
        phrase.words == commonest_form(documents, choice.run)
          and phrase.occurrences == choice.run.places
          and identical(phrase.score, all.scores[index])
      }
    }
  }

  order = scoring.rank(extractor.select(documents, options.min_count).scores)
  pigeonhole_in_range(order, index => index, 0, order.size)
}
