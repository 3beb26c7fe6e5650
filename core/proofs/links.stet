// Carries what's known of a candidate's terms over to the words of its link.

part of phrases

spec fn are_documents_of(places: [Place], indexes: [Size]) -> Bool {
  is_ascending(indexes) and every index: Size {
    indexes.has(index) == any place in places { place.document == index }
  }
}

spec fn Extractor.has_key(self, tokens: [Text], key: Text) -> Bool {
  any token in tokens { @lexicon.key(token) == key }
}

spec fn Extractor.are_terms_in(self, known: [Text], tokens: [Text], terms: Set<Term>) -> Bool {
  every term: Term {
    if term < known.size { terms.has(term) == @has_key(tokens, known[term]) }
  }
}

// The candidate has the score, the documents and the added terms of the choice at its index.
spec fn comes_from(selection: Selection, in_query: Set<Term>, candidate: Candidate) -> Bool {
  0 <= candidate.index < min(selection.chosen.size, selection.scores.size)
    and identical(candidate.score, selection.scores[candidate.index])
    and sums_up(candidate, selection.chosen[candidate.index].run, in_query)
}

spec fn sums_up(candidate: Candidate, run: Run, in_query: Set<Term>) -> Bool {
  opaque

  are_documents_of(run.places, candidate.results) and every term: Term {
    candidate.added.has(term) == (run.terms.has(term) and not in_query.has(term))
  }
}

spec fn are_all_candidates(selection: Selection, in_query: Set<Term>, found: [Candidate]) -> Bool {
  (every candidate in found { comes_from(selection, in_query, candidate) })
    and every index in 0..selection.chosen.size {
      any candidate in found { candidate.index == index }
    }
}

spec fn is_form_of(documents: [List<Text>], words: [Text], run: Run) -> Bool {
  words.size == run.terms.size and is_verbatim(documents, words, run.places)
}

spec fn is_link_for(
  documents: [List<Text>],
  selection: Selection,
  candidate: Candidate,
  link: Link,
) -> Bool {
  0 <= candidate.index < selection.chosen.size
    and is_form_of(documents, link.phrase.words, selection.chosen[candidate.index].run)
    and link.results == candidate.results
}

// Each choice is offered or ruled out, in whichever form it's shown.
spec fn Extractor.misses_none(
  self,
  documents: [List<Text>],
  query: [Text],
  selection: Selection,
  min_results: Int,
  links: [Link],
) -> Bool {
  opaque

  every choice in selection.chosen {
    every words: List<Text> {
      if is_form_of(documents, words, choice.run) {
        @is_offered_or_ruled_out(documents, query, words, min_results, links)
      }
    }
  }
}

// The candidate has the results that the words occur in, and the terms of those that they add.
spec fn Extractor.describes(
  self,
  documents: [List<Text>],
  query: [Text],
  known: [Text],
  words: [Text],
  candidate: Candidate,
) -> Bool {
  opaque

  @are_results_of(documents, words, candidate.results)
    and (every word in words {
      any term: Term { term < known.size and @lexicon.key(word) == known[term] }
    })
    and every term: Term {
      candidate.added.has(term)
        == (term < known.size and @has_key(words, known[term]) and not @has_key(query, known[term]))
    }
}

proof fn candidate_leads_within(
  extractor: Extractor,
  documents: [List<Text>],
  selection: Selection,
  min_count: Int,
  in_query: Set<Term>,
  candidate: Candidate,
) {
  require extractor.has_selected(documents, selection, min_count)
  require comes_from(selection, in_query, candidate)

  claim picking.leads_within(candidate, documents.size)
}

proof fn form_describes_candidate(
  extractor: Extractor,
  documents: [List<Text>],
  query: [Text],
  selection: Selection,
  min_count: Int,
  in_query: Set<Term>,
  candidate: Candidate,
  words: [Text],
) {
  spec known = selection.known

  require extractor.has_selected(documents, selection, min_count)
  require extractor.are_terms_in(known, query, in_query), comes_from(selection, in_query, candidate)
  require is_form_of(documents, words, selection.chosen[candidate.index].run)

  claim extractor.describes(documents, query, known, words, candidate)

  run = selection.chosen[candidate.index].run
  form_stands_for_its_run(extractor, documents, known, selection.text, run, words)
}

proof fn words_match_terms(
  extractor: Extractor,
  documents: [List<Text>],
  query: [Text],
  known: [Text],
  words: [Text],
  candidate: Candidate,
) {
  require extractor.describes(documents, query, known, words, candidate)

  claim extractor.are_results_of(documents, words, candidate.results)
  claim extractor.adds_a_word(query, words) == not candidate.added.is_empty()
}

proof fn repeats_match(
  extractor: Extractor,
  documents: [List<Text>],
  query: [Text],
  known: [Text],
  words: [Text],
  candidate: Candidate,
  other_words: [Text],
  other: Candidate,
) {
  require extractor.describes(documents, query, known, words, candidate)
  require extractor.describes(documents, query, known, other_words, other)

  claim picking.repeats(other, candidate)
    == (candidate.results == other.results or extractor.add_the_same(query, words, other_words))
}

proof fn links_match_their_candidates(
  extractor: Extractor,
  documents: [List<Text>],
  query: [Text],
  selection: Selection,
  min_count: Int,
  in_query: Set<Term>,
  picked: [Candidate],
  links: [Link],
) {
  spec known = selection.known

  require extractor.has_selected(documents, selection, min_count)
  require extractor.are_terms_in(known, query, in_query)
  require links.size == picked.size, picking.has_no_repeats(picked)
  require every at, candidate in picked {
    comes_from(selection, in_query, candidate)
      and not candidate.added.is_empty()
      and is_link_for(documents, selection, candidate, links[at])
  }

  claim every at, link in links {
    extractor.describes(documents, query, known, link.phrase.words, picked[at])
  }

  claim every link in links {
    extractor.are_results_of(documents, link.phrase.words, link.results)
      and extractor.adds_a_word(query, link.phrase.words)
  }

  claim extractor.all_differ(query, links)

  prove every at, link in links {
    extractor.describes(documents, query, known, link.phrase.words, picked[at])
      and extractor.are_results_of(documents, link.phrase.words, link.results)
      and extractor.adds_a_word(query, link.phrase.words)
  } by {
    words = link.phrase.words
    form_describes_candidate(
      extractor,
      documents,
      query,
      selection,
      min_count,
      in_query,
      picked[at],
      words,
    )
    words_match_terms(extractor, documents, query, known, words, picked[at])
  }

  prove every j in 0..links.size {
    every i in 0..j {
      not extractor.add_the_same(query, links[i].phrase.words, links[j].phrase.words)
    }
  } by {
    (a, b) = (links[i].phrase.words, links[j].phrase.words)
    repeats_match(extractor, documents, query, known, a, picked[i], b, picked[j])
  }
}

proof fn ascending_lists_match(a: [Size], b: [Size]) {
  require is_ascending(a), is_ascending(b)
  require every index: Size { a.has(index) == b.has(index) }
  decreases a.size

  claim a == b

  if a.size > 0 and b.size > 0 { ascending_lists_match(a[..a.size - 1], b[..b.size - 1]) }
}

proof fn candidate_is_offered(
  extractor: Extractor,
  documents: [List<Text>],
  query: [Text],
  known: [Text],
  words: [Text],
  candidate: Candidate,
  min_results: Positive,
  picked: [Candidate],
  links: [Link],
) {
  require extractor.describes(documents, query, known, words, candidate), links.size == picked.size
  require every at, link in links {
    link.results == picked[at].results
      and extractor.describes(documents, query, known, link.phrase.words, picked[at])
  }

  require if min_results <= candidate.results.size < documents.size
      and not candidate.added.is_empty() {
    picking.is_repeated_in(candidate, picked)
  }

  claim extractor.is_offered_or_ruled_out(documents, query, words, min_results, links)

  prove every reached: List<Size> {
    if extractor.are_results_of(documents, words, reached) { reached == candidate.results }
  } by {
    ascending_lists_match(reached, candidate.results)
  }

  // A repeat in terms is a repeat in words.
  prove every at, link in links {
    if picking.repeats(candidate, picked[at]) {
      link.results == candidate.results or extractor.add_the_same(query, link.phrase.words, words)
    }
  } by {
    // Each candidate describes its own words.
    repeats_match(
      extractor,
      documents,
      query,
      known,
      link.phrase.words,
      picked[at],
      words,
      candidate,
    )
  }
}

proof fn choices_are_offered(
  extractor: Extractor,
  documents: [List<Text>],
  query: [Text],
  selection: Selection,
  min_count: Int,
  in_query: Set<Term>,
  min_results: Positive,
  found: [Candidate],
  picked: [Candidate],
  links: [Link],
) {
  spec known = selection.known

  require extractor.has_selected(documents, selection, min_count)
  require extractor.are_terms_in(known, query, in_query)
  require are_all_candidates(selection, in_query, found), links.size == picked.size
  require every at, link in links {
    link.results == picked[at].results
      and extractor.describes(documents, query, known, link.phrase.words, picked[at])
  }

  require every candidate in found {
    if min_results <= candidate.results.size < documents.size and not candidate.added.is_empty() {
      picking.is_repeated_in(candidate, picked)
    }
  }

  claim extractor.misses_none(documents, query, selection, min_results, links)

  prove every candidate in found {
    every words: List<Text> {
      if is_form_of(documents, words, selection.chosen[candidate.index].run) {
        extractor.is_offered_or_ruled_out(documents, query, words, min_results, links)
      }
    }
  } by {
    form_describes_candidate(
      extractor, documents, query, selection, min_count, in_query, candidate, words,
    )
    candidate_is_offered(
      extractor, documents, query, known, words, candidate, min_results, picked, links,
    )
  }
}

proof fn choices_are_listed(extractor: Extractor, documents: [List<Text>], options: Options) {
  require options.limit == 1 << 56

  claim if extractor.extract(documents, options) returns phrases {
    all = extractor.select(documents, options.min_count)
    every index, choice in all.chosen {
      any phrase in phrases {
        phrase.words == commonest_form(documents, choice.run)
          and phrase.occurrences == choice.run.places
          and identical(phrase.score, all.scores[index])
      }
    }
  }

  order = scoring.rank(extractor.select(documents, options.min_count).scores)
  pigeonhole_in_range(order, index => index, 0, order.size)
}
