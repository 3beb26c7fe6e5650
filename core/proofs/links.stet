// Carries what's known of a candidate's terms over to the words of its link.

part of phrases

spec fn are_documents_of(places: [Place], indexes: [Size]) -> Bool {
  picking.is_ascending(indexes) and every index: Size {
    indexes.has(index) == any place in places { place.document == index }
  }
}

spec fn Extractor.has_key(self, tokens: [Text], key: Text) -> Bool {
  any token in tokens { @lexicon.key(token) == key }
}

spec fn Extractor.are_terms_in(self, keys: [Text], tokens: [Text], terms: Set<Term>) -> Bool {
  every term: Term {
    if term < keys.size { terms.has(term) == @has_key(tokens, keys[term]) }
  }
}

// The candidate has the score, the documents and the added terms of the choice at its index.
spec fn comes_from(selection: Selection, in_query: Set<Term>, candidate: Candidate) -> Bool {
  0 <= candidate.index < min(selection.chosen.size, selection.scores.size)
    and identical(candidate.score, selection.scores[candidate.index])
    and sums_up(candidate, selection.chosen[candidate.index].run, in_query)
}

spec fn sums_up(candidate: Candidate, run: Run, in_query: Set<Term>) -> Bool {
  opaque

  are_documents_of(run.places, candidate.results) and every term: Term {
    candidate.added.has(term) == (run.terms.has(term) and not in_query.has(term))
  }
}

// The candidate has the results that the words occur in, and the terms of those that they add.
spec fn Extractor.describes(
  self,
  documents: [List<Text>],
  query: [Text],
  keys: [Text],
  words: [Text],
  candidate: Candidate,
) -> Bool {
  opaque

  @are_results_of(documents, words, candidate.results)
    and (every word in words {
      any term: Term { term < keys.size and @lexicon.key(word) == keys[term] }
    })
    and every term: Term {
      candidate.added.has(term)
        == (term < keys.size and @has_key(words, keys[term]) and not @has_key(query, keys[term]))
    }
}

// This is all that links need to know of a selection.
spec fn Extractor.is_selected(self, documents: [List<Text>], selection: Selection) -> Bool {
  opaque

  @encodes(documents, selection.vocabulary.keys, selection.text)
    and every choice in selection.chosen {
      runs.is_exact(selection.text, choice.run) and choice.run.terms.size >= 1
    }
}

proof fn candidate_leads_within(
  extractor: Extractor,
  documents: [List<Text>],
  selection: Selection,
  in_query: Set<Term>,
  candidate: Candidate,
) {
  require extractor.is_selected(documents, selection), comes_from(selection, in_query, candidate)

  claim picking.leads_within(candidate, documents.size)
}

proof fn form_describes_candidate(
  extractor: Extractor,
  documents: [List<Text>],
  query: [Text],
  selection: Selection,
  in_query: Set<Term>,
  candidate: Candidate,
  words: [Text],
) {
  spec keys = selection.vocabulary.keys

  require extractor.is_selected(documents, selection)
  require extractor.are_terms_in(keys, query, in_query), comes_from(selection, in_query, candidate)
  require is_verbatim(documents, words, selection.chosen[candidate.index].run.places)
  require words.size == selection.chosen[candidate.index].run.terms.size

  claim extractor.describes(documents, query, keys, words, candidate)

  run = selection.chosen[candidate.index].run
  form_stands_for_its_run(extractor, documents, keys, selection.text, run, words)
}

proof fn words_match_terms(
  extractor: Extractor,
  documents: [List<Text>],
  query: [Text],
  keys: [Text],
  words: [Text],
  candidate: Candidate,
) {
  require extractor.describes(documents, query, keys, words, candidate)

  claim extractor.are_results_of(documents, words, candidate.results)
  claim extractor.adds_a_word(query, words) == not candidate.added.is_empty()
}

proof fn repeats_match(
  extractor: Extractor,
  documents: [List<Text>],
  query: [Text],
  keys: [Text],
  words: [Text],
  candidate: Candidate,
  other_words: [Text],
  other: Candidate,
) {
  require extractor.describes(documents, query, keys, words, candidate)
  require extractor.describes(documents, query, keys, other_words, other)

  claim picking.repeats(other, candidate)
    == (candidate.results == other.results or extractor.add_the_same(query, words, other_words))
}
