// Offers related searches for a query, from the phrases of its results.

part of phrases

pub data Link {
  // This is just as `extract` gives it, whatever the links before it.
  phrase: Phrase,
  // The index of each result that has the phrase, in ascending order.
  results: List<Size>,
  // The query's tokens, less those that the phrase has in any variant, and then the phrase's words.
  search: List<Text>,
}

// Returns links that narrow a search, from the phrases that `extract` finds in its results. Each
// adds a word to the query, and leads to at least min_results of the results, but not to all.
// Links to results that the earlier ones haven't reached are preferred.
//
// The limit counts links. Keep it small, since each link takes another pass over the phrases.
pub fn Extractor.related_searches(
  self,
  results: [List<Text>],
  query: [Text],
  options: Options = Options {},
  min_results: Positive = 2,
) -> List<Link> {
  selection = @select(results, options.min_count)
  in_query = @terms_in(selection.vocabulary, query)
  candidates = scoring.rank(selection.scores).filter_map(index => {
    run = selection.chosen[index].run
    reached = documents_of(run.places)
    if reached.size < min_results or reached.size == results.size { return none }

    added = Set.of(run.terms.filter(term => not in_query.has(term)))
    if added.is_empty() { return none }
    Candidate { index, score: selection.scores[index], results: reached, added }
  })

  // Finding a phrase's commonest form is slow, so it's left until the phrase has been picked.
  picking.pick(candidates, results.size, options.limit).map(picked => {
    run = selection.chosen[picked.index].run
    words = commonest_form(results, run)
    Link {
      phrase: Phrase { words, occurrences: run.places, score: picked.score },
      results: picked.results,
      search: @search_for(query, words),
    }
  })
}

// A token has no term if it's a boundary, or if the vocabulary lacks it.
fn Extractor.terms_in(self, vocabulary: Vocabulary, tokens: [Text]) -> Set<Term> {
  Set.of(tokens.filter_map(token => vocabulary.find(try @lexicon.key(token))))
}

// Returns each document once, given places that are in reading order.
fn documents_of(places: [Place]) -> List<Size> {
  var documents = places.map(place => place.document)
  documents.dedup()
  documents
}

fn Extractor.search_for(self, query: [Text], words: [Text]) -> List<Text> {
  keys = words.map(word => @lexicon.key(word))
  query.filter(token => not keys.has(@lexicon.key(token))) + words
}
