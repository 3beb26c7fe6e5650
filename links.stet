// Offers related searches for a query, from the phrases of its results.

part of phrases

pub data Link {
  // This is just as `extract` gives it, whatever the links before it.
  phrase: Phrase,
  // The index of each result that has the phrase, in ascending order.
  results: List<Size>,
  // The query's tokens, less those that the phrase has in any variant, and then the phrase's words.
  search: List<Text>,
}

// Returns links that narrow a search, from the phrases that `extract` finds in its results. Each
// adds a word to the query, and leads to at least min_results of the results, but not to all.
// Links to results that the earlier ones haven't reached are preferred.
//
// The limit counts links. Keep it small, since each link takes another pass over the phrases.
pub fn Extractor.related_searches(
  self,
  results: [List<Text>],
  query: [Text],
  options: Options = Options {},
  min_results: Positive = 2,
) -> List<Link> {
  claim result.size <= options.limit
  claim every link in result { @are_results_of(results, link.phrase.words, link.results) }
  claim every link in result { min_results <= link.results.size < results.size }
  claim every link in result { @adds_a_word(query, link.phrase.words) }
  claim @all_differ(query, result)
  claim every link in result {
    link.search
      == query.filter(token => not @has_variant(link.phrase.words, token)) + link.phrase.words
  }

  // links_are_on_the_ordinary_list and no_link_is_missed follow from these.
  spec all = @select(results, options.min_count)
  claim every link in result {
    any index, choice in all.chosen {
      link.phrase.words == commonest_form(results, choice.run)
        and link.phrase.occurrences == choice.run.places
        and identical(link.phrase.score, all.scores[index])
    }
  }

  claim result.size == options.limit or @misses_none(results, query, all, min_results, result)

  selection = @select(results, options.min_count)

  // A program that imports the package needs this step, though `stet prove --prune` here doesn't.
  proof choices_occur(self, results, selection, options.min_count)

  in_query = @terms_in(selection.known, query)
  var drafts = find_drafts(selection, in_query)
  spec found = drafts
  prove every draft in found { picking.leads_within(draft, results.size) } by {
    draft_leads_within(self, results, selection, options.min_count, in_query, draft)
  }

  drafts.retain(draft => can_link(draft, results.size, min_results))
  picked = picking.pick(drafts, results.size, options.limit)
  prove every draft in picked {
    comes_from(selection, in_query, draft) and can_link(draft, results.size, min_results)
  }

  // Finding a phrase's commonest form is slow, so it's left until the phrase has been picked.
  links = picked.map(draft => @link_for(results, query, selection.run_of(draft), draft))

  proof links_match_their_drafts(
    self, results, query, selection, options.min_count, in_query, picked, links,
  )
  prove if links.size < options.limit {
    @misses_none(results, query, selection, min_results, links)
  } by {
    choices_are_offered(
      self, results, query, selection, options.min_count, in_query, min_results, found, picked,
      links,
    )
  }

  links
}

// A link's phrase is one that `extract` gives when there's no limit, with nothing changed.
pub proof fn links_are_on_the_ordinary_list(
  extractor: Extractor,
  results: [List<Text>],
  query: [Text],
  options: Options,
  min_results: Positive,
) {
  claim if extractor.extract(results, Options { ..options, limit: 1 << 56 }) returns ordinary {
    if extractor.related_searches(results, query, options, min_results) returns links {
      every link in links {
        any phrase in ordinary { identical(phrase, link.phrase) }
      }
    }
  }

  choices_are_listed(extractor, results, Options { ..options, limit: 1 << 56 })
}

// Unless the list of links is full, a phrase is only left out for one of the stated reasons.
pub proof fn no_link_is_missed(
  extractor: Extractor,
  results: [List<Text>],
  query: [Text],
  options: Options,
  min_results: Positive,
) {
  claim if extractor.extract(results, Options { ..options, limit: 1 << 56 }) returns ordinary {
    if extractor.related_searches(results, query, options, min_results) returns links {
      links.size == options.limit or every phrase in ordinary {
        extractor.is_offered_or_ruled_out(results, query, phrase.words, min_results, links)
      }
    }
  }
}

// Returns a draft for each phrase of the ordinary list, in its order.
fn find_drafts(selection: Selection, in_query: Set<Term>) -> List<Draft> {
  proved require selection.scores.size == selection.chosen.size
  proved require every choice in selection.chosen { runs.in_reading_order(choice.run.places) }

  claim are_all_drafts(selection, in_query, result)

  scoring.rank(selection.scores).map(index => draft_for(selection, in_query, index))
}

fn draft_for(selection: Selection, in_query: Set<Term>, index: Int) -> Draft {
  proved require 0 <= index < selection.chosen.size, selection.scores.size == selection.chosen.size
  proved require runs.in_reading_order(selection.chosen[index].run.places)

  claim result.index == index and comes_from(selection, in_query, result)

  run = selection.chosen[index].run
  Draft {
    index,
    score: selection.scores[index],
    results: documents_of(run.places),
    added: Set.of(run.terms.filter(term => not in_query.has(term))),
  }
}

fn can_link(draft: Draft, result_count: Size, min_results: Positive) -> Bool {
  min_results <= draft.results.size < result_count and not draft.added.is_empty()
}

// Written at its call, this index is a guard that an importer's release can fail to prove.
fn Selection.run_of(self, draft: Draft) -> read Run {
  proved require 0 <= draft.index < @chosen.size

  @chosen[draft.index].run
}

fn Extractor.link_for(self, results: [List<Text>], query: [Text], run: Run, draft: Draft) -> Link {
  proved require run.places.size >= 1, runs.fits(results, run)

  claim is_form_of(results, result.phrase.words, run)

  // Without the `if`, a program that imports the package can't prove its call of related_searches.
  claim if commonest_form(results, run) returns form { result.phrase.words == form }
  claim result.phrase.occurrences == run.places
  claim identical(result.phrase.score, draft.score) and result.results == draft.results
  claim result.search
    == query.filter(token => not @has_variant(result.phrase.words, token)) + result.phrase.words

  words = commonest_form(results, run)
  Link {
    phrase: Phrase { words, occurrences: run.places, score: draft.score },
    results: draft.results,
    search: @search_for(query, words),
  }
}

// Returns the terms that the tokens stand for, given the key of each term.
fn Extractor.terms_in(self, known: [Text], tokens: [Text]) -> Set<Term> {
  claim @are_terms_in(known, tokens, result)

  wanted = Set.of(tokens.filter_map(token => @lexicon.key(token)))

  // This step and the loop's invariant are the two halves of the claim.
  prove every key: Text { wanted.has(key) == @has_key(tokens, key) }

  var terms = Set<Term>()
  for term, key in known {
    invariant every other: Term {
      terms.has(other) == (other < term and wanted.has(known[other]))
    }

    if wanted.has(key) { terms.add(term) }
  }

  terms
}

// Returns the index of each document that has one of the places, once.
fn documents_of(places: [Place]) -> List<Size> {
  proved require runs.in_reading_order(places)

  claim are_documents_of(places, result)

  var documents = places.map(place => place.document)
  documents.dedup()
  documents
}

fn Extractor.search_for(self, query: [Text], words: [Text]) -> List<Text> {
  claim result == query.filter(token => not @has_variant(words, token)) + words

  keys = words.map(word => @lexicon.key(word))

  // Without this step, a program that imports the package may not find the proof.
  prove every token in query { keys.has(@lexicon.key(token)) == @has_variant(words, token) }
  query.filter(token => not keys.has(@lexicon.key(token))) + words
}
