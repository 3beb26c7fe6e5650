// The steps that `extract` and `related_searches` share: proposing runs, choosing among them,
// scoring the choices and showing them in words.

part of phrases

// The runs that were chosen, and the score of each.
data Selection {
  chosen: List<Choice>,
  scores: List<F64>,
  // The key of each term.
  keys: List<Text>,
  // The documents' encoding, the runs that were chosen from, and the terms of those that are names.
  text: ProofOnly<List<List<Term?>>>,
  proposed: ProofOnly<List<Run>>,
  named: ProofOnly<Set<List<Term>>>,
}

// Does all the work that doesn't depend on the limit.
fn Extractor.select(self, documents: [List<Text>], min_count: Positive) -> Selection {
  claim @encodes(documents, result.keys, result.text) and result.keys.size <= Size.max_items()
  claim @are_candidates(result.keys, result.text, size_of(documents), result.proposed, min_count)
  claim @names.are_among(result.keys, result.proposed, result.named)
  claim fragments.are_chosen_from(result.proposed, result.named, result.chosen)
  claim result.scores.size == result.chosen.size
  claim every choice in result.chosen { runs.fits(documents, choice.run) }

  (vocabulary, text) = @lexicon.encode(documents)

  // The empty run has a place for each token, so unlike a sum, this count plainly can't overflow.
  empty = runs.empty_run(text)
  token_count = empty.places.size
  proof sizes_agree(self, documents, vocabulary.keys, text)

  candidates = @propose(vocabulary, text, empty, min_count)
  spec proposed = candidates

  named = @names.among(vocabulary.keys, candidates)
  chosen = fragments.choose(text, candidates, named)
  scores = scoring.level_ties(chosen.map(choice => {
    @score(documents, token_count, choice, vocabulary.keys_of(choice.run.terms))
  }))

  Selection {
    chosen,
    scores,
    keys: vocabulary.keys,
    text: proof_only(text),
    proposed: proof_only(proposed),
    named: proof_only(named),
  }
}

// Returns the runs that are common enough, hold together or are names, and are rarer in the
// background.
fn Extractor.propose(
  self,
  vocabulary: Vocabulary,
  text: [List<Term?>],
  take empty: Run,
  min_count: Positive,
) -> List<Run> {
  proved require runs.uses_only(vocabulary.keys, text),
    runs.is_exact(text, empty),
    empty.terms.is_empty()

  spec size = (old empty).places.size

  claim result.all_distinct(run => run.terms)
  claim every run in result {
    runs.is_exact(text, run)
      and lexicon.are_known(vocabulary.keys, run.terms)
      and run.places.size == runs.times(text, run.terms)
      and run.places.size >= min_count
      and @is_candidate(vocabulary.keys, text, size, run.terms, min_count)
  }

  claim every terms: List<Term> {
    if @is_candidate(vocabulary.keys, text, size, terms, min_count) { runs.lists(result, terms) }
  }

  token_count = empty.places.size
  var found = @find_eligible(vocabulary.keys, text, empty, min_count)
  spec eligible = found

  found.retain(run => {
    @background.is_rarer(vocabulary.keys_of(run.terms), run.places.size, token_count)
  })

  prove every run in eligible {
    if @is_candidate(vocabulary.keys, text, token_count, run.terms, min_count) { found.has(run) }
  }

  found
}

// Returns the runs that are common enough, and are either names or short and hold together.
fn Extractor.find_eligible(
  self,
  keys: [Text],
  text: [List<Term?>],
  take empty: Run,
  min_count: Positive,
) -> List<Run> {
  proved require runs.uses_only(keys, text), runs.is_exact(text, empty), empty.terms.is_empty()

  claim @are_eligible(keys, text, (old empty).places.size, result, min_count)

  token_count = empty.places.size
  var found = runs.find_runs(text, empty, @max_words, min_count)
  frequencies = Frequencies.new(found, token_count)
  prove every run in found { run.places.size == runs.times(text, run.terms) } by {
    runs.places_are_counted(text, run.terms, run.places)
  }

  prove every run in found {
    frequencies.has_parts(run.terms)
      and is_cohesive(text, token_count, run.terms)
        == every cut in 1..run.terms.size { frequencies.halves_attract(run.terms, cut) }
  } by {
    parts_are_counted(text, found, frequencies, run.terms, min_count, @max_words)
  }

  prove every run in found { lexicon.are_known(keys, run.terms) } by {
    runs.terms_are_known(keys, text, run)
  }

  spec repeated = found

  long = @names.find_long(keys, text, found, @max_words, min_count)
  found.retain(run => {
    frequencies.holds_together(run.terms) or @names.includes(keys, run.terms)
  })

  proof short_and_long_are_all(self, keys, text, token_count, repeated, found, long, min_count)
  found.append(long)
  found
}

fn Extractor.score(
  self,
  documents: [List<Text>],
  token_count: Size,
  choice: Choice,
  keys: [Text],
) -> F64 {
  proved require not keys.is_empty(), runs.fits(documents, choice.run)

  count = choice.run.places.size
  scoring.unusualness(@background, keys, count, token_count)
    * scoring.spread(documents, choice.run.places) * choice.share()
}

// Makes a phrase of the choice at each index.
fn show(documents: [List<Text>], chosen: [Choice], scores: [F64], indexes: [Int]) -> List<Phrase> {
  proved require scores.size == chosen.size, every index in indexes { 0 <= index < chosen.size }
  proved require every choice in chosen {
    choice.run.places.size >= 1 and runs.fits(documents, choice.run)
  }

  claim result.size == indexes.size
  claim every at, index in indexes {
    result[at].words == commonest_form(documents, chosen[index].run)
  }

  claim every at, index in indexes {
    shows(documents, result[at], chosen[index].run) and identical(result[at].score, scores[index])
  }

  indexes.map(index => {
    run = chosen[index].run
    Phrase { words: commonest_form(documents, run), occurrences: run.places, score: scores[index] }
  })
}

fn commonest_form(documents: [List<Text>], run: Run) -> List<Text> {
  proved require run.places.size >= 1, runs.fits(documents, run)

  claim result.size == run.terms.size and is_verbatim(documents, result, run.places)
  claim is_commonest(documents, result, run.places)

  var counts = Map<List<Text>, Int>()
  for at, place in run.places {
    invariant every form: List<Text> {
      if form.size == run.terms.size {
        (counts.get(form) else 0) == times_written(documents, form, run.places[..at])
      }
    }

    invariant every form, _ in counts {
      form.size == run.terms.size and is_verbatim(documents, form, run.places)
    }

    counts.increment(documents[place.document][place.start..place.start + run.terms.size])
  }

  forms = counts.keys()
  forms.max_by(form => counts[form]) else never
}
