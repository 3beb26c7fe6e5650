// The steps that `extract` and `related_searches` share: proposing runs, choosing among them,
// scoring the choices and showing them in words.

part of phrases

// The runs that were chosen, and the score of each.
data Selection {
  chosen: List<Choice>,
  scores: List<F64>,
  // The key of each term.
  known: List<Text>,
  // The documents' encoding, the runs that were chosen from, and the terms of those that are names.
  text: ProofOnly<List<List<Term?>>>,
  proposed: ProofOnly<List<Run>>,
  name_terms: ProofOnly<Set<List<Term>>>,
}

// Does all the work that doesn't depend on the limit.
fn Extractor.select(self, documents: [List<Text>], min_count: Positive) -> Selection {
  claim @has_selected(documents, result, min_count)

  (vocabulary, text) = @lexicon.encode(documents)

  // The empty run has a place for each token, so unlike a sum, this count plainly can't overflow.
  empty = runs.empty_run(text)
  token_count = empty.places.size
  proof sizes_agree(self, documents, vocabulary.known, text)

  candidates = @propose(vocabulary, text, empty, min_count)
  spec proposed = candidates

  name_terms = @name_trie.among(vocabulary.known, candidates)
  chosen = fragments.choose(text, candidates, name_terms)
  scores = scoring.level_ties(chosen.map(choice => {
    @score(documents, token_count, choice, vocabulary.keys_of(choice.run.terms))
  }))

  Selection {
    chosen,
    scores,
    known: vocabulary.known,
    text: proof_only(text),
    proposed: proof_only(proposed),
    name_terms: proof_only(name_terms),
  }
}

// Returns the runs that are common enough, hold together or are names, and are rarer in the
// background.
fn Extractor.propose(
  self,
  vocabulary: Vocabulary,
  text: [List<Term?>],
  take empty: Run,
  min_count: Positive,
) -> List<Run> {
  proved require runs.uses_only(vocabulary.known, text),
    runs.is_exact(text, empty),
    empty.terms.is_empty()

  claim @are_candidates(vocabulary.known, text, (old empty).places.size, result, min_count)

  token_count = empty.places.size
  var found = @find_eligible(vocabulary.known, text, empty, min_count)
  spec eligible = found

  found.retain(run => {
    @background.is_rarer(vocabulary.keys_of(run.terms), run.places.size, token_count)
  })

  prove every run in eligible {
    if @is_candidate(vocabulary.known, text, token_count, run.terms, min_count) { found.has(run) }
  }

  found
}

// Returns the runs that are common enough, and are either names or short and hold together.
fn Extractor.find_eligible(
  self,
  known: [Text],
  text: [List<Term?>],
  take empty: Run,
  min_count: Positive,
) -> List<Run> {
  proved require runs.uses_only(known, text), runs.is_exact(text, empty), empty.terms.is_empty()

  claim are_counted(known, text, result)
  claim every terms: List<Term> {
    runs.lists(result, terms)
      == @is_eligible(known, text, (old empty).places.size, terms, min_count)
  }

  token_count = empty.places.size
  var found = runs.find_runs(text, empty, @max_words, min_count)
  frequencies = Frequencies.new(found, token_count)
  prove every run in found { run.places.size == runs.times(text, run.terms) } by {
    runs.places_are_counted(text, run.terms, run.places)
  }

  prove every run in found {
    frequencies.has_parts(run.terms)
      and is_cohesive(text, token_count, run.terms)
        == every cut in 1..run.terms.size { frequencies.halves_attract(run.terms, cut) }
  } by {
    parts_are_counted(text, found, frequencies, run.terms, min_count, @max_words)
  }

  prove every run in found { lexicon.are_known(known, run.terms) } by {
    runs.terms_are_known(known, text, run)
  }

  spec repeated = found

  long = @name_trie.find_long(known, text, found, @max_words, min_count)
  found.retain(run => {
    frequencies.holds_together(run.terms) or @name_trie.includes(known, run.terms)
  })

  proof short_and_long_are_all(self, known, text, token_count, repeated, found, long, min_count)
  found.append(long)
  found
}

fn Extractor.score(
  self,
  documents: [List<Text>],
  token_count: Size,
  choice: Choice,
  keys: [Text],
) -> F64 {
  proved require not keys.is_empty(), runs.fits(documents, choice.run)

  count = choice.run.places.size
  scoring.unusualness(@background, keys, count, token_count)
    * scoring.spread(documents, choice.run.places) * choice.share()
}

// Makes a phrase of the choice at each index.
fn show(documents: [List<Text>], chosen: [Choice], scores: [F64], indexes: [Int]) -> List<Phrase> {
  proved require scores.size == chosen.size, every index in indexes { 0 <= index < chosen.size }
  proved require every choice in chosen {
    choice.run.places.size >= 1 and runs.fits(documents, choice.run)
  }

  claim result.size == indexes.size
  claim every at, index in indexes {
    result[at].words == commonest_form(documents, chosen[index].run)
  }

  claim every at, index in indexes {
    shows(documents, result[at], chosen[index].run) and identical(result[at].score, scores[index])
  }

  indexes.map(index => {
    run = chosen[index].run
    Phrase { words: commonest_form(documents, run), occurrences: run.places, score: scores[index] }
  })
}

fn commonest_form(documents: [List<Text>], run: Run) -> List<Text> {
  proved require run.places.size >= 1, runs.fits(documents, run)

  claim result.size == run.terms.size and is_verbatim(documents, result, run.places)
  claim is_commonest(documents, result, run.places)

  var counts = Map<List<Text>, Int>()
  for at, place in run.places {
    invariant every form: List<Text> {
      if form.size == run.terms.size {
        (counts.get(form) else 0) == times_written(documents, form, run.places[..at])
      }
    }

    invariant every form, _ in counts {
      form.size == run.terms.size and is_verbatim(documents, form, run.places)
    }

    counts.increment(documents[place.document][place.start..place.start + run.terms.size])
  }

  forms = counts.keys()
  forms.max_by(form => counts[form]) else never
}

// The runs that were proposed are all the candidates, and those that were chosen keep the rules of
// core/fragments.stet. The proofs about phrases and links start from this.
spec fn Extractor.has_selected(
  self,
  documents: [List<Text>],
  selection: Selection,
  min_count: Int,
) -> Bool {
  opaque

  (known, text) = (selection.known, selection.text)
  min_count >= 1
    and @encodes(documents, known, text)
    and known.size <= Size.max_items()
    and @are_candidates(known, text, size_of(documents), selection.proposed, min_count)
    and @name_trie.are_among(known, selection.proposed, selection.name_terms)
    and fragments.are_chosen_from(selection.proposed, selection.name_terms, selection.chosen)
    and selection.scores.size == selection.chosen.size
    and every choice in selection.chosen { runs.fits(documents, choice.run) }
}

// The runs are all the candidates, and no others.
spec fn Extractor.are_candidates(
  self,
  known: [Text],
  text: [List<Term?>],
  token_count: Int,
  found: [Run],
  min_count: Int,
) -> Bool {
  opaque

  are_counted(known, text, found)
    and (every run in found {
      @is_candidate(known, text, token_count, run.terms, min_count)
    })
    and every terms: List<Term> {
      if @is_candidate(known, text, token_count, terms, min_count) { runs.lists(found, terms) }
    }
}

// The runs are different ones, each with its exact places and count.
spec fn are_counted(known: [Text], text: [List<Term?>], found: [Run]) -> Bool {
  found.all_distinct(run => run.terms) and every run in found {
    runs.is_exact(text, run)
      and lexicon.are_known(known, run.terms)
      and run.places.size == runs.times(text, run.terms)
  }
}

// This is `qualifies`, for terms.
spec fn Extractor.is_candidate(
  self,
  known: [Text],
  text: [List<Term?>],
  token_count: Int,
  terms: [Term],
  min_count: Int,
) -> Bool {
  @is_eligible(known, text, token_count, terms, min_count)
    and @background.has_less(lexicon.spell(known, terms), runs.times(text, terms), token_count)
}

// The terms are a candidate, unless the background rules them out.
spec fn Extractor.is_eligible(
  self,
  known: [Text],
  text: [List<Term?>],
  token_count: Int,
  terms: [Term],
  min_count: Int,
) -> Bool {
  terms.size >= 1
    and runs.times(text, terms) >= min_count
    and (@name_trie.is_name(known, terms)
      or terms.size <= @max_words and is_cohesive(text, token_count, terms))
}

spec fn is_cohesive(text: [List<Term?>], token_count: Int, terms: [Term]) -> Bool {
  opaque

  every cut in 1..terms.size {
    cohesion.beats_chance(
      runs.times(text, terms),
      runs.times(text, terms[..cut]),
      runs.times(text, terms[cut..]),
      token_count,
    )
  }
}

// The text is the documents' encoding, and `known` has the key of each of its terms.
spec fn Extractor.encodes(
  self,
  documents: [List<Text>],
  known: [Text],
  text: [List<Term?>],
) -> Bool {
  lexicon.encodes_all(@lexicon, known, documents, text) and lexicon.is_distinct(known)
}

spec fn shows(documents: [List<Text>], phrase: Phrase, run: Run) -> Bool {
  phrase.occurrences == run.places
    and phrase.words.size == run.terms.size
    and is_verbatim(documents, phrase.words, run.places)
    and is_commonest(documents, phrase.words, run.places)
}
