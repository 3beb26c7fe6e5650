// Drops the runs that are only fragments of another, and says how much the rest stand alone.
//
// A run is discounted by the one chosen run that accounts for most of it, and not by all of them
// together. In a long text, nearly every "solar panel" is part of some longer run that's repeated
// once or twice, and those mustn't add up to hide it.
//
// Sharing a token counts the same as lying inside. That way a repeated passage of more than
// max_words words is listed in pieces that lie end to end, and not once for each word.

part proofs/fragments

import ./lexicon { Term }
import ./runs { Place, Run }

// `standalone` is how many of the run's occurrences are left after the discount.
pub data Choice { run: Run, standalone: Size }

// For each token of each document, the index of each choice that has an occurrence over it.
type Cover = List<List<List<Int>>>

pub fn choose(text: [List<Term?>], take candidates: List<Run>) -> List<Choice> {
  proved require every run in candidates { run.terms.size >= 1 and run.places.size >= 1 }
  proved require every run in candidates { runs.fits(text, run) }
  proved require candidates.all_distinct(run => run.terms)

  claim are_chosen_from(old candidates, result)

  candidates.sort_by(run => (-run.terms.size, -run.places.size, run.places[0]))

  var cover: Cover = text.map(terms => List.filled(terms.size, List<Int>()))
  var chosen = List<Choice>()
  spec sorted = candidates

  for at, run in take candidates {
    invariant every choice in chosen {
      every j in at..sorted.size {
        not goes_first(sorted[j], choice.run) and sorted[j].terms != choice.run.terms
      }
    }

    invariant every done in sorted[..at] { is_accounted_for(done, chosen) }
    invariant has_only_true_marks(cover, chosen) and has_same_shape(text, cover)

    invariant every index, choice in chosen {
      if choice.run.terms.size > 1 { is_marked(cover, choice.run, index) }
    }

    standalone = Size(run.places.size - largest_overlap(cover, run))
    if standalone == 0 {
      proof marks_account_for_run(cover, chosen, run)
      continue
    }

    // A fragment would have had every occurrence discounted, so it can't have got this far.
    prove every index, other in chosen {
      if is_fragment(run.places, run.terms.size, other.run.places, other.run.terms.size) {
        every place in run.places { is_covered(cover, place.document, place.start, index) }
      }
    }

    // Only single words come after a single word, and those can't overlap it.
    if run.terms.size > 1 { mark(edit cover, run, chosen.size) }

    // A run that's chosen accounts for itself.
    prove overlaps_all(run.places, run.terms.size, run.places, run.terms.size)
    chosen.push(Choice { run, standalone })
  }

  chosen
}

// Returns the most occurrences of a run that overlap any one choice.
fn largest_overlap(cover: Cover, run: Run) -> Int {
  proved require run.terms.size >= 1, runs.fits(cover, run)

  claim every choice: Int {
    if every place in run.places { is_covered(cover, place.document, place.start, choice) } {
      result >= run.places.size
    }
  }

  claim 0 <= result <= run.places.size
  claim if result == run.places.size > 0 {
    any choice: Int {
      every place in run.places { touches(cover, place, run.terms.size, choice) }
    }
  }

  var overlaps = Map<Int, Int>(), touched = List<Int>()
  for at, place in run.places {
    invariant every choice: Int {
      0 <= (overlaps.get(choice) else 0) <= at
        and ((overlaps.get(choice) else 0) == at)
          == every done in run.places[..at] { touches(cover, done, run.terms.size, choice) }
    }

    list_touched(edit touched, cover, place, run.terms.size)
    spec before = overlaps
    for n, choice in touched {
      invariant every other: Int {
        (overlaps.get(other) else 0) == (before.get(other) else 0) + Int(touched[..n].has(other))
      }

      overlaps.increment(choice)
    }
  }

  prove every choice, count in overlaps { (overlaps.get(choice) else 0) == count }
  overlaps.values().max() else 0
}

// Lists the choices that overlap one occurrence. It reuses the list, to save allocating one.
fn list_touched(edit touched: List<Int>, cover: Cover, place: Place, words: Size) {
  proved require place.document < cover.size, place.start + words <= cover[place.document].size

  claim touched.all_distinct(choice => choice)
  claim every choice: Int { touched.has(choice) == touches(cover, place, words, choice) }

  touched.clear()
  for choices in cover[place.document][place.start..place.start + words] {
    spec before = touched
    for n, choice in choices {
      invariant touched.all_distinct(other => other)
      invariant every other: Int {
        touched.has(other) == (before.has(other) or choices[..n].has(other))
      }

      touched.push_unique(choice)
    }
  }
}

fn mark(edit cover: Cover, run: Run, choice: Int) {
  proved require runs.fits(cover, run)

  claim has_same_shape(old cover, cover)
  claim is_marked(cover, run, choice) and keeps_marks(old cover, cover)
  claim adds_only(old cover, cover, run, choice)

  for place in run.places {
    for at in place.start..place.start + run.terms.size {
      cover[place.document][at].push_unique(choice)
    }
  }
}

// Each choice is a different candidate, and no fragment of another. They're in order of priority,
// and account for every candidate.
pub spec fn are_chosen_from(candidates: [Run], chosen: [Choice]) -> Bool {
  (every choice in chosen { candidates.has(choice.run) })
    and (every run in candidates { is_accounted_for(run, chosen) })
    and chosen.all_distinct(choice => choice.run.terms)
    and chosen.sorted((a, b) => goes_first(a.run, b.run))
    and every choice in chosen {
      every other in chosen {
        not is_fragment(
          choice.run.places, choice.run.terms.size, other.run.places, other.run.terms.size,
        )
      }
    }
}

// The run was chosen, or else each of its occurrences overlaps one choice that went before it.
pub spec fn is_accounted_for(run: Run, chosen: [Choice]) -> Bool {
  any choice in chosen { hides(choice.run, run) }
}

pub spec fn hides(run: Run, other: Run) -> Bool {
  not goes_first(other, run)
    and overlaps_all(run.places, run.terms.size, other.places, other.terms.size)
}

// Each occurrence of another phrase shares a token with an occurrence of this one.
pub spec fn overlaps_all(places: [Place], words: Int, other: [Place], other_words: Int) -> Bool {
  every place in other { overlaps_one(places, words, place, other_words) }
}

pub spec fn overlaps_one(places: [Place], words: Int, other: Place, other_words: Int) -> Bool {
  any place in places {
    place.document == other.document
      and place.start < other.start + other_words
      and other.start < place.start + words
  }
}

pub spec fn goes_first(a: Run, b: Run) -> Bool {
  has_priority(a.places, a.terms.size, b.places, b.terms.size)
}

// A phrase of `words` words is longer than another, or else commoner, or else earlier.
pub spec fn has_priority(places: [Place], words: Int, other: [Place], other_words: Int) -> Bool {
  if words != other_words { return words > other_words }
  if places.size != other.size { return places.size > other.size }
  places.size > 0 and runs.comes_before(places[0], other[0])
}

// Every occurrence of a phrase of `words` words lies inside an occurrence of one that's longer.
pub spec fn is_fragment(places: [Place], words: Int, longer: [Place], longer_words: Int) -> Bool {
  words < longer_words and every place in places {
    any outer in longer {
      outer.document == place.document
        and outer.start <= place.start
        and place.start + words <= outer.start + longer_words
    }
  }
}
