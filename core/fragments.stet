// Chooses among the candidates, and drops the runs that are only fragments of another. cuts.stet
// first leaves out those that cut a name, and discounts.stet says how much of each stands alone.
//
// A run is dropped if it shares so much as a token with one chosen run wherever it occurs. That way
// a repeated passage of more than max_words words is listed in pieces that lie end to end, and not
// once for each word. A name is only dropped if one chosen run covers all of it.

part cuts, discounts, proofs/fragments, proofs/discounts

import ./cover { Cover }
import ./lexicon { Term }
import ./runs { Place, Run }
import ./spans { covers_all, is_fragment, lies_over, overlaps_all }

// `standalone` is how many words of all the run's occurrences are left after the discount.
pub data Choice { run: Run, standalone: i128 }

// Goes through the candidates longest first, then commonest, then earliest. `name_terms` has the
// terms of those that are names.
pub fn choose(
  text: [List<Term?>],
  take candidates: List<Run>,
  name_terms: Set<List<Term>>,
) -> List<Choice> {
  proved require are_found_in(text, candidates)

  claim are_chosen_from(old candidates, name_terms, result)
  claim are_discounted(result)

  drop_cutting(text, edit candidates, name_terms)
  candidates.sort_by(run => (-run.terms.size, -run.places.size, run.places[0]))

  var cover = Cover.new(text)
  var chosen = List<Choice>()
  spec sorted = candidates

  for at, run in take candidates {
    invariant every choice in chosen {
      every j in at..sorted.size {
        not goes_first(sorted[j], choice.run) and sorted[j].terms != choice.run.terms
      }
    }

    invariant every choice in chosen { sorted.has(choice.run) }
    invariant every done in sorted[..at] { is_overlapped_by_earlier(done, chosen) }
    invariant every done in sorted[..at] {
      if name_terms.has(done.terms) { is_covered(done, chosen) }
    }

    invariant marks_choices(cover, chosen) and cover.has_shape_of(text)

    // A choice's discount depends only on those before it.
    invariant are_discounted(chosen)

    if not name_terms.has(run.terms) and cover.overlaps(run) {
      proof marks_show_the_overlap(cover, chosen, run)
      continue
    }

    standalone = standalone_count(cover, run)
    proof marks_give_the_discount(text, cover, chosen, run, standalone)
    proof discount_tells_what_is_covered(chosen, run, standalone)
    if standalone == 0 { continue }

    // Only single words come after a single word, and those can't overlap it.
    if run.terms.size > 1 { cover.add(run, chosen.size) }

    // A run that's chosen overlaps itself.
    prove overlaps_all(run.places, run.terms.size, run.places, run.terms.size)

    // It covers itself too, so a name that's chosen is kept whole.
    prove covers_all(run, run)
    chosen.push(Choice { run, standalone })
  }

  chosen
}

// The runs are different ones that occur in the text, each with its exact places.
pub spec fn are_found_in(text: [List<Term?>], found: [Run]) -> Bool {
  found.all_distinct(run => run.terms) and every run in found {
    run.terms.size >= 1
      and run.places.size >= 1
      and runs.is_exact(text, run)
      and runs.fits(text, run)
  }
}

// Each choice is a different candidate, and no fragment of another. They're in order of priority,
// and a candidate is only left out if it cuts a name, or one of them overlaps it everywhere.
pub spec fn are_chosen_from(
  candidates: [Run],
  name_terms: Set<List<Term>>,
  chosen: [Choice],
) -> Bool {
  (every choice in chosen {
    candidates.has(choice.run) and not cuts_a_name(candidates, name_terms, choice.run)
  })
    and (every run in candidates {
      is_overlapped_by_earlier(run, chosen) or cuts_a_name(candidates, name_terms, run)
    })
    and (every run in candidates {
      if name_terms.has(run.terms) { is_covered(run, chosen) }
    })
    and chosen.all_distinct(choice => choice.run.terms)
    and chosen.sorted((a, b) => goes_first(a.run, b.run))
    and every choice in chosen {
      every other in chosen {
        not is_fragment(
          choice.run.places, choice.run.terms.size, other.run.places, other.run.terms.size,
        )
      }
    }
}

// These three say what became of a run. Each holds for one that was chosen, by that choice itself.

// One choice overlaps every occurrence of the run. This holds for every candidate.
pub spec fn is_overlapped(run: Run, chosen: [Choice]) -> Bool {
  any choice in chosen {
    overlaps_all(choice.run.places, choice.run.terms.size, run.places, run.terms.size)
  }
}

// One choice does so, and the run doesn't go before it. This holds unless the run cuts a name.
pub spec fn is_overlapped_by_earlier(run: Run, chosen: [Choice]) -> Bool {
  any choice in chosen {
    not goes_first(run, choice.run)
      and overlaps_all(choice.run.places, choice.run.terms.size, run.places, run.terms.size)
  }
}

// One choice covers every word of every occurrence of the run. This holds for a name.
pub spec fn is_covered(run: Run, chosen: [Choice]) -> Bool {
  any choice in chosen { covers_all(choice.run, run) }
}

pub spec fn goes_first(a: Run, b: Run) -> Bool {
  has_priority(a.places, a.terms.size, b.places, b.terms.size)
}

// A phrase of `size` words is longer than another, or else commoner, or else earlier.
pub spec fn has_priority(places: [Place], size: Int, other: [Place], other_size: Int) -> Bool {
  if size != other_size { return size > other_size }
  if places.size != other.size { return places.size > other.size }
  places.size > 0 and runs.comes_before(places[0], other[0])
}
