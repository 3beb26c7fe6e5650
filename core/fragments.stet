// Drops the runs that are only fragments of another, and says how much the rest stand alone.
//
// A run is discounted by the one chosen run that accounts for most of it, and not by all of them
// together. In a long text, nearly every "solar panel" is part of some longer run that's repeated
// once or twice, and those mustn't add up to hide it.
//
// Sharing a token counts the same as lying inside. That way a repeated passage of more than
// max_words words is listed in pieces that lie end to end, and not once for each word.

import ./lexicon { Term }
import ./runs { Place, Run }

// `standalone` is how many of the run's occurrences are left after the discount.
pub data Choice { run: Run, standalone: Size }

// For each token of each document, the index of each choice that has an occurrence over it.
type Cover = List<List<List<Int>>>

pub fn choose(text: [List<Term?>], take candidates: List<Run>) -> List<Choice> {
  proved require every run in candidates { run.terms.size >= 1 and run.places.size >= 1 }
  proved require candidates.all_distinct(run => run.terms)

  claim every choice in result { (old candidates).has(choice.run) }
  claim result.all_distinct(choice => choice.run.terms)
  claim result.sorted((a, b) => goes_first(a.run, b.run))
  claim every choice in result {
    every other in result {
      not is_fragment(
        choice.run.places, choice.run.terms.size, other.run.places, other.run.terms.size,
      )
    }
  }

  candidates.sort_by(run => (-run.terms.size, -run.places.size, run.places[0]))

  var cover: Cover = text.map(terms => List.filled(terms.size, List<Int>()))
  var chosen = List<Choice>()
  spec sorted = candidates

  prove sorted.all_distinct(run => run.terms)
  prove sorted.sorted((a, b) => goes_first(a, b))

  for at, run in take candidates {
    invariant every choice in chosen { choice.run.places.size >= 1 }
    invariant every choice in chosen {
      every j in at..sorted.size {
        not goes_first(sorted[j], choice.run) and sorted[j].terms != choice.run.terms
      }
    }

    invariant chosen.all_distinct(choice => choice.run.terms)
    invariant chosen.sorted((a, b) => goes_first(a.run, b.run))

    invariant every index, choice in chosen {
      if choice.run.terms.size > 1 { is_marked(cover, choice.run, index) }
    }

    invariant every choice in chosen {
      every other in chosen {
        not is_fragment(
          choice.run.places, choice.run.terms.size, other.run.places, other.run.terms.size,
        )
      }
    }

    standalone = Size(run.places.size - largest_overlap(cover, run))
    if standalone == 0 { continue }

    // A fragment would have had every occurrence discounted, so it can't have got this far.
    prove every index, other in chosen {
      if is_fragment(run.places, run.terms.size, other.run.places, other.run.terms.size) {
        every place in run.places { is_covered(cover, place.document, place.start, index) }
      }
    }

    // Only single words come after a single word, and those can't overlap it.
    if run.terms.size > 1 { mark(edit cover, run, chosen.size) }
    chosen.push(Choice { run, standalone })
  }

  chosen
}

// Returns the most occurrences of a run that overlap any one choice.
fn largest_overlap(cover: Cover, run: Run) -> Int {
  proved require run.terms.size >= 1

  claim every choice: Int {
    if every place in run.places { is_covered(cover, place.document, place.start, choice) } {
      result >= run.places.size
    }
  }

  var overlaps = Map<Int, Int>(), touched = List<Int>()
  for at, place in run.places {
    invariant every choice: Int {
      if every done in run.places[..at] { is_covered(cover, done.document, done.start, choice) } {
        (overlaps.get(choice) else 0) >= at
      }
    }

    touched.clear()
    for k, choices in cover[place.document][place.start..place.start + run.terms.size] {
      invariant if k > 0 {
        every choice in cover[place.document][place.start] { touched.has(choice) }
      }

      for n, choice in choices {
        invariant every other in choices[..n] { touched.has(other) }

        touched.push_unique(choice)
      }
    }

    spec before = overlaps
    for n, choice in touched {
      invariant every other: Int { (overlaps.get(other) else 0) >= (before.get(other) else 0) }
      invariant every other in touched[..n] {
        (overlaps.get(other) else 0) >= min((before.get(other) else 0) + 1, Int.max_value())
      }

      overlaps.increment(choice)
    }
  }

  overlaps.values().max() else 0
}

fn mark(edit cover: Cover, run: Run, choice: Int) {
  claim is_marked(cover, run, choice) and keeps_marks(old cover, cover)

  for place in run.places {
    for at in place.start..place.start + run.terms.size {
      cover[place.document][at].push_unique(choice)
    }
  }
}

pub spec fn goes_first(a: Run, b: Run) -> Bool {
  has_priority(a.places, a.terms.size, b.places, b.terms.size)
}

// A phrase of `words` words is longer than another, or else commoner, or else earlier.
pub spec fn has_priority(places: [Place], words: Int, other: [Place], other_words: Int) -> Bool {
  if words != other_words { return words > other_words }
  if places.size != other.size { return places.size > other.size }
  places.size > 0 and runs.comes_before(places[0], other[0])
}

// Every occurrence of a phrase of `words` words lies inside an occurrence of one that's longer.
pub spec fn is_fragment(places: [Place], words: Int, longer: [Place], longer_words: Int) -> Bool {
  words < longer_words and every place in places {
    any outer in longer {
      outer.document == place.document
        and outer.start <= place.start
        and place.start + words <= outer.start + longer_words
    }
  }
}

spec fn is_covered(cover: Cover, document: Int, at: Int, choice: Int) -> Bool {
  0 <= document < cover.size and 0 <= at < cover[document].size and cover[document][at].has(choice)
}

spec fn is_marked(cover: Cover, run: Run, choice: Int) -> Bool {
  every place in run.places {
    every at in place.start..place.start + run.terms.size {
      is_covered(cover, place.document, at, choice)
    }
  }
}

spec fn keeps_marks(before: Cover, after: Cover) -> Bool {
  every document in 0..before.size {
    every at in 0..before[document].size {
      every choice in before[document][at] { is_covered(after, document, at, choice) }
    }
  }
}
