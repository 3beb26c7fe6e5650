// Drops the runs that are only fragments of another, and says how much the rest stand alone.
//
// A run is discounted by the one chosen run that accounts for most of it, and not by all of them
// together. In a long text, nearly every "solar panel" is part of some longer run that's repeated
// once or twice, and those mustn't add up to hide it.
//
// Sharing a token counts the same as lying inside. That way a repeated passage of more than
// max_words words is listed in pieces that lie end to end, and not once for each word.

import ./lexicon { Term }
import ./runs { Run }

// `standalone` is how many of the run's occurrences are left after the discount.
pub data Choice { run: Run, standalone: Int }

// For each token of each document, the index of each choice that has an occurrence over it.
type Cover = List<List<List<Int>>>

pub fn choose(text: [List<Term?>], take candidates: List<Run>) -> List<Choice> {
  candidates.sort_by(run => (-run.terms.size, -run.places.size, run.places[0]))

  var cover: Cover = text.map(terms => List.filled(terms.size, List<Int>()))
  var chosen = List<Choice>()
  for run in take candidates {
    standalone = run.places.size - largest_overlap(cover, run)
    if standalone == 0 { continue }

    // Only single words come after a single word, and those can't overlap it.
    if run.terms.size > 1 { mark(edit cover, run, chosen.size) }
    chosen.push(Choice { run, standalone })
  }

  chosen
}

// Returns the most occurrences of a run that overlap any one choice.
fn largest_overlap(cover: Cover, run: Run) -> Int {
  var overlaps = Map<Int, Int>(), touched = List<Int>()
  for place in run.places {
    touched.clear()
    for choices in cover[place.document][place.start..place.start + run.terms.size] {
      for choice in choices { touched.push_unique(choice) }
    }

    for choice in touched { overlaps.increment(choice) }
  }

  overlaps.values().max() else 0
}

fn mark(edit cover: Cover, run: Run, choice: Int) {
  for place in run.places {
    for at in place.start..place.start + run.terms.size {
      cover[place.document][at].push_unique(choice)
    }
  }
}
