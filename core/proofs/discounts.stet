// Shows that the cover's marks give each discount, and what a discount says of its run.

part of fragments

proof fn marks_give_the_discount(
  text: [List<Term?>],
  cover: Cover,
  chosen: [Choice],
  run: Run,
  standalone: Int,
) {
  spec words = run.terms.size

  require marks_choices(cover, chosen),
    runs.is_exact(text, run),
    words >= 1,
    chosen.size <= Size.max_items()
  require every choice in chosen {
    runs.is_exact(text, choice.run)
      and choice.run.terms.size >= words
      and choice.run.terms != run.terms
  }

  require cover.is_most_marked(run, run.places.size * words - standalone)

  claim is_left_by(chosen, run, standalone)

  prove every index, choice in chosen {
    cover.words_marked(run.places, words, index) == words_covered(choice.run, run.places, words)
  } by {
    marks_are_counted(cover, index, choice.run, run.places, words)
  }

  prove every index: Int {
    if not 0 <= index < chosen.size { cover.words_marked(run.places, words, index) == 0 }
  } by {
    nothing_is_marked(cover, index, run.places, words)
  }
}

proof fn marks_are_counted(cover: Cover, index: Int, run: Run, places: [Place], words: Int) {
  require every place in places {
    every at in place.start..place.start + words {
      cover.has_mark(place.document, at, index) == lies_over(run, place.document, at)
    }
  }

  claim cover.words_marked(places, words, index) == words_covered(run, places, words)
}

proof fn nothing_is_marked(cover: Cover, index: Int, places: [Place], words: Int) {
  require every place in places { not cover.touches(place, words, index) }

  claim cover.words_marked(places, words, index) == 0
}

// A run has no words left just when a choice covers all of it, as one does that it's a fragment of.
proof fn discount_tells_what_is_covered(chosen: [Choice], run: Run, standalone: Int) {
  require is_left_by(chosen, run, standalone), run.places.size >= 1, run.terms.size >= 1
  require every choice in chosen { not goes_first(run, choice.run) }

  claim if standalone == 0 {
    is_covered(run, chosen) and is_overlapped_by_earlier(run, chosen)
  }

  claim if standalone > 0 {
    every other in chosen {
      not is_fragment(run.places, run.terms.size, other.run.places, other.run.terms.size)
    }
  }

  prove every other in chosen {
    covers_all(other.run, run)
      == (words_covered(other.run, run.places, run.terms.size) == run.places.size * run.terms.size)
  } by {
    covered_words_are_bounded(other.run, run.places, run.terms.size)
  }

  prove every other in chosen {
    if covers_all(other.run, run) {
      overlaps_all(other.run.places, other.run.terms.size, run.places, run.terms.size)
    }
  } by {
    prove every place in run.places { lies_over(other.run, place.document, place.start) }
  }
}

spec fn covers_one(run: Run, place: Place, words: Int) -> Bool {
  opaque

  every at in place.start..place.start + words { lies_over(run, place.document, at) }
}

proof fn covered_words_are_bounded(run: Run, places: [Place], words: Int) {
  require words >= 0
  decreases places.size

  claim words_covered(run, places, words) <= places.size * words
  claim (words_covered(run, places, words) == places.size * words)
    == every place in places { covers_one(run, place, words) }

  if places.size > 0 {
    (others, last) = (places[..places.size - 1], places[places.size - 1])
    covered_words_are_bounded(run, others, words)
    one_is_counted(run, last, words)
  }
}

proof fn one_is_counted(run: Run, place: Place, words: Int) {
  require words >= 0

  claim words_covered(run, [place], words) <= words
  claim (words_covered(run, [place], words) == words) == covers_one(run, place, words)

  tokens = range_list(place.start, place.start + words)
  prove every at in place.start..place.start + words { tokens[at - place.start] == at }
}
