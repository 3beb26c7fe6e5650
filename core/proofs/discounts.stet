// Shows that the cover's marks give each discount, and what a discount says of its run.

part of fragments

proof fn marks_give_the_discount(
  text: [List<Term?>],
  cover: Cover,
  chosen: [Choice],
  run: Run,
  standalone: Int,
) {
  spec size = run.terms.size

  require marks_choices(cover, chosen),
    runs.is_exact(text, run),
    size >= 1,
    chosen.size <= Size.max_items()
  require every choice in chosen {
    runs.is_exact(text, choice.run)
      and choice.run.terms.size >= size
      and choice.run.terms != run.terms
  }

  require cover.is_most_marked(run, run.places.size * size - standalone)

  claim is_left_by(chosen, run, standalone)

  prove every index, choice in chosen {
    cover.count_marked(run.places, size, index) == count_covered(choice.run, run.places, size)
  } by {
    marks_are_counted(cover, index, choice.run, run.places, size)
  }
}

proof fn marks_are_counted(cover: Cover, index: Int, run: Run, places: [Place], size: Int) {
  require every place in places {
    every at in place.start..place.start + size {
      cover.has_mark(place.document, at, index) == lies_over(run, place.document, at)
    }
  }

  claim cover.count_marked(places, size, index) == count_covered(run, places, size)
}

// A run has no words left just when a choice covers all of it, as one does that it's a fragment of.
proof fn discount_tells_what_is_covered(chosen: [Choice], run: Run, standalone: Int) {
  require is_left_by(chosen, run, standalone), run.places.size >= 1, run.terms.size >= 1
  require every choice in chosen { not goes_first(run, choice.run) }

  claim if standalone == 0 {
    is_covered(run, chosen) and is_overlapped_by_earlier(run, chosen)
  }

  claim if standalone > 0 {
    every other in chosen {
      not is_fragment(run.places, run.terms.size, other.run.places, other.run.terms.size)
    }
  }

  prove every other in chosen {
    covers_all(other.run, run)
      == (count_covered(other.run, run.places, run.terms.size) == run.places.size * run.terms.size)
  } by {
    covered_words_are_bounded(other.run, run.places, run.terms.size)
  }

  prove every other in chosen {
    if covers_all(other.run, run) {
      overlaps_all(other.run.places, other.run.terms.size, run.places, run.terms.size)
    }
  } by {
    prove every place in run.places { lies_over(other.run, place.document, place.start) }
  }
}

spec fn covers_one(run: Run, place: Place, size: Int) -> Bool {
  opaque

  every at in place.start..place.start + size { lies_over(run, place.document, at) }
}

proof fn covered_words_are_bounded(run: Run, places: [Place], size: Int) {
  require size >= 0
  decreases places.size

  claim count_covered(run, places, size) <= places.size * size
  claim (count_covered(run, places, size) == places.size * size)
    == every place in places { covers_one(run, place, size) }

  if places.size > 0 {
    (others, last) = (places[..places.size - 1], places[places.size - 1])
    covered_words_are_bounded(run, others, size)
    one_is_counted(run, last, size)
  }
}

proof fn one_is_counted(run: Run, place: Place, size: Int) {
  require size >= 0

  claim count_covered(run, [place], size) <= size
  claim (count_covered(run, [place], size) == size) == covers_one(run, place, size)

  tokens = range_list(place.start, place.start + size)
  prove every at in place.start..place.start + size { tokens[at - place.start] == at }
}
