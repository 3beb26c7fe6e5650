// What fragments.stet's claims rest on.

part of fragments

spec fn has_only_true_marks(cover: Cover, chosen: [Choice]) -> Bool {
  every document: Int {
    every at: Int {
      every index: Int {
        if cover.has_mark(document, at, index) {
          0 <= index < chosen.size and lies_over(chosen[index].run, document, at)
        }
      }
    }
  }
}

proof fn marks_show_the_overlap(cover: Cover, chosen: [Choice], run: Run) {
  require has_only_true_marks(cover, chosen), run.places.size >= 1
  require every choice in chosen { not goes_first(run, choice.run) }
  require any index: Int {
    every place in run.places { cover.touches(place, run.terms.size, index) }
  }

  claim is_overlapped_by_earlier(run, chosen)
}

// Each choice of several words is marked, and every mark is true.
spec fn marks_choices(cover: Cover, chosen: [Choice]) -> Bool {
  has_only_true_marks(cover, chosen) and every index, choice in chosen {
    if choice.run.terms.size > 1 { cover.is_marked(choice.run, index) }
  }
}

// Even a run that cuts a name is overlapped everywhere, by the choice that covers that name.
pub proof fn each_is_overlapped(
  candidates: [Run],
  name_terms: Set<List<Term>>,
  chosen: [Choice],
  run: Run,
) {
  require are_chosen_from(candidates, name_terms, chosen), candidates.has(run)

  claim is_overlapped(run, chosen)

  prove every name in candidates {
    if name_terms.has(name.terms) and always_cuts(run, name) { is_overlapped(run, chosen) }
  } by {
    prove every choice in chosen {
      if covers_all(choice.run, name) {
        overlaps_all(choice.run.places, choice.run.terms.size, run.places, run.terms.size)
      }
    } by {
      cover_overlaps_cut(choice.run, name, run)
    }
  }
}

proof fn cover_overlaps_cut(outer: Run, name: Run, run: Run) {
  require covers_all(outer, name), always_cuts(run, name)

  claim overlaps_all(outer.places, outer.terms.size, run.places, run.terms.size)
}
