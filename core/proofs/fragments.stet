// What fragments.stet's claims rest on.

part of fragments

spec fn is_covered(cover: Cover, document: Int, at: Int, choice: Int) -> Bool {
  0 <= document < cover.size and 0 <= at < cover[document].size and cover[document][at].has(choice)
}

spec fn is_marked(cover: Cover, run: Run, choice: Int) -> Bool {
  every place in run.places {
    every at in place.start..place.start + run.terms.size {
      is_covered(cover, place.document, at, choice)
    }
  }
}

spec fn keeps_marks(before: Cover, after: Cover) -> Bool {
  every document in 0..before.size {
    every at in 0..before[document].size {
      every choice in before[document][at] { is_covered(after, document, at, choice) }
    }
  }
}

spec fn touches(cover: Cover, place: Place, words: Int, choice: Int) -> Bool {
  any at in place.start..place.start + words { is_covered(cover, place.document, at, choice) }
}

spec fn lies_over(run: Run, document: Int, at: Int) -> Bool {
  any place in run.places {
    place.document == document and place.start <= at < place.start + run.terms.size
  }
}

spec fn adds_only(before: Cover, after: Cover, run: Run, choice: Int) -> Bool {
  every document in 0..after.size {
    every at in 0..after[document].size {
      every other in after[document][at] {
        is_covered(before, document, at, other)
          or (other == choice and lies_over(run, document, at))
      }
    }
  }
}

spec fn has_only_true_marks(cover: Cover, chosen: [Choice]) -> Bool {
  every document in 0..cover.size {
    every at in 0..cover[document].size {
      every index in cover[document][at] {
        0 <= index < chosen.size and lies_over(chosen[index].run, document, at)
      }
    }
  }
}

proof fn marks_account_for_run(cover: Cover, chosen: [Choice], run: Run) {
  require has_only_true_marks(cover, chosen), run.places.size >= 1
  require every choice in chosen { not goes_first(run, choice.run) }
  require any index: Int {
    every place in run.places { touches(cover, place, run.terms.size, index) }
  }

  claim is_accounted_for(run, chosen)
}

spec fn has_same_shape<T: Exact>(text: [List<T>], cover: Cover) -> Bool {
  cover.size == text.size
    and every document in 0..text.size { cover[document].size == text[document].size }
}
