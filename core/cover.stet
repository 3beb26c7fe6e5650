// Keeps track of which runs lie over each token of a text.
//
// A run is marked with a number of the caller's, such as its index in a list of choices or of
// names.

import ./lexicon { Term }
import ./runs { Place, Run }
import ./spans { lies_over }

// For each token of each document, the mark of each run that has an occurrence over it.
pub type Cover { marks: List<List<List<Int>>> }
  claim has_no_repeats(@marks)

pub fn Cover.new(text: [List<Term?>]) -> Cover {
  claim result.has_shape_of(text)
  claim every document: Int {
    every at: Int {
      every mark: Int { not result.has_mark(document, at, mark) }
    }
  }

  Cover { marks: text.map(slots => List.filled(slots.size, List<Int>())) }
}

// Puts the mark on each word of each of the run's occurrences.
pub fn Cover.add(edit self, run: Run, mark: Int) {
  proved require @fits(run)

  claim @has_shape_of(old @marks)
  claim @is_marked(run, mark)
    and keeps_marks(old self, self)
    and adds_only(old self, self, run, mark)

  for place in run.places {
    for at in place.start..place.start + run.terms.size {
      @marks[place.document][at].push_unique(mark)
    }
  }
}

// Says whether any one marked run overlaps every occurrence of this one.
pub fn Cover.overlaps(self, run: Run) -> Bool {
  proved require run.places.size >= 1, @fits(run)

  claim result == any mark: Int {
    every place in run.places { @touches(place, run.terms.size, mark) }
  }

  @marks_on(run.places[0], run.terms.size)
    .any(mark => { run.places.all(place => @is_on(place, run.terms.size, mark)) })
}

// Says whether the mark is on any word of one occurrence.
fn Cover.is_on(self, place: Place, size: Size, mark: Int) -> Bool {
  proved require @has_room(place, size)

  claim result == @touches(place, size, mark)

  @marks[place.document][place.start..place.start + size].any(marks => marks.has(mark))
}

// Lists the marks that are on any word of one occurrence.
pub fn Cover.marks_on(self, place: Place, size: Size) -> List<Int> {
  proved require @has_room(place, size)

  claim every mark: Int { result.has(mark) == @touches(place, size, mark) }

  var found = List<Int>()
  for marks in @marks[place.document][place.start..place.start + size] {
    spec before = found
    for n, mark in marks {
      invariant every other: Int {
        found.has(other) == (before.has(other) or marks[..n].has(other))
      }

      found.push_unique(mark)
    }
  }

  found
}

// Returns the most words of a run, over all its occurrences, that any one marked run covers.
pub fn Cover.most_covered(self, run: Run) -> i128 {
  proved require @fits(run)

  claim 0 <= result <= run.places.size * run.terms.size
  claim @is_most_marked(run, result)

  var covered = Map<Int, i128>()
  for done, place in run.places {
    invariant every mark: Int {
      (covered.get(mark) else 0) == @count_marked(run.places[..done], run.terms.size, mark)
        and 0 <= (covered.get(mark) else 0) <= done * run.terms.size
    }

    spec before = covered
    for at in place.start..place.start + run.terms.size {
      invariant every mark: Int {
        (covered.get(mark) else 0)
          == (before.get(mark) else 0) + @marked_between(place.document, place.start, at, mark)
      }

      count_each(edit covered, @marks[place.document][at])
    }
  }

  // The invariants are about lookups, and the result is about the map's values.
  prove every mark, count in covered { (covered.get(mark) else 0) == count }
  covered.values().max() else 0
}

fn count_each(edit counts: Map<Int, i128>, marks: [Int]) {
  proved require marks.all_distinct(mark => mark)
  proved require every mark: Int { 0 <= (counts.get(mark) else 0) < 1 << 120 }

  claim every mark: Int {
    (counts.get(mark) else 0) == ((old counts).get(mark) else 0) + Int(marks.has(mark))
  }

  for n, mark in marks {
    invariant every other: Int {
      (counts.get(other) else 0) == ((old counts).get(other) else 0) + Int(marks[..n].has(other))
    }

    // With `+= 1`, the guard would be taken for a counter's, and left unproved.
    edit count = counts.get_or_insert(mark, 0)
    count = count.checked_add(1) else never
  }
}

// The mark is on the token at this index of a document.
pub spec fn Cover.has_mark(self, document: Int, at: Int, mark: Int) -> Bool {
  0 <= document < @marks.size and 0 <= at < @marks[document].size and @marks[document][at].has(mark)
}

// The mark is on every word of every occurrence of the run.
pub spec fn Cover.is_marked(self, run: Run, mark: Int) -> Bool {
  every place in run.places {
    every at in place.start..place.start + run.terms.size { @has_mark(place.document, at, mark) }
  }
}

// The mark is on some word of one occurrence.
pub spec fn Cover.touches(self, place: Place, size: Int, mark: Int) -> Bool {
  any at in place.start..place.start + size { @has_mark(place.document, at, mark) }
}

// How many words of a phrase, over all its occurrences, have the mark.
pub spec fn Cover.count_marked(self, places: [Place], size: Int, mark: Int) -> Int {
  places.sum(place => @marked_between(place.document, place.start, place.start + size, mark))
}

spec fn Cover.marked_between(self, document: Int, from: Int, to: Int, mark: Int) -> Int {
  range_list(from, to).count(at => @has_mark(document, at, mark))
}

// No mark is on more of the run's words than this, and unless it's 0, one is on just as many.
pub spec fn Cover.is_most_marked(self, run: Run, most: Int) -> Bool {
  opaque

  (every mark: Int { @count_marked(run.places, run.terms.size, mark) <= most })
    and (most == 0 or any mark: Int { @count_marked(run.places, run.terms.size, mark) == most })
}

pub spec fn Cover.has_shape_of<T: Exact>(self, text: [List<T>]) -> Bool {
  @marks.size == text.size
    and every document in 0..text.size { @marks[document].size == text[document].size }
}

pub spec fn Cover.fits(self, run: Run) -> Bool { runs.fits(@marks, run) }

pub spec fn Cover.has_room(self, place: Place, size: Int) -> Bool {
  place.document < @marks.size and place.start + size <= @marks[place.document].size
}

spec fn has_no_repeats(marks: [List<List<Int>>]) -> Bool {
  every document in 0..marks.size {
    every at in 0..marks[document].size { marks[document][at].all_distinct(mark => mark) }
  }
}

spec fn keeps_marks(before: Cover, after: Cover) -> Bool {
  every document in 0..before.marks.size {
    every at in 0..before.marks[document].size {
      every mark in before.marks[document][at] { after.has_mark(document, at, mark) }
    }
  }
}

spec fn adds_only(before: Cover, after: Cover, run: Run, mark: Int) -> Bool {
  every document in 0..after.marks.size {
    every at in 0..after.marks[document].size {
      every other in after.marks[document][at] {
        before.has_mark(document, at, other) or (other == mark and lies_over(run, document, at))
      }
    }
  }
}
