// Terms for claims about how the occurrences of two phrases lie. None of this is compiled.

import ./runs { Place, Run }

// One of a phrase's occurrences has the token at this index of a document.
pub spec fn has_token(places: [Place], size: Int, document: Int, at: Int) -> Bool {
  any place in places {
    place.document == document and place.start <= at < place.start + size
  }
}

pub spec fn lies_over(run: Run, document: Int, at: Int) -> Bool {
  has_token(run.places, run.terms.size, document, at)
}

// One of a phrase's occurrences shares a token with this occurrence of another.
pub spec fn overlaps_one(places: [Place], size: Int, other: Place, other_size: Int) -> Bool {
  any place in places {
    place.document == other.document
      and place.start < other.start + other_size
      and other.start < place.start + size
  }
}

// Each occurrence of another phrase shares a token with an occurrence of this one.
pub spec fn overlaps_all(places: [Place], size: Int, other: [Place], other_size: Int) -> Bool {
  every place in other { overlaps_one(places, size, place, other_size) }
}

// Each word of each occurrence of another run lies in an occurrence of this one.
pub spec fn covers_all(run: Run, other: Run) -> Bool {
  opaque

  every place in other.places {
    every at in place.start..place.start + other.terms.size { lies_over(run, place.document, at) }
  }
}

// Every occurrence of a phrase of `size` words lies inside an occurrence of one that's longer.
pub spec fn is_fragment(places: [Place], size: Int, longer: [Place], longer_size: Int) -> Bool {
  size < longer_size and every place in places {
    any outer in longer {
      outer.document == place.document
        and outer.start <= place.start
        and place.start + size <= outer.start + longer_size
    }
  }
}
