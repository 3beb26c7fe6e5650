// Picks links one at a time, preferring those that lead to results which few links have reached.

import ./lexicon { Term }
import ./scoring

// A phrase that could be a link.
pub data Candidate {
  // Which phrase it is. This is only passed through.
  index: Int,
  score: F64,
  // The indexes of the results that it leads to, in ascending order.
  results: List<Size>,
  // Its words that aren't in the query.
  added: Set<Term>,
}

// Returns up to `limit` of the candidates, in the order they're picked. A tie goes to the earliest.
pub fn pick(take candidates: List<Candidate>, result_count: Size, limit: Size) -> List<Candidate> {
  proved require every candidate in candidates { leads_within(candidate, result_count) }

  claim result.size <= limit
  claim every link in result { is_among(link, old candidates) }
  claim has_no_repeats(result)
  claim if result.size < limit {
    every candidate in old candidates { is_repeated_in(candidate, result) }
  }

  var picked = List<Candidate>(), links_to = List.filled(result_count, 0.0)
  while picked.size < limit and not candidates.is_empty() {
    decreases limit - picked.size

    // What's left repeats no link, so whichever is picked next keeps the links apart.
    invariant has_no_repeats(picked)
    invariant every left in candidates {
      is_among(left, old candidates) and not is_repeated_in(left, picked)
    }

    invariant every candidate in old candidates {
      is_among(candidate, candidates) or is_repeated_in(candidate, picked)
    }

    best = candidates.remove(find_best(candidates.map(candidate => worth(candidate, links_to))))
    for index in best.results { links_to[index] += 1.0 }
    candidates.retain(other => not is_repeat(other, best))
    picked.push(best)
  }

  picked
}

// A result counts for less with each link that already leads to it.
fn worth(candidate: Candidate, links_to: [F64]) -> F64 {
  proved require leads_within(candidate, links_to.size)

  var total = 0.0
  for index in candidate.results { total += 1.0 / (1.0 + links_to[index]) }
  candidate.score * (total / F64(candidate.results.size))
}

// Returns the first worth that ties with the highest. Unlike scores, worths don't tie in a chain.
fn find_best(worths: [F64]) -> Int {
  proved require not worths.is_empty()

  claim 0 <= result < worths.size

  highest = worths.find_max_by(value => value) else never
  worths[..highest].find_where(value => scoring.is_tie(worths[highest], value)) else highest
}

fn is_repeat(a: Candidate, b: Candidate) -> Bool {
  claim result == repeats(a, b)

  a.results == b.results or a.added == b.added
}

pub spec fn leads_within(candidate: Candidate, result_count: Int) -> Bool {
  every index in candidate.results { index < result_count }
}

pub spec fn is_among(candidate: Candidate, candidates: [Candidate]) -> Bool {
  any other in candidates { identical(other, candidate) }
}

pub spec fn is_repeated_in(candidate: Candidate, links: [Candidate]) -> Bool {
  any link in links { repeats(candidate, link) }
}

pub spec fn has_no_repeats(links: [Candidate]) -> Bool {
  every j in 0..links.size {
    every i in 0..j { not repeats(links[j], links[i]) }
  }
}

pub spec fn repeats(a: Candidate, b: Candidate) -> Bool {
  a.results == b.results or every term: Term { a.added.has(term) == b.added.has(term) }
}
