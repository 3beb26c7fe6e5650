// Picks links one at a time, preferring those that lead to results which few links have reached.

import ./lexicon { Term }
import ./scoring

// A phrase that could be a link.
pub data Candidate {
  // Which phrase it is. This is only passed through.
  index: Int,
  score: F64,
  // The indexes of the results that it leads to, in ascending order.
  results: List<Size>,
  // Its words that aren't in the query.
  added: Set<Term>,
}

// Returns up to `limit` of the candidates, in the order they're picked. A tie goes to the earliest.
pub fn pick(take candidates: List<Candidate>, result_count: Size, limit: Size) -> List<Candidate> {
  proved require every candidate in candidates { leads_within(candidate, result_count) }

  var picked = List<Candidate>(), links_to = List.filled(result_count, 0)
  while picked.size < limit and not candidates.is_empty() {
    decreases limit - picked.size

    best = candidates.remove(find_best(candidates.map(candidate => worth(candidate, links_to))))
    for index in best.results { links_to[index] += 1 }
    candidates.retain(other => not is_repeat(other, best))
    picked.push(best)
  }

  picked
}

// A result counts for less with each link that already leads to it.
fn worth(candidate: Candidate, links_to: [Int]) -> F64 {
  proved require leads_within(candidate, links_to.size)

  var total = 0.0
  for index in candidate.results { total += 1.0 / (1.0 + F64(links_to[index])) }
  candidate.score * (total / F64(candidate.results.size))
}

// Returns the first worth that ties with the highest. Unlike scores, worths don't tie in a chain.
fn find_best(worths: [F64]) -> Int {
  proved require not worths.is_empty()

  claim 0 <= result < worths.size

  highest = worths.find_max_by(value => value) else never
  worths[..highest].find_where(value => scoring.is_tie(worths[highest], value)) else highest
}

fn is_repeat(a: Candidate, b: Candidate) -> Bool { a.results == b.results or a.added == b.added }

pub spec fn leads_within(candidate: Candidate, result_count: Int) -> Bool {
  every index in candidate.results { index < result_count }
}
