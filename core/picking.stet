// Picks links one at a time, preferring those that lead to results which few links have reached.

import ./lexicon { Term }
import ./scoring

// A draft of a link, for a phrase that may or may not be picked.
pub data Draft {
  // Which phrase it is. This is only passed through.
  index: Int,
  score: F64,
  // The indexes of the results that it leads to, in ascending order.
  results: List<Size>,
  // Its words that aren't in the query.
  added: Set<Term>,
}

// Returns up to `limit` of the drafts, in the order they're picked. A tie goes to the earliest.
pub fn pick(take drafts: List<Draft>, result_count: Size, limit: Size) -> List<Draft> {
  proved require every draft in drafts { leads_within(draft, result_count) }

  claim result.size <= limit
  claim every link in result { is_among(link, old drafts) }
  claim has_no_repeats(result)
  claim if result.size < limit {
    every draft in old drafts { is_repeated_in(draft, result) }
  }

  var picked = List<Draft>(), links_to = List.filled(result_count, 0.0)
  while picked.size < limit and not drafts.is_empty() {
    decreases limit - picked.size

    // What's left repeats no link, so whichever is picked next keeps the links apart.
    invariant has_no_repeats(picked)
    invariant every left in drafts {
      is_among(left, old drafts) and not is_repeated_in(left, picked)
    }

    invariant every draft in old drafts { is_among(draft, drafts) or is_repeated_in(draft, picked) }

    best = drafts.remove(find_best(drafts.map(draft => worth(draft, links_to))))
    for index in best.results { links_to[index] += 1.0 }
    drafts.retain(other => not is_repeat(other, best))
    picked.push(best)
  }

  picked
}

// A result counts for less with each link that already leads to it.
fn worth(draft: Draft, links_to: [F64]) -> F64 {
  proved require leads_within(draft, links_to.size)

  var total = 0.0
  for index in draft.results { total += 1.0 / (1.0 + links_to[index]) }
  draft.score * (total / F64(draft.results.size))
}

// Returns the first worth that ties with the highest. Unlike scores, worths don't tie in a chain.
fn find_best(worths: [F64]) -> Int {
  proved require not worths.is_empty()

  claim 0 <= result < worths.size

  highest = worths.find_max_by(value => value) else never
  worths[..highest].find_where(value => scoring.is_tie(worths[highest], value)) else highest
}

fn is_repeat(a: Draft, b: Draft) -> Bool {
  claim result == repeats(a, b)

  a.results == b.results or a.added == b.added
}

pub spec fn leads_within(draft: Draft, result_count: Int) -> Bool {
  every index in draft.results { index < result_count }
}

pub spec fn is_among(draft: Draft, drafts: [Draft]) -> Bool {
  any other in drafts { identical(other, draft) }
}

pub spec fn is_repeated_in(draft: Draft, links: [Draft]) -> Bool {
  any link in links { repeats(draft, link) }
}

pub spec fn has_no_repeats(links: [Draft]) -> Bool {
  every j in 0..links.size {
    every i in 0..j { not repeats(links[j], links[i]) }
  }
}

pub spec fn repeats(a: Draft, b: Draft) -> Bool {
  a.results == b.results or every term: Term { a.added.has(term) == b.added.has(term) }
}
