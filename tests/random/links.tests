// Tests related searches on random cases, against the model and against their rules.
import phrases { Extractor, Options }
import ./cases { Documents, Search, random_search, related, with_names }
import ./link_model { model_links }

test "the links, their order, phrases, results and searches are the model's" (seed: u64) {
  plain = random_search(seed)
  search = each(plain, Search { ..plain, case: with_names(plain.case, seed) })
  expected = model_links(search)
  expect related(search) == expected
  for limit in 0..=expected.size { expect related(search, limit) == expected[..limit] }
}

test "the random searches often have several links, and links that aren't in order of score" {
  lists = List.filled_by(300, seed => related(random_search(u64(seed))))
  expect lists.count(found => found.size >= 3) >= 50
  expect lists.count(found => not found.map(link => -link.phrase.score).is_sorted()) >= 15
}

test "any results and query give links that narrow the search" (
  text: Documents,
  query: List<Text>,
  boundaries: List<Text>,
) {
  for link in Extractor.new(boundaries).related_searches(text, query, Options { min_count: 1 }, 1) {
    expect 1 <= link.results.size < text.size
    expect link.phrase.words.any(word => not query.has(word))
    expect link.search.last_items(link.phrase.words.size) == link.phrase.words
  }
}
