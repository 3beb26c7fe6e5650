// A slow, plain model of `related_searches`. It starts from the package's ordinary list, and shares
// no other code with it.
import phrases { Link, Phrase }
import ./cases { Search, extract, search_spellings, stem, stems }
import ./phrase_model { places_by_stems }

// This searches the results for the phrase, and doesn't go by its occurrences.
fn model_link(search: Search, phrase: Phrase) -> Link {
  var results = List<Size>()
  for index, tokens in search.case.text {
    if places_by_stems([tokens], phrase.words.size).has(stems(phrase.words)) { results.push(index) }
  }

  kept = search.query.filter(token => not phrase.words.any(word => stem(word) == stem(token)))
  Link { phrase, results, search: kept + phrase.words }
}

fn model_added(search: Search, link: Link) -> List<Text> {
  stems(search_spellings).filter(word => {
    stems(link.phrase.words).has(word) and not stems(search.query).has(word)
  })
}

fn model_worth(link: Link, picked: [Link]) -> F64 {
  shares = link.results.map(index => 1.0 / F64(1 + picked.count(other => other.results.has(index))))
  link.phrase.score * shares.sum() / F64(shares.size)
}

// Each pick starts again from the whole ordinary list, which phrases.tests compares with its
// model.
pub fn model_links(search: Search) -> List<Link> {
  all = extract(search.case).map(phrase => model_link(search, phrase))
  var picked = List<Link>()
  loop {
    left = all.filter(link => {
      added = model_added(search, link)
      not added.is_empty()
        and search.min_results <= link.results.size < search.case.text.size
        and picked.all(other => {
          other.results != link.results and model_added(search, other) != added
        })
    })

    highest = left.map(link => model_worth(link, picked)).max() else return picked
    best = left.first_where(link => model_worth(link, picked) >= highest * (1.0 - 1e-10))
    picked.push(best else panic("one has that worth"))
  }
}
