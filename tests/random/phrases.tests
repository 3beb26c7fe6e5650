// Tests `extract` on random cases, against the model and against its rules.
import phrases { Count, Extractor, Options }
import ./cases {
  Case, Documents, extract, longest_name, named_case, options_for, random_case, sparsely_named_case,
  stem, without_background,
}
import ./phrase_model { covered_share, model_phrases, model_spread, size_of, windows }

fn expect_the_models_list(case: Case) {
  (found, expected) = (extract(case), model_phrases(case))
  expect found.map(phrase => phrase.words) == expected.map(phrase => phrase.words)
  for at, phrase in found {
    expect phrase.occurrences == expected[at].occurrences
    expect (phrase.score - expected[at].score).abs() < 1e-9
  }
}

test "the phrases, their order, forms, places and scores are the model's" (seed: u64) {
  expect_the_models_list(random_case(seed))
  expect_the_models_list(named_case(seed))
  expect_the_models_list(sparsely_named_case(seed))
}

// The second half of the text is the first half backward, in other words. So each phrase has a twin
// with the same score, whose sums are made in the opposite order.
test "phrases that tie are in the model's order" (seed: u64) {
  case = random_case(seed)
  half = case.text.map(tokens => {
    tokens.map(token => Text(if stem(token) is "a" | "b" { token } else { "the" }))
  })

  twin = half.reversed().map(tokens => {
    tokens.reversed().map(token => Text(match stem(token) {
      "a" => "cow"
      "b" => "doe"
      else => token
    }))
  })

  expect_the_models_list(Case { ..case, text: half + twin, background: [] })
}

test "the list is ranked, and a limit only cuts it short" (seed: u64, limit: u8) {
  case = each(random_case(seed), named_case(seed))
  found = extract(case)
  expect found.all(phrase => phrase.score > 0.0 and phrase.score.is_finite())
  for at in 1..found.size { expect found[at - 1].score >= found[at].score }
  expect extract(case, limit % 8) == found.first_items(limit % 8)
}

test "no phrase is listed twice, or only appears inside a longer one" (seed: u64) {
  found = extract(each(random_case(seed), named_case(seed)))
  for at, phrase in found {
    for other_at, other in found {
      is_fragment = phrase.occurrences.all(a => other.occurrences.any(b => {
        a.document == b.document
          and b.start <= a.start
          and a.start + phrase.words.size <= b.start + other.words.size
      }))

      expect is_fragment == (at == other_at)
    }
  }
}

// With no background, a phrase that isn't discounted scores its spread.
test "no phrase loses more than the share of its words that one other phrase covers" (seed: u64) {
  case = Case { ..each(random_case(seed), named_case(seed)), background: [] }
  found = extract(case)
  for phrase in found {
    others = found.filter(other => other.words != phrase.words)
    shares = others.map(other => covered_share(phrase.occurrences, phrase.words.size, other))
    lost = 1.0 - phrase.score / model_spread(case.text, phrase.occurrences)
    expect lost < (shares.max() else 0.0) + 1e-9
  }
}

test "a background gives the same list as a table of its counts" (seed: u64) {
  case = each(random_case(seed), named_case(seed))
  var extractor = without_background(case)
  counts = windows(case.background, longest_name).map(((_, words)) => Count { words, count: 1 })
  extractor.add_background_counts(counts, size_of(case.background))
  expect extractor.extract(case.text, options_for(case)) == extract(case)
}

test "the random cases often have long phrases, and phrases that the background rules out" {
  cases = List.filled_by(100, seed => random_case(u64(seed)))
  expect cases.count(case => extract(case).any(phrase => phrase.words.size >= 3)) >= 20
  expect cases.count(case => extract(case).size < extract(Case { ..case, background: [] }).size)
    >= 20
}

test "any tokens at all give phrases that are in the text" (
  text: Documents,
  boundaries: List<Text>,
) {
  for phrase in Extractor.new(boundaries).extract(text, Options { min_count: 1 }) {
    expect not phrase.words.any(word => boundaries.has(word))
    expect phrase.occurrences.any(place => {
      text[place.document][place.start..place.start + phrase.words.size] == phrase.words
    })
  }
}
