// Tests the rules for names on random cases. phrases.tests compares those cases with the model.
import phrases { Extractor }
import phrases/folding
import ./cases { Case, Documents, extract, named_case, sparsely_named_case, stems }
import ./phrase_model { always_cuts, covered_share, is_name, qualifying_names }

test "a name that qualifies is whole in one phrase, and no other run always cuts it" (seed: u64) {
  case = each(named_case(seed), sparsely_named_case(seed))
  found = extract(case)
  for name, places in qualifying_names(case) {
    expect found.any(phrase => covered_share(places, name.size, phrase) == 1.0)
    expect found.all(phrase => {
      is_name(case, stems(phrase.words))
        or not always_cuts(phrase.occurrences, phrase.words.size, places, name.size)
    })
  }
}

test "the order of the names, their variants and their repeats make no difference" (seed: u64) {
  case = named_case(seed)
  shouted = case.names.reversed().map(name => name.map(word => word.upper_ascii()))
  expect extract(Case { ..case, names: shouted + case.names }) == extract(case)
  expect extract(Case { ..case, names: shouted }) == extract(case)
}

fn long_phrases(case: Case) -> Int {
  extract(case).count(phrase => phrase.words.size > case.max_words)
}

test "the random names are often long and listed, ruled out by the background, or short and needed" {
  cases = List.filled_by(300, seed => named_case(u64(seed)))
  expect cases.count(case => long_phrases(case) > 0) >= 50
  expect cases.count(case => long_phrases(case) < long_phrases(Case { ..case, background: [] }))
    >= 15
  expect cases.count(case => {
    long_phrases(case) == 0 and extract(case) != extract(Case { ..case, names: [] })
  }) >= 15
}

test "the sparse names are often cut by a phrase that would be listed without them" {
  cases = List.filled_by(100, seed => sparsely_named_case(u64(seed)))
  expect cases.count(case => {
    places_by_name = qualifying_names(case)
    extract(Case { ..case, names: [] }).any(phrase => places_by_name.any((name, places) => {
      always_cuts(phrase.occurrences, phrase.words.size, places, name.size)
    }))
  }) >= 20
}

test "any names at all are listed whole, or else ignored" (name: List<Text>, others: Documents) {
  phrases = Extractor.new([], max_words: 1, names: others + [name]).extract([name, name])
  if name.is_empty() or name.any(word => folding.ignore_case(word) == "") {
    expect phrases == Extractor.new([], max_words: 1, names: others).extract([name, name])
  } else {
    expect phrases.map(phrase => phrase.words) == [name]
  }
}
