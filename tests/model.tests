// Compares the package with a slow, plain model, which shares no code with it.
import phrases { Count, Extractor, Link, Options, Phrase, Place }
import random
import phrases/folding

type Documents = List<List<Text>>

// With so few words, runs repeat and overlap all the time.
const spellings: List<Text> = ["ant", "Ant", "ants", "bee", "BEES", "cow", "doe", "the", "The", ""]

// Returns what a token's variants share, or "" for a boundary.
table stem(token: Str) -> Str {
  "ant" or "Ant" or "ants" => "a"
  "bee" or "BEES"          => "b"
  "cow"                    => "c"
  "doe"                    => "d"
  "elk" or "fox" or "gnu"  => token
  else                     => ""
}

fn stems(tokens: [Text]) -> List<Text> { tokens.map(token => Text(stem(token))) }

data Case {
  text: Documents,
  background: Documents,
  max_words: Int,
  min_count: Int,
  names: Documents = [],
}

// Builds documents from a few stock passages, since independent tokens would seldom form a phrase.
fn random_documents(edit rng: random.Rng, stock: Documents) -> Documents {
  List.filled_by(rng.below(6), _ => {
    var tokens = List<Text>()
    for _ in 0..rng.below(9) { tokens.extend(stock[rng.below(stock.size)]) }
    tokens
  })
}

fn random_case(seed: u64) -> Case {
  var rng = random.new(seed)
  stock = List.filled_by(6, _ => {
    List.filled_by(1 + rng.below(4), _ => Text(spellings[rng.below(spellings.size)]))
  })

  Case {
    text: random_documents(edit rng, stock[..4]),
    background: random_documents(edit rng, stock[2..]),
    max_words: 1 + rng.below(5),
    min_count: 1 + rng.below(3),
  }
}

const longest_name = 8

// Adds names that are mostly cut from the text. Some are empty, or have a boundary or a stray word.
fn with_names(case: Case, seed: u64) -> Case {
  var rng = random.new(seed ^ 0x5555), names = Documents()
  for tokens in case.text + case.background {
    for _ in 0..rng.below(1 + tokens.size) {
      var name = copy tokens[rng.below(tokens.size + 1)..].first_items(rng.below(longest_name))
      if rng.below(8) == 0 { name.push(spellings[rng.below(spellings.size)]) }
      names.push(name)
    }
  }

  // Otherwise the background would seldom have a long name that the text repeats.
  Case { ..case, names, background: case.background + names.filter(_ => rng.below(6) == 0) }
}

fn named_case(seed: u64) -> Case { with_names(random_case(seed), seed) }

// With a few short names in a text of no boundaries, the runs that cut them are seldom names too.
fn sparsely_named_case(seed: u64) -> Case {
  var rng = random.new(seed)
  stock = List.filled_by(4, _ => {
    random_words(edit rng, 3 + rng.below(5)).filter(word => stem(word) != "")
  })

  names = stock.map(words => copy words.last_items(2 + rng.below(4)).first_items(2 + rng.below(2)))
  Case { ..random_case(seed), text: random_documents(edit rng, stock), names }
}

fn is_name(case: Case, key: [Text]) -> Bool { case.names.any(name => stems(name) == key) }

fn new_extractor(case: Case) -> Extractor {
  Extractor.new(["the"], folding.english_plurals, case.max_words, case.names)
}

fn extract(case: Case, limit: Size = 9999) -> List<Phrase> {
  var extractor = new_extractor(case)
  for tokens in case.background { extractor.add_background(tokens) }
  extractor.extract(case.text, Options { limit, min_count: case.min_count })
}

fn size_of(documents: Documents) -> Int { documents.sum(tokens => tokens.size) }

// Returns each run of up to max_words tokens as it's written, in reading order.
fn windows(documents: Documents, max_words: Int) -> List<(Place, List<Text>)> {
  var found = List<(Place, List<Text>)>()
  for document, tokens in documents {
    for start in 0..tokens.size {
      for end in start + 1..=min(start + max_words, tokens.size) {
        found.push((Place { document, start }, copy tokens[start..end]))
      }
    }
  }

  found
}

fn places_by_stems(documents: Documents, max_words: Int) -> Map<List<Text>, List<Place>> {
  var found = Map<List<Text>, List<Place>>()
  for (place, words) in windows(documents, max_words) {
    if not stems(words).has("") { found.get_or_insert(stems(words), []).push(place) }
  }

  found
}

// This is the likelihood ratio in terms of entropies, and not of expected counts.
fn beats_chance(both: Int, left: Int, right: Int, total: Int) -> Bool {
  if both * total <= left * right { return false }
  cells = entropy([both, left - both, right - both, total - left - right + both])
  2.0 * (entropy([left, total - left]) + entropy([right, total - right]) - cells) >= 3.84
}

fn entropy(counts: [Int]) -> F64 {
  var sum = 0.0
  for count in counts {
    if count > 0 { sum += F64(count) * (F64(counts.sum()) / F64(count)).ln() }
  }

  sum
}

fn overlap(a: Place, a_size: Int, b: Place, b_size: Int) -> Bool {
  a.document == b.document and a.start < b.start + b_size and b.start < a.start + a_size
}

// Returns the place of each word of each occurrence.
fn word_places(places: [Place], size: Int) -> List<Place> {
  places.flat_map(place => List.filled_by(size, k => Place { ..place, start: place.start + k }))
}

// Returns the share of a phrase's words that lie in occurrences of another.
fn covered_share(places: [Place], size: Int, other: Phrase) -> F64 {
  words = word_places(places, size)
  others = Set.of(word_places(other.occurrences, other.words.size))
  F64(words.count(word => others.has(word))) / F64(words.size)
}

// Each occurrence of a run has some but not all of the words of one of the name's, and another
// word.
fn always_cuts(places: [Place], size: Int, name_places: [Place], name_size: Int) -> Bool {
  places.all(a => name_places.any(b => {
    if not overlap(a, size, b, name_size) { return false }
    (words, name) = (word_places([a], size), word_places([b], name_size))
    0 < name.count(word => words.has(word)) < name_size and words.any(word => not name.has(word))
  }))
}

// Returns the places of each name that has the least count, and is rarer in the background.
fn qualifying_names(case: Case) -> Map<List<Text>, List<Place>> {
  there = places_by_stems(case.background, longest_name)
  var places_by_name = places_by_stems(case.text, longest_name)
  places_by_name.retain((key, places) => {
    count_there = there.get(key)?.size else 0
    is_name(case, key)
      and places.size >= case.min_count
      and (count_there == 0
        or count_there * size_of(case.text) < places.size * size_of(case.background))
  })

  places_by_name
}

fn model_spread(text: Documents, places: [Place]) -> F64 {
  var spread = 0.0
  for document, tokens in text {
    starts = places.filter(place => place.document == document).map(place => place.start)
    if starts.is_empty() { continue }

    average = F64(tokens.size) / F64(starts.size)
    var sum = 0.0
    for at, start in starts {
      next = starts.get(at + 1) else { starts[0] + tokens.size }
      sum += min(F64(next - start), average)
    }

    spread += (sum / average).sqrt()
  }

  spread
}

fn model_form(text: Documents, places: [Place], size: Int) -> List<Text> {
  forms = places.map(place => copy text[place.document][place.start..place.start + size])
  forms.first_where(form => {
    forms.all(other => forms.count(f => f == other) <= forms.count(f => f == form))
  }) else panic("some form is the commonest")
}

// Returns the phrases in the order they're chosen, and not by score.
fn model(case: Case) -> List<Phrase> {
  here = places_by_stems(case.text, max(case.max_words, longest_name))
  there = places_by_stems(case.background, max(case.max_words, longest_name))
  (total, total_there) = (size_of(case.text), size_of(case.background))
  places_by_name = qualifying_names(case)

  var chosen = List<Phrase>()
  for key in here.keys().sorted_by(key => (-key.size, -here[key].size)) {
    places = here[key]
    count_there = there.get(key)?.size else 0
    if key.size > case.max_words and not is_name(case, key) { continue }
    if places.size < case.min_count { continue }
    if count_there > 0 and count_there * total >= places.size * total_there { continue }
    is_collocation = List.filled_by(key.size - 1, at => at + 1).all(cut => {
      beats_chance(places.size, here[key[..cut]].size, here[key[cut..]].size, total)
    })

    is_overlapped = chosen.any(other => {
      places.all(a => other.occurrences.any(b => overlap(a, key.size, b, other.words.size)))
    })

    cuts_a_name =
      places_by_name.any((name, its_places) => always_cuts(places, key.size, its_places, name.size))
    if not is_name(case, key) and (not is_collocation or is_overlapped or cuts_a_name) { continue }

    discount = chosen.map(other => covered_share(places, key.size, other)).max() else 0.0
    if discount == 1.0 { continue }

    var score = model_spread(case.text, places) * (1.0 - discount)
    if total_there > 0 {
      var chance = if key.size == 1 { 0.0 } else { F64(total_there) }
      for word in key {
        chance *= F64(there.get([word])?.size else 0) / F64(total_there)
      }

      expected = F64(places.size * total_there) / F64(total)
      score *= (expected + chance + 0.5).ln() - (F64(count_there) + chance + 0.5).ln()
    }

    words = model_form(case.text, places, key.size)
    chosen.push(Phrase { words, occurrences: places, score })
  }

  chosen
}

// Takes the best phrase that's left, again and again. Of those that tie for best, give or take
// rounding, it takes the one that was chosen first.
fn by_score(take left: List<Phrase>) -> List<Phrase> {
  var ranked = List<Phrase>()
  while left.map(phrase => phrase.score).max() is some(best) {
    at = left.find_where(phrase => best - phrase.score < 1e-9) else panic("one has that score")
    ranked.push(left.remove(at))
  }

  ranked
}

fn expect_the_models_list(case: Case) {
  (found, expected) = (extract(case), by_score(model(case)))
  expect found.map(phrase => phrase.words) == expected.map(phrase => phrase.words)
  for at, phrase in found {
    expect phrase.occurrences == expected[at].occurrences
    expect (phrase.score - expected[at].score).abs() < 1e-9
  }
}

test "the phrases, their order, forms, places and scores are the model's" (seed: u64) {
  expect_the_models_list(random_case(seed))
  expect_the_models_list(named_case(seed))
  expect_the_models_list(sparsely_named_case(seed))
}

// The second half of the text is the first half backward, in other words. So each phrase has a twin
// with the same score, whose sums are made in the opposite order.
test "phrases that tie are in the model's order" (seed: u64) {
  case = random_case(seed)
  half = case.text.map(tokens => {
    tokens.map(token => Text(if stem(token) is "a" | "b" { token } else { "the" }))
  })

  twin = half.reversed().map(tokens => {
    tokens.reversed().map(token => Text(match stem(token) {
      "a" => "cow"
      "b" => "doe"
      else => token
    }))
  })

  expect_the_models_list(Case { ..case, text: half + twin, background: [] })
}

test "the list is ranked, and a limit only cuts it short" (seed: u64, limit: u8) {
  case = each(random_case(seed), named_case(seed))
  found = extract(case)
  expect found.all(phrase => phrase.score > 0.0 and phrase.score.is_finite())
  for at in 1..found.size { expect found[at - 1].score >= found[at].score }
  expect extract(case, limit % 8) == found.first_items(limit % 8)
}

test "no phrase is listed twice, or only appears inside a longer one" (seed: u64) {
  found = extract(each(random_case(seed), named_case(seed)))
  for at, phrase in found {
    for other_at, other in found {
      is_fragment = phrase.occurrences.all(a => other.occurrences.any(b => {
        a.document == b.document
          and b.start <= a.start
          and a.start + phrase.words.size <= b.start + other.words.size
      }))

      expect is_fragment == (at == other_at)
    }
  }
}

// With no background, a phrase that isn't discounted scores its spread.
test "no phrase loses more than the share of its words that one other phrase covers" (seed: u64) {
  case = Case { ..each(random_case(seed), named_case(seed)), background: [] }
  found = extract(case)
  for phrase in found {
    others = found.filter(other => other.words != phrase.words)
    shares = others.map(other => covered_share(phrase.occurrences, phrase.words.size, other))
    lost = 1.0 - phrase.score / model_spread(case.text, phrase.occurrences)
    expect lost < (shares.max() else 0.0) + 1e-9
  }
}

test "a name that qualifies is whole in one phrase, and no other run always cuts it" (seed: u64) {
  case = each(named_case(seed), sparsely_named_case(seed))
  found = extract(case)
  for name, places in qualifying_names(case) {
    expect found.any(phrase => covered_share(places, name.size, phrase) == 1.0)
    expect found.all(phrase => {
      is_name(case, stems(phrase.words))
        or not always_cuts(phrase.occurrences, phrase.words.size, places, name.size)
    })
  }
}

test "a background gives the same list as a table of its counts" (seed: u64) {
  case = each(random_case(seed), named_case(seed))
  var extractor = new_extractor(case)
  counts = windows(case.background, longest_name).map(((_, words)) => Count { words, count: 1 })
  extractor.add_background_counts(counts, size_of(case.background))
  options = Options { limit: 9999, min_count: case.min_count }
  expect extractor.extract(case.text, options) == extract(case)
}

test "the random cases often have long phrases, and phrases that the background rules out" {
  cases = List.filled_by(100, seed => random_case(u64(seed)))
  expect cases.count(case => extract(case).any(phrase => phrase.words.size >= 3)) >= 20
  expect cases.count(case => extract(case).size < extract(Case { ..case, background: [] }).size)
    >= 20
}

test "the order of the names, their variants and their repeats make no difference" (seed: u64) {
  case = named_case(seed)
  shouted = case.names.reversed().map(name => name.map(word => word.upper_ascii()))
  expect extract(Case { ..case, names: shouted + case.names }) == extract(case)
  expect extract(Case { ..case, names: shouted }) == extract(case)
}

fn long_phrases(case: Case) -> Int {
  extract(case).count(phrase => phrase.words.size > case.max_words)
}

test "the random names are often long and listed, ruled out by the background, or short and needed" {
  cases = List.filled_by(300, seed => named_case(u64(seed)))
  expect cases.count(case => long_phrases(case) > 0) >= 50
  expect cases.count(case => long_phrases(case) < long_phrases(Case { ..case, background: [] }))
    >= 15
  expect cases.count(case => {
    long_phrases(case) == 0 and extract(case) != extract(Case { ..case, names: [] })
  }) >= 15
}

test "the sparse names are often cut by a phrase that would be listed without them" {
  cases = List.filled_by(100, seed => sparsely_named_case(u64(seed)))
  expect cases.count(case => {
    places_by_name = qualifying_names(case)
    extract(Case { ..case, names: [] }).any(phrase => places_by_name.any((name, places) => {
      always_cuts(phrase.occurrences, phrase.words.size, places, name.size)
    }))
  }) >= 20
}

test "any names at all are listed whole, or else ignored" (name: List<Text>, others: Documents) {
  phrases = Extractor.new([], max_words: 1, names: others + [name]).extract([name, name])
  if name.is_empty() or name.any(word => folding.ignore_case(word) == "") {
    expect phrases == Extractor.new([], max_words: 1, names: others).extract([name, name])
  } else {
    expect phrases.map(phrase => phrase.words) == [name]
  }
}

test "any tokens at all give phrases that are in the text" (
  text: Documents,
  boundaries: List<Text>,
) {
  for phrase in Extractor.new(boundaries).extract(text, Options { min_count: 1 }) {
    expect not phrase.words.any(word => boundaries.has(word))
    expect phrase.occurrences.any(place => {
      text[place.document][place.start..place.start + phrase.words.size] == phrase.words
    })
  }
}

// With fewer words, a search would seldom have enough links for their order to matter.
const search_spellings: List<Text> = spellings + ["elk", "fox", "gnu"]

fn random_words(edit rng: random.Rng, count: Int) -> List<Text> {
  List.filled_by(count, _ => Text(search_spellings[rng.below(search_spellings.size)]))
}

data Search { case: Case, query: List<Text>, min_results: Int }

// The results are on a few topics, so that some phrases share results and others reach new ones.
fn random_search(seed: u64) -> Search {
  case = random_case(seed)
  var rng = random.new(~seed), text = Documents()
  for _ in 0..1 + rng.below(4) {
    topic = List.filled_by(3, _ => random_words(edit rng, 1 + rng.below(2)) + ["the"])
    for _ in 0..rng.below(9) { text.push(topic.filter(_ => rng.below(3) > 0).join([])) }
  }

  query = random_words(edit rng, rng.below(4))
  Search { case: Case { ..case, text }, query, min_results: 1 + rng.below(3) }
}

fn related(search: Search, limit: Size = 9999) -> List<Link> {
  var extractor = new_extractor(search.case)
  for tokens in search.case.background { extractor.add_background(tokens) }
  options = Options { limit, min_count: search.case.min_count }
  extractor.related_searches(search.case.text, search.query, options, search.min_results)
}

// This searches the results for the phrase, and doesn't go by its occurrences.
fn model_link(search: Search, phrase: Phrase) -> Link {
  var results = List<Size>()
  for index, tokens in search.case.text {
    if places_by_stems([tokens], phrase.words.size).has(stems(phrase.words)) { results.push(index) }
  }

  kept = search.query.filter(token => not phrase.words.any(word => stem(word) == stem(token)))
  Link { phrase, results, search: kept + phrase.words }
}

fn model_added(search: Search, link: Link) -> List<Text> {
  stems(search_spellings).filter(word => {
    stems(link.phrase.words).has(word) and not stems(search.query).has(word)
  })
}

fn model_worth(link: Link, picked: [Link]) -> F64 {
  shares = link.results.map(index => 1.0 / F64(1 + picked.count(other => other.results.has(index))))
  link.phrase.score * shares.sum() / F64(shares.size)
}

// Each pick starts again from the whole ordinary list, which the tests above compare with its
// model.
fn model_links(search: Search) -> List<Link> {
  all = extract(search.case).map(phrase => model_link(search, phrase))
  var picked = List<Link>()
  loop {
    left = all.filter(link => {
      added = model_added(search, link)
      not added.is_empty()
        and search.min_results <= link.results.size < search.case.text.size
        and picked.all(other => {
          other.results != link.results and model_added(search, other) != added
        })
    })

    highest = left.map(link => model_worth(link, picked)).max() else return picked
    best = left.first_where(link => model_worth(link, picked) >= highest * (1.0 - 1e-10))
    picked.push(best else panic("one has that worth"))
  }
}

test "the links, their order, phrases, results and searches are the model's" (seed: u64) {
  plain = random_search(seed)
  search = each(plain, Search { ..plain, case: with_names(plain.case, seed) })
  expected = model_links(search)
  expect related(search) == expected
  for limit in 0..=expected.size { expect related(search, limit) == expected[..limit] }
}

test "the random searches often have several links, and links that aren't in order of score" {
  lists = List.filled_by(300, seed => related(random_search(u64(seed))))
  expect lists.count(found => found.size >= 3) >= 50
  expect lists.count(found => not found.map(link => -link.phrase.score).is_sorted()) >= 15
}

test "any results and query give links that narrow the search" (
  text: Documents,
  query: List<Text>,
  boundaries: List<Text>,
) {
  for link in Extractor.new(boundaries).related_searches(text, query, Options { min_count: 1 }, 1) {
    expect 1 <= link.results.size < text.size
    expect link.phrase.words.any(word => not query.has(word))
    expect link.search.last_items(link.phrase.words.size) == link.phrase.words
  }
}
