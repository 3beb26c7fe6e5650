// Makes the random cases for the tests in this folder, and runs the package on them.
import phrases { Extractor, Link, Options, Phrase }
import random
import phrases/folding

pub type Documents = List<List<Text>>

// With so few words, runs repeat and overlap all the time.
const spellings: List<Text> = ["ant", "Ant", "ants", "bee", "BEES", "cow", "doe", "the", "The", ""]

// With fewer words, a search would seldom have enough links for their order to matter.
pub const search_spellings: List<Text> = spellings + ["elk", "fox", "gnu"]

// Returns what a token's variants share, or "" for a boundary.
pub table stem(token: Str) -> Str {
  "ant" or "Ant" or "ants" => "a"
  "bee" or "BEES"          => "b"
  "cow"                    => "c"
  "doe"                    => "d"
  "elk" or "fox" or "gnu"  => token
  else                     => ""
}

pub fn stems(tokens: [Text]) -> List<Text> { tokens.map(token => Text(stem(token))) }

pub data Case {
  text: Documents,
  background: Documents,
  max_words: Int,
  min_count: Int,
  names: Documents = [],
}

// Builds documents from a few stock passages, since independent tokens would seldom form a phrase.
fn random_documents(edit rng: random.Rng, stock: Documents) -> Documents {
  List.filled_by(rng.below(6), _ => {
    var tokens = List<Text>()
    for _ in 0..rng.below(9) { tokens.extend(stock[rng.below(stock.size)]) }
    tokens
  })
}

fn random_words(edit rng: random.Rng, count: Int) -> List<Text> {
  List.filled_by(count, _ => Text(search_spellings[rng.below(search_spellings.size)]))
}

pub fn random_case(seed: u64) -> Case {
  var rng = random.new(seed)
  stock = List.filled_by(6, _ => {
    List.filled_by(1 + rng.below(4), _ => Text(spellings[rng.below(spellings.size)]))
  })

  Case {
    text: random_documents(edit rng, stock[..4]),
    background: random_documents(edit rng, stock[2..]),
    max_words: 1 + rng.below(5),
    min_count: 1 + rng.below(3),
  }
}

pub const longest_name = 8

// Adds names that are mostly cut from the text. Some are empty, or have a boundary or a stray word.
pub fn with_names(case: Case, seed: u64) -> Case {
  var rng = random.new(seed ^ 0x5555), names = Documents()
  for tokens in case.text + case.background {
    for _ in 0..rng.below(1 + tokens.size) {
      var name = copy tokens[rng.below(tokens.size + 1)..].first_items(rng.below(longest_name))
      if rng.below(8) == 0 { name.push(spellings[rng.below(spellings.size)]) }
      names.push(name)
    }
  }

  // Otherwise the background would seldom have a long name that the text repeats.
  Case { ..case, names, background: case.background + names.filter(_ => rng.below(6) == 0) }
}

pub fn named_case(seed: u64) -> Case { with_names(random_case(seed), seed) }

// With a few short names in a text of no boundaries, the runs that cut them are seldom names too.
pub fn sparsely_named_case(seed: u64) -> Case {
  var rng = random.new(seed)
  stock = List.filled_by(4, _ => {
    random_words(edit rng, 3 + rng.below(5)).filter(word => stem(word) != "")
  })

  names = stock.map(words => copy words.last_items(2 + rng.below(4)).first_items(2 + rng.below(2)))
  Case { ..random_case(seed), text: random_documents(edit rng, stock), names }
}

pub data Search { case: Case, query: List<Text>, min_results: Int }

// The results are on a few topics, so that some phrases share results and others reach new ones.
pub fn random_search(seed: u64) -> Search {
  case = random_case(seed)
  var rng = random.new(~seed), text = Documents()
  for _ in 0..1 + rng.below(4) {
    topic = List.filled_by(3, _ => random_words(edit rng, 1 + rng.below(2)) + ["the"])
    for _ in 0..rng.below(9) { text.push(topic.filter(_ => rng.below(3) > 0).join([])) }
  }

  query = random_words(edit rng, rng.below(4))
  Search { case: Case { ..case, text }, query, min_results: 1 + rng.below(3) }
}

pub fn without_background(case: Case) -> Extractor {
  Extractor.new(["the"], folding.english_plurals, case.max_words, case.names)
}

fn extractor_for(case: Case) -> Extractor {
  var extractor = without_background(case)
  for tokens in case.background { extractor.add_background(tokens) }
  extractor
}

pub fn options_for(case: Case, limit: Size = 9999) -> Options {
  Options { limit, min_count: case.min_count }
}

pub fn extract(case: Case, limit: Size = 9999) -> List<Phrase> {
  extractor_for(case).extract(case.text, options_for(case, limit))
}

pub fn related(search: Search, limit: Size = 9999) -> List<Link> {
  case = search.case
  extractor_for(case)
    .related_searches(case.text, search.query, options_for(case, limit), search.min_results)
}
