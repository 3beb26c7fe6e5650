// Runs large texts through the package, and prints how long each takes.
//
// This is in test/ because that's where `stet test --scripts` looks for programs to build and run.
// Ordinary tests of the public calls are in tests/.
import phrases { Extractor, Options }
import random

data WrongAnswer { about: Text }

const document_size = 500

// Word number n turns up about 1/n as often as the first, as in real text.
fn random_document(edit rng: random.Rng) -> List<Text> {
  List.filled_by(document_size, _ => "w{100_000.0.pow(rng.float()).to_int_clamped(1, 100_000)}")
}

fn timed<T>(name: Str, extract: fn() -> List<T>) -> List<T> {
  start = Clock.monotonic()
  found = extract()
  Console.print("{name}: {found.size} found in {(Clock.monotonic() - start).ms()} ms")
  found
}

fn check(about: Str, holds: Bool) {
  if not holds { fail WrongAnswer { about } }
}

fn main() {
  var rng = random.new(1)
  var extractor = Extractor.new(List.filled_by(30, n => "w{n + 1}"))
  start = Clock.monotonic()
  for _ in 0..10_000 { extractor.add_background(random_document(edit rng)) }
  Console.print("a background of 5 million tokens: {(Clock.monotonic() - start).ms()} ms")

  // A phrase is planted in every fourth document of a million tokens of noise.
  var documents = List.filled_by(2_000, _ => random_document(edit rng))
  for at in 0..documents.size by 4 { documents[at].replace_range(7, 10, ["old", "fig", "tree"]) }
  found = timed("noise", () => extractor.extract(documents))
  check("the planted phrase", found[0].text() == "old fig tree" and found[0].count() == 500)
  check("its fragments", found[1..].all(phrase => not phrase.words.has("fig")))

  everything = Options { limit: 1 << 40, min_count: 1 }
  unique = timed("noise, listing every phrase", () => extractor.extract(documents, everything))
  check("the whole list", unique.any(phrase => phrase.text() == "old fig tree"))
  check("the scores", unique.all(phrase => phrase.score > 0.0 and phrase.score.is_finite()))

  copies = List.filled(2_000, documents[0])
  copied = timed("copies of one document", () => extractor.extract(copies))
  check("the copies", copied.size == 10 and copied.all(phrase => phrase.count() % 2_000 == 0))

  chant = [List<Text>.filled(1_000_000, "la")]
  chanted = timed("one word over and over", () => extractor.extract(chant))
  check("the chant", chanted.size == 1 and chanted[0].count() == 1_000_000)

  check_links(extractor, edit rng)
  check_names(edit rng)
  check_cuts()
}

// Ten links should take at most about twice as long as the ten phrases that are timed before them.
fn check_links(extractor: Extractor, edit rng: random.Rng) {
  var results = List.filled_by(1_000, _ => random_document(edit rng) + random_document(edit rng))
  for at in 0..results.size by 4 { results[at].replace_range(7, 10, ["old", "fig", "tree"]) }
  _ = timed("phrases of 1,000 results", () => extractor.extract(results))
  links = timed("their links", () => extractor.related_searches(results, ["Fig", "jam"]))
  check("the planted link", links.size == 10 and links[0].search == ["jam", "old", "fig", "tree"])
  check("its results", links[0].results == List.filled_by(250, n => Size(4 * n)))

  all = timed("all of their links", () => {
    extractor.related_searches(results, ["Fig", "jam"], Options { limit: 1 << 40 })
  })

  check("the first links", all.first_items(10) == links)
  check("the links' results", Set.of(all.map(link => link.results)).size == all.size)

  // Each result lacks a different word, so every phrase leads to nearly all of them.
  copies = List.filled_by(1_000, at => results[0][..at] + results[0][at + 1..])
  _ = timed("phrases of near copies", () => extractor.extract(copies))
  near = timed("their links", () => extractor.related_searches(copies, []))
  check("the near copies", near.size == 10 and near.all(link => link.results.size < 1_000))
}

// With a thousand names, ordinary text should take at most about twice as long as with none. A text
// of nothing but names has no such target.
fn check_names(edit rng: random.Rng) {
  // They have 5 to 54 words, and all begin with the commonest word, twice.
  names: List<List<Text>> = List.filled_by(1_000, n => {
    List<Text>.filled(2, "w1") + ["name{n}"] + random_document(edit rng)[..2 + n % 50]
  })

  // Each name is planted in two documents of noise, and the first is in the background too.
  documents = List.filled_by(2_000, at => {
    name = names[at / 2]
    name + random_document(edit rng)[name.size..]
  })

  var plain = Extractor.new([]), named = Extractor.new([], names: names)
  plain.add_background(documents[0])
  named.add_background(documents[0])
  _ = timed("a million tokens with no names", () => plain.extract(documents))
  _ = timed("with a thousand names", () => named.extract(documents))

  expected = names[1..].sorted()
  check("the planted names", long_phrases(named, documents, 2) == expected)

  only_names = List.filled_by(34_000, at => copy names[at % 1_000])
  _ = timed("a text of just those names, with none given", () => plain.extract(only_names))
  found = timed("with all of them given", () => named.extract(only_names))
  check("the repeated names", long_phrases(named, only_names, 34) == expected)

  // No one name accounts for the words that they all begin with.
  check("the names' beginning", found.any(phrase => phrase.text() == "w1 w1"))
}

// A repeated passage has no boundaries, so runs cut each name in it.
fn check_cuts() {
  passage: List<Text> = List.filled_by(4_000, at => "w{at}")
  copies = List.filled(250, passage)
  _ = timed("copies of a passage", () => Extractor.new([], max_words: 3).extract(copies))

  // The names either stand a word apart, or each share all but one word with the next.
  for (size, step) in [(3, 4), (5, 1)] {
    names = List.filled_by(1_000, n => copy passage[n * step + 1..][..size])
    extractor = Extractor.new([], max_words: 3, names: names)
    found = timed("with a thousand names of {size} words in it", () => {
      extractor.extract(copies, Options { limit: 1 << 40 })
    })

    check("the whole names", names.all(name => found.any(phrase => phrase.words == name)))
  }
}

// Returns the phrases of more than four words, sorted. Each has to occur `count` times.
fn long_phrases(extractor: Extractor, documents: [List<Text>], count: Int) -> List<List<Text>> {
  all = extractor.extract(documents, Options { limit: 1 << 40 })
  long = all.filter(phrase => phrase.words.size > 4)
  check("the long phrases' counts", long.all(phrase => phrase.count() == count))
  long.map(phrase => phrase.words).sorted()
}
