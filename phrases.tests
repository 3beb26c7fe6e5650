import ./helpers { documents, tokens }

const stop_words: List<Text> = ["the", "a", "and", "of", "."]

fn listed(extractor: Extractor, texts: [Text], options: Options = Options {}) -> List<Text> {
  extractor.extract(documents(texts), options).map(phrase => phrase.text())
}

test "variants are counted together, under their commonest form" {
  extractor = Extractor.new(stop_words, folding.english_plurals)
  found = extractor.extract(documents(["Panel and the panels", "", "of panels"]))
  expect found.size == 1 and found[0].words == ["panels"] and found[0].count() == 3
  expect found[0].occurrences.map(place => (place.document, place.start))
    == [(0, 0), (0, 3), (2, 1)]
}

test "of two forms that are equally common, the first is shown" {
  expect listed(Extractor.new([]), ["sun", "Sun", "SUN", "SUN", "Sun"]) == ["Sun"]
}

test "the form that's shown was written as a whole, and isn't a mix of its words' forms" {
  texts: List<Text> = ["Red Sea", "Red sea", "red Sea", "RED SEA", "RED SEA"]
  expect listed(Extractor.new([]), texts).has("RED SEA")
}

fn letters_only(token: Str) -> Text {
  if token.bytes.all(b => b.is_letter()) { token } else { "" }
}

test "a fold of the caller's own can make a whole class of tokens into boundaries" {
  expect listed(Extractor.new([], letters_only), ["sun 42 !", "sun 42 !"]) == ["sun"]
}

test "the limit and the least count can be changed" {
  extractor = Extractor.new(stop_words)
  texts: List<Text> = ["wind . sun . tide", "sun . wind", "sun"]
  expect listed(extractor, texts) == ["sun", "wind"]
  expect listed(extractor, texts, Options { min_count: 1 }) == ["sun", "wind", "tide"]
  expect listed(extractor, texts, Options { limit: 1 }) == ["sun"]
  expect listed(extractor, texts, Options { limit: 0 }).is_empty()
}

test "a text with no words has no phrases" {
  extractor = Extractor.new(stop_words)
  expect listed(extractor, []).is_empty() and listed(extractor, ["", "the . the ."]).is_empty()
}

test "words that meet only by chance aren't a phrase" {
  // Each of the three words follows each one equally often, and "fig tree" stands apart.
  texts: List<Text> = ["x x y x z y y z z x x y x z y y z z x", "fig tree", "fig tree"]
  found = listed(Extractor.new([]), texts, Options { limit: 99 })
  expect found.has("fig tree") and not found.has("x y") and not found.has("z z")
}

test "a common word that happens to be beside a phrase doesn't join it" {
  var texts = List<Text>.filled(40, "see .")
  texts.append(List<Text>.filled(4, "see fig tree"))
  texts.append(List<Text>.filled(4, "fig tree"))
  found = listed(Extractor.new(stop_words), texts)
  expect found.has("fig tree") and not found.has("see fig tree")
}

test "a phrase that's commoner in the background isn't listed, however it's written there" {
  var extractor = Extractor.new(stop_words, folding.english_plurals)
  extractor.add_background(tokens("People . people . PEOPLES . the tide and the sea"))
  expect listed(extractor, ["people and the tide", "the tide . the people"]) == ["tide"]
}

test "a noun and its plural in -es are one phrase, in the text and in the background" {
  var extractor = Extractor.new(stop_words, folding.english_plurals)
  extractor.add_background(tokens("heroes and heroes"))
  expect listed(extractor, ["a virus and a hero", "the viruses of the hero"]) == ["virus"]
}

test "nothing sets a text apart from itself" {
  texts: List<Text> = ["the fig tree . fig", "a fig tree"]
  var extractor = Extractor.new(stop_words)
  for document in documents(texts) { extractor.add_background(document) }
  expect listed(extractor, texts).is_empty()
}

test "the background can be a frequency table" {
  var extractor = Extractor.new(stop_words)
  extractor.add_background_counts([Count { words: ["People"], count: 400 }], 1000)
  expect listed(extractor, ["people and the tide", "the tide . the people"]) == ["tide"]
  expect extractor.add_background_counts(
    [Count { words: ["tide"], count: 2 }],
    1,
  ) fails :more_than_the_tokens(0)
}

test "the parts of a phrase aren't listed beside it, unless they also appear elsewhere" {
  extractor = Extractor.new(stop_words)
  expect listed(extractor, ["the old fig tree", "one old fig tree"]) == ["old fig tree"]

  found = extractor.extract(documents(["the old fig tree", "one old fig tree", "a fig"]))
  expect found.map(phrase => (phrase.text(), phrase.count())) == [("old fig tree", 2), ("fig", 3)]
}

test "a phrase is only discounted for the words that it shares" {
  details = tokens("Price delivery colour size weight stock rating warranty seller returns")
  var texts = List<Text>.filled(20, "Samsung Galaxy Tab Ultra keyboard cover .")
  texts.append(List<Text>.filled(2, "Samsung Galaxy Tab Ultra . {details.join(" , ")} ."))
  texts.push("Tab Ultra keyboard cover .")

  extractor = Extractor.new([".", ","], folding.english_plurals)
  found = extractor.extract(documents(texts), Options { limit: 1 << 56 })
  lines = found.map(phrase => "{phrase.text()}: {phrase.count()} {phrase.score.to_fixed(9)}")
  expect lines.first_items(3) == [
    "Samsung Galaxy Tab Ultra: 22 22.000000000",
    "Tab Ultra keyboard cover: 21 11.000000000",
    "Price: 2 2.000000000",
  ]

  expect lines.last() == "Tab Ultra: 23 1.000000000"
  expect extractor.extract(documents(texts)) == found[..10]
}

test "an unusual phrase outranks a more frequent one that's nearly as common in the background" {
  var extractor = Extractor.new(stop_words)
  extractor.add_background_counts([Count { words: ["said"], count: 250 }], 1000)
  expect listed(extractor, ["said . tide", "said . tide", "said . .", "said . ."])
    == ["tide", "said"]
}

test "a phrase in several documents outranks a more frequent one in just one" {
  expect listed(Extractor.new(stop_words), ["sun . sun . sun . sun . tide", "tide", "tide"])
    == ["tide", "sun"]
}

test "in one document, a phrase that's all through it outranks one that's bunched" {
  filler = ". ".repeat(30)
  expect listed(Extractor.new(stop_words), [
    "sun . sun . sun . tide {filler} tide {filler} tide {filler}",
  ]) == ["tide", "sun"]
}

fn scored(extractor: Extractor, text: Str) -> List<Text> {
  extractor.extract([tokens(text)]).map(phrase => "{phrase.text()} {phrase.score.to_fixed(3)}")
}

test "a document is a ring, so its two ends count as close" {
  // The scores are √1.4 and √1.2.
  expect scored(
    Extractor.new(["."], folding.english_plurals),
    "boiler . tent . tent . . . . boiler",
  ) == ["tent 1.183", "boiler 1.095"]
}

test "each table is another collection, so splitting one lowers its rates" {
  (sun, wind) = (Count { words: ["sun"], count: 30 }, Count { words: ["wind"], count: 5 })
  text = "sun . sun . . . . . . ."

  var one = Extractor.new(["."], folding.english_plurals)
  one.add_background_counts([sun, wind], 100)
  expect scored(one, text).is_empty()

  var two = Extractor.new(["."], folding.english_plurals)
  two.add_background_counts([sun], 100)
  two.add_background_counts([wind], 100)
  expect scored(two, text) == ["sun 0.336"]
}

test "with only single words in the background, a phrase of common words ranks lower" {
  var extractor = Extractor.new(stop_words)
  common = ["last", "year"].map(word => Count { words: [word], count: 5_000 })
  extractor.add_background_counts(common, 1_000_000)
  expect listed(extractor, ["last year . quantum dot", "last year . quantum dot"])
    == ["quantum dot", "last year"]
}

test "of phrases with equal scores, the longer comes first, and then the earlier" {
  expect listed(Extractor.new(stop_words), ["wind . sun . fig tree", "sun . wind . fig tree"])
    == ["fig tree", "wind", "sun"]
}

test "rounding doesn't decide between phrases that have the same gaps" {
  texts: List<Text> = ["sun . . sun sun . .", ". . wind wind . . wind"]
  found = Extractor.new(["."]).extract(documents(texts))
  expect found.map(phrase => phrase.text()) == ["sun", "wind"]
  expect found[0].score == found[1].score
}

test "of equal scores that are reached in different ways, the commoner phrase comes first" {
  // "sun" scores √2 + √2 + √2, and "wind" scores √18.
  var texts = List<Text>.filled(3, "sun . sun .")
  texts.push("wind . ".repeat(18))
  expect listed(Extractor.new(["."]), texts) == ["wind", "sun"]
}

test "a phrase that's only just rarer in a huge background still has a score above zero" {
  var extractor = Extractor.new(["."])
  extractor.add_background_counts([Count { words: ["sun"], count: (1 << 55) - 1 }], 1 << 56)
  found = extractor.extract(documents(["sun . sun ."]))
  expect found.size == 1 and found[0].score > 0.0
}

test "by default, a list has ten phrases of up to four words, and only case is folded" {
  extractor = Extractor.new(["."])
  eleven = "a . b . c . d . e . f . g . h . i . j . k"
  expect listed(extractor, [eleven, eleven]) == tokens("a b c d e f g h i j")
  expect listed(extractor, ["a b c d e", "a b c d e"]) == ["a b c d", "e"]
  expect listed(extractor, ["Pump . pump . pumps . pumps"]) == ["Pump", "pumps"]
}

test "by default, a straight apostrophe doesn't match a curly one" {
  found = Extractor.new(["."]).extract(documents(["O'Reilly books", "O’Reilly books"]))
  expect found.map(phrase => (phrase.text(), phrase.count(), phrase.score)) == [("books", 2, 2.0)]
}

test "the largest settings work" {
  var extractor = Extractor.new(["."], max_words: Int.max_value())
  extractor.add_background(tokens("a b . x y z"))
  texts: List<Text> = ["a b c d e f", "a b c d e f"]
  expect listed(extractor, texts, Options { limit: 1 << 56 }) == ["a b c d e f"]
  expect listed(extractor, texts, Options { min_count: Int.max_value() }).is_empty()
}

test "documents can still be added to a background that's too full for a table" {
  var extractor = Extractor.new(["."])
  extractor.add_background_counts([Count { words: ["sun"], count: 1 << 56 }], 1 << 56)
  extractor.add_background(tokens("sun wind"))
  expect listed(extractor, ["sun . wind", "sun . wind"]) == ["wind"]
  expect extractor.add_background_counts([], 1) fails :bad_token_count
}
