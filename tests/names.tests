// Examples of names.
import phrases { Extractor, Options, Phrase, Positive }
import phrases/folding
import ../helpers { documents, tokens }

fn new_extractor(names: [Text], max_words: Positive = 4) -> Extractor {
  Extractor.new([".", "the"], folding.english_plurals, max_words, documents(names))
}

fn split(text: Str) -> List<List<Text>> { text.split('|').map(document => tokens(document)) }

fn found(text: Str, names: [Text], options: Options = Options {}) -> List<Phrase> {
  new_extractor(names).extract(split(text), options)
}

fn scores(phrases: [Phrase]) -> Text {
  phrases.map(phrase => "{phrase.text()} {phrase.score}").join(", ")
}

const tents = "red tent | red tent | red | red | tent | tent"

// The owner's case 7.
test "a name needn't pass the test against chance" {
  expect scores(found(tents, [])) == "red 4, tent 4"
  expect scores(found(tents, ["red tent"])) == "red tent 2, red 2, tent 2"
}

test "a short name is left out if it only appears inside a longer phrase" {
  expect scores(found("big red tent | big red tent", ["red tent"])) == "big red tent 2"
}

test "a short name still needs the least count, and to be rarer in the background" {
  expect scores(found(tents, ["red tent"], Options { min_count: 3 })) == "red 4, tent 4"

  var extractor = new_extractor(["red tent"])
  extractor.add_background(tokens("Red Tents . ."))
  expect extractor.extract(split(tents)).map(phrase => phrase.text()) == ["red", "tent"]
}
