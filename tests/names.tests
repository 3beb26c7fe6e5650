// Examples of names.
import phrases { Count, Extractor, Options, Phrase, Positive }
import phrases/folding
import ../helpers { documents, split, tokens }

fn new_extractor(names: [Text], max_words: Positive = 4) -> Extractor {
  Extractor.new([".", "the"], folding.english_plurals, max_words, documents(names))
}

fn found(text: Str, names: [Text], options: Options = Options {}) -> List<Phrase> {
  new_extractor(names).extract(split(text), options)
}

fn scores(phrases: [Phrase]) -> Text {
  phrases.map(phrase => "{phrase.text()} {phrase.score}").join(", ")
}

fn texts(phrases: [Phrase]) -> List<Text> { phrases.map(phrase => phrase.text()) }

fn places(phrase: Phrase) -> Text {
  phrase.occurrences.map(place => "{place.document}:{place.start}").join(" ")
}

const lgpl = "GNU Lesser General Public License"
const licenses = "GNU Lesser General Public License | the GNU Lesser General Public License ."
const grant = "air source heat pump grant"

const grants =
  "Air Source Heat Pump Grants | air source heat pump grants | air source heat pump grants"

const tents = "red tent | red tent | red | red | tent | tent"

test "a long name is kept whole" {
  expect texts(found(licenses, [])) == ["GNU Lesser General Public", "License"]

  whole = new_extractor([lgpl], each(4, 1)).extract(split(licenses))
  expect scores(whole) == "{lgpl} 2" and places(whole[0]) == "0:0 1:1"
}

test "a name that's empty, has a boundary or doesn't occur changes nothing" {
  expect found(licenses, ["", "the {lgpl}", "Mozilla Public License"]) == found(licenses, [])
}

test "a name matches in any variant, and is shown once, as it's most often written" {
  phrases = found(grants, [grant, "AIR SOURCE HEAT PUMP GRANT"])
  expect scores(phrases) == "air source heat pump grants 3" and places(phrases[0]) == "0:0 1:0 2:0"
}

test "a name discounts its parts" {
  phrases = found("{grants} | grant | grant", [grant])
  expect scores(phrases) == "air source heat pump grants 3, grants 2"
  expect phrases.map(phrase => phrase.count()) == [3, 5]
}

test "a name can be a related search" {
  results = split("{grants} | grant | grant")
  links = new_extractor([grant]).related_searches(results, tokens("heat pump"))
  expect links.size == 1 and links[0].phrase.text() == "air source heat pump grants"
  expect links[0].results == [0, 1, 2] and links[0].search == tokens("air source heat pump grants")
}

test "a name needs the least count, and gets no bonus" {
  text = "{grant} . boiler | boiler"
  expect texts(found(text, [grant])) == ["boiler"]
  expect scores(found(text, [grant], Options { min_count: 1 })) == "boiler 2, {grant} 1"
}

test "a name needn't pass the test against chance" {
  expect scores(found(tents, [])) == "red 4, tent 4"
  expect scores(found(tents, ["red tent"])) == "red tent 2, red 2, tent 2"
}

test "a short name is left out if it only appears inside a longer phrase" {
  expect scores(found("big red tent | big red tent", ["red tent"])) == "big red tent 2"
}

test "a short name still needs the least count, and to be rarer in the background" {
  expect scores(found(tents, ["red tent"], Options { min_count: 3 })) == "red 4, tent 4"

  var extractor = new_extractor(["red tent"])
  extractor.add_background(tokens("Red Tents . ."))
  expect texts(extractor.extract(split(tents))) == ["red", "tent"]
}

test "a long name that's commoner in the background isn't listed" {
  var counted = new_extractor([lgpl]), tabled = new_extractor([lgpl])
  counted.add_background(tokens("gnu lesser general public licenses"))
  tabled.add_background_counts([Count { words: tokens(lgpl), count: 1 }], 5)
  expect counted.extract(split(licenses)).is_empty()
  expect texts(tabled.extract(split(licenses))) == ["GNU Lesser General Public", "License"]
}

test "a long name is listed if only its parts are common in the background" {
  var extractor = new_extractor([lgpl])
  extractor.add_background(tokens("GNU Lesser General Public Lesser General Public License"))
  expect texts(extractor.extract(split(licenses))) == [lgpl]
}

test "a table that lists a long name's parts, but not the name, makes it look rare" {
  words = tokens(lgpl)
  var counts = List<Count>()
  for size in 1..=4 {
    for start in 0..=words.size - size {
      counts.push(Count { words: words[start..start + size], count: 150 })
    }
  }

  expect counts.size == 14

  text = List.filled(2, words + List<Text>.filled(45, "."))
  var plain = new_extractor([]), named = new_extractor([lgpl])
  plain.add_background_counts(counts, 1_000)
  named.add_background_counts(counts, 1_000)
  expect plain.extract(text).is_empty()
  expect named.extract(text).map(phrase => "{phrase.text()} {phrase.score.to_fixed(3)}")
    == ["{lgpl} 7.152"]
}

test "a name's parts keep to max_words, unless they're names too" {
  text = "a b c d e f | a b c d e f | a b c d e | a b c d e"
  expect texts(found(text, ["a b c d e f"])) == ["a b c d e f", "a b c d", "e"]
  expect scores(found(text, ["a b c d e f", "a b c d e"])) == "a b c d e f 2, a b c d e 2"
}

test "a long name is left out if one longer name covers all of it" {
  text = "a b c d e f g | a b c d e f g"
  expect texts(found(text, ["b c d e f", "a b c d e f g"])) == ["a b c d e f g"]
  expect scores(found(text, ["c d e f g", "a b c d e f"])) == "a b c d e f 2, c d e f g 0.4"
}

const yesterday = "Yesterday New York Stock Exchange closed ."
const exchange = "New York Stock Exchange"

test "a run that cuts a name wherever it occurs is left out" {
  text = "{yesterday} | {yesterday}"
  expect scores(found(text, [exchange])) == "{exchange} 2, Yesterday 2, closed 2"
  expect texts(found(text, [])) == ["Yesterday New York Stock", "Exchange closed"]
}

test "a related search doesn't cut a name either" {
  results = split("{yesterday} | {yesterday} | boiler")
  named = new_extractor([exchange]).related_searches(results, ["stock"])
  expect named.map(link => "{link.search.join(" ")} {link.results}") == ["{exchange} [0, 1]"]

  plain = new_extractor([]).related_searches(results, ["stock"])
  expect plain.map(link => link.search.join(" ")) == ["Yesterday New York Stock"]
}

test "a run that only sometimes cuts a name is listed, and discounts it" {
  phrases = found("{yesterday} | {yesterday} | Yesterday New York Stock .", [exchange])
  expect scores(phrases) == "Yesterday New York Stock 3, closed 2, {exchange} 0.5"
  expect phrases.map(phrase => phrase.count()) == [3, 2, 2]
}

test "a run that has all of a name doesn't cut it" {
  text = "Cheap direct flights New York . | Cheap direct flights New York ."
  expect scores(found(text, ["New York"])) == "direct flights New York 2, Cheap 2"
}

test "two names that share a word are both listed" {
  text = "New York Minster . | New York Minster ."
  expect scores(new_extractor(["New York", "York Minster"], 2).extract(split(text)))
    == "New York 2, York Minster 1"
}

test "a run may cut a name that's commoner in the background" {
  var extractor = new_extractor([exchange])
  extractor.add_background_counts([Count { words: tokens(exchange), count: 1 }], 4)
  expect texts(extractor.extract(split("{yesterday} | {yesterday}")))
    == ["Yesterday New York Stock", "Exchange closed"]
}

test "a run may cut a name that lacks the least count" {
  expect texts(found("a b x a b . . . . . .", ["b x a"])) == ["a b"]
}

test "a run may cut a different name in each place" {
  text = "a b c | z a b | b c | z a | . . . ."
  expect scores(new_extractor(["b c", "z a"], 2).extract(split(text)))
    == "a b 2, b c 1.5, z a 1.5, a 1, b 1"
}

test "a name may overlap itself, but doesn't cross a boundary or the end of a document" {
  phrases = found("ha ha ha ha ha ha | ha ha ha ha | ha . ha ha ha ha", ["ha ha ha ha ha"])
  expect phrases.filter(phrase => phrase.words.size > 1).map(phrase => places(phrase))
    == ["0:0 0:1"]
}

test "a name can have thousands of words" {
  name = List.filled_by(3_000, at => "w{at}").join(" ")
  expect texts(found("{name} | {name}", [name])) == [name]
}
