// Examples of related searches.
import phrases { Extractor, Link, Options, Positive }
import phrases/folding
import ../helpers { split, tokens }

fn new_extractor() -> Extractor { Extractor.new([".", "of"], folding.english_plurals) }

fn links(
  results: Str,
  query: Str,
  options: Options = Options {},
  min_results: Positive = 2,
) -> List<Link> {
  new_extractor().related_searches(split(results), tokens(query), options, min_results)
}

fn shown(found: [Link]) -> Text {
  found.map(link => "{link.phrase.text()} {link.results}").join(", ")
}

fn searches(found: [Link]) -> List<Text> { found.map(link => link.search.join(" ")) }

const heating =
  "heat pumps . noise | heat pump . noise | heat pump grants | heat pump grants | boiler"

const camping = "tent . stove | tent . stove | tent . stove | tent | map | map"

test "a link adds a word to the query, and its search has the rest of the query" {
  found = links(heating, "cost of Heat Pumps")
  expect shown(found) == "heat pump grants [2, 3], noise [0, 1]"
  expect searches(found) == ["cost of heat pump grants", "cost of Heat Pumps noise"]
  expect found.all(link => link.phrase.score == 2.0)

  backward = links(heating, "pump heat")
  expect shown(backward) == shown(found)
  expect searches(backward) == ["heat pump grants", "pump heat noise"]

  empty = links(heating, "")
  expect shown(empty) == "heat pump grants [2, 3], noise [0, 1], heat pump [0, 1, 2, 3]"
  expect searches(empty) == ["heat pump grants", "noise", "heat pump"]
}

test "a link to new results comes before one with a higher score" {
  var extractor = new_extractor()
  expect extractor.extract(split(camping)).map(phrase => (phrase.text(), phrase.score))
    == [("tent", 4.0), ("stove", 3.0), ("map", 2.0)]

  found = extractor.related_searches(split(camping), ["camping"])
  expect shown(found) == "tent [0, 1, 2, 3], map [4, 5], stove [0, 1, 2]"
  expect found[2].phrase.score == 3.0
  expect links(camping, "camping", Options { limit: 2 }) == found[..2]
  expect links(camping, "camping", Options { limit: 0 }).is_empty()

  extractor.add_background(tokens("tent . tent"))
  expect shown(extractor.related_searches(split(camping), ["camping"]))
    == "stove [0, 1, 2], map [4, 5]"
}

test "of equal worths, the earlier on the ordinary list is picked" {
  expect shown(links("tent . stove | {camping}", "camping"))
    == "tent [0, 1, 2, 3, 4], stove [0, 1, 2, 3], map [5, 6]"
}

test "no two links lead to the same results" {
  results = "tent . stove | tent . stove | map"
  expect shown(links(results, "camping")) == "tent [0, 1]"
  expect shown(links(results, "tents")) == "stove [0, 1]"
  expect searches(links(results, "tents")) == ["tents stove"]
}

test "a link leads to enough of the results, and not to all" {
  results = "tent . map . map | tent . stove | tent . stove"
  expect shown(links(results, "camping", Options { limit: each(1, 10) })) == "stove [1, 2]"
  expect shown(links(results, "camping", min_results: 1)) == "stove [1, 2], map [0]"
  expect shown(new_extractor().related_searches(split(results), ["camping"])) == "stove [1, 2]"
  expect shown(links("{results} |", "camping")) == "tent [0, 1, 2], stove [1, 2]"
}

test "no two links add the same words" {
  results = "tent poles | tent poles | pole | pole | pole | map . compass . rope . boots"
  expect shown(links(results, "camping")) == "pole [0, 1, 2, 3, 4], tent poles [0, 1]"
  expect shown(links(results, "tent")) == "pole [0, 1, 2, 3, 4]"
  expect searches(links(results, "tent")) == ["tent pole"]
}

test "fewer than two results give no links" {
  expect new_extractor().related_searches([], ["camping"], min_results: each(1, 2)).is_empty()
  expect links("tent . tent", "camping", min_results: 1).is_empty()
}

test "the words that two phrases add are the same in any order, and however often" {
  // In a short text, "bora" would only follow itself by chance.
  filler = ". ".repeat(400)
  expect shown(links("red tent | red tent | tent red | tent red | {filler}", ""))
    == "red tent [0, 1], red [0, 1, 2, 3]"
  expect shown(links("bora bora | bora bora | bora | bora | {filler}", "")) == "bora bora [0, 1]"
}

test "a search loses every variant of the phrase's words, and keeps other repeats and boundaries" {
  expect searches(links(heating, ". Pumps air of pump air HEAT .", Options { limit: 1 }))
    == [". air of air . heat pump grants"]
}

test "the largest settings work" {
  expect links(camping, "", Options { limit: 1 << 56 }).size == 3
  expect links(camping, "", min_results: Int.max_value()).is_empty()
}
