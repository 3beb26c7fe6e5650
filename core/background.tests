import ../folding
import ../helpers { tokens }

const rules = Lexicon.new(["."], folding.ignore_case)

test "runs are counted across variants, but not across boundaries or documents" {
  var background = Background.new()
  background.add_document(rules, tokens("Red sea . red Sea salt red"), 2)
  background.add_document(rules, tokens("sea"), 2)
  expect background.token_count == 8
  expect background.count(["red"]) == 3 and background.count(["red", "sea"]) == 2
  expect background.count(["sea", "red"]) == 0 and background.count(["tide"]) == 0
}

test "a phrase is rarer by its rate, and an equal rate isn't rarer" {
  var background = Background.new()
  background.add_document(rules, tokens("sea sea sea . . . . . ."), 2)
  expect background.is_rarer(["sea"], 2, 5)
  expect not background.is_rarer(["sea"], 2, 6) and not background.is_rarer(["sea"], 9, 99)
}

test "everything is rarer in an empty background" {
  expect Background.new().is_rarer(["sea"], 1, 1000)
}
