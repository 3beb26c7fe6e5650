import ../folding
import ../helpers { tokens }

const rules = Lexicon.new(["."], folding.ignore_case)
const no_names = NameTrie.new(rules, [])

test "runs are counted across variants, but not across boundaries or documents" {
  var background = Background.new()
  background.add_document(rules, tokens("Red sea . red Sea salt red"), 2, no_names)
  background.add_document(rules, tokens("sea"), 2, no_names)
  expect background.token_count == 8
  expect background.count(["red"]) == 3 and background.count(["red", "sea"]) == 2
  expect background.count(["sea", "red"]) == 0 and background.count(["tide"]) == 0
}

test "a name is counted however long it is, and other long runs aren't" {
  name_trie = NameTrie.new(rules, [tokens("a b c d"), tokens("b c d"), tokens("a b")])
  var background = Background.new()
  background.add_document(rules, tokens("A b c d e . a b c . d a b C D a b c"), 2, name_trie)
  background.add_document(rules, tokens("d"), 2, name_trie)
  expect background.count(tokens("a b c d")) == 2 and background.count(tokens("b c d")) == 2
  expect background.count(tokens("a b")) == 4
  expect background.count(tokens("c d e")) == 0 and background.count(tokens("a b c d e")) == 0
}

test "a phrase is rarer by its rate, and an equal rate isn't rarer" {
  var background = Background.new()
  background.add_document(rules, tokens("sea sea sea . . . . . ."), 2, no_names)
  expect background.is_rarer(["sea"], 2, 5)
  expect not background.is_rarer(["sea"], 2, 6) and not background.is_rarer(["sea"], 9, 99)
}

test "everything is rarer in an empty background" {
  expect Background.new().is_rarer(["sea"], 1, 1000)
}

fn line(phrase: Str, count: Int) -> Count { Count { words: tokens(phrase), count } }

test "a table's variants add up, with each other and with documents" {
  var background = Background.new()
  background.add_document(rules, tokens("red sea"), 2, no_names)
  background.add_counts(rules, [line("Red Sea", 5), line("sea", 40), line("red sea", 2)], 100)
  expect background.token_count == 102
  expect background.count(["red", "sea"]) == 8 and background.count(["sea"]) == 41
  expect background.count(["red"]) == 1
}

test "a line with a boundary or with no words counts for no phrase" {
  var background = Background.new()
  background.add_counts(rules, [line("red . sea", 5), line("", 5)], 100)
  expect background.count(["red", "sea"]) == 0 and background.count(["red"]) == 0
}

test "an impossible table is refused, and none of it is added" {
  var background = Background.new()
  expect background.add_counts(rules, [line("sea", 1), line("red", -1)], 9) fails :negative_count(1)
  expect background.add_counts(
    rules,
    [line("sea", 5), line("Sea", 5)],
    9,
  ) fails :more_than_the_tokens(1)
  expect background.add_counts(rules, [], each(-1, Int.max_value())) fails :bad_token_count
  expect background.token_count == 0 and background.count(["sea"]) == 0
}

fn refusal(counts: [Count], token_count: Int) -> Text {
  var background = Background.new()
  background.add_counts(rules, counts, token_count) catch e { return "{e}" }
  "accepted"
}

test "a refusal names the line that's at fault" {
  expect refusal([line("sea", 1), line("", 1), line(".", -1)], 9) == "count 2 is negative"
  expect refusal([line("sea", 10)], 9) == "count 0, with its variants, exceeds the token count"
  expect refusal([], -1) == "the token count is negative, or takes the background past 2^56 tokens"
  expect refusal([line("sea", 9), line(".", 10)], 9) == "accepted"
}

test "rates are compared exactly, at the largest size" {
  var background = Background.new()
  background.add_counts(rules, [line("less", (1 << 55) - 1), line("half", 1 << 55)], 1 << 56)
  expect background.is_rarer(["less"], 1, 2) and not background.is_rarer(["half"], 1, 2)
  expect background.add_counts(rules, [], 1) fails :bad_token_count
}

test "any table is either added or refused" (tables: List<(List<Count>, Int)>) {
  var background = Background.new()
  for (counts, token_count) in tables {
    before = background.token_count
    background.add_counts(rules, counts, token_count) catch _ { continue }
    expect background.token_count == before + token_count
  }
}
