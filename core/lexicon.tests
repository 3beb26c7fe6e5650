import ../folding

test "variants share a term, in one document and the next" {
  lexicon = Lexicon.new([], folding.english_plurals)
  var vocabulary = Vocabulary.new()
  expect vocabulary.encode(lexicon, ["Solar", "panels", "solar", "Solar"]) == [0, 1, 0, 0]
  expect vocabulary.encode(lexicon, ["wind", "Panel"]) == [2, 1]
  expect vocabulary.known == ["solar", "panel", "wind"]
  expect vocabulary.find("panel") == 1 and vocabulary.find("tide") is none
}

test "a boundary, its variants and a blank token have no term" {
  lexicon = Lexicon.new(["The"], folding.ignore_case)
  var vocabulary = Vocabulary.new()
  expect vocabulary.encode(lexicon, ["the", "sun", "THE", "", " ", "the"])
    == [none, 0, none, none, none, none]
}
