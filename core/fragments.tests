import ../helpers { digit_text }

// Lists each choice's terms, and how many of its words stand alone.
fn choices(documents: [Text], max_words: Int = 4) -> List<Text> {
  text = digit_text(documents)
  choose(text, runs.find_runs(text, runs.empty_run(text), max_words, 2), Set()).map(choice => {
    "{choice.run.terms.map(term => "{term}").join("")} x{choice.standalone}"
  })
}

test "a run that only appears inside one longer run is dropped" {
  expect choices(["123", "123"]) == ["123 x6"]
  expect choices(["121", "121"]) == ["121 x6"]
}

test "a run that also appears alone only has the words there left" {
  expect choices(["123", "123", "12"]) == ["123 x6", "12 x2"]
}

test "a run inside several longer ones is discounted by the commonest" {
  expect choices(["12", "12", "12", "13", "13"]) == ["12 x6", "13 x4", "1 x2"]
}

test "a run that another partly overlaps only loses the words that they share" {
  expect choices(["1234", "1234", "123", "34"], 3) == ["123 x9", "34 x4", "3 x1"]
}

test "a run is dropped by one that overlaps it everywhere, though another covers more of it" {
  expect choices(["123456", "123456", "12345", "456", "456"], 3) == ["456 x12", "123 x9", "45 x2"]
}

test "a long passage is listed in pieces that don't overlap" {
  expect choices(["12345678", "12345678"], 3) == ["123 x6", "456 x6", "78 x4"]
}

test "a run isn't a fragment of itself" { expect choices(["7777"], 2) == ["77 x6"] }
