import ../helpers { digit_text }

fn summary(documents: [Text], max_words: Int, min_count: Int) -> List<Text> {
  text = digit_text(documents)
  find_runs(text, empty_run(text), max_words, min_count).map(run => {
    terms = run.terms.map(term => "{term}").join("")
    "{terms} at {run.places.map(place => "{place.document}:{place.start}").join(" ")}"
  })
}

test "repeated runs are found with all of their places" {
  expect summary(["1231", "412"], 4, 2) == ["1 at 0:0 0:3 1:1", "2 at 0:1 1:2", "12 at 0:0 1:1"]
}

test "a run stops at a boundary and at the end of a document" {
  expect summary(["1.2.1", "2.1.2"], 4, 2) == ["1 at 0:0 0:4 1:2", "2 at 0:2 1:0 1:4"]
  expect summary(["1", "2", "1", "2"], 4, 2) == ["1 at 0:0 2:0", "2 at 1:0 3:0"]
}

test "occurrences may overlap" {
  expect summary(["777"], 4, 2) == ["7 at 0:0 0:1 0:2", "77 at 0:0 0:1"]
}

test "no run is longer than max_words" {
  expect summary(["123"], 2, 1) == ["1 at 0:0", "2 at 0:1", "3 at 0:2", "12 at 0:0", "23 at 0:1"]
}

test "a text with no words has no runs" {
  expect summary([], 4, 1).is_empty() and summary(["", ".."], 4, 1).is_empty()
}
