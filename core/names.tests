import ../folding
import ../helpers { digit_text, documents }

// Each digit is its own key, and is the term of the same number.
const digits: List<Text> = List.filled_by(10, digit => "{digit}")

fn names_of(texts: [Text]) -> Names {
  Names.new(Lexicon.new(["."], folding.ignore_case), documents(texts))
}

test "a name's parts aren't names, unless they're given too" {
  names = names_of(["1 2 3 4", "1 2", "1 2 5"])
  expect names.includes(digits, [1, 2, 3, 4]) and names.includes(digits, [1, 2, 5])
  expect names.includes(digits, [1, 2])
  expect not names.includes(digits, [1]) and not names.includes(digits, [1, 2, 3])
  expect not names.includes(digits, [3, 4]) and not names.includes(digits, [1, 2, 5, 5])
}

test "a name that's given twice, or in two variants, is held once" {
  names = names_of(["Red Sea", "RED SEA", "Red Sea"])
  expect names.includes(["sea", "red"], [1, 0])
    and names.trie.entries == names_of(["red sea"]).trie.entries
}

test "a name with no words or with a boundary is ignored" {
  expect names_of(["", ".", ". 1 2", "1 . 2", "1 2 ."]).trie.entries.is_empty()
}

test "a name's beginning reaches as far as a boundary, another word or the end" {
  names = names_of(["1 2 3 4", "1 2"])
  expect digit_text(["12345", "1234", "123", "1235", "12.34", "2", ""])
      .map(slots => names.reach(digits, slots))
    == [4, 4, 3, 3, 2, 0, 0]
}
