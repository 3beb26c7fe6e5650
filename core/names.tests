import ../folding
import ../helpers { digit_text, documents }

// Each digit is its own key, and is the term of the same number.
const digits: List<Text> = List.filled_by(10, digit => "{digit}")

fn trie_of(texts: [Text]) -> NameTrie {
  NameTrie.new(Lexicon.new(["."], folding.ignore_case), documents(texts))
}

test "a name's parts aren't names, unless they're given too" {
  name_trie = trie_of(["1 2 3 4", "1 2", "1 2 5"])
  expect name_trie.includes(digits, [1, 2, 3, 4]) and name_trie.includes(digits, [1, 2, 5])
  expect name_trie.includes(digits, [1, 2])
  expect not name_trie.includes(digits, [1]) and not name_trie.includes(digits, [1, 2, 3])
  expect not name_trie.includes(digits, [3, 4]) and not name_trie.includes(digits, [1, 2, 5, 5])
}

test "a name that's given twice, or in two variants, is held once" {
  name_trie = trie_of(["Red Sea", "RED SEA", "Red Sea"])
  expect name_trie.includes(["sea", "red"], [1, 0])
    and name_trie.trie.entries == trie_of(["red sea"]).trie.entries
}

test "a name with no words or with a boundary is ignored" {
  expect trie_of(["", ".", ". 1 2", "1 . 2", "1 2 ."]).trie.entries.is_empty()
}

test "a name's beginning reaches as far as a boundary, another word or the end" {
  name_trie = trie_of(["1 2 3 4", "1 2"])
  expect digit_text(["12345", "1234", "123", "1235", "12.34", "2", ""])
      .map(slots => name_trie.reach(digits, slots))
    == [4, 4, 3, 3, 2, 0, 0]
}
