test "a word leads to another entry after each beginning" {
  var trie = Trie<Text, Int>.new()
  (red, sea) = (
    trie.add_next(root, "red", proof_only("red"), 0),
    trie.add_next(root, "sea", proof_only("sea"), 0),
  )
  both = trie.add_next(red, "sea", proof_only("sea"), 0)
  expect both != sea
    and trie.find_next(red, "sea", proof_only("sea")) == both
    and trie.find_next(root, "sea", proof_only("sea")) == sea
}

test "adding an entry again keeps its value" {
  var trie = Trie<Text, Int>.new()
  entry = trie.add_next(root, "red", proof_only("red"), 0)
  trie.set_value_at(entry, 7)
  expect trie.add_next(root, "red", proof_only("red"), 0) == entry
    and trie.entries.value_at(entry) == 7
}

test "looking for the next word adds nothing" {
  var trie = Trie<Int, Bool>.new()
  entry = trie.add_next(root, 1, proof_only("red"), false)
  expect trie.find_next(entry, 1, proof_only("red")) is none and trie.entries.size == 1
}
