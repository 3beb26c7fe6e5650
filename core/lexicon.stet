// Decides which tokens are the same word and which are boundaries, and numbers the words.

pub type Lexicon { fold: fn(Str) -> Text, boundaries: Set<Text> }

pub fn Lexicon.new(boundaries: [Text], take fold: fn(Str) -> Text) -> Lexicon {
  claim every word in boundaries { result.key(word) is none }
  claim every token: Text {
    if (old fold)(token) == "" or any word in boundaries { (old fold)(word) == (old fold)(token) } {
      result.key(token) is none
    } else {
      result.key(token) == (old fold)(token)
    }
  }

  keys = Set.of(boundaries.map(word => fold(word)))
  Lexicon { fold, boundaries: keys }
}

// Returns what a token has in common with its variants, or none if it's a boundary.
pub fn Lexicon.key(self, token: Str) -> Text? {
  key = @fold(token)
  if key.is_empty() or @boundaries.has(key) { none } else { key }
}

// Returns the key of each word, or none if there are no words or one of them is a boundary.
pub fn Lexicon.phrase_keys(self, words: [Text]) -> List<Text>? {
  claim every keys: List<Text> { @is_phrase(words, keys) == (result == keys) }
  claim if result is some(keys) { @is_phrase(words, keys) }

  if words.is_empty() { return none }
  var keys = List<Text>()
  for at, word in words {
    invariant keys.size == at and every k in 0..at { @key(words[k]) == keys[k] }

    keys.push(try @key(word))
  }

  keys
}

// The number that stands for a word and all of its variants.
pub type Term = Size

// Numbers words in the order they're met. Use it with only one Lexicon.
pub type Vocabulary {
  // The key of each term.
  pub readonly keys: List<Text> = [],
  by_key: Map<Text, Term> = Map(),
  // Folding is slow, so each spelling is only folded once.
  by_spelling: Map<Text, Term?> = Map(),
}
  claim every term, key in @keys { @by_key.get(key) == term }
  claim every key, term in @by_key { term < @keys.size and @keys[term] == key }

pub fn Vocabulary.new() -> Vocabulary {
  claim every lexicon: Lexicon { result.follows(lexicon) }

  Vocabulary {}
}

pub fn Vocabulary.find(self, key: Str) -> Term? {
  claim if result is some(term) { term < @keys.size and @keys[term] == key }
  claim every term, known in @keys {
    if known == key { result == term }
  }

  try @by_key.get(key)
}

pub fn Vocabulary.keys_of(self, terms: [Term]) -> List<Text> {
  proved require are_known(@keys, terms)

  claim result == spell(@keys, terms)

  terms.map(term => @keys[term])
}

// Returns each token's term, or none for a boundary.
pub fn Vocabulary.encode(edit self, lexicon: Lexicon, tokens: [Text]) -> List<Term?> {
  claim (old @keys).is_prefix_of(@keys)
  claim if (old self).follows(lexicon) {
    @follows(lexicon) and encodes(lexicon, @keys, tokens, result)
  }

  var terms = List<Term?>()
  for at, token in tokens {
    invariant if (old self).follows(lexicon) {
      @follows(lexicon) and encodes(lexicon, @keys, tokens[..at], terms)
    }

    terms.push(@add_token(lexicon, token))
  }

  terms
}

// Encodes each document, with a vocabulary of just their words.
pub fn Lexicon.encode(self, documents: [List<Text>]) -> (Vocabulary, List<List<Term?>>) {
  claim encodes_all(self, result.0.keys, documents, result.1) and is_distinct(result.0.keys)

  var vocabulary = Vocabulary.new(), text = List<List<Term?>>()
  for at, tokens in documents {
    invariant vocabulary.follows(self) and encodes_all(self, vocabulary.keys, documents[..at], text)

    text.push(vocabulary.encode(self, tokens))
  }

  (vocabulary, text)
}

fn Vocabulary.add_token(edit self, lexicon: Lexicon, token: Str) -> Term? {
  claim (old @keys).is_prefix_of(@keys)
  claim if (old self).follows(lexicon) {
    @follows(lexicon) and stands_for(lexicon, @keys, token, result)
  }

  if @by_spelling.get(token) is some(known) { return known }
  term: Term? = if lexicon.key(token) is some(key) { @add_key(key) } else { none }
  @by_spelling[token] = term
  term
}

pub fn Vocabulary.add_key(edit self, key: Str) -> Term {
  if @find(key) is some(known) { return known }
  term = @keys.size
  @keys.push(key)
  @by_key[key] = term
  term
}

// How often the phrase with these keys occurs in a document.
pub spec fn Lexicon.times_in(self, tokens: [Text], keys: [Text]) -> Int {
  @times_before(tokens, keys, tokens.size)
}

pub spec fn Lexicon.times_before(self, tokens: [Text], keys: [Text], end: Int) -> Int {
  range_list(0, end).count(start => @begins_at(tokens, keys, start))
}

pub spec fn Lexicon.begins_at(self, tokens: [Text], keys: [Text], start: Int) -> Bool {
  0 <= start < tokens.size
    and start + keys.size <= tokens.size
    and every k in 0..keys.size { @key(tokens[start + k]) == keys[k] }
}

pub spec fn Lexicon.is_phrase(self, words: [Text], keys: [Text]) -> Bool {
  words.size == keys.size and @begins_at(words, keys, 0)
}

// Each spelling that's remembered has the term that this lexicon would give it.
pub spec fn Vocabulary.follows(self, lexicon: Lexicon) -> Bool {
  every token, term in @by_spelling { stands_for(lexicon, @keys, token, term) }
}

pub spec fn is_distinct(keys: [Text]) -> Bool {
  every j in 0..keys.size {
    every i in 0..j { keys[i] != keys[j] }
  }
}

pub spec fn encodes_all(
  lexicon: Lexicon,
  keys: [Text],
  documents: [List<Text>],
  text: [List<Term?>],
) -> Bool {
  text.size == documents.size
    and every at in 0..text.size { encodes(lexicon, keys, documents[at], text[at]) }
}

pub spec fn encodes(lexicon: Lexicon, keys: [Text], tokens: [Text], terms: [Term?]) -> Bool {
  terms.size == tokens.size
    and every at in 0..tokens.size { stands_for(lexicon, keys, tokens[at], terms[at]) }
}

pub spec fn stands_for(lexicon: Lexicon, keys: [Text], token: Str, slot: Term?) -> Bool {
  if slot is some(term) {
    term < keys.size and lexicon.key(token) == keys[term]
  } else {
    lexicon.key(token) is none
  }
}

// The key of each term.
pub spec fn spell(keys: [Text], terms: [Term]) -> [Text] {
  terms.map(term => keys.get(term) else "")
}

// The slots begin with the phrase that has these keys.
pub spec fn begins_with(known: [Text], slots: [Term?], keys: [Text]) -> Bool {
  1 <= keys.size <= slots.size and every k in 0..keys.size {
    slots[k] is some(term) and term < known.size and known[term] == keys[k]
  }
}

pub spec fn are_known(keys: [Text], terms: [Term]) -> Bool {
  every term in terms { term < keys.size }
}

pub proof fn keys_tell_terms_apart(keys: [Text], a: [Term], b: [Term]) {
  require is_distinct(keys), are_known(keys, a), are_known(keys, b), a != b

  claim spell(keys, a) != spell(keys, b)
}
