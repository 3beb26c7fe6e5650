// Decides which tokens are the same word and which are boundaries, and numbers the words.

pub type Lexicon { fold: fn(Str) -> Text, boundaries: Set<Text> }

pub fn Lexicon.new(boundaries: [Text], take fold: fn(Str) -> Text) -> Lexicon {
  claim every word in boundaries { result.key(word) is none }
  claim every token: Text {
    if (old fold)(token) == "" or any word in boundaries { (old fold)(word) == (old fold)(token) } {
      result.key(token) is none
    } else {
      result.key(token) == (old fold)(token)
    }
  }

  folded = Set.of(boundaries.map(word => fold(word)))
  Lexicon { fold, boundaries: folded }
}

// Returns what a token has in common with its variants, or none if it's a boundary.
pub fn Lexicon.key(self, token: Str) -> Text? {
  key = @fold(token)
  if key.is_empty() or @boundaries.has(key) { none } else { key }
}

// Returns the key of each word, or none if there are no words or one of them is a boundary.
pub fn Lexicon.phrase_keys(self, words: [Text]) -> List<Text>? {
  claim every keys: List<Text> { @is_phrase(words, keys) == (result == keys) }
  claim if result is some(keys) { @is_phrase(words, keys) }

  if words.is_empty() { return none }
  var keys = List<Text>()
  for at, word in words {
    invariant keys.size == at and every k in 0..at { @key(words[k]) == keys[k] }

    keys.push(try @key(word))
  }

  keys
}

// The number that stands for a word and all of its variants.
pub type Term = Size

// Numbers words in the order they're met. Use it with only one Lexicon.
pub type Vocabulary {
  // The key of each term.
  pub readonly known: List<Text> = [],
  by_key: Map<Text, Term> = Map(),
  // Folding is slow, so each spelling is only folded once.
  by_spelling: Map<Text, Term?> = Map(),
}
  claim every term, key in @known { @by_key.get(key) == term }
  claim every key, term in @by_key { term < @known.size and @known[term] == key }

pub fn Vocabulary.new() -> Vocabulary {
  claim every lexicon: Lexicon { result.follows(lexicon) }

  Vocabulary {}
}

pub fn Vocabulary.find(self, key: Str) -> Term? {
  claim if result is some(term) { term < @known.size and @known[term] == key }
  claim every term, other in @known {
    if other == key { result == term }
  }

  try @by_key.get(key)
}

pub fn Vocabulary.keys_of(self, terms: [Term]) -> List<Text> {
  proved require are_known(@known, terms)

  claim result == spell(@known, terms)

  terms.map(term => @known[term])
}

// Returns each token's term, or none for a boundary.
pub fn Vocabulary.encode(edit self, lexicon: Lexicon, tokens: [Text]) -> List<Term?> {
  claim (old @known).is_prefix_of(@known)
  claim if (old self).follows(lexicon) {
    @follows(lexicon) and encodes(lexicon, @known, tokens, result)
  }

  var terms = List<Term?>()
  for at, token in tokens {
    invariant if (old self).follows(lexicon) {
      @follows(lexicon) and encodes(lexicon, @known, tokens[..at], terms)
    }

    terms.push(@add_token(lexicon, token))
  }

  terms
}

// Encodes each document, with a vocabulary of just their words.
pub fn Lexicon.encode(self, documents: [List<Text>]) -> (Vocabulary, List<List<Term?>>) {
  claim encodes_all(self, result.0.known, documents, result.1) and is_distinct(result.0.known)

  var vocabulary = Vocabulary.new(), text = List<List<Term?>>()
  for at, tokens in documents {
    invariant vocabulary.follows(self)
      and encodes_all(self, vocabulary.known, documents[..at], text)

    text.push(vocabulary.encode(self, tokens))
  }

  (vocabulary, text)
}

fn Vocabulary.add_token(edit self, lexicon: Lexicon, token: Str) -> Term? {
  claim (old @known).is_prefix_of(@known)
  claim if (old self).follows(lexicon) {
    @follows(lexicon) and stands_for(lexicon, @known, token, result)
  }

  if @by_spelling.get(token) is some(slot) { return slot }
  term: Term? = if lexicon.key(token) is some(key) { @add_key(key) } else { none }
  @by_spelling[token] = term
  term
}

pub fn Vocabulary.add_key(edit self, key: Str) -> Term {
  if @find(key) is some(found) { return found }
  term = @known.size
  @known.push(key)
  @by_key[key] = term
  term
}

// How often the phrase with these keys occurs in a document.
pub spec fn Lexicon.times_in(self, tokens: [Text], keys: [Text]) -> Int {
  @times_before(tokens, keys, tokens.size)
}

pub spec fn Lexicon.times_before(self, tokens: [Text], keys: [Text], end: Int) -> Int {
  range_list(0, end).count(start => @begins_at(tokens, keys, start))
}

pub spec fn Lexicon.begins_at(self, tokens: [Text], keys: [Text], start: Int) -> Bool {
  0 <= start < tokens.size
    and start + keys.size <= tokens.size
    and every k in 0..keys.size { @key(tokens[start + k]) == keys[k] }
}

pub spec fn Lexicon.is_phrase(self, words: [Text], keys: [Text]) -> Bool {
  words.size == keys.size and @begins_at(words, keys, 0)
}

// Each spelling that's remembered has the term that this lexicon would give it.
pub spec fn Vocabulary.follows(self, lexicon: Lexicon) -> Bool {
  every token, term in @by_spelling { stands_for(lexicon, @known, token, term) }
}

pub spec fn is_distinct(known: [Text]) -> Bool {
  every j in 0..known.size {
    every i in 0..j { known[i] != known[j] }
  }
}

pub spec fn encodes_all(
  lexicon: Lexicon,
  known: [Text],
  documents: [List<Text>],
  text: [List<Term?>],
) -> Bool {
  text.size == documents.size
    and every at in 0..text.size { encodes(lexicon, known, documents[at], text[at]) }
}

pub spec fn encodes(lexicon: Lexicon, known: [Text], tokens: [Text], terms: [Term?]) -> Bool {
  terms.size == tokens.size
    and every at in 0..tokens.size { stands_for(lexicon, known, tokens[at], terms[at]) }
}

pub spec fn stands_for(lexicon: Lexicon, known: [Text], token: Str, slot: Term?) -> Bool {
  if slot is some(term) {
    term < known.size and lexicon.key(token) == known[term]
  } else {
    lexicon.key(token) is none
  }
}

// The keys of the phrase that has these terms.
pub spec fn spell(known: [Text], terms: [Term]) -> [Text] {
  terms.map(term => known.get(term) else "")
}

// The slots begin with the phrase that has these keys.
pub spec fn begins_with(known: [Text], slots: [Term?], keys: [Text]) -> Bool {
  1 <= keys.size <= slots.size and every k in 0..keys.size {
    slots[k] is some(term) and term < known.size and known[term] == keys[k]
  }
}

pub spec fn are_known(known: [Text], terms: [Term]) -> Bool {
  every term in terms { term < known.size }
}

pub proof fn keys_tell_terms_apart(known: [Text], a: [Term], b: [Term]) {
  require is_distinct(known), are_known(known, a), are_known(known, b), a != b

  claim spell(known, a) != spell(known, b)
}
