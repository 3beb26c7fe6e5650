// Decides which tokens are the same word and which are boundaries, and numbers the words.

pub type Lexicon { fold: fn(Str) -> Text, boundaries: Set<Text> }

pub fn Lexicon.new(boundaries: [Text], take fold: fn(Str) -> Text) -> Lexicon {
  keys = Set.of(boundaries.map(word => fold(word)))
  Lexicon { fold, boundaries: keys }
}

// Returns what a token has in common with its variants, or none if it's a boundary.
pub fn Lexicon.key(self, token: Str) -> Text? {
  key = @fold(token)
  if key.is_empty() or @boundaries.has(key) { none } else { key }
}

// The number that stands for a word and all of its variants.
pub type Term = Size

// Numbers words in the order they're met. Use it with only one Lexicon.
pub type Vocabulary {
  // The key of each term.
  pub readonly keys: List<Text> = [],
  by_key: Map<Text, Term> = Map(),
  // Folding is slow, so each spelling is only folded once.
  by_spelling: Map<Text, Term?> = Map(),
}

pub fn Vocabulary.new() -> Vocabulary { Vocabulary {} }

pub fn Vocabulary.find(self, key: Str) -> Term? { try @by_key.get(key) }

pub fn Vocabulary.keys_of(self, terms: [Term]) -> List<Text> { terms.map(term => @keys[term]) }

// Returns each token's term, or none for a boundary.
pub fn Vocabulary.encode(edit self, lexicon: Lexicon, tokens: [Text]) -> List<Term?> {
  var terms = List<Term?>()
  for token in tokens { terms.push(@add_token(lexicon, token)) }
  terms
}

fn Vocabulary.add_token(edit self, lexicon: Lexicon, token: Str) -> Term? {
  if @by_spelling.get(token) is some(known) { return known }
  term: Term? = if lexicon.key(token) is some(key) { @add_key(key) } else { none }
  @by_spelling[token] = term
  term
}

pub fn Vocabulary.add_key(edit self, key: Str) -> Term {
  if @find(key) is some(known) { return known }
  term = @keys.size
  @keys.push(key)
  @by_key[key] = term
  term
}
