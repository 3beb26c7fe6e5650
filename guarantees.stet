// The terms that the claims in phrases.stet are written in. None of this is compiled.

part of phrases

pub spec fn Extractor.is_boundary(self, token: Str) -> Bool { @lexicon.key(token) is none }

// The words are written just so at one of the places.
pub spec fn is_verbatim(documents: [List<Text>], words: [Text], places: [Place]) -> Bool {
  any place in places { is_written_at(documents, words, place) }
}

pub spec fn is_commonest(documents: [List<Text>], words: [Text], places: [Place]) -> Bool {
  every form: List<Text> {
    if form.size == words.size {
      times_written(documents, form, places) <= times_written(documents, words, places)
    }
  }
}

pub spec fn times_written(documents: [List<Text>], words: [Text], places: [Place]) -> Int {
  places.count(place => is_written_at(documents, words, place))
}

pub spec fn is_written_at(documents: [List<Text>], words: [Text], place: Place) -> Bool {
  fits(documents, place, words.size)
    and documents[place.document][place.start..place.start + words.size] == words
}

// The places are all those where the words or their variants occur, once each and in order.
pub spec fn Extractor.has_exact_places(
  self,
  documents: [List<Text>],
  words: [Text],
  places: [Place],
) -> Bool {
  runs.in_reading_order(places)
    and every place: Place { places.has(place) == @occurs_at(documents, words, place) }
}

pub spec fn Extractor.occurs_at(
  self,
  documents: [List<Text>],
  words: [Text],
  place: Place,
) -> Bool {
  fits(documents, place, words.size) and every k in 0..words.size {
    @lexicon.key(documents[place.document][place.start + k]) == @lexicon.key(words[k])
  }
}

// How often the words or their variants occur in one document.
pub spec fn Extractor.times_in(self, tokens: [Text], words: [Text]) -> Int {
  @lexicon.times_in(tokens, @keys_of(words))
}

// What a table's lines for the words and their variants add up to.
pub spec fn Extractor.times_listed(self, counts: [Count], words: [Text]) -> Int {
  background.times_listed(@lexicon, counts, @keys_of(words))
}

// The table's numbers are possible, and it doesn't take the background past 2^56 tokens.
pub spec fn Extractor.can_add(self, counts: [Count], token_count: Int) -> Bool {
  @background.can_add(@lexicon, counts, token_count)
}

// The claims of `new`, `add_background` and `add_background_counts` say what these two are.
pub spec fn Extractor.times_in_background(self, words: [Text]) -> Int {
  @background.times(@keys_of(words))
}

pub spec fn Extractor.background_size(self) -> Int { @background.token_count }

// The background either lacks the phrase, or has less of it for each token than the documents do.
pub spec fn Extractor.is_rarer_in_background(
  self,
  documents: [List<Text>],
  words: [Text],
  count: Int,
) -> Bool {
  there = @times_in_background(words)
  there == 0 or there * documents.sum(tokens => tokens.size) < count * @background_size()
}

// One phrase has the higher score, or else it's longer, or else commoner, or else earlier.
pub spec fn is_better(a: Phrase, b: Phrase) -> Bool {
  if a.score != b.score { return a.score > b.score }
  fragments.has_priority(a.occurrences, a.words.size, b.occurrences, b.words.size)
}

pub spec fn Extractor.keys_of(self, words: [Text]) -> List<Text> {
  words.map(word => @lexicon.key(word) else "")
}

pub spec fn fits(documents: [List<Text>], place: Place, size: Int) -> Bool {
  place.document < documents.size and place.start + size <= documents[place.document].size
}

// The rest carries what's known of a run's terms over to the words that are shown for it.

spec fn shows(documents: [List<Text>], phrase: Phrase, run: Run) -> Bool {
  phrase.occurrences == run.places
    and phrase.words.size == run.terms.size
    and is_verbatim(documents, phrase.words, run.places)
    and is_commonest(documents, phrase.words, run.places)
}

spec fn Extractor.stands_for(
  self,
  documents: [List<Text>],
  keys: [Text],
  words: [Text],
  run: Run,
) -> Bool {
  @has_exact_places(documents, words, run.places)
    and (every word in words { not @is_boundary(word) })
    and lexicon.are_known(keys, run.terms)
    and @keys_of(words) == lexicon.spell(keys, run.terms)
}

proof fn form_stands_for_its_run(
  extractor: Extractor,
  documents: [List<Text>],
  keys: [Text],
  text: [List<Term?>],
  run: Run,
  words: [Text],
) {
  require lexicon.encodes_all(extractor.lexicon, keys, documents, text), lexicon.is_distinct(keys)
  require runs.is_exact(text, run), is_verbatim(documents, words, run.places)
  require words.size == run.terms.size, words.size >= 1

  claim extractor.stands_for(documents, keys, words, run)
}
