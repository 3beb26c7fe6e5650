// The terms that the claims in phrases.stet and links.stet are written in. None of this is
// compiled.

part of phrases

pub spec fn Extractor.is_boundary(self, token: Str) -> Bool { @lexicon.key(token) is none }

// The claim of `new` says which words these are.
pub spec fn Extractor.is_name(self, words: [Text]) -> Bool { @name_trie.has(@keys_of(words)) }

// There's at least one word, none is a boundary, and each is a variant of the other's.
pub spec fn Extractor.are_variants(self, words: [Text], other: [Text]) -> Bool {
  words.size == other.size and words.size >= 1 and every k in 0..words.size {
    not @is_boundary(words[k]) and @lexicon.key(words[k]) == @lexicon.key(other[k])
  }
}

// The words are written just so at one of the places.
pub spec fn is_verbatim(documents: [List<Text>], words: [Text], places: [Place]) -> Bool {
  any place in places { is_written_at(documents, words, place) }
}

pub spec fn is_commonest(documents: [List<Text>], words: [Text], places: [Place]) -> Bool {
  every form: List<Text> {
    if form.size == words.size {
      times_written(documents, form, places) <= times_written(documents, words, places)
    }
  }
}

pub spec fn times_written(documents: [List<Text>], words: [Text], places: [Place]) -> Int {
  places.count(place => is_written_at(documents, words, place))
}

pub spec fn is_written_at(documents: [List<Text>], words: [Text], place: Place) -> Bool {
  fits(documents, place, words.size)
    and documents[place.document][place.start..place.start + words.size] == words
}

// The places are all those where the words or their variants occur, once each and in order.
pub spec fn Extractor.has_exact_places(
  self,
  documents: [List<Text>],
  words: [Text],
  places: [Place],
) -> Bool {
  runs.in_reading_order(places)
    and every place: Place { places.has(place) == @occurs_at(documents, words, place) }
}

pub spec fn Extractor.occurs_at(
  self,
  documents: [List<Text>],
  words: [Text],
  place: Place,
) -> Bool {
  fits(documents, place, words.size) and every k in 0..words.size {
    @lexicon.key(documents[place.document][place.start + k]) == @lexicon.key(words[k])
  }
}

// How often the words or their variants occur in one document.
pub spec fn Extractor.times_in(self, tokens: [Text], words: [Text]) -> Int {
  @lexicon.times_in(tokens, @keys_of(words))
}

// What a table's lines for the words and their variants add up to.
pub spec fn Extractor.times_listed(self, counts: [Count], words: [Text]) -> Int {
  background.times_listed(@lexicon, counts, @keys_of(words))
}

// The table's numbers are possible, and it doesn't take the background past 2^56 tokens.
pub spec fn Extractor.can_add(self, counts: [Count], token_count: Int) -> Bool {
  @background.can_add(@lexicon, counts, token_count)
}

// The claims of `new`, `add_background` and `add_background_counts` say what these two are.
pub spec fn Extractor.times_in_background(self, words: [Text]) -> Int {
  @background.times(@keys_of(words))
}

pub spec fn Extractor.background_size(self) -> Int { @background.token_count }

// The words are a phrase of the documents, unless another phrase hides them.
pub spec fn Extractor.qualifies(
  self,
  documents: [List<Text>],
  words: [Text],
  min_count: Int,
) -> Bool {
  opaque

  words.size >= 1
    and @times_in_all(documents, words) >= min_count
    and @is_rarer_in_background(documents, words)
    and (@is_name(words) or words.size <= @max_words and @holds_together(documents, words))
}

// The background either lacks the phrase, or has less of it for each token than the documents do.
pub spec fn Extractor.is_rarer_in_background(self, documents: [List<Text>], words: [Text]) -> Bool {
  there = @times_in_background(words)
  there == 0 or there * size_of(documents) < @times_in_all(documents, words) * @background_size()
}

// Wherever the words are cut in two, the halves meet more often than chance suggests.
pub spec fn Extractor.holds_together(self, documents: [List<Text>], words: [Text]) -> Bool {
  every cut in 1..words.size {
    cohesion.beats_chance(
      @times_in_all(documents, words),
      @times_in_all(documents, words[..cut]),
      @times_in_all(documents, words[cut..]),
      size_of(documents),
    )
  }
}

// Wherever the words are cut in two, the halves meet more often than independent ones would on
// average. Unlike `holds_together`, this doesn't depend on the package's own test.
pub spec fn Extractor.exceeds_chance(self, documents: [List<Text>], words: [Text]) -> Bool {
  opaque

  every cut in 1..words.size {
    @times_in_all(documents, words) * size_of(documents)
      > @times_in_all(documents, words[..cut]) * @times_in_all(documents, words[cut..])
  }
}

// One of the phrases overlaps every occurrence of the words. If they're a name, one covers them
// all. Unless they cut a name, one accounts for them.
pub spec fn Extractor.is_listed_or_hidden(
  self,
  documents: [List<Text>],
  phrases: [Phrase],
  words: [Text],
  min_count: Int,
) -> Bool {
  opaque

  (any phrase in phrases { @overlaps_all(documents, phrase, words) })
    and (not @is_name(words) or any phrase in phrases { @covers_all(documents, phrase, words) })
    and (@cuts_a_name(documents, words, min_count)
      or any phrase in phrases { @accounts_for(documents, phrase, words) })
}

// The phrase overlaps every occurrence of the words, and is longer, or as long and no rarer. So a
// phrase accounts for its own words.
pub spec fn Extractor.accounts_for(
  self,
  documents: [List<Text>],
  phrase: Phrase,
  words: [Text],
) -> Bool {
  opaque

  (phrase.words.size > words.size
      or phrase.words.size == words.size and phrase.count() >= @times_in_all(documents, words))
    and @overlaps_all(documents, phrase, words)
}

pub spec fn Extractor.overlaps_all(
  self,
  documents: [List<Text>],
  phrase: Phrase,
  words: [Text],
) -> Bool {
  opaque

  every place: Place {
    if @occurs_at(documents, words, place) {
      spans.overlaps_one(phrase.occurrences, phrase.words.size, place, words.size)
    }
  }
}

// Every word of every occurrence of the words lies in an occurrence of the phrase.
pub spec fn Extractor.covers_all(
  self,
  documents: [List<Text>],
  phrase: Phrase,
  words: [Text],
) -> Bool {
  opaque

  every place: Place {
    if @occurs_at(documents, words, place) {
      every at in place.start..place.start + words.size {
        spans.has_token(phrase.occurrences, phrase.words.size, place.document, at)
      }
    }
  }
}

// The words aren't a name, and wherever they occur they cut the same one, which qualifies.
pub spec fn Extractor.cuts_a_name(
  self,
  documents: [List<Text>],
  words: [Text],
  min_count: Int,
) -> Bool {
  opaque

  not @is_name(words) and any name: List<Text> {
    @is_name(name)
      and @qualifies(documents, name, min_count)
      and @always_cuts(documents, words, name)
  }
}

pub spec fn Extractor.always_cuts(
  self,
  documents: [List<Text>],
  words: [Text],
  name: [Text],
) -> Bool {
  opaque

  every place: Place {
    if @occurs_at(documents, words, place) {
      any other: Place {
        @occurs_at(documents, name, other) and fragments.cuts(place, words.size, other, name.size)
      }
    }
  }
}

pub spec fn Extractor.times_in_all(self, documents: [List<Text>], words: [Text]) -> Int {
  opaque

  documents.sum(tokens => @times_in(tokens, words))
}

pub spec fn size_of(documents: [List<Text>]) -> Int { documents.sum(tokens => tokens.size) }

// No phrase appears only inside a longer one of the others.
pub spec fn has_no_fragments(phrases: [Phrase]) -> Bool {
  every phrase in phrases {
    every other in phrases {
      not spans.is_fragment(
        phrase.occurrences, phrase.words.size, other.occurrences, other.words.size,
      )
    }
  }
}

// One phrase has the higher score, or else it's longer, or else commoner, or else earlier.
pub spec fn is_better(a: Phrase, b: Phrase) -> Bool {
  if a.score != b.score { return a.score > b.score }
  fragments.has_priority(a.occurrences, a.words.size, b.occurrences, b.words.size)
}

pub spec fn Extractor.keys_of(self, words: [Text]) -> List<Text> {
  words.map(word => @lexicon.key(word) else "")
}

pub spec fn fits(documents: [List<Text>], place: Place, size: Int) -> Bool {
  place.document < documents.size and place.start + size <= documents[place.document].size
}

// The indexes are those of all the documents that have the words or their variants, once each and
// in ascending order.
pub spec fn Extractor.are_results_of(
  self,
  documents: [List<Text>],
  words: [Text],
  indexes: [Size],
) -> Bool {
  opaque

  is_ascending(indexes) and every index: Size {
    indexes.has(index) == any place: Place {
      place.document == index and @occurs_at(documents, words, place)
    }
  }
}

pub spec fn Extractor.has_variant(self, tokens: [Text], word: Str) -> Bool {
  any token in tokens { @lexicon.key(token) == @lexicon.key(word) }
}

pub spec fn Extractor.adds_a_word(self, query: [Text], words: [Text]) -> Bool {
  opaque

  any word in words { not @has_variant(query, word) }
}

// Each word that one phrase adds to the query is in the other too.
pub spec fn Extractor.add_the_same(self, query: [Text], a: [Text], b: [Text]) -> Bool {
  opaque

  (every word in a { @has_variant(query, word) or @has_variant(b, word) })
    and every word in b { @has_variant(query, word) or @has_variant(a, word) }
}

// No two links lead to the same results, or add the same words.
pub spec fn Extractor.all_differ(self, query: [Text], links: [Link]) -> Bool {
  opaque

  every j in 0..links.size {
    every i in 0..j {
      links[i].results != links[j].results
        and not @add_the_same(query, links[i].phrase.words, links[j].phrase.words)
    }
  }
}

// The words don't narrow the search, or add nothing to the query. Or else one of the links leads to
// the same results or adds the same words, as their own link would.
pub spec fn Extractor.is_offered_or_ruled_out(
  self,
  results: [List<Text>],
  query: [Text],
  words: [Text],
  min_results: Int,
  links: [Link],
) -> Bool {
  opaque

  every reached: List<Size> {
    if @are_results_of(results, words, reached)
        and min_results <= reached.size < results.size
        and @adds_a_word(query, words) {
      any link in links {
        link.results == reached or @add_the_same(query, link.phrase.words, words)
      }
    }
  }
}

pub spec fn is_ascending(indexes: [Size]) -> Bool {
  every j in 0..indexes.size {
    every i in 0..j { indexes[i] < indexes[j] }
  }
}
