// Extracts the phrases that set a document or a result set apart from a background collection.

pub module

// A panic or an endless loop here would stop the program that imports this package.
must only panic explicitly
must terminate

part links, guarantees, core/selection
part core/proofs/phrases, core/proofs/links, core/proofs/selection, core/proofs/omissions

import ./core/background { Background }
import ./core/cohesion { Frequencies }
import ./core/fragments { Choice }
import ./core/lexicon { Lexicon, Term, Vocabulary }
import ./core/names { NameTrie }
import ./core/picking { Draft }
import ./core/runs { Run }
import ./core/scoring
import ./core/spans
import ./folding

pub type Positive = Int where it >= 1

// Where an occurrence begins: `document` and `start` are indexes into the documents and into that
// document's tokens.
pub type Place = runs.Place

// A line of a frequency table, such as `Count { words: ["last", "year"], count: 5_200 }`.
pub type Count = background.Count

// Why a frequency table was refused.
pub type CountError = background.CountError

pub data Phrase {
  // The commonest written form. If several are equally common, it's the one that comes first.
  words: List<Text>,
  // Every occurrence of every variant, in reading order.
  occurrences: List<Place>,
  // Higher is better. Scores can only be compared within one list.
  score: F64,
}

// Returns the phrase's words with a space between each pair.
pub fn Phrase.text(self) -> Text { @words.join(" ") }

pub fn Phrase.count(self) -> Size { @occurrences.size }

pub data Options {
  // The most phrases to return. A smaller limit gives the start of the same list.
  limit: Size = 10,
  // How often a phrase has to occur.
  min_count: Positive = 2,
}

// Holds the background along with the rules that it was counted by, so that a text is always
// compared with it by the same rules. Make one, and use it for any number of texts.
pub type Extractor {
  lexicon: Lexicon,
  max_words: Positive,
  name_trie: NameTrie,
  background: Background,
}
  claim @background.follows(@lexicon)
  claim every pub method {
    identical(@lexicon, old @lexicon)
      and @max_words == old @max_words
      and identical(@name_trie, old @name_trie)
  }

// No phrase will contain one of the boundaries, which are usually stop words and punctuation, and
// only a name will have more than max_words words. Keep max_words small, since the time that
// `extract` takes can grow with its fourth power.
//
// Tokens are variants of one word if `fold` gives them the same key. A variant of a boundary is a
// boundary too, and so is any token whose key is empty.
//
// Each of the names is a list of tokens that belong together, so it can be of any length, and
// needn't pass the test against chance. A name with no words, or with a boundary, is ignored.
pub fn Extractor.new(
  boundaries: [Text],
  take fold: fn(Str) -> Text = folding.ignore_case,
  max_words: Positive = 4,
  names: [List<Text>] = [],
) -> Extractor {
  claim every word in boundaries { result.is_boundary(word) }
  claim every token: Text {
    result.is_boundary(token)
      == ((old fold)(token) == ""
        or any word in boundaries { (old fold)(word) == (old fold)(token) })
  }

  claim every token: Text {
    result.is_boundary(token) or result.keys_of([token]) == [(old fold)(token)]
  }

  claim every words: List<Text> {
    result.is_name(words) == any name in names { result.are_variants(name, words) }
  } by {
    given_names_are_held(result, names, words)
  }

  claim result.max_words == max_words
  claim result.background_size() == 0
  claim every words: List<Text> { result.times_in_background(words) == 0 }

  rules = Lexicon.new(boundaries, fold)
  Extractor {
    lexicon: rules,
    max_words,
    name_trie: NameTrie.new(rules, names),
    background: Background.new(),
  }
}

// Counts a document into the background. The document itself isn't kept.
pub fn Extractor.add_background(edit self, tokens: [Text]) {
  claim @background_size() == (old self).background_size() + tokens.size
  claim every words: List<Text> {
    if 1 <= words.size <= @max_words or @is_name(words) {
      @times_in_background(words)
        == (old self).times_in_background(words) + @times_in(tokens, words)
    }
  }

  @background.add_document(@lexicon, tokens, @max_words, @name_trie)
}

// Adds a frequency table to the background. token_count is the size of the collection that it was
// made from, boundaries included. Variants are added up, and a phrase that isn't in the table is
// taken not to occur in that collection. If this fails, nothing is added.
//
// Each call adds another collection, so give all of one's lines at once, with those for the parts
// of each phrase.
pub fn Extractor.add_background_counts(edit self, counts: [Count], token_count: Int)
    fails CountError {
  claim fails == not (old self).can_add(counts, token_count)
  claim if fails { identical(self, old self) }
  claim if succeeds {
    @background_size() == (old self).background_size() + token_count
  }

  claim if succeeds {
    every words: List<Text> {
      @times_in_background(words)
        == (old self).times_in_background(words) + @times_listed(counts, words)
    }
  }

  @background.add_counts(@lexicon, counts, token_count)
}

// Returns the phrases that characterize the documents, best first. Each document is a list of
// tokens.
pub fn Extractor.extract(
  self,
  documents: [List<Text>],
  options: Options = Options {},
) -> List<Phrase> {
  // A phrase is in the text word for word, and has no boundary in it.
  claim every phrase in result { is_verbatim(documents, phrase.words, phrase.occurrences) }
  claim every phrase in result {
    every word in phrase.words { not @is_boundary(word) }
  }

  // Variants are listed once, under the form that's written most often.
  claim result.all_distinct(phrase => @keys_of(phrase.words))
  claim every phrase in result { is_commonest(documents, phrase.words, phrase.occurrences) }

  // A phrase's positions and count are exact.
  claim every phrase in result {
    @has_exact_places(documents, phrase.words, phrase.occurrences)
  }

  claim every phrase in result { phrase.count() == @times_in_all(documents, phrase.words) }

  // Each phrase qualifies. So it's common enough, and is rarer in the background.
  claim every phrase in result { @qualifies(documents, phrase.words, options.min_count) }
  claim every phrase in result {
    phrase.words.size >= 1 and phrase.count() >= options.min_count
  }

  claim every phrase in result { @is_rarer_in_background(documents, phrase.words) }

  // Only a name can be longer than max_words, or be listed without exceeding chance.
  claim every phrase in result { phrase.words.size <= @max_words or @is_name(phrase.words) }
  claim every phrase in result {
    @is_name(phrase.words) or @exceeds_chance(documents, phrase.words)
  } by {
    qualifying_exceeds_chance(self, documents, phrase.words, options.min_count)
  }

  // No phrase appears only inside a longer one, or always cuts a name.
  claim has_no_fragments(result)
  claim every phrase in result { not @cuts_a_name(documents, phrase.words, options.min_count) }

  // Nothing that qualifies is missed, unless the list is full.
  claim if result.size < options.limit {
    every words: List<Text> {
      if @qualifies(documents, words, options.min_count) {
        @is_listed_or_hidden(documents, result, words, options.min_count)
      }
    }
  }

  // The best phrases come first, and the list keeps to the limit.
  claim result.sorted((a, b) => is_better(a, b))
  claim result.size <= options.limit

  // The limit has no part in choosing or ranking. limit_only_cuts_short follows from this.
  spec all = @select(documents, options.min_count)
  spec order = scoring.rank(all.scores)
  claim result.size == min(options.limit, order.size)
  claim every at, phrase in result {
    phrase.words == commonest_form(documents, all.chosen[order[at]].run)
      and phrase.words.size == all.chosen[order[at]].run.terms.size
      and phrase.occurrences == all.chosen[order[at]].run.places
      and identical(phrase.score, all.scores[order[at]])
  }

  // Equal scores stay in the order they were chosen in: longest, then commonest, then earliest.
  selection = @select(documents, options.min_count)
  best = scoring.rank(selection.scores).first_items(options.limit)
  phrases = show(documents, selection.chosen, selection.scores, best)

  proof shown_phrases_are_fit(self, documents, selection, best, phrases, options.min_count)
  proof whole_list_misses_none(self, documents, selection, best, phrases, options.min_count)
  phrases
}

// A limit only cuts the list short, so a full list has the best phrases of all.
pub proof fn limit_only_cuts_short(
  extractor: Extractor,
  documents: [List<Text>],
  fewer: Options,
  more: Options,
) {
  require fewer.limit <= more.limit, fewer.min_count == more.min_count

  claim if extractor.extract(documents, fewer) returns short {
    if extractor.extract(documents, more) returns long {
      identical(short[..], long.first_items(fewer.limit))
    }
  }
}
