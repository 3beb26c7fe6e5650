# phrases

Finds the few phrases that say what a document or a result set is about, for tag suggestions or related-search links. You give it token sequences, boundary words and background counts. It returns a ranked list of phrases, each with its commonest written form and its occurrences.

Add it to your program with `stet add PATH/TO/THIS/FOLDER text/phrases`.

```stet
import text/phrases { Extractor }
import text/phrases/folding

fn tokens(text: Str) -> List<Text> { text.words().map(word => Text(word)) }

fn main() {
  var extractor = Extractor.new(tokens("a the and of in is than ."), folding.english_plurals)
  extractor.add_background(tokens("people talk . people listen . the cost of people is high"))

  results: List<List<Text>> = [
    tokens("Heat pumps cost less than gas boilers . people like heat pumps"),
    tokens("a heat pump is quiet and a gas boiler is loud"),
    tokens("people in the north trust heat pumps"),
  ]

  for phrase in extractor.extract(results) {
    places = phrase.occurrences.map(place => "{place.document}:{place.start}")
    Console.print("{phrase.text()} at {places.join(" ")}")
  }
}
```
```text
heat pumps at 0:0 0:10 1:1 2:5
gas boilers at 0:5 1:7
```
"people" is left out since it's commoner in the background, and "heat" since it only appears inside "heat pumps".

## Calls
| Call | What it does |
|-|-|
| `Extractor.new(boundaries, fold, max_words)` | Sets the words that no phrase may contain, how variants are folded (`folding.ignore_case` by default) and the longest phrase (4 words by default). |
| `add_background(tokens)` | Counts one document into the background. |
| `add_background_counts(counts, token_count)` | Adds a frequency table of `Count { words, count }` that was made from `token_count` tokens. A phrase that it doesn't list is taken not to occur there. It fails with a `CountError` if the numbers are impossible. |
| `extract(documents, Options { limit: 10, min_count: 2 })` | Returns the best phrases first. Each has `words`, `text()`, `count()`, `occurrences` and `score`. An occurrence is the index of a document and of a token in it. |

Keep punctuation as tokens and declare it as boundaries, or phrases will run from one sentence into the next. `fold` can be your own function from a token to a key, such as a stemmer. If it returns an empty key, the token is a boundary. The background is optional, but the list is much better with one.

## How phrases are picked
1. **Proposing.** A single word or a run of words has to occur `min_count` times, and at a higher rate than in the background. Wherever a run is cut in two, its halves have to meet more often than chance suggests (Dunning's likelihood ratio, at the 5% level).
2. **Discounting.** Longer phrases are chosen first. Each phrase is discounted by the one chosen phrase that overlaps most of its occurrences, and dropped if that one overlaps them all.
3. **Scoring.** The score is unusualness × spread × the share that wasn't discounted. Unusualness is the logarithm of the smoothed ratio of the two rates. For spread, each document that has the phrase adds from 1, if its occurrences are bunched, up to the square root of their number, if they're evenly spaced.

On one core, a million tokens take about 0.3 s to extract from, and about as long to add to the background. With `min_count: 1` and no limit, extracting takes about ten times as long. A large `max_words` is slow on texts that repeat long passages with no boundaries: at 500, two copies of a 500-word passage take about 17 s and 540 MB.

## The demo
demo/main.stet compares English text files, and has a tokenizer and stop words that you can start from.

    stet build demo/main.stet -o tmp/demo
    tmp/demo README.md --background NOTES.md --limit 5

## What's proved
The claims are in phrases.stet, and the terms that they use are in guarantees.stet.

**Of every list that `extract` returns:**
- Each phrase is in the text word for word, and no other form of it is written more often.
- No phrase contains a boundary, or runs from one document into the next.
- A phrase's occurrences are all the places where it or a variant occurs, once each and in reading order, and its count is their number.
- No phrase appears only inside one longer phrase on the list, and no two are variants of each other.
- Each phrase *qualifies*: it keeps to `min_count` and `max_words`, passes the test against chance wherever it's cut, and is absent from the background or has a lower rate there than in the text.
- Wherever a phrase is cut in two, its halves meet more often than independent ones would on average. That the excess is significant at the 5% level is only tested.
- If the list is shorter than `limit`, nothing is missed. A run that qualifies is either listed, or overlaps one listed phrase wherever it occurs. That phrase is longer, or as long and at least as common.
- The list keeps to `limit`, and no phrase has a higher score than one before it. Equal scores are listed longest first, then commonest, then earliest. The scores themselves are only tested.
- A smaller `limit` gives the start of the same list, so a full list has the best phrases of all.

**Of the extractor:**
- Two words are variants just when `fold` gives them the same key. A token is a boundary just when its key is empty, or is that of a declared boundary.
- The background starts empty. A document or a table adds exactly its own tokens, and its own occurrences of each phrase of up to `max_words` words. Those are the counts that `extract` compares with.
- A table is refused just when a count is negative, a phrase's lines add up to more than its token count, or that token count is negative or takes the background past 2^56 tokens. Then nothing changes.

**Of the package's code:** every loop ends, it has no call of `panic`, and no index or arithmetic can fail, with one exception. The background's count of tokens is checked at run time, and would overflow at 2^63, after centuries of adding documents. That's the one unproved guard that `stet add` reports. This doesn't cover running out of memory, Stet's own libraries, or a `fold` of yours that panics or never returns.

The claims are proved here with the package's own folds. Your program's `stet prove` proves again those that rule out panics, with your fold, which takes about 20 s the first time.

## What's only tested
These are tested by examples, and against a plain model on random texts:
- The likelihood ratio, and the scores: their values, that they're positive and finite, and that rounding doesn't set equal ones apart.
- That a run is dropped when one chosen phrase overlaps all of its occurrences, but doesn't contain them.
- Which form is shown, of several that are equally common.

The folding functions, the defaults, the error that a refused table gives and the demo are tested by examples. test/large.stet runs a million tokens against a background of five million. slow/importer.sh adds the package to a new program, runs the example above, and proves that program.
