# phrases

Finds the few phrases that say what a document or a result set is about, for tag suggestions or related-search links. You give it token sequences, boundary words and background counts. It returns a ranked list of phrases, each with its commonest written form and its occurrences.

Add it to your program with `stet add PATH/TO/THIS/FOLDER text/phrases`.

```stet
import text/phrases { Extractor }
import text/phrases/folding

fn tokens(text: Str) -> List<Text> { text.words().map(word => Text(word)) }

fn main() {
  var extractor = Extractor.new(tokens("a the and of in is than ."), folding.english_plurals)
  extractor.add_background(tokens("people talk . people listen . the cost of people is high"))

  results: List<List<Text>> = [
    tokens("Heat pumps cost less than gas boilers . people like heat pumps"),
    tokens("a heat pump is quiet and a gas boiler is loud"),
    tokens("people in the north trust heat pumps"),
  ]

  for phrase in extractor.extract(results) {
    places = phrase.occurrences.map(place => "{place.document}:{place.start}")
    Console.print("{phrase.text()} at {places.join(" ")}")
  }
}
```
```text
heat pumps at 0:0 0:10 1:1 2:5
gas boilers at 0:5 1:7
```
"people" is left out since it's commoner in the background, and "heat" since it only appears inside "heat pumps".

## Calls
| Call | What it does |
|-|-|
| `Extractor.new(boundaries, fold, max_words)` | Sets the words that no phrase may contain, how variants are folded (`folding.ignore_case` by default) and the longest phrase (4 words by default). |
| `add_background(tokens)` | Counts one document into the background. |
| `add_background_counts(counts, token_count)` | Adds a frequency table of `Count { words, count }` that was made from `token_count` tokens. A phrase that it doesn't list is taken not to occur there. It fails with a `CountError` if the numbers are impossible. |
| `extract(documents, Options { limit: 10, min_count: 2 })` | Returns the best phrases first. Each has `words`, `text()`, `count()`, `occurrences` and `score`. An occurrence is the index of a document and of a token in it. |

Keep punctuation as tokens and declare it as boundaries, or phrases will run from one sentence into the next. `fold` can be your own function from a token to a key, such as a stemmer. If it returns an empty key, the token is a boundary. The background is optional, but the list is much better with one.

## How phrases are picked
1. **Proposing.** A single word or a run of words has to occur `min_count` times, and at a higher rate than in the background. Wherever a run is cut in two, its halves have to meet more often than chance suggests (Dunning's likelihood ratio, at the 5% level).
2. **Discounting.** Longer phrases are chosen first. Each phrase is discounted by the one chosen phrase that overlaps most of its occurrences, and dropped if that one overlaps them all.
3. **Scoring.** The score is unusualness × spread × the share that wasn't discounted. Unusualness is the logarithm of the smoothed ratio of the two rates. For spread, each document that has the phrase adds from 1, if its occurrences are bunched, up to the square root of their number, if they're evenly spaced.

On one core, a million tokens take about 0.3 s to extract from, and about as long to add to the background. With `min_count: 1` and no limit, extracting takes about ten times as long. A large `max_words` is slow on texts that repeat long passages with no boundaries.

## The demo
demo/main.stet compares English text files, and has a tokenizer and stop words that you can start from.

    stet build demo/main.stet -o tmp/demo
    tmp/demo README.md --background NOTES.md --limit 5

## What's proved
These hold for every list that `extract` returns:
- Each phrase is in the text word for word, and no other form of it is written more often.
- No phrase contains a declared boundary, or runs from one document into the next.
- A phrase's occurrences are all the places where it or a variant occurs, once each and in reading order, and its count is their number. Which tokens are variants is only tested.
- No phrase appears only inside one longer phrase on the list.
- Each phrase is absent from the background's counts, or has a lower rate there than in the text. Making those counts and looking them up is only tested.
- The list keeps to `limit`, `min_count` and `max_words`.

It's also proved that a frequency table that's refused changes nothing.

## What's only tested
An empty list would meet all of those claims. That the right phrases are found, once each, with the right scores and in order, is tested by examples and against a plain model on random texts. The folding functions are tested by examples. Indexes and arithmetic are checked at run time. test/large.stet runs a million tokens against a background of five million.
