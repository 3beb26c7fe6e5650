# phrases

This is a Stet package that finds the few phrases which say what a document or a set of search results is about. You can use them to suggest tags, or to offer related searches.

You give it your text as lists of *tokens*, which are its words and punctuation. You also give it the *boundaries*, such as "the" and ".", which no phrase may contain, and a *background* of ordinary text to compare with. It returns a ranked list of phrases, each with its commonest written form and its occurrences. *Variants*, such as "Heat pumps" and "heat pump", count as one phrase.

## Getting started
Make a program, and add the package to it.

    stet new app tool empty
    cd app
    stet add PATH/TO/THIS/FOLDER text/phrases

Put this in src/main.stet, and run it with `stet run src/main.stet`. It prints each phrase, with the document and the token where each occurrence begins.

```stet
import text/phrases { Extractor }
import text/phrases/folding

fn tokens(text: Str) -> List<Text> { text.words().map(word => Text(word)) }

fn main() {
  var extractor = Extractor.new(tokens("a the and of in is than ."), folding.english_plurals)
  extractor.add_background(tokens("people talk . people listen . the cost of people is high"))

  results: List<List<Text>> = [
    tokens("Heat pumps cost less than gas boilers . people like heat pumps"),
    tokens("a heat pump is quiet and a gas boiler is loud"),
    tokens("people in the north trust heat pumps"),
  ]

  for phrase in extractor.extract(results) {
    places = phrase.occurrences.map(place => "{place.document}:{place.start}")
    Console.print("{phrase.text()} at {places.join(" ")}")
  }
}
```
```text
heat pumps at 0:0 0:10 1:1 2:5
gas boilers at 0:5 1:7
```
"people" is left out since it's commoner in the background, and "heat" since it only appears inside "heat pumps".

## Calls
| Call | What it does |
|-|-|
| `Extractor.new(boundaries, fold, max_words, names)` | It makes an extractor, which you can use for any number of texts. By default, `fold` is `folding.ignore_case`, a phrase has at most 4 words, and there are no [names](#names) to keep whole. |
| `add_background(tokens)` | It counts one document into the background. |
| `add_background_counts(counts, token_count)` | It adds a frequency table of `Count { words, count }` that was made from `token_count` tokens, and adds up the lines for a phrase and its variants. It fails with a `CountError` if a count is negative or exceeds `token_count`, or if that's out of range. It doesn't check different phrases against each other, so read [the limits of tables](#tables). |
| `extract(documents, Options { limit: 10, min_count: 2 })` | It returns the best phrases first. Each has `words`, `text()`, `count()`, `occurrences` and `score`. An occurrence is the index of a document and of a token in it. |
| `related_searches(results, query, options, min_results: 2)` | It returns links that narrow a search, as [below](#related-searches). Each has a `phrase`, the indexes of the `results` that it leads to, and the tokens of its `search`. |

Keep punctuation as tokens and declare it as boundaries, or phrases will run from one sentence into the next. The background is optional, but the list is much better with one.

`fold` turns a token into a key, and tokens with the same key are variants. `folding.english_plurals` ignores plurals and possessives as well as case, or you can give your own function, such as a stemmer. A variant of a boundary is a boundary too, and so is a token whose key is empty.

## How phrases are picked
1. **Proposing.** A single word or a run of words has to occur `min_count` times, and at a higher rate than in the background. Unless it's a name, it can't be longer than `max_words`, and wherever it's cut in two, its halves have to meet more often than chance suggests (Dunning's likelihood ratio, at the 5% level).
2. **Discounting.** Longer phrases are chosen first. A phrase's words are counted over all of its occurrences, and it's discounted by the share of them that lie in one phrase chosen before it, whichever covers the most. It's dropped if one chosen phrase overlaps every occurrence of it, or, for a name, covers every word of every occurrence.
3. **Scoring.** The score is unusualness × spread × the share that wasn't discounted. Unusualness is the logarithm of the smoothed ratio of the two rates. For spread, each document that has the phrase adds from 1, if its occurrences are bunched, up to the square root of their number, if they're evenly spaced.

## Names
A name that's longer than `max_words` gets cut, as in "GNU Lesser General Public". To keep the names that you know whole, give each as tokens when you make the extractor.

```stet
import text/phrases { Extractor }

fn tokens(text: Str) -> List<Text> { text.words().map(word => Text(word)) }

fn main() {
  names: List<List<Text>> = [tokens("gnu lesser general public license")]
  extractor = Extractor.new(tokens("the ."), names: names)
  documents: List<List<Text>> = [
    tokens("GNU Lesser General Public License"),
    tokens("the GNU Lesser General Public License ."),
  ]

  for phrase in extractor.extract(documents) { Console.print(phrase.text()) }
}
```
```text
GNU Lesser General Public License
```
- **A name can have any number of words, and needn't pass the test against chance.** That doesn't go for its parts, unless they're names too.
- **A run that always cuts it is left out,** and discounts nothing, unless that run is a name too. A run *cuts* a name where it has some but not all of the words of an occurrence, and also a word outside it, as "Cheap direct flights New" does "New York". It has to cut the same name everywhere it occurs, and that name has to occur `min_count` times, and at a higher rate than in the background.
- **It's only dropped if one chosen phrase covers all of it,** wherever it occurs, as "direct flights New York" may. If a phrase shares just some of its words, it's discounted for those.
- **It matches in any variant,** and is shown as it's most often written in the text. Giving it twice, or in two variants, is the same as giving it once.
- **It gets no bonus.** It has to occur `min_count` times, and at a higher rate than in the background. It discounts other phrases, and is discounted, scored and ranked, like any other phrase of its length. It can be a related search too. Background documents are searched for each name, but a table has to list it.
- **A name with no words, or with a boundary in it, is ignored,** with no error. So if "of" is a boundary, "Bank of England" is ignored.

## Related searches
The list above makes poor links, since the query itself comes first and many phrases lead to the same results. Give `related_searches` the results, one document each, and the query's tokens.

```stet
import text/phrases { Extractor }
import text/phrases/folding

fn tokens(text: Str) -> List<Text> { text.words().map(word => Text(word)) }

fn main() {
  extractor = Extractor.new(tokens("of ."), folding.english_plurals)
  results: List<List<Text>> = [
    tokens("heat pumps . noise"),
    tokens("heat pump . noise"),
    tokens("heat pump grants"),
    tokens("heat pump grants"),
    tokens("boiler"),
  ]

  for link in extractor.related_searches(results, tokens("cost of Heat Pumps")) {
    Console.print("{link.phrase.text()}: search for '{link.search.join(" ")}' {link.results}")
  }
}
```
```text
heat pump grants: search for 'cost of heat pump grants' [2, 3]
noise: search for 'cost of Heat Pumps noise' [0, 1]
```
1. **Phrases.** Links come from the *ordinary list*, which is what `extract` gives for the same results and options, with no limit. A phrase is left out if all of its words are in the query, in any variant, or if it's in every result or in fewer than `min_results`. An empty result counts as a result, and any query is allowed.
2. **Picking.** Links are picked one at a time. A result counts for 1/(1 + k), where k links so far lead to it, and a phrase's worth is its score times the average of that over its results. The highest worth is picked, or of those within one part in 10^10 of it, the earliest on the ordinary list. Then the phrases that lead to the same results, or add the same words to the query, are left out. `limit` counts links.
3. **The search** is the query's tokens as typed, less those that the phrase has in any variant, and then the phrase's words. Boundaries stay.

## The demo
demo/main.stet compares English text files, and has a tokenizer and stop words that you can start from.

    stet build demo/main.stet -o tmp/demo
    tmp/demo README.md --background NOTES.md --limit 5

It splits a text at whitespace, and makes a token of the punctuation at either end of a word. Inside a word, it does so if a run of punctuation has an em dash, two hyphens together, or a round, square or curly bracket. So "well-kept", "user's" and "Node.js" stay whole. A word keeps a `++` or `#` that directly follows its last letter, as "C++" and "C#" do, in files, names and queries alike.

With `--query TEXT`, each file is a result, and it prints each related search and how many of the results it leads to, as in `heat pump grants (2 of 5)`.

    tmp/demo README.md NOTES.md SPEC.md --query "background counts"

Each `--name TEXT` gives a name, with or without `--query`. It's split into tokens as a file is, so it's ignored if it has a stop word, a number, or punctuation that becomes a token.

    tmp/demo README.md --name "GNU Lesser General Public License"

## Limits and times
### Phrases
- Spread takes a document as a ring, so its two ends count as close. A phrase that's only in the first line and the last counts as bunched.
- `folding.english_plurals` goes by spelling, apart from a few common words. It misses irregular plurals, those of two-letter words ("ads"), and most of those of nouns that end in -u or a single s ("emus", "irises"), though not in -us ("viruses").
- It also merges some different words, such as "Julie" and "July", or "FTPS" and "FTP", though it keeps "HTTPS" and "HTTP" apart. If that matters, give a `fold` of your own.
- `folding.english_plurals` takes the apostrophes ' and ’ for the same, anywhere in a word, but `folding.ignore_case` doesn't.

### Tables
A table has to be complete, or a phrase that's commoner in the background can be listed.
- **Give all of a collection's lines in one call.** Each call adds another collection of `token_count` tokens, so adding its single words and its pairs separately halves every rate.
- **List a phrase's parts along with it.** What a table doesn't list is taken not to occur. With a line for "last year" alone, "last" and "year" look very unusual.
- **List your long names too.** A table that doesn't list a long name makes it look rare, however common it says the name's parts are.

### The demo's limits
- Its phrases run across blank lines and list items, unless punctuation or a stop word comes between. So a heading can join the first word below it.
- Its searches split a query's operators, so `laptops -refurbished` becomes `laptops - refurbished`.
- It ignores a name with "Jr.", since the period becomes a token, or with "Doe", which folds with the stop word "does".

### Times
The package runs on one core.
- **Extracting** from a million tokens takes about 0.3 s, and adding them to the background takes about as long. With `min_count: 1` and no limit, extracting takes about ten times as long.
- **Keep `max_words` small.** Even 8 or 12 can be slow. On a million tokens of near copies with no boundaries, 4, 8 and 12 took 0.5, 4 and 16 s.
- **Don't use a huge `max_words` to mean "no limit".** On a repeated passage with no boundaries, time grows with the fourth power of the longest phrase, and memory with the third. Two copies of 250 words take about 1 s and 75 MB, and two of 500 words take about 19 s and 530 MB. With `min_count: 1`, the passage needn't even be repeated.
- **A thousand names** add little to the time for a million tokens of ordinary text. A text that's made of nothing but names took up to 3 times as long as with none given, or 2 to 5 times with a `max_words` of 1, and adding it to the background took a few times as long.
- **Names that overlap** each other cost more. Where each of a thousand 20-word names shared 19 words with the next, a million tokens took 17 times as long, or 1.6 s. Time also grows with a name's length if it overlaps itself, as "la la la" does, and with the square of its length in any case. A name of 100,000 words adds about a second.
- **Ten links** from 1,000 results of 1,000 tokens take about 0.2 s, which is 1 to 1.4 times as long as ten phrases.
- **Don't use a very large `limit` to mean "all of the links".** Each link takes another pass over the phrases that are left and their results, so with no limit, time grows with the square of the number of phrases. Results of that size can have 40,000 to 60,000 links, which take 10 to 15 s, or about two minutes with `min_count` and `min_results` both at 1.
- **Proving** a program that imports the package takes about 30 s the first time, on four cores.

## What's proved
Stet's compiler proves each rule in this section, unless it says otherwise. The claims are in phrases.stet and links.stet, and the terms that they use are in guarantees.stet.

### The list that `extract` returns
- Each phrase is in the text word for word, and no other form of it is written more often.
- No phrase contains a boundary, or runs from one document into the next.
- A phrase's occurrences are all the places where it or a variant occurs, once each and in reading order, and its count is their number.
- No phrase appears only inside one longer phrase on the list, and no two are variants of each other.
- Each phrase *qualifies*: it occurs at least `min_count` times, and at a higher rate than in the background, by the counts that you gave. Unless it's a name, it also has at most `max_words` words, and passes the test against chance.
- Unless it's a name, no phrase cuts the same qualifying name everywhere it occurs.
- If the list is shorter than `limit`, a run of words that qualifies is only left out when one listed phrase overlaps every occurrence of it. One shared word is an overlap. That phrase is longer, or as long and at least as common, unless the run always cuts a qualifying name.
- If the list is shorter than `limit`, a name that qualifies is only left out when one listed phrase covers every word of every occurrence of it.
- A phrase's discount is just the words that one phrase chosen before it covers, whichever covers the most, and is never all of them. That claim is in core/fragments.stet, and its terms are in core/discounts.stet. Turning the discount into a score is only tested.
- The list keeps to `limit`, and no phrase has a higher score than one before it. Equal scores are listed longest first, then commonest, then earliest. The scores themselves are only tested.
- A smaller `limit` gives the start of the same list, so a full list has the best phrases of all.

The test against chance is only partly proved. Wherever a run that passes it is cut in two, its halves meet more often than independent ones would on average. That it draws the line at the 5% level, and so neither lets in weak runs nor turns away good ones, is only tested.

### The list that `related_searches` returns
- A link leads to exactly the results that have its phrase or a variant, once each and in ascending order. It never leads to fewer than `min_results`, to all of the results, or to the same ones as another link.
- Every link adds a word to the query, and no two add the same words.
- Every link's phrase is on the ordinary list, with the same words, occurrences and score.
- A link's search is the query less the variants of the phrase's words, and then those words.
- The list keeps to `limit`. If it's shorter, a phrase of the ordinary list that could be a link is only left out when a link has the same results or adds the same words. Which link is picked when is only tested.

### The extractor
- Two words are variants just when `fold` gives them the same key. A token is a boundary just when its key is empty, or is that of a declared boundary.
- The names are exactly those that you gave, in any variant, less those with no words or with a boundary.
- The background starts empty. A document adds exactly its tokens, and its occurrences of each name and each phrase of up to `max_words` words. A table adds exactly its token count and the counts that it lists, and nothing for a name or a part of a phrase that it leaves out. Those are the counts that `extract` compares with.
- A table is refused just when a count is negative, a phrase's lines add up to more than the table's token count, or that token count is negative or takes the background past 2^56 tokens. Then nothing changes.

### The package's code
Every loop ends, and no index or arithmetic can fail, with one exception. The background's count of tokens is checked at run time, and would overflow at 2^63, after centuries of adding documents. That's the one unproved guard that `stet add` reports. This doesn't cover running out of memory, Stet's own libraries, or a `fold` of yours that panics or never returns. The package has no call of `panic`, but no proof would stop one from being added.

The claims are proved here with the package's own folds. Your program's `stet prove` proves again those that rule out panics, with your fold. It needs nothing from the cache that `stet add` used, and nor does `stet release`.

## What's only tested
Examples test each of these, and so does a plain model on random texts. None of them is proved.
- The likelihood ratio and the scores have the right values. Scores are positive and finite, and rounding doesn't set equal ones apart.
- A run that isn't a name is dropped when one chosen phrase overlaps all of its occurrences, but doesn't cover them.
- A name is scored like any other phrase, and the order, variants and repeats of the names make no difference to a score.
- Of several forms that are equally common, the first in the text is shown.
- Links are picked in the order that's given above, and a smaller `limit` gives the start of the same links.

Plurals are tested with every pair of last letters, apostrophes with random words, and the demo's tokens with every short run of common punctuation. The rest of folding and of the demo, the defaults and the error that a refused table gives are tested by examples.

test/large.stet runs a million tokens against a background of five million, for phrases and for links, and other millions with a thousand names. It prints the times without checking them. slow/importer.sh adds the package to a new program, and runs each example above. It proves and releases those on an empty cache, and a program for each call too.
