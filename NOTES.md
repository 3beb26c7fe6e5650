# Notes

## Rules that must always hold
The *ordinary list* is what `extract` gives. A *link* is a related search. A *name* is a phrase that I gave when I made the extractor, in any variant.

1. Every phrase that I'm given is in my text word for word, just as it's shown.
2. No phrase has a boundary word in it, or runs from one document into the next.
3. A phrase's count and positions are exact: none is missing, made up or given twice.
4. A fragment that appears only inside one longer listed phrase isn't listed too.
5. A phrase that's commoner in the background, by the counts that I gave, is never listed.
6. Variants of a phrase are listed once, under the form that's written most often.
7. The best phrases come first on the ordinary list, and the same input always gives the same list.
8. Unless the ordinary list is full, a phrase that qualifies is only left off it if one other phrase overlaps every occurrence of it. If it's a name, that phrase has to cover every word of every occurrence.
9. Only a name can be longer than `max_words`, or be listed without passing the test against chance.
10. A phrase is never discounted by more than the share of its words that one other phrase covers.
11. A link leads to exactly the results that have its phrase: never too few, never all of them, and never the same ones as another link.
12. Every link adds a word to my query, and no two add the same words.
13. Every link's phrase is on the ordinary list, unchanged.
14. As long as there is enough memory, no text, query, table, name or setting makes the package panic or loop forever.
15. A program that imports the package as README.md shows can be proved and released with an empty cache.

## Other rules
These are the ones that neither SPEC.md nor README.md gives.

### Phrases
- A phrase's rate is its occurrences for each token, boundary words included.
- Occurrences may overlap: "ha ha" occurs twice in "ha ha ha", and has four words there for its discount.
- A fragment that only appears inside several different longer phrases may be listed, as "solar" may beside "solar panel" and "solar farm".
- A repeated passage that's longer than `max_words` is listed in pieces, and not once for each word in it, unless it's a name.
- Phrases of one length are chosen commonest first, and then earliest.
- Scores that differ by no more than one part in 10^10 are equal, and are reported as the same number.
- A fragment stays out even if the limit cuts off its longer phrase. So does a run that always cuts a name, even if that name is cut off or dropped.
- Two links add the same words even if they have them in another order, or repeat some.

### Settings and tables
- `max_words` has no cap.
- A blank token is a boundary with either of the package's folds.
- The owner doesn't want a dictionary of plurals.
- A table's line with a boundary or with no words is ignored, unless its count is negative.
- With a thousand names, extracting from a million tokens of ordinary text should take at most about twice as long as with none. A text of nothing but names has no such target.

### The demo
- Control codes and byte-order marks count as whitespace, and symbols count as punctuation.
- Only ASCII hyphens and brackets split a word, and an en dash doesn't.
- A word keeps just one `++` or `#`, and none after a digit. An accent that's typed as its own character is part of its letter.
- An empty `--query` is still a query. If there are no links, nothing is printed.
