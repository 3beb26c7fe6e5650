# Notes

## Open questions about the spec
- **Does "commoner in the background" compare counts or rates?** Rates: occurrences for each token, boundary words included. By raw counts, a large background would rule out nearly everything. An equal rate doesn't qualify either.
- **Is a fragment listed if it only appears inside several different longer phrases?** It can be, as the spec says "one longer chosen phrase". If "solar" only appears in "solar panel" and "solar farm", it's what they have in common.
- **Can a boundary word be inside a phrase, as in "bill of rights"?** No. A caller who wants that phrase doesn't declare "of".
- **What does a table say about the parts of a phrase that it lists?** Nothing. If it has "last year" 400 times and no line for "year", then "year" is taken not to occur, and can be listed though it must be commoner in that collection. The alternatives are to refuse such a table, which rules out a table of pairs alone, or to credit each part with its longer phrase's count, which is only a lower bound.
- **Can one collection's table be added in several calls?** No. Each call counts as another collection, so a second call with the same token count halves the rates. The alternative is a call that adds lines and no tokens.
- **How long can a phrase usefully be?** `max_words` has no upper limit, but hundreds of words can take minutes and gigabytes (README.md has figures). The alternatives are to cap it, or to find runs with a suffix array.

## Rules that must always hold
1. Every phrase that I'm given is in my text word for word, just as it's shown.
2. No phrase has a boundary word in it, or runs from one document into the next.
3. A phrase's count and positions are exact: none is missing, made up or given twice.
4. A fragment that appears only inside one longer listed phrase isn't listed too.
5. A phrase that's commoner in the background, by the counts that I gave, is never listed.
6. Variants of a phrase are listed once, under the form that's written most often.
7. The best phrases come first, and the same input always gives the same list.
8. A phrase that qualifies is only left out if another phrase overlaps all of it, or the list is full.
9. As long as there is enough memory, no text, table or setting makes the package panic or loop forever.

## Other rules
- A variant of a boundary word is a boundary too, so declaring "us" also stops at "US". So is a blank token, with either of the package's folds.
- Occurrences may overlap: "ha ha" occurs twice in "ha ha ha".
- Of written forms that are equally common, the first in the text is shown.
- Phrases of one length are chosen commonest first, and then earliest. Equal scores are listed longest first, and then in that order.
- Scores that differ by no more than one part in 10^10 are equal, and are reported as the same number.
- A repeated passage that's longer than `max_words` is listed in pieces, and not once for each word in it.
- `limit` only cuts the list short. A fragment stays out even if the limit cuts off its longer phrase.
- A table's lines for the same phrase or its variants are added up, and may not exceed the table's token count. A line with a boundary or with no words is ignored, unless its count is negative.
- The demo takes control codes and byte-order marks for whitespace.
- A table is refused if it would take the background past 2^56 tokens.
