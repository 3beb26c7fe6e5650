# Notes

## Open questions about the spec
- Should "about twice as long" for a thousand names also hold for a text of nothing but names that overlap each other? Each such name is now kept and discounted word by word, which can take far longer. README.md has the times.

## Rules that must always hold
The *ordinary list* is what `extract` gives. A *link* is a related search. A *name* is a phrase that I gave when I made the extractor, in any variant.

1. Every phrase that I'm given is in my text word for word, just as it's shown.
2. No phrase has a boundary word in it, or runs from one document into the next.
3. A phrase's count and positions are exact: none is missing, made up or given twice.
4. A fragment that appears only inside one longer listed phrase isn't listed too.
5. A phrase that's commoner in the background, by the counts that I gave, is never listed.
6. Variants of a phrase are listed once, under the form that's written most often.
7. The best phrases come first on the ordinary list, and the same input always gives the same list.
8. A phrase that qualifies is only left off the ordinary list if another phrase overlaps all of it, or the list is full.
9. As long as there is enough memory, no text, query, table, name or setting makes the package panic or loop forever.
10. A link leads to exactly the results that have its phrase: never too few, never all of them, and never the same ones as another link.
11. Every link adds a word to my query, and no two add the same words.
12. Every link's phrase is on the ordinary list, unchanged.
13. Only a name can be longer than `max_words`, or be listed without passing the test against chance.
14. With no names, every answer is what it would be if the package didn't have names.
15. A program that imports the package as README.md shows can be proved and released with an empty cache.
16. A phrase is never discounted by more than the share of its words that one other phrase covers.
17. A name that has the minimum count and is rarer in the background is only left off the ordinary list if one other phrase covers all of it wherever it occurs, or the list is full.

## Other rules
- "Commoner in the background" compares rates: occurrences for each token, boundary words included. An equal rate doesn't qualify either.
- A fragment that only appears inside several different longer phrases may be listed, as "solar" may beside "solar panel" and "solar farm".
- A table says nothing of the parts of a phrase that it lists, and each table is another collection.
- `max_words` has no cap.
- Plurals are folded by spelling, apart from a few common words. The owner doesn't want a dictionary of them.
- A variant of a boundary word is a boundary too, so declaring "us" also stops at "US". So is a blank token, with either of the package's folds.
- Occurrences may overlap: "ha ha" occurs twice in "ha ha ha", and has four words there for its discount.
- Of written forms that are equally common, the first in the text is shown.
- Phrases of one length are chosen commonest first, and then earliest. Equal scores are listed longest first, and then in that order.
- Scores that differ by no more than one part in 10^10 are equal, and are reported as the same number.
- A repeated passage that's longer than `max_words` is listed in pieces, and not once for each word in it, unless it's a name.
- `limit` only cuts the list short. A fragment stays out even if the limit cuts off its longer phrase.
- A table's lines for the same phrase or its variants are added up, and may not exceed the table's token count. A line with a boundary or with no words is ignored, unless its count is negative.
- The demo takes control codes and byte-order marks for whitespace.
- The demo takes symbols for punctuation. Only ASCII hyphens and brackets split a word, and an en dash doesn't.
- In the demo, a word keeps just one `++` or `#`, and none after a digit. An accent that's typed as its own character is part of its letter.
- A table is refused if it would take the background past 2^56 tokens.

### Names
- A name can be a phrase however many words it has, and needn't pass the test against chance. Its parts get neither exception, unless they're names too.
- A name still needs `min_count`, and has to be rarer in the background (rule 5). So background documents are searched for each whole name, however long.
- A name is shown as it's most often written in the text. Giving it twice, or in two variants, is the same as giving it once.
- A name gets no bonus. It discounts and is discounted, scored and ranked like any other phrase of its length, and can be a link.
- A name keeps out the runs that always cut it, even if the name itself is dropped or the limit cuts it off.
- A name with no words, or with a boundary in it, is ignored, and isn't an error.
- With a thousand names, extracting from a million tokens should take at most about twice as long as with none.
- The demo takes `--name` any number of times, with or without `--query`, and splits each into tokens as it does a file.

### Related searches
- Links come from the ordinary list for the same results and options, with no limit.
- A phrase adds those of its words that aren't in the query in any variant. It's left out if it adds nothing, or occurs in every result or in fewer than `min_results`, which is 2 by default. An empty result counts as a result.
- Links are picked one at a time. A result counts for 1/(1 + k), where k links so far lead to it, and a phrase's worth is its score times the average of that over its results. The highest worth is picked, or of those within one part in 10^10 of it, the earliest on the ordinary list.
- A phrase is left out if it leads to the same results as a picked link, or adds the same words, order and repeats aside.
- `limit` counts links, and a smaller one gives the start of the same list. What's left out takes no place.
- A link's search is the query's tokens as typed, less those that the phrase has in any variant, and then the phrase's words. Boundaries stay.
- With `--query`, even an empty one, the demo takes each file for a result, and prints a line for each link, or nothing if there are none.
