# Reviews

## 2027-01-09, of ebf3520 (names)
I tried the demo on license texts and odd spellings, and the package from programs that import it. I compared 6,000 random cases with a model of my own, mixing names, background documents, tables, ties and links, and found no wrong phrase, count, score or link. I timed about 20 shapes of text and names, most of a million tokens, and proved each of README.md's examples in a program of its own.

### Bugs
**1. A program that calls `related_searches` can't be proved or released on an empty cache,** as in CI or on a colleague's machine.
- Input, with Stet 20270105-b000e3838:

      stet new app tool empty && cd app && rm -f src/main.tests
      stet add PATH/TO/THIS/FOLDER text/phrases
      # Put README.md's "Related searches" example in src/main.stet.
      export STET_CACHE=$(mktemp -d)
      stet prove; stet accept; stet release

- Right answer: it's proved and released. SPEC.md asks for a package that other programs import, and README.md said that an importer's proof just takes about 20 s the first time.
- What it did: `prove: NOT READY: it compiles, but the claim at deps/text.phrases/core/picking.stet:62 isn't proved`, and `release: FAILED` for the same claim. Stet adds that the proof "doesn't get past `commonest_form`", and that this may be a gap in Stet. Neither `--thorough`, a second run nor `stet prove deps` helped.
- The same program passes on the cache that `stet add` used, and so does slow/importer.sh, even if it starts with an empty one. The two examples that only call `extract` are proved on an empty cache. `stet run` and `stet build` work. It also fails at 5aa328d, before names.

**2. A thousand names can take three or four times as long as none, with the default settings.** This is minor, as each run took under a second.
- Input: a million tokens of a catalog. Each document has each of the 1,000 names once, followed by the boundary ".". Plurals are folded, and each time is the best of three.

  | Names | None given | All given |
  |-|-|-|
  | `Brand{i} Galaxy Tab Ultra Pro Max Wireless Graphite Edition`, for 1,000 values of i | 119 ms | 360 ms |
  | The first 5, 6, 7, 8 and 9 words of that, for 200 values of i | 126 ms | 531 ms |
  | `Royal Northern National Health Service Foundation Trust Regional Hospital n{i}`, for 1,000 values of i | 138 ms | 418 ms |

- Right answer: at most about twice as long, by the ticket and NOTES.md. README.md reports up to 1.7 times for a text of nothing but names.
- With half of the text noise, the second row took 2.2 times as long, and the third 1.4. License texts with 1,000 names took 1.1 times as long.

### For the owner to decide
These follow the rules as they're written, but could hurt a user. I saw each one. Unless stated, the text is given to the demo twice, as two files.
1. **A name can still be cut in two.** `Yesterday New York Stock Exchange closed.` with `--name "New York Stock Exchange"` lists "Yesterday New York Stock" and "Exchange closed", and not the name. A name gets no bonus, so it loses to a run that overlaps it everywhere, even by one word: `Cheap direct flights New York.` with `--name "New York"` lists "Cheap direct flights New" and "York". Should a name win over a run that cuts it?
2. **`english_plurals` merges different words, where neither is a plural:** "Julie" and "July", "Marie" and "Mary", "Carrie" and "carry". The files `Julie resigned.`, `Sales fell in July.`, `July was hot.` and `boiler` give "July (3 times)", and a link "July (3 of 4)". You've settled on folding by spelling, but README.md only warns of plurals that are missed.
3. **Common names are ignored without a word.** The demo ignores `Martin Luther King Jr. Memorial Library` for its period, and `John Doe Memorial Hospital Trust` because "Doe" folds with the stop word "does". Should a caller be able to ask which names were ignored?
4. **A table of short phrases makes a long name look rare.** Take a table of 1,000 tokens that lists each part of "GNU Lesser General Public License", up to four words, 150 times. Through the package, two documents of 50 tokens that each have it once give no phrases. Give it as a name, and it's listed with a score of 7.15. README.md says that a table has to list the name, but one that's made in advance seldom will.
5. **The demo doesn't split at punctuation inside a token,** so names are missed in ordinary prose and Markdown. With the LGPL's name given, `GNU Lesser General Public License—the best` lists "GNU Lesser General Public" and "License—the best", and a Markdown link gives a tag that begins "License](https:". Nor does a name with "O'Reilly" match "O’Reilly".

## 2027-01-09, of 1164724 (a second look)
**I found no new bug.** The code hasn't changed since the review above. Its bug 1 still happens, and I didn't time bug 2 again.

I looked where that review didn't:
- **Other kinds of importer,** each on an empty cache and without `related_searches`. Programs with their own fold, with four folds, with `tasks.map` and with claims of their own were all proved. A tool, an HTTP server and the package itself were released, and `stet prove deps` passed.
- **Other targets.** JavaScript, Wasm and native builds gave the same phrases, counts, scores and links in 5,000 random cases, some with tables of 2^55 tokens.
- **Other sizes.** A million documents, spellings, names or table lines, a token of 10 MB, a query of 100,000 tokens, and 100,000 small calls against a large background each took under 2 s.
- **The demo,** on Python's documentation, symbols, invisible characters, other scripts, and files that are empty, repeated, missing or not UTF-8.

### For the owner to decide
These follow the rules as they're written, or are gaps that README.md names, but could hurt a user. I saw each one.
1. **One more mention can push a main subject off the list.** Give the demo 20 files of `Samsung Galaxy Tab Ultra keyboard cover.`, and 2 of `Samsung Galaxy Tab Ultra. Price, delivery, colour, size, weight, stock, rating, warranty, seller, returns.` It lists "keyboard cover" second, with a score of 20. Add one file of `Tab Ultra keyboard cover.`, and none of the ten phrases has "keyboard" or "cover", though 21 of the 23 files do, while "Price" and "seller" stay at 2 each. "Tab Ultra keyboard cover" now hides it, and is itself discounted to a score of 1. Giving "keyboard cover" as a name doesn't help. Should a phrase hide another in places where it was itself discounted?
2. **A phrase at both ends of a document counts as bunched.** Take 1,000 tokens of "the", with "boiler" first and last, and "tent" third and fifth. The demo gives both 1.00, and lists "tent" first. With its second "boiler" halfway through, "boiler" scores 1.41. So a subject that's named in the title and the last line gets no credit for being "widely spread". Only a comment in the code says that a document is taken as a ring.
3. **A `max_words` of 16 can already take a minute.** README.md says to keep it small, but its figures are for hundreds of words. These are near copies, of a million tokens in all:

   | Documents | Boundaries | 4 words | 8 | 12 | 16 |
   |-|-|-|-|-|-|
   | 1,000 copies of `t0 t1 … t999`, with a random 2% of each one's tokens replaced by one of 50 others | none | 0.6 s | 5 s | 23 s | 68 s |
   | 150 copies of the GPL 3, with a random 2% of each one's tokens replaced by its other words | punctuation | 0.7 s | 2 s | 5 s | 7 s |

   Exact copies of the GPL took under 0.5 s at each setting, and with stop words as boundaries too, so did its near copies at 16. Should README.md say what "small" is?
4. **Different technical terms become one tag.** In the demo, the files `C++ is fast.`, `I like C++.`, `C# is managed.`, `C# on .NET.` and `C is old.` give only "C (5 times)". And `english_plurals` takes "HTTPS" for the plural of "HTTP", so `Use HTTPS.`, `HTTPS is safe.` and `HTTP is unsafe.` give "HTTPS (3 times)".
5. **The demo's links can change what a query means.** With `--query 'laptops -refurbished "under $500"'`, each search begins `laptops - refurbished " under $ 500 "`, and `C++` becomes `C ++`. The ticket asked for tokens with spaces between, but a site that copies this would search for something else.
6. **The demo's phrases run across blank lines and list items.** A heading `Installation`, a blank line and `Download the file.`, in two files, give "Installation Download". A list with one item on each line gives "eggs milk flour sugar". README.md offers this tokenizer as one to start from. Should a blank line be a boundary?
