# Reviews

## 2027-01-09, of ebf3520 (names)
I tried the demo on license texts and odd spellings, and the package from programs that import it. I compared 6,000 random cases with a model of my own, mixing names, background documents, tables, ties and links, and found no wrong phrase, count, score or link. I timed about 20 shapes of text and names, most of a million tokens, and proved each of README.md's examples in a program of its own.

### Bugs
**1. A program that calls `related_searches` can't be proved or released on an empty cache,** as in CI or on a colleague's machine.
- Input, with Stet 20270105-b000e3838:

      stet new app tool empty && cd app && rm -f src/main.tests
      stet add PATH/TO/THIS/FOLDER text/phrases
      # Put README.md's "Related searches" example in src/main.stet.
      export STET_CACHE=$(mktemp -d)
      stet prove; stet accept; stet release

- Right answer: it's proved and released. SPEC.md asks for a package that other programs import, and README.md said that an importer's proof just takes about 20 s the first time.
- What it did: `prove: NOT READY: it compiles, but the claim at deps/text.phrases/core/picking.stet:62 isn't proved`, and `release: FAILED` for the same claim. Stet adds that the proof "doesn't get past `commonest_form`", and that this may be a gap in Stet. Neither `--thorough`, a second run nor `stet prove deps` helped.
- The same program passes on the cache that `stet add` used, and so does slow/importer.sh, even if it starts with an empty one. The two examples that only call `extract` are proved on an empty cache. `stet run` and `stet build` work. It also fails at 5aa328d, before names.

**2. A thousand names can take three or four times as long as none, with the default settings.** This is minor, as each run took under a second.
- Input: a million tokens of a catalog. Each document has each of the 1,000 names once, followed by the boundary ".". Plurals are folded, and each time is the best of three.

  | Names | None given | All given |
  |-|-|-|
  | `Brand{i} Galaxy Tab Ultra Pro Max Wireless Graphite Edition`, for 1,000 values of i | 119 ms | 360 ms |
  | The first 5, 6, 7, 8 and 9 words of that, for 200 values of i | 126 ms | 531 ms |
  | `Royal Northern National Health Service Foundation Trust Regional Hospital n{i}`, for 1,000 values of i | 138 ms | 418 ms |

- Right answer: at most about twice as long, by the ticket and NOTES.md. README.md reports up to 1.7 times for a text of nothing but names.
- With half of the text noise, the second row took 2.2 times as long, and the third 1.4. License texts with 1,000 names took 1.1 times as long.

### For the owner to decide
These follow the rules as they're written, but could hurt a user. I saw each one. Unless stated, the text is given to the demo twice, as two files.
1. **A name can still be cut in two.** `Yesterday New York Stock Exchange closed.` with `--name "New York Stock Exchange"` lists "Yesterday New York Stock" and "Exchange closed", and not the name. A name gets no bonus, so it loses to a run that overlaps it everywhere, even by one word: `Cheap direct flights New York.` with `--name "New York"` lists "Cheap direct flights New" and "York". Should a name win over a run that cuts it?
2. **`english_plurals` merges different words, where neither is a plural:** "Julie" and "July", "Marie" and "Mary", "Carrie" and "carry". The files `Julie resigned.`, `Sales fell in July.`, `July was hot.` and `boiler` give "July (3 times)", and a link "July (3 of 4)". You've settled on folding by spelling, but README.md only warns of plurals that are missed.
3. **Common names are ignored without a word.** The demo ignores `Martin Luther King Jr. Memorial Library` for its period, and `John Doe Memorial Hospital Trust` because "Doe" folds with the stop word "does". Should a caller be able to ask which names were ignored?
4. **A table of short phrases makes a long name look rare.** Take a table of 1,000 tokens that lists each part of "GNU Lesser General Public License", up to four words, 150 times. Through the package, two documents of 50 tokens that each have it once give no phrases. Give it as a name, and it's listed with a score of 7.15. README.md says that a table has to list the name, but one that's made in advance seldom will.
5. **The demo doesn't split at punctuation inside a token,** so names are missed in ordinary prose and Markdown. With the LGPL's name given, `GNU Lesser General Public License—the best` lists "GNU Lesser General Public" and "License—the best", and a Markdown link gives a tag that begins "License](https:". Nor does a name with "O'Reilly" match "O’Reilly".
