// Prints the phrases that set some English text files apart from others.
import cli
import io
import phrases { Extractor, Options }
import unicode
import phrases/folding

const stop_words = """
  a about after all also an and any are as at be because been before both but by can could did do
  does each for from had has have he her his how i if in into is it its may more most must my no
  not of on only or other our out over shall she should so some such than that the their them then
  there these they this those to under up was we were what when where whether which while who will
  with without would you your
  """

// Prints the phrases that characterize the files. Each file is one document.
data Arguments {
  files: List<cli.File>,
  background: List<cli.File>,  // a file to compare with, which can be given many times
  limit: Size = 10,            // the most phrases to print
  query: Text?,                // print related searches for this query, with each file as a result
  names: List<Text>,           // a name to keep whole, which can be given many times
} where not files.is_empty(), "needs a file"

Arguments is cli.Cli {
  files as "FILE",
  background as "-b --background",
  limit as "-n --limit",
  query as "--query",
  names as "--name"
}

// Splits at whitespace. Punctuation becomes a token of its own, so that it can end a phrase, unless
// it joins two parts of a word or ends one such as "C++".
fn tokenize(text: Str) -> List<Text> {
  var tokens = List<Text>()
  for piece in unicode.split_where(text, is_gap) {
    var rest = piece
    while not rest.is_empty() {
      (word, marks, after) = split_first_word(rest)
      if not word.is_empty() { tokens.push(word) }
      if not marks.is_empty() { tokens.push(marks) }
      rest = after
    }
  }

  tokens
}

// Splits a text with no whitespace into its first word, the punctuation after that, and the rest.
// The word is empty if the text begins with punctuation.
//
// It measures the word and then slices it out, since joining copies of its parts is much slower.
inline fn split_first_word(piece: Str) -> (Str, Str, Str) {
  var word_size = 0, unread = piece
  loop {
    (part, after_part) = unicode.split_prefix_where(unread, c => not is_mark(c))
    if after_part.is_empty() { return (piece, "", "") }

    (marks, rest) = unicode.split_prefix_where(after_part, is_mark)
    word_size += part.size

    joins_two_parts = not part.is_empty() and not rest.is_empty() and not separates_words(marks)
    if not joins_two_parts {
      ending = kept_ending(part, marks)
      return (piece[..word_size + ending.size], marks[ending.size..], rest)
    }

    word_size += marks.size
    unread = rest
  }
}

fn is_mark(c: Char) -> Bool { unicode.is_punctuation_or_symbol(c) }

// Other punctuation may be inside a word, as in "well-kept", "user's" and "Node.js".
fn separates_words(marks: Str) -> Bool {
  marks.contains("--") or marks.chars.any(c => c is '—' | '(' | ')' | '[' | ']' | '{' | '}')
}

// Returns the "++" or "#" that the marks begin with, if it directly follows a letter, or else "".
fn kept_ending(word: Str, marks: Str) -> Str {
  ending = if marks.starts_with("#") { "#" } else { "++" }
  if not marks.starts_with(ending) { return "" }

  (_, after_letter) = unicode.split_suffix_where(word, c => not unicode.is_letter(c))
  is_last = after_letter.size < word.size and after_letter.chars.all(c => is_accent(c))
  if is_last { ending } else { "" }
}

// An accent that's typed as its own character belongs to the letter before it.
fn is_accent(c: Char) -> Bool { unicode.category(c) is :nonspacing_mark | :spacing_mark }

// A control code or a byte-order mark counts as whitespace, since it's no part of a word.
fn is_gap(c: Char) -> Bool { c.is_space() or c.is_unsafe_to_print() or c == '\u{feff}' }

// An empty key makes a boundary of each token that has no letter, such as a comma or a number.
fn fold(token: Str) -> Text {
  if token.chars.any(c => unicode.is_letter(c)) { folding.english_plurals(token) } else { "" }
}

fn main() -> u8 {
  arguments = cli.read<Arguments>("demo") catch e { return cli.report(e) }
  names = arguments.names.map(name => tokenize(name))
  var extractor = Extractor.new(tokenize(stop_words), fold, names: names)
  for file in arguments.background {
    extractor.add_background(tokenize(io.read_text(file.path())))
  }

  documents = arguments.files.map(file => tokenize(io.read_text(file.path())))
  options = Options { limit: arguments.limit }
  if arguments.query is some(query) {
    for link in extractor.related_searches(documents, tokenize(query), options) {
      Console.print("{link.search.join(" ")} ({link.results.size} of {documents.size})")
    }
  } else {
    for phrase in extractor.extract(documents, options) {
      score = phrase.score.to_fixed(2).pad_start(8)
      Console.print("{score}  {phrase.text()} ({phrase.count().with_noun("time", "times")})")
    }
  }

  0
}
