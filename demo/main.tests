import system { FakeDisk, FakeEnv, FakeLog, FakeStdout }

// Runs the demo on files with these names and texts, and returns what it prints.
fn printed(arguments: [Text], files: [(Str, Str)]) -> Text {
  var disk = FakeDisk.new(), env = FakeEnv.new(), stdout = FakeStdout.new()
  env.arguments = arguments
  for (name, text) in files { disk.files[name] = copy text.bytes }
  code = with Console = edit stdout,
      Log = FakeLog.new(),
      Env = env,
      Fs, Disk, FileInfo, FileControl = edit disk {
    main()
  }

  expect code == 0
  stdout.out.utf8_lossy()
}

test "it prints what sets two files apart from a third" {
  expect printed(
    ["a", "b", "-b", "c"],
    [
      ("a", "People like heat pumps. The heat pump hums, people say."),
      ("b", "Heat pumps, people."),
      ("c", "People talk to people, and people listen."),
    ],
  ) == "    3.15  heat pumps (3 times)\n"
}

test "a byte-order mark isn't part of a file's first word" {
  (text, background) = ("Heat pumps. People. Heat pumps. People.", "People.")
  expect printed(["a", "-b", "b"], [("a", "\u{feff}{text}"), ("b", "\u{feff}{background}")])
    == printed(["a", "-b", "b"], [("a", text), ("b", background)])
}

test "a file can't send commands to the terminal" {
  expect not printed(["a"], [("a", "x\u{1b}[2Jy. x\u{1b}[2Jy.")]).contains("\u{1b}")
}

// Runs the demo on five results, with these options.
fn printed_for_results(options: [Text]) -> Text {
  printed(tokenize("a b c d e") + options, [
    ("a", "heat pumps . noise"),
    ("b", "heat pump . noise"),
    ("c", "heat pump grants"),
    ("d", "heat pump grants"),
    ("e", "boiler"),
  ])
}

test "with a query, it prints related searches" {
  expect printed_for_results(["--query", "heat pumps"])
    == "heat pump grants (2 of 5)\nheat pumps noise (2 of 5)\n"
}

test "an empty query is still a query" {
  expect printed_for_results(["--query", ""])
    == "heat pump grants (2 of 5)\nnoise (2 of 5)\nheat pump (4 of 5)\n"
}

test "a query is split into tokens as a file is" {
  expect printed_for_results(["--query", "(Heat\u{1b}pumps?)"])
    == "( ?) heat pump grants (2 of 5)\n( Heat pumps ?) noise (2 of 5)\n"
}

test "the limit and the background apply to related searches" {
  expect printed_for_results(["--query", "heat pumps", "-n", "1"]) == "heat pump grants (2 of 5)\n"
  expect printed_for_results(["--query", "heat pumps", "-b", "c"]) == "heat pumps noise (2 of 5)\n"
}

test "with no links, it prints nothing" {
  expect printed_for_results(["--query", "heat pump grants noise"]) == ""
}

// Runs the demo on two files that have a long name, with these options.
fn printed_for_licenses(options: [Text]) -> Text {
  printed(tokenize("a b") + options, [
    ("a", "GNU Lesser General Public License"),
    ("b", "the GNU Lesser General Public License ."),
    ("c", "Apache License, version 2"),
  ])
}

const lgpl = "gnu lesser general public license"

test "a name is kept whole" {
  expect printed_for_licenses(["--name", lgpl])
    == "    2.00  GNU Lesser General Public License (2 times)\n"
}

test "names can be given many times, and with a query" {
  expect printed_for_licenses(["c", "--name", "x", "--name", lgpl, "--name", "y", "--query", "gnu"])
    == "GNU Lesser General Public License (2 of 3)\n"
}

test "a name is split into tokens as a file is, so punctuation makes it ignored" {
  expect printed_for_licenses(["--name", "\u{feff}GNU\u{1b}lesser  general\npublic licenses"])
    == printed_for_licenses(["--name", lgpl])
  expect printed_for_licenses(["--name", each("", "{lgpl}.", "the {lgpl}")])
    == printed_for_licenses([])
}

test "a dash or a Markdown link doesn't hide a name" {
  name = "GNU Lesser General Public License"
  expect printed(
    ["a", "b", "--name", name],
    [("a", "{name}—the best"), ("b", "[{name}](https://x.example/l)")],
  ) == "    2.00  {name} (2 times)\n"
}

test "a straight apostrophe matches a curly one" {
  expect printed(["a", "b"], [("a", "O'Reilly books"), ("b", "O’Reilly books")])
    == "    2.00  O'Reilly books (2 times)\n"
}

test "C, C++ and C# are different words" {
  expect printed(tokenize("a b c d e"), [
    ("a", "C++ is fast."),
    ("b", "I like C++."),
    ("c", "C# is managed."),
    ("d", "C# on .NET."),
    ("e", "C is old."),
  ]) == "    2.00  C++ (2 times)\n    2.00  C# (2 times)\n"
}

test "HTTPS isn't the plural of HTTP" {
  expect printed(
    ["a", "b", "c"],
    [("a", "Use HTTPS."), ("b", "HTTPS is safe."), ("c", "HTTP is unsafe.")],
  ) == "    2.00  HTTPS (2 times)\n"
}

test "plurals go by spelling, so Julie is counted as July" {
  expect printed(
    ["a", "b", "c"],
    [("a", "Julie resigned."), ("b", "Sales fell in July."), ("c", "July was hot.")],
  ) == "    3.00  July (3 times)\n"
}

test "a phrase runs across a blank line" {
  text = "Installation\n\nDownload the file."
  expect printed(["a", "b"], [("a", text), ("b", text)])
    == "    2.00  Installation Download (2 times)\n    2.00  file (2 times)\n"
}

test "a name is ignored if one of its words folds with a stop word, as Doe does" {
  name = "John Doe Memorial Hospital Trust"
  files = [("a", name), ("b", name)]
  expected = "    2.00  Memorial Hospital Trust (2 times)\n    2.00  John (2 times)\n"
  expect printed(["a", "b"], files) == expected
  expect printed(["a", "b", "--name", name], files) == expected
}

test "a search splits a query's operator from its word" {
  expect printed(
    ["a", "b", "c", "--query", "laptops -refurbished"],
    [("a", "laptops sleeve"), ("b", "laptops sleeve"), ("c", "laptops")],
  ) == "laptops - refurbished sleeve (2 of 3)\n"
}

expect tokenize("(A well-kept\n user's) guide... —")
  == ["(", "A", "well-kept", "user's", ")", "guide", "...", "—"]

// Unicode's control codes, marks of direction and byte-order mark are all in these ranges.
test "tokens keep all of a text but its whitespace, control codes and byte-order marks" {
  for code in List.filled_by(0x2100, n => n) + List.filled_by(0x200, n => 0xfe00 + n) {
    c = Char.of(u32(code)) else panic("these ranges have no surrogates")
    is_dropped = c.is_space() or c.is_unsafe_to_print() or code == 0xfeff
    text = "{c}a{c}b{c}"
    expect tokenize(text).join("") == if is_dropped { "ab" } else { text }
  }
}

const punctuation = `!"#$%&'()*+,-./:;<=>?@[\]^_{|}~—–’“…`

// Returns every run of one to three of those marks.
fn punctuation_runs() -> List<Text> {
  ones = punctuation.char_list().map(c => "{c}")
  twos = ones.flat_map(a => ones.map(b => a + b))
  ones + twos + twos.flat_map(a => ones.map(b => a + b))
}

test "punctuation splits a word just when it has an em dash, two hyphens or a bracket" {
  for run in punctuation_runs() {
    splits = run.contains("--") or run.chars.any(c => `—()[]{}`.contains("{c}"))
    expected: List<Text> = if splits { ["é1", run, "b.2"] } else { ["é1{run}b.2"] }
    expect tokenize("é1{run}b.2") == expected
    expect tokenize("{run}é1{run}b.2{run}") == [run] + expected + [run]
  }
}

test "a word keeps a ++ or # after its last letter, whatever punctuation is around it" {
  // The last of these has an accent that's typed as its own character.
  word = each("C", "Notepad", "Visual-J", "Ж", "e\u{301}") + each("++", "#")
  expect tokenize(word) == [word]
  for run in punctuation_runs().filter(run => run.char_count() <= 2) {
    expect tokenize("{run}{word}{run}") == [run, word, run]
    expect tokenize("{word}{run}—{word}") == [word, "{run}—", word]
  }
}

expect tokenize("C+ x1++ 5# ++i #tag C.#") == tokenize("C + x1 ++ 5 # ++ i # tag C .#")
expect tokenize("C++11 C#'s C++/CLI") == ["C++11", "C#'s", "C++/CLI"]

test "a name and a query keep a ++ or # too" {
  term = each("C++", "C#")
  name = "Microsoft Visual Studio Express {term}"
  files = [("a", name[..]), ("b", name[..]), ("c", "C")]
  expect printed(["a", "b", "--name", name], files) == "    2.00  {name} (2 times)\n"
  expect printed(["a", "b", "c", "--name", name, "--query", "{term} C"], files)
    == "C {name} (2 of 3)\n"
}

expect tokenize("well-kept user's Node.js") == ["well-kept", "user's", "Node.js"]
