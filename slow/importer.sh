#!/bin/sh
# Adds the package to new programs, and proves and releases them as a build server would.
#
# A program that imports the package proves the claims behind its guards again, for its own fold and
# without proofs/found/. So a proof that only just passes here can fail there. Run this from the
# project's top after any change to a proof.
set -eu

package=$PWD
work=$(mktemp -d)
trap 'rm -rf "$work"' EXIT

cd "$work"
stet new app tool empty > /dev/null
cd app
rm -f src/main.tests

# The one guard is on the background's count of tokens, which would overflow at 2^63.
stet add "$package" text/phrases | tee "$work/added"
grep -q 'has 1 unproved guard that could panic\.' "$work/added"

# Prints the README's nth block of one language.
block() {
  awk -v fence="\`\`\`$1" -v n="$2" '
    $0 == "```" { inside = 0 }
    inside { print }
    $0 == fence && ++seen == n { inside = 1 }
  ' "$package/README.md"
}

# Each command gets an empty cache, since what `stet add` left in its own can hide a failure.
prove_and_release() {
  STET_CACHE=$(mktemp -d "$work/cache.XXXXXX") stet prove
  stet accept
  STET_CACHE=$(mktemp -d "$work/cache.XXXXXX") stet release
}

# Each of the README's examples has to print what the README says.
for n in $(seq "$(grep -c '^```stet$' "$package/README.md")"); do
  block stet "$n" > src/main.stet
  block text "$n" > "$work/expected"
  stet run src/main.stet | diff "$work/expected" -
  prove_and_release
done

# Which claims an importer has to prove depends on what it calls. So each of these lines gets a
# program to itself, and then one program has them all.
cat > "$work/calls" <<'END'
  extractor.add_background(["people", "talk"])
  extractor.add_background_counts([phrases.Count { words: ["people"], count: 9 }], 10)
  for phrase in extractor.extract(text) { Console.print("{phrase.text()} {phrase.count()}") }
  for link in extractor.related_searches(text, ["heat"]) { Console.print(link.search.join(" ")) }
END

# A method that's added to the package needs a line above.
for method in $(sed -n 's/^pub fn [A-Za-z]*\.\([a-z_]*\)(.*/\1/p' "$package"/*.stet); do
  if [ "$method" != new ] && ! grep -q "\.$method(" "$work/calls"; then
    echo "importer: no program calls $method."
    exit 1
  fi
done

for lines in $(seq "$(wc -l < "$work/calls")") '1,$'; do
  cat > src/main.stet <<END
import text/phrases { Extractor }

fn stem(token: Str) -> Text { token.lower_ascii().first_bytes(5) }

fn use(edit extractor: Extractor, text: [List<Text>]) {
  Console.print("{text.size} documents")
$(sed -n "${lines}p" "$work/calls")
}

fn main() {
  var extractor = Extractor.new(["."], stem, 3, [["heat", "pump"]])
  use(edit extractor, [["Pumping", "people"], ["pumpin", "people"], []])
}
END
  prove_and_release
done

echo "importer: passed."
