#!/bin/sh
# Adds the package to new programs, and proves and releases them as a build server would.
#
# A program that imports the package proves the claims behind its guards again, for its own fold and
# without proofs/found/. So a proof that only just passes here can fail there. Run this from the
# project's top after any change to a proof.
set -eu

package=$PWD
work=$(mktemp -d)
trap 'rm -rf "$work"' EXIT

cd "$work"
stet new app tool empty > /dev/null
cd app
rm -f src/main.tests

# The one guard is on the background's count of tokens, which would overflow at 2^63.
stet add "$package" text/phrases | tee "$work/added"
grep -q 'has 1 unproved guard that could panic\.' "$work/added"

# Prints the README's nth block of one language.
block() {
  awk -v fence="\`\`\`$1" -v n="$2" '
    $0 == "```" { inside = 0 }
    inside { print }
    $0 == fence && ++seen == n { inside = 1 }
  ' "$package/README.md"
}

# Each command gets an empty cache, since what `stet add` left in its own can hide a failure.
prove_and_release() {
  STET_CACHE=$(mktemp -d "$work/cache.XXXXXX") stet prove
  stet accept
  STET_CACHE=$(mktemp -d "$work/cache.XXXXXX") stet release
}

# Each of the README's examples has to print what the README says.
for n in $(seq "$(grep -c '^```stet$' "$package/README.md")"); do
  block stet "$n" > src/main.stet
  block text "$n" > "$work/expected"
  stet run src/main.stet | diff "$work/expected" -
  prove_and_release
done

cat > src/main.stet <<'END'
import text/phrases { Count, Extractor }

fn stem(token: Str) -> Text { token.lower_ascii().first_bytes(5) }

fn main() {
  var extractor = Extractor.new(["."], stem, 3)
  extractor.add_background_counts([Count { words: ["people"], count: 9 }], 10)
  for phrase in extractor.extract([["Pumping", "people", ".", "pumpin", "people"]]) {
    Console.print(phrase.text())
  }

  for link in extractor.related_searches([["Pumping"], ["pumpin"], []], ["heat"]) {
    Console.print(link.search.join(" "))
  }
}
END
prove_and_release
echo "importer: passed."
