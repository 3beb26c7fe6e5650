#!/bin/sh
# Adds the package to new programs, and proves them as a user would.
#
# A program that imports the package proves the claims behind its guards again, for its own fold and
# without proofs/found/. So a proof that only just passes here can fail there. Run this from the
# project's top after any change to a proof.
set -eu

package=$PWD
work=$(mktemp -d)
trap 'rm -rf "$work"' EXIT

cd "$work"
stet new app tool empty > /dev/null
cd app
rm -f src/main.tests

# The one guard is on the background's count of tokens, which would overflow at 2^63.
stet add "$package" text/phrases | tee "$work/added"
grep -q 'has 1 unproved guard that could panic\.' "$work/added"

# The README's example has to print what the README says.
sed -n '/^```stet$/,/^```$/p' "$package/README.md" | grep -v '^```' > src/main.stet
sed -n '/^```text$/,/^```$/p' "$package/README.md" | grep -v '^```' > "$work/expected"
stet run src/main.stet | diff "$work/expected" -
stet prove

cat > src/main.stet <<'END'
import text/phrases { Count, Extractor }

fn stem(token: Str) -> Text { token.lower_ascii().first_bytes(5) }

fn main() {
  var extractor = Extractor.new(["."], stem, 3)
  extractor.add_background_counts([Count { words: ["people"], count: 9 }], 10)
  for phrase in extractor.extract([["Pumping", "people", ".", "pumpin", "people"]]) {
    Console.print(phrase.text())
  }
}
END
stet prove
echo "importer: passed."
