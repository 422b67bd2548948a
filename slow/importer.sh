#!/bin/sh
# Run this from the package's folder. An importer proves again that the package can't panic, and
# has none of proofs/found/, so a proof that only just passes here may fail there.
set -eu

package=$PWD
project=$(mktemp -d)
trap 'rm -rf "$project"' EXIT
cd "$project"
stet new . tool empty
rm -f src/main.tests
stet add "$package" legacy/unearth

# The README's examples are proved, and print what the README shows.
block() {
  awk -v start="\`\`\`$1" -v wanted="$2" '
    /^```/ { inside = $0 == start && ++seen == wanted; next }
    inside' "$package/README.md"
}
for example in 1 2 3; do
  block stet $example > src/main.stet
  stet prove
  [ "$(stet run src/main.stet)" = "$(block text $example)" ]
done

# An importer can claim that its use of the package never panics or hangs.
cat > src/main.stet <<'END'
import json
import legacy/unearth { Field, Study, Table }

fn main() { Console.print(recover()) }

fn recover() -> Text {
  claim never panics
  claim terminates

  var study = Study.new([Field.number("n", 0, 99)], budget: 60)
  for _ in 0..60 {
    if study.propose() is some(input) { study.record(input, "yes") }
  }

  _ = study.withdraw([:number(0)], "yes")
  report = study.report()
  "{report}{json.decode<Table>(json.encode(report.table))}"
}
END
stet prove
