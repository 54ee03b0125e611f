#!/bin/sh
# Makes a project by the README's own commands, runs its samples there, and compares what they print
# with the README. The functions in them are also tested, by the files in test/readme/. Those files
# end in .in because they only compile beside their samples.
set -e
library=$PWD
scratch=$(mktemp -d)
trap 'rm -rf "$scratch"' EXIT

# Prints the first block in a language after a heading.
block() {
  awk -v heading="$1" -v fence="\`\`\`$2" '
    inside && $0 == "```" { exit }
    inside { print }
    $0 == heading { found = 1 }
    found && $0 == fence { inside = 1 }
  ' "$library/README.md"
}

# Runs the sample after a heading, in a new folder.
run() {
  mkdir "$2"
  block "$1" stet > "$2/main.stet"
  block "$1" text > expected
  stet run "$2/main.stet" > printed
  diff expected printed
}

# Also runs the tests that have the folder's name.
check() {
  run "$1" "$2"
  cp "$library/test/readme/$2.tests.in" "$2/main.tests"
  sed 's#^import lastseen#import local/lastseen#' "$library/tests/helpers.tests" \
    > "$2/helpers.tests"
  stet test --thorough "$2"
}

cd "$scratch"
eval "$(block '## A first program' sh | sed 's/PATH_TO_THIS_FOLDER/"$library"/')"
block '## A first program' stet > src/main.stet
block '## A first program' text > expected
stet run > printed
diff expected printed

check '## Checking before a merge' checking
run '### Correcting a clock' correcting
check '## Mending a gap in the record' mending
check '## Growing a table' growing
