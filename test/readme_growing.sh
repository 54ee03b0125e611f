#!/bin/sh
# Runs the README's nightly job in another project, and compares what it prints with the README.
set -e
library=$PWD
scratch=$(mktemp -d)
trap 'rm -rf "$scratch"' EXIT

# Prints the block in one language from the section on growing.
block() {
  sed -n '/^## Growing a table/,/^## How it works/p' "$library/README.md" \
    | sed -n "/^\`\`\`$1\$/,/^\`\`\`\$/p" | grep -v '^```'
}

cd "$scratch"
stet new . package empty --name user
stet add "$library" local/lastseen
mkdir job
block stet > job/main.stet
block text > expected
stet run job/main.stet > printed
diff expected printed
