#!/bin/sh
# Runs the tests in tests/ from another project that has added this one. Code in this folder can do
# things that a user's can't, such as comparing records that have private fields. It also
# proves some claims there, since an importer proves again each lemma that it relies on.
set -e
library=$PWD
scratch=$(mktemp -d)
trap 'rm -rf "$scratch"' EXIT

cd "$scratch"
stet new . package empty --name user
stet add "$library" local/lastseen
mkdir -p tests
cp -R "$library/tests/golden" tests/
for file in "$library"/tests/*.tests; do
  sed 's#^import lastseen#import local/lastseen#' "$file" > "tests/$(basename "$file")"
done
stet test tests

cp "$library/test/importer/claims.stet.in" user.stet
stet prove --thorough user.stet
