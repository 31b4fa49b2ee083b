#!/bin/bash
# Runs each of README.md's examples, which has to print just what's shown under it. They import the
# package from this folder. With --add they go in a new program that adds it, as README.md says to.
# `stet add` takes minutes the first time, so that's left to slow/readme_added.sh.
set -e

package=$PWD
if [[ $1 == --add ]]; then
  work=$(mktemp -d)
  trap 'rm -rf "$work"' EXIT
  cd "$work"
  stet new charting tool empty
  cd charting
  stet add "$package" survey/estuary
  main=src/main.stet module=survey/estuary
else
  mkdir -p tmp/readme
  main=tmp/readme/main.stet module=estuary
fi

# block LANGUAGE N prints the Nth block of that language, counting from 1.
block() {
  awk -v fence='```'"$1" -v wanted="$2" '
    $0 == "```" { inside = 0 }
    inside { print }
    $0 == fence { inside = ++seen == wanted }' "$package/README.md"
}

count=$(grep -c '^```stet$' "$package/README.md")
for n in $(seq "$count"); do
  block stet "$n" | sed "s|^import survey/estuary|import $module|" > "$main"
  stet run "$main" > "$main.printed"
  block text "$n" | diff - "$main.printed"
  echo "example $n prints what's shown"
done
