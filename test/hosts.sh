#!/bin/sh
# Builds the library and its C++ callers, and tests them. It runs in the package's folder.
set -e

make --always-make --jobs=4 all dist/enlarge dist/failing_disk.so
dist/cardsheet_test
sh hosts/cpp/compose_test.sh "$PWD/dist/compose" "$PWD/dist/failing_disk.so"
sh hosts/cpp/sample_test.sh "$PWD/dist"
sh hosts/cpp/list_test.sh "$PWD/dist"

# The demo in README.md.
demo=$(mktemp -d)
trap 'rm -r "$demo"' EXIT
dist/sample_deck "$demo/deck"
[ "$(dist/compose "$demo/deck/deck.txt" "$demo/sheets")" = "2 sheets" ]
