#!/bin/sh
# Builds the library and its C++ callers, and tests them. It runs in the package's folder.
set -e

make --always-make
dist/cardsheet_test
sh hosts/cpp/compose_test.sh "$PWD/dist/compose"
