#!/bin/sh
# Builds the library and its C++ callers, and tests them. It runs in the package's folder.
set -e

make --silent --always-make --jobs=4 test-programs

# These run side by side, and each is waited for even if another fails.
started= failed=0
start() { "$@" & started="$started $!"; }
start dist/cardsheet_test
start dist/settings_test
start dist/settings_test_unoptimized
for file in test/commands/*.sh; do start sh test/support/run_cases.sh "$file"; done
for job in $started; do wait $job || failed=1; done
[ $failed = 0 ]
