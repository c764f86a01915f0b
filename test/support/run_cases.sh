# Runs the cases in a file of test/commands/, or just those that are named. Run it from the project's
# top, after `make test-programs`:
#
#     sh test/support/run_cases.sh FILE [CASE ...]
#
# A case is a function whose name begins with test_. Each has a shell and an empty folder of its own,
# and fails as soon as any of its commands does.

project=$PWD
dist=$project/dist
case_file=$1
shift
. test/support/helpers.sh
. "$case_file"
[ $# -gt 0 ] || set -- $(sed -n 's/^\(test_[A-Za-z0-9_]*\) *().*/\1/p' "$case_file")
[ $# -gt 0 ] || fail "$case_file has no cases"

status=0
for case_name; do
  scratch=$(mktemp -d) || exit
  mkdir "$scratch/work"

  # This can't be the condition of the `if`, where the shell would ignore `set -e`.
  (set -eu; cd "$scratch/work"; "$case_name") > "$scratch/log" 2>&1
  if [ $? = 0 ]; then
    rm -r "$scratch"
  else
    printf 'FAILED: %s %s\n%s\nIts files are in %s\n' \
      "$case_file" "$case_name" "$(tail -n 8 "$scratch/log" | sed 's/^/  /')" "$scratch" >&2
    status=1
  fi
done
exit $status
