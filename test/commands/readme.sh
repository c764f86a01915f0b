# The examples in README.md.

test_each_command_prints_what_is_shown() {
  # The examples write in dist/, so they get one of their own.
  mkdir dist
  for built in compose sample_deck libcardsheet.a c; do ln -s "$dist/$built" dist; done
  ln -s "$project/hosts" .
  sed '1,/^```cpp$/d; /^```$/,$d' "$project/README.md" > example.cpp
  sed '/^```console$/,/^```$/!d; /^```/d' "$project/README.md" > shown.txt
  [ -s shown.txt ] || fail 'README.md shows no commands'

  sed -n 's/^\$ //p' shown.txt | while read -r command; do
    echo "\$ $command"
    sh -c "$command" 2>&1 || echo "exit code $?"
  done > printed.txt
  diff shown.txt printed.txt
}
