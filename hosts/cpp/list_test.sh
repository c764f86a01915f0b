# Tests the compose command on lists that change during their jobs. The argument is the full path of
# dist/.
set -e

dist=$1
work=$(mktemp -d)
trap 'rm -r "$work"' EXIT
cd "$work"

same() { [ "$1" = "$2" ] || { printf 'got:      %s\nexpected: %s\n' "$1" "$2"; exit 1; }; }

# Runs a job on a copy of first.txt, with the given variables for failing_disk.so. It sets `result` to
# the output and the exit code.
run() {
  rm -rf out
  cp -p first.txt deck.txt
  code=0
  output=$(env "$@" LD_PRELOAD="$dist/failing_disk.so" "$dist/compose" deck.txt out $options 2>&1) ||
    code=$?
  result="$output ($code)"
}

# Keeps what the job gives if it's left alone, which has to be that many sheets.
usually_gives() {
  usual="$1 sheets (0)"
  run
  same "$result" "$usual"
  rm -rf usual
  mv out usual
}

is_usual() {
  same "$result" "$usual"
  diff -rq usual out
}

is_usual_or_refused() {
  if [ "$result" = 'compose: deck.txt changed during the job (1)' ]; then
    same "$(ls -A out 2>&1)" ''
  else
    is_usual
  fi
}

save='cat second.txt > deck.txt'
save_with_old_time="$save && touch -r first.txt deck.txt"
rename_over='cp second.txt new.txt && mv new.txt deck.txt'
bare='bleed=0 margin=0 mark-length=0 rotation=upright'

# A list of 500 different cards is saved in place, once sheet 2 is finished.
options="$bare sheet-width=800 sheet-height=560 card-width=200 card-height=280"
for card in $(seq -f card-%04g.ppm 500); do
  { printf 'P6\n200 280\n255\n'; yes $card | head -c 168000; } > $card
  echo "1 $card $card"
done > first.txt
usually_gives 63
for edit in 1d 1p '1{h;d;};$G' '1{h;s/.*/# x/;G;}' d; do
  sed "$edit" first.txt > second.txt
  for how in "$save" "$save_with_old_time"; do
    run QUIET_RENAMES=4 MEANWHILE="$how"
    cmp second.txt deck.txt
    is_usual_or_refused
  done
  run QUIET_RENAMES=4 MEANWHILE="$rename_over"
  cmp second.txt deck.txt
  is_usual
done

# Through a pipe, the first sheet doesn't wait for the last line.
rm -r out
mkfifo slow-deck
{
  sed '$d' first.txt
  for _ in $(seq 600); do
    [ -e out/0001-back.ppm ] || sleep 0.1
  done
  [ -e out/0001-back.ppm ] && tail -n 1 first.txt
} > slow-deck &
same "$("$dist/compose" slow-deck out $options)" '63 sheets'
wait $!
diff -rq usual out
