# Tests the compose command on lists that change during their jobs. The argument is the full path of
# dist/.
set -e

dist=$1
work=$(mktemp -d)
trap 'rm -r "$work"' EXIT
cd "$work"

same() { [ "$1" = "$2" ] || { printf 'got:      %s\nexpected: %s\n' "$1" "$2"; exit 1; }; }

# Runs a job on a copy of first.txt, with the given variables for failing_disk.so. It sets `result` to
# the output and the exit code.
run() {
  rm -rf out
  cp -p first.txt deck.txt
  code=0
  output=$(timeout 60 env "$@" LD_PRELOAD="$dist/failing_disk.so" \
    "$dist/compose" deck.txt out $options 2>&1) || code=$?
  result="$output ($code)"
}

# Keeps what the job gives if it's left alone, which has to be that many sheets.
usually_gives() {
  usual="$1 sheets (0)"
  run
  same "$result" "$usual"
  rm -rf usual
  mv out usual
}

is_usual() {
  same "$result" "$usual"
  diff -rq usual out
}

is_usual_or_refused() {
  if [ "$result" = 'compose: deck.txt changed during the job (1)' ]; then
    same "$(ls -A out 2>&1)" ''
  else
    is_usual
  fi
}

save='cat second.txt > deck.txt'
save_with_old_time="$save && touch -r first.txt deck.txt"
rename_over='cp second.txt new.txt && mv new.txt deck.txt'
bare='bleed=0 margin=0 mark-length=0 rotation=upright'

# A list of 500 different cards is saved in place, once sheet 2 is finished.
options="$bare sheet-width=800 sheet-height=560 card-width=200 card-height=280"
for card in $(seq -f card-%04g.ppm 500); do
  { printf 'P6\n200 280\n255\n'; yes $card | head -c 168000; } > $card
  echo "1 $card $card"
done > first.txt
usually_gives 63
for edit in 1d 1p '1{h;d;};$G' '1{h;s/.*/# x/;G;}' d; do
  sed "$edit" first.txt > second.txt
  for how in "$save" "$save_with_old_time"; do
    run QUIET_RENAMES=4 MEANWHILE="$how"
    cmp second.txt deck.txt
    is_usual_or_refused
  done
  run QUIET_RENAMES=4 MEANWHILE="$rename_over"
  cmp second.txt deck.txt
  is_usual
done

# Through a pipe, the first sheet doesn't wait for the last line.
rm -r out
mkfifo slow-deck
{
  sed '$d' first.txt
  for _ in $(seq 600); do
    [ -e out/0001-back.ppm ] || sleep 0.1
  done
  [ -e out/0001-back.ppm ] && tail -n 1 first.txt
} > slow-deck &
same "$("$dist/compose" slow-deck out $options)" '63 sheets'
wait $!
diff -rq usual out

# The rest use a small job, whose list has such long comments that it takes several reads.
options="$bare sheet-width=1 sheet-height=1 card-width=1 card-height=1"
for card in A B C; do
  printf 'P6\n1 1\n255\n%s' $card$card$card > $card.ppm
  printf '1 %s.ppm %s.ppm\n#%09000d\n' $card $card 0
done | sed '$d' > first.txt
usually_gives 3

# Runs a command just before each of the job's reads in turn, and checks each result.
at_every_read() {
  check=$1 command=$2
  shift 2
  for reads in $(seq 0 100); do
    rm -f reached
    run QUIET_READS=$reads MEANWHILE=": > reached && $command" "$@"
    [ -e reached ] || break
    $check
  done
  [ ! -e reached ]
  [ $reads -ge 9 ]  # Each face takes a read, and the list takes three.
  is_usual
}

# Whatever the change is, and whenever it comes, the job prints the list that it began with or says
# that it changed. These move, change, add, remove and garble lines, and make the list look like UTF-16.
for edit in '1{h;d;};$G' '1s/A/B/' '$s/^1/2/' '$p' '$d' d '1s/^/ /' 's/^1/x/' 's/\.ppm/.png/' \
  "1s/^1 /$(printf '\377\376')/"; do
  LC_ALL=C sed "$edit" first.txt > second.txt

  # Until the folder is made, the job goes by the clock that dates files, which can take 10 ms to tick.
  at_every_read is_usual_or_refused "{ [ -d out ] || sleep 0.02; } && $save_with_old_time"

  # Once the folder is made, that holds even if the list's times show nothing, and it's put back at once.
  at_every_read is_usual_or_refused "[ ! -d out ] || $save" CLOCK=stopped \
    AFTERWARD='cat first.txt > deck.txt'
done

# A changed line isn't obeyed. This one would never finish.
mkfifo Z.ppm
sed s/C/Z/ first.txt > second.txt
at_every_read is_usual_or_refused "$save"

# A list that's replaced or removed is still printed. Once the folder is made, so is one whose text stays.
for how in "$rename_over" 'rm deck.txt'; do
  at_every_read is_usual "$how"
done
for how in 'touch deck.txt' 'chmod 600 deck.txt' 'cat first.txt > deck.txt' \
  "mv deck.txt backup.txt && $save"; do
  at_every_read is_usual "[ ! -d out ] || { $how; }"
done

# A list of 64 MB takes no more memory than one of a few lines, give or take 1 MB.
peak_kilobytes() {
  run QUIET_RENAMES=5 MEANWHILE='grep VmHWM /proc/$PPID/status > peak'
  is_usual >&2
  tr -cd 0-9 < peak
}
short=$(peak_kilobytes)
{ yes "#$(printf %062d 0)" | head -n 1000000; cat first.txt; } > second.txt
mv second.txt first.txt
long=$(peak_kilobytes)
[ $long -le $((short + 1024)) ]
