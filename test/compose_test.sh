# Tests the compose command. The arguments are the full paths of it and of failing_disk.so. Its images
# are gray, and each pixel's three bytes are one letter, so that a sheet can be read as text.
set -e

compose=$1
failing_disk=$2
work=$(mktemp -d)
trap 'rm -r "$work"' EXIT
cd "$work"

image() { printf 'P6\n# a comment\n%s\n255\n' "$1"; printf %s "$2" | sed 's/./&&&/g'; }

# Prints a sheet's rows on one line, with . for paper and # for a mark.
letters() {
  width=$(head -n 2 "$1" | tail -n 1 | cut -d ' ' -f 1)
  tail -n +4 "$1" | LC_ALL=C tr '\377\000' '.#' | sed 's/\(.\)\1\1/\1/g' | fold -w "$width" | paste -s -d ' '
}

same() { [ "$1" = "$2" ] || { printf 'got:      %s\nexpected: %s\n' "$1" "$2"; exit 1; }; }

tiny='sheet-width=4 sheet-height=7 card-width=2 card-height=3 bleed=0 margin=0 mark-length=0'

# Composes the deck in the first argument, and prints the output and the exit code.
run() {
  printf '%b' "$1" > deck.txt
  shift
  rm -rf out
  code=0
  output=$("$compose" deck.txt out $tiny "$@" 2>&1) || code=$?
  echo "$output ($code)"
}

image '2 3' ABCDEF > front.ppm
image '2 3' abcdef > back.ppm
image '2 3' ABCDE > short.ppm
image '2 2' ABCD > square.ppm

one='1 front.ppm back.ppm'
same "$(run "$one")" '1 sheet (0)'
same "$("$compose" deck.txt out 2>&1)" "compose: out isn't empty"

printf 'P6\r\n2 3\r\n255\r\nRGBRGBRGBRGBRGBRGB' > windows.ppm
in_a_row='sheet-width=4 sheet-height=1 card-width=1 card-height=1'
image '1 1' A > A.ppm
image '1 1' B > B.ppm

# A failure leaves no sheet, finished or not.
same "$(run '6 front.ppm back.ppm\n1 short.ppm back.ppm')" \
  "compose: line 2: short.ppm can't be read to its last row (1)"
same "$(ls -A out 2>&1)" ''

# The files and the exit code don't depend on the standard streams. Each is open or closed, and an
# output may be a pipe whose other end is closed, which is descriptor 5 here.
mkfifo unread
exec 4<> unread 5> unread 4<&-
for list in '' "$one" '4 front.ppm back.ppm' '5 front.ppm back.ppm' \
  '5 front.ppm back.ppm\n1 lost.ppm back.ppm'; do
  usual=$(run "$list")
  mv out usual
  for buffering in env 'stdbuf -oL -eL' 'stdbuf -o0 -e0' 'stdbuf -o4096 -e4096'; do
    for input in '< /dev/null' '<&-'; do
      for output in '> /dev/null' '>&-' '>&5'; do
        for errors in '2> /dev/null' '2>&-' '2>&5'; do
          code=0
          eval "$buffering \"\$compose\" deck.txt out $tiny $input $output $errors" || code=$?
          diff -rq usual out
          same "($code)" "${usual##* }"
          rm -r out
        done
      done
    done
  done
  mv usual out
done
exec 5>&-

# A kill leaves no half-written sheet. The deck is a pipe, so the job waits halfway down its first.
rm -r out
mkfifo slow-deck
"$compose" slow-deck out $tiny &
job=$!
exec 3> slow-deck
echo '2 front.ppm back.ppm' >&3
for _ in $(seq 600); do
  [ -s out/0001-back* ] || sleep 0.1
done
kill -KILL $job
wait $job 2> /dev/null || same $? 137
exec 3>&-
[ -s out/0001-back* ]
same "$(echo out/*.ppm)" 'out/*.ppm'

# Wherever a job is stopped, each sheet that it leaves has both of its sides, and both are right.
# If it fails and isn't killed, it leaves nothing. This stops it at each of its writes, renames or
# allocations in turn, until it has enough of them to finish.
stop_at_every() {
  kind=$1 fault=$2 fault_code=$3 flip=$4
  same "$(run '5 front.ppm back.ppm' $flip)" '2 sheets (0)'
  rm -rf whole
  mv out whole
  for calls in $(seq 0 500); do
    rm -rf out
    mkdir out
    code=0
    (env FAULT=$fault GOOD_$kind=$calls LD_PRELOAD=$failing_disk "$compose" deck.txt out $tiny $flip
      exit) > /dev/null 2>&1 || code=$?
    for sheet in $(ls out | sed -n 's/-[a-z]*\.ppm$//p'); do
      cmp whole/$sheet-front.ppm out/$sheet-front.ppm
      cmp whole/$sheet-back.ppm out/$sheet-back.ppm
    done
    [ $code = 0 ] && break
    same $code $fault_code
    [ $fault = kill ] || same "$(ls -A out 2>&1)" ''
  done
  same $code 0
  [ $calls -ge 4 ]  # Each file takes such a call, so the faults did reach them.
  diff -r whole out
}
for flip in flip=long-edge flip=short-edge; do
  stop_at_every WRITES full 1 $flip
  stop_at_every WRITES kill 137 $flip
  stop_at_every RENAMES full 1 $flip
  stop_at_every ALLOCATIONS full 1 $flip
done

# No kind of bad line leaves anything, however far the job has got.
for copies in $(seq 0 10); do
  for bad in '1 front.ppm' '1x front.ppm back.ppm' '-1 front.ppm back.ppm' '1 lost.ppm back.ppm' \
    '1 front.ppm deck.txt' '1 front.ppm square.ppm' '1 front.ppm short.ppm' '1 front.ppm windows.ppm'; do
    alone=$(run "\n$bad")
    same "${alone#compose: line 2: * (}" '1)'
    same "$(run "$copies front.ppm back.ppm\n$bad")" "$alone"
    same "$(ls -A out 2>&1)" ''
  done
done

# If one file can't be removed, the rest still are, and the first failure is the one that's reported.
lost="compose: line 2: lost.ppm can't be opened (1)"
written='0001-front.ppm 0001-back.ppm 0002-front.ppm 0002-back.ppm'
unfinished='0003-front.ppm.part 0003-back.ppm.part'
printf '10 front.ppm back.ppm\n1 lost.ppm back.ppm' > deck.txt
for stuck in $written $unfinished; do
  rm -r out
  code=0
  output=$(STUCK_FILE=out/$stuck LD_PRELOAD=$failing_disk "$compose" deck.txt out $tiny 2>&1) || code=$?
  same "$output ($code)" "$lost"
  same "$(ls -A out)" $stuck
done

# Runs a command while a job waits halfway down its third sheet, and then ends the job's list with the
# first argument. It prints the job's output and exit code.
meanwhile() {
  last_line=$1
  shift
  rm -rf out
  {
    printf '10 front.ppm back.ppm\r'  # The job mustn't wait to see whether an LF follows.
    for _ in $(seq 3000); do
      [ -s out/0003-back.ppm.part ] && break
      sleep 0.02
    done
    sleep 0.02  # The clock that dates files can take 10 ms to tick.
    [ -s out/0003-back.ppm.part ] && "$@" && echo "$last_line"
  } > slow-deck &
  code=0
  output=$("$compose" slow-deck out $tiny 2>&1) || code=$?
  wait $!
  echo "$output ($code)"
}

# These put my own file at a path. It's as long as a sheet, so its size doesn't give it away.
sed s/A/Z/ whole/0001-front.ppm > mine
move_over() { cp mine copy && mv copy "$1"; }
write_over() { cat mine > "$1"; }
make_anew() { rm -f "$1" && cp mine "$1"; }
link_to() { ln -sf ../mine "$1"; }

# A file that has taken a finished sheet's place is mine, and so is a sheet that I've renamed.
for name in $written; do
  for put in move_over write_over make_anew link_to; do
    same "$(meanwhile '1 lost.ppm back.ppm' $put out/$name)" "$lost"
    same "$(ls -A out)" $name
    cmp mine out/$name
  done
  same "$(meanwhile '1 lost.ppm back.ppm' mv out/$name out/saved.ppm)" "$lost"
  same "$(ls -A out)" saved.ppm
done

# A file of mine that has the name of a later sheet stops the job.
same "$(meanwhile '' write_over out/0003-back.ppm)" 'compose: out/0003-back.ppm is in the way (1)'
same "$(ls -A out)" 0003-back.ppm
cmp mine out/0003-back.ppm

# Whichever of its names I take, and however the job ends, my file is still there and is still mine.
# Eight more cards make five sheets. A job that fails leaves nothing else.
later='0003-front.ppm 0003-back.ppm 0004-front.ppm 0004-back.ppm 0004-front.ppm.part 0004-back.ppm.part'
more='8 front.ppm back.ppm'
mine_sum=$(cksum < mine)
for name in $unfinished $later; do
  for put in move_over make_anew link_to; do
    for last_line in '1 lost.ppm back.ppm' "$more"; do
      [ "$last_line" = "$more" ] && why="out/$name is in the way" || why="lost.ppm can't be opened"
      same "$(meanwhile "$last_line" $put out/$name)" "compose: line 2: $why (1)"
      same "$(ls -A out)" $name
      same "$(cksum < out/$name)" "$mine_sum"
    done
  done
  same "$(meanwhile "$more" ln -sf nowhere out/$name)" "compose: line 2: out/$name is in the way (1)"
  same "$(ls -A out) $(readlink out/$name)" "$name nowhere"
done
same "$(meanwhile "$more" move_over out/0006-front.ppm)" '5 sheets (0)'
cmp mine out/0006-front.ppm

# Of jobs that race for one folder, at most one succeeds, and the folder holds just its sheets.
for letter in A B; do
  same "$(run "40 $letter.ppm $letter.ppm" $in_a_row)" '10 sheets (0)'
  mv deck.txt $letter.txt
  mv out sheets-$letter
done
mkdir sheets-  # Both may fail.
for _ in $(seq 50); do
  rm -rf out
  winner=$(for letter in A B; do
    "$compose" $letter.txt out $tiny $in_a_row > /dev/null 2>&1 && echo $letter &
  done; wait)
  diff -r "sheets-$winner" out
done
