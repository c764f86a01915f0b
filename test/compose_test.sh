# Tests the compose command. The arguments are the full paths of it and of failing_disk.so. Its images
# are gray, and each pixel's three bytes are one letter, so that a sheet can be read as text.
set -e

compose=$1
failing_disk=$2
work=$(mktemp -d)
trap 'rm -r "$work"' EXIT
cd "$work"

image() { printf 'P6\n# a comment\n%s\n255\n' "$1"; printf %s "$2" | sed 's/./&&&/g'; }

# Prints a sheet's rows on one line, with . for paper and # for a mark.
letters() {
  width=$(head -n 2 "$1" | tail -n 1 | cut -d ' ' -f 1)
  tail -n +4 "$1" | LC_ALL=C tr '\377\000' '.#' | sed 's/\(.\)\1\1/\1/g' | fold -w "$width" | paste -s -d ' '
}

same() { [ "$1" = "$2" ] || { printf 'got:      %s\nexpected: %s\n' "$1" "$2"; exit 1; }; }

tiny='sheet-width=4 sheet-height=7 card-width=2 card-height=3 bleed=0 margin=0 mark-length=0'

# Composes the deck in the first argument, and prints the output and the exit code.
run() {
  printf '%b' "$1" > deck.txt
  shift
  rm -rf out
  code=0
  output=$("$compose" deck.txt out $tiny "$@" 2>&1) || code=$?
  echo "$output ($code)"
}

image '2 3' ABCDEF > front.ppm
image '2 3' abcdef > back.ppm
image '2 3' ABCDE > short.ppm
image '2 2' ABCD > square.ppm

one='1 front.ppm back.ppm'
same "$(run "$one")" '1 sheet (0)'
same "$("$compose" deck.txt out 2>&1)" "compose: out isn't empty"

printf 'P6\r\n2 3\r\n255\r\nRGBRGBRGBRGBRGBRGB' > windows.ppm
in_a_row='sheet-width=4 sheet-height=1 card-width=1 card-height=1'
image '1 1' A > A.ppm
image '1 1' B > B.ppm

# The card is centered in a template, with an odd pixel at the right or the bottom of the stored
# image. An upright template comes before a sideways one, wherever the options are.
small='sheet-width=4 sheet-height=3 card-width=2 card-height=1 bleed=1 flip=short-edge'
image '4 5' ABCDEFGHIJKLMNOPQRST > big.ppm
big='1 big.ppm big.ppm'
has_sides() { same "$(letters out/0001-front.ppm) / $(letters out/0001-back.ppm)" "$1"; }
same "$(run "$big" $small template=5x4)" '1 sheet (0)'
has_sides 'CGKO BFJN AEIM / MIEA NJFB OKGC'
for options in "$small template=5x4 template=4x5" "template=4x5 $small template=5x4"; do
  same "$(run "$big" $options)" '1 sheet (0)'
  has_sides 'EFGH IJKL MNOP / EFGH IJKL MNOP'
done

# A card can mix sizes, and a template can be given twice, or be the card's own size.
image '1 2' yz > tall.ppm
same "$(run '1 tall.ppm big.ppm' $small template=2x1 template=4x5 template=4x5)" '1 sheet (0)'
has_sides 'yyzz yyzz yyzz / EFGH IJKL MNOP'

# Own bleed that's dropped is still read, so a file has to end just where its header says.
wide=ABCDEFGHIabcdefghi
try_wide() {
  image '9 2' "$1" > wide.ppm
  run '1 wide.ppm wide.ppm' $small "$2"
}
same "$(try_wide $wide template=9x2)" '1 sheet (0)'
has_sides 'CDEF CDEF cdef / CDEF CDEF cdef'
same "$(try_wide $wide template=2x9)" '1 sheet (0)'
has_sides 'FFff EEee DDdd / ddDD eeEE ffFF'
for length in $(seq 17); do
  same "$(try_wide $(echo $wide | cut -c -$length) template=9x2)" \
    "compose: line 1: wide.ppm can't be read to its last row (1)"
done
same "$(try_wide ${wide}j template=9x2)" \
  'compose: line 1: wide.ppm has more bytes than its header says (1)'

# Even the widest image takes little memory. Its file is nearly all a hole, which takes no disk.
printf 'P6\n268435456 1\n255\n' > widest.ppm
start=$(wc -c < widest.ppm)
printf AAABBBCCCDDD | dd of=widest.ppm bs=1 seek=$((start + 3 * (134217728 - 2))) 2> /dev/null
printf ZZZ | dd of=widest.ppm bs=1 seek=$((start + 3 * (268435456 - 1))) 2> /dev/null
same "$(export MOST_BYTES=65536 LD_PRELOAD=$failing_disk
  run '1 widest.ppm widest.ppm' $small template=268435456x1)" '1 sheet (0)'
has_sides 'ABCD ABCD ABCD / ABCD ABCD ABCD'
rm widest.ppm

# Every image that's up to 5x5 is tried against one template, as a front and as a back.
misfit() { echo "compose: line 1: $1 is $2, which fits neither the card nor a template (1)"; }
fitting_sizes() {
  for size in $(for width in 1 2 3 4 5; do seq -f "${width}x%g" 5; done); do
    image "${size%x*} ${size#*x}" "$(printf "%0$((${size%x*} * ${size#*x}))d" 0)" > any.ppm
    result=$(run '1 any.ppm big.ppm' $small template=4x5 "$@")
    same "$(run '1 big.ppm any.ppm' $small template=4x5 "$@")" "$result"
    [ "$result" = '1 sheet (0)' ] && echo $size || same "$result" "$(misfit any.ppm $size)"
  done | paste -s -d ' '
}
same "$(fitting_sizes)" '1x2 2x1 4x5 5x4'
same "$(fitting_sizes template=3x1)" '1x2 1x3 2x1 3x1 4x5 5x4'
same "$(fitting_sizes card-width=1)" '1x1 4x5'  # A square card's template is never sideways.

# The front is named first, by the path that other messages use, even if the card has no copies.
same "$(run '0 square.ppm big.ppm')" "$(misfit square.ppm 2x2)"
same "$("$compose" ./deck.txt out $tiny 2>&1)" \
  'compose: line 1: ./square.ppm is 2x2, which fits neither the card nor a template'
same "$(run '-1 square.ppm big.ppm')" 'compose: line 1: the number of copies is negative (1)'
for size in 0x0 -2x-3 268435457x3; do
  image "${size%x*} ${size#*x}" '' > any.ppm
  same "$(run '1 any.ppm back.ppm' template=268435456x3)" "$(misfit any.ppm $size)"
done

# A bad template is refused before the folder is made.
for size in 1x4 5x1; do
  for options in "template=$size $small card-height=2" "$small card-height=2 template=4x5 template=$size"; do
    same "$(run "$big" $options)" "compose: template $size is smaller than the card (1)"
    [ ! -e out ]
  done
done
same "$(run "$big" template=1x4 $small)" 'compose: template 1x4 is smaller than the card (1)'
same "$(run "$big" $small template=1x4)" 'compose: template 1x4 is smaller than the card (1)'
for text in 5x0 0x5 5 5x4x3 -5x4 5x-4 +5x4 '' x 5x x4 5X4 ' 5x4' '5 x4' 5.0x4 268435457x4 5x268435457 \
  18446744073709551621x4; do
  same "$(run "$big" $small "template=$text")" "compose: bad template: $text (1)"
  [ ! -e out ]
done
same "$(run '' template=268435456x268435456)" '0 sheets (0)'

# A failure leaves no sheet, finished or not.
same "$(run '6 front.ppm back.ppm\n1 short.ppm back.ppm')" \
  "compose: line 2: short.ppm can't be read to its last row (1)"
same "$(ls -A out 2>&1)" ''

# The files and the exit code don't depend on the standard streams. Each is open or closed, and an
# output may be a pipe whose other end is closed, which is descriptor 5 here.
mkfifo unread
exec 4<> unread 5> unread 4<&-
for list in '' "$one" '4 front.ppm back.ppm' '5 front.ppm back.ppm' \
  '5 front.ppm back.ppm\n1 lost.ppm back.ppm'; do
  usual=$(run "$list")
  mv out usual
  for buffering in env 'stdbuf -oL -eL' 'stdbuf -o0 -e0' 'stdbuf -o4096 -e4096'; do
    for input in '< /dev/null' '<&-'; do
      for output in '> /dev/null' '>&-' '>&5'; do
        for errors in '2> /dev/null' '2>&-' '2>&5'; do
          code=0
          eval "$buffering \"\$compose\" deck.txt out $tiny $input $output $errors" || code=$?
          diff -rq usual out
          same "($code)" "${usual##* }"
          rm -r out
        done
      done
    done
  done
  mv usual out
done
exec 5>&-

# A kill leaves no half-written sheet. The deck is a pipe, so the job waits halfway down its first.
rm -r out
mkfifo slow-deck
"$compose" slow-deck out $tiny &
job=$!
exec 3> slow-deck
echo '2 front.ppm back.ppm' >&3
for _ in $(seq 600); do
  [ -s out/0001-back* ] || sleep 0.1
done
kill -KILL $job
wait $job 2> /dev/null || same $? 137
exec 3>&-
[ -s out/0001-back* ]
same "$(echo out/*.ppm)" 'out/*.ppm'

# Wherever a job is stopped, each sheet that it leaves has both of its sides, and both are right.
# If it fails and isn't killed, it leaves nothing. This stops it at each of its writes, renames or
# allocations in turn, until it has enough of them to finish.
stop_at_every() {
  kind=$1 fault=$2 fault_code=$3 flip=$4
  same "$(run '5 front.ppm back.ppm' $flip)" '2 sheets (0)'
  rm -rf whole
  mv out whole
  for calls in $(seq 0 500); do
    rm -rf out
    mkdir out
    code=0
    (env FAULT=$fault GOOD_$kind=$calls LD_PRELOAD=$failing_disk "$compose" deck.txt out $tiny $flip
      exit) > /dev/null 2>&1 || code=$?
    for sheet in $(ls out | sed -n 's/-[a-z]*\.ppm$//p'); do
      cmp whole/$sheet-front.ppm out/$sheet-front.ppm
      cmp whole/$sheet-back.ppm out/$sheet-back.ppm
    done
    [ $code = 0 ] && break
    same $code $fault_code
    [ $fault = kill ] || same "$(ls -A out 2>&1)" ''
  done
  same $code 0
  [ $calls -ge 4 ]  # Each file takes such a call, so the faults did reach them.
  diff -r whole out
}
for flip in flip=long-edge flip=short-edge; do
  stop_at_every WRITES full 1 $flip
  stop_at_every WRITES kill 137 $flip
  stop_at_every RENAMES full 1 $flip
  stop_at_every ALLOCATIONS full 1 $flip
done

# No kind of bad line leaves anything, however far the job has got.
for copies in $(seq 0 10); do
  for bad in '1 front.ppm' '1x front.ppm back.ppm' '-1 front.ppm back.ppm' '1 lost.ppm back.ppm' \
    '1 front.ppm deck.txt' '1 front.ppm square.ppm' '1 front.ppm short.ppm' '1 front.ppm windows.ppm'; do
    alone=$(run "\n$bad")
    same "${alone#compose: line 2: * (}" '1)'
    same "$(run "$copies front.ppm back.ppm\n$bad")" "$alone"
    same "$(ls -A out 2>&1)" ''
  done
done

# If one file can't be removed, the rest still are, and the first failure is the one that's reported.
lost="compose: line 2: lost.ppm can't be opened (1)"
written='0001-front.ppm 0001-back.ppm 0002-front.ppm 0002-back.ppm'
unfinished='0003-front.ppm.part 0003-back.ppm.part'
printf '10 front.ppm back.ppm\n1 lost.ppm back.ppm' > deck.txt
for stuck in $written $unfinished; do
  rm -r out
  code=0
  output=$(STUCK_FILE=out/$stuck LD_PRELOAD=$failing_disk "$compose" deck.txt out $tiny 2>&1) || code=$?
  same "$output ($code)" "$lost"
  same "$(ls -A out)" $stuck
done

# Runs a command while a job waits halfway down its third sheet, and then ends the job's list with the
# first argument. It prints the job's output and exit code.
meanwhile() {
  last_line=$1
  shift
  rm -rf out
  {
    printf '10 front.ppm back.ppm\r'  # The job mustn't wait to see whether an LF follows.
    for _ in $(seq 3000); do
      [ -s out/0003-back.ppm.part ] && break
      sleep 0.02
    done
    sleep 0.02  # The clock that dates files can take 10 ms to tick.
    [ -s out/0003-back.ppm.part ] && "$@" && echo "$last_line"
  } > slow-deck &
  code=0
  output=$("$compose" slow-deck out $tiny 2>&1) || code=$?
  wait $!
  echo "$output ($code)"
}

# These put my own file at a path. It's as long as a sheet, so its size doesn't give it away.
sed s/A/Z/ whole/0001-front.ppm > mine
move_over() { cp mine copy && mv copy "$1"; }
write_over() { cat mine > "$1"; }
make_anew() { rm -f "$1" && cp mine "$1"; }
link_to() { ln -sf ../mine "$1"; }

# A file that has taken a finished sheet's place is mine, and so is a sheet that I've renamed.
for name in $written; do
  for put in move_over write_over make_anew link_to; do
    same "$(meanwhile '1 lost.ppm back.ppm' $put out/$name)" "$lost"
    same "$(ls -A out)" $name
    cmp mine out/$name
  done
  same "$(meanwhile '1 lost.ppm back.ppm' mv out/$name out/saved.ppm)" "$lost"
  same "$(ls -A out)" saved.ppm
done

# A file of mine that has the name of a later sheet stops the job.
same "$(meanwhile '' write_over out/0003-back.ppm)" 'compose: out/0003-back.ppm is in the way (1)'
same "$(ls -A out)" 0003-back.ppm
cmp mine out/0003-back.ppm

# Whichever of its names I take, and however the job ends, my file is still there and is still mine.
# Eight more cards make five sheets. A job that fails leaves nothing else.
later='0003-front.ppm 0003-back.ppm 0004-front.ppm 0004-back.ppm 0004-front.ppm.part 0004-back.ppm.part'
more='8 front.ppm back.ppm'
mine_sum=$(cksum < mine)
for name in $unfinished $later; do
  for put in move_over make_anew link_to; do
    for last_line in '1 lost.ppm back.ppm' "$more"; do
      [ "$last_line" = "$more" ] && why="out/$name is in the way" || why="lost.ppm can't be opened"
      same "$(meanwhile "$last_line" $put out/$name)" "compose: line 2: $why (1)"
      same "$(ls -A out)" $name
      same "$(cksum < out/$name)" "$mine_sum"
    done
  done
  same "$(meanwhile "$more" ln -sf nowhere out/$name)" "compose: line 2: out/$name is in the way (1)"
  same "$(ls -A out) $(readlink out/$name)" "$name nowhere"
done
same "$(meanwhile "$more" move_over out/0006-front.ppm)" '5 sheets (0)'
cmp mine out/0006-front.ppm

# Of jobs that race for one folder, at most one succeeds, and the folder holds just its sheets.
for letter in A B; do
  same "$(run "40 $letter.ppm $letter.ppm" $in_a_row)" '10 sheets (0)'
  mv deck.txt $letter.txt
  mv out sheets-$letter
done
mkdir sheets-  # Both may fail.
for _ in $(seq 50); do
  rm -rf out
  winner=$(for letter in A B; do
    "$compose" $letter.txt out $tiny $in_a_row > /dev/null 2>&1 && echo $letter &
  done; wait)
  diff -r "sheets-$winner" out
done
