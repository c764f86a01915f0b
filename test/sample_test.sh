# Tests sample_deck, and compose on its deck, at full size. The argument is the full path of dist/.
set -e

dist=$1
work=$(mktemp -d)
trap 'rm -r "$work"' EXIT
cd "$work"
"$dist/sample_deck" .

same() { [ "$1" = "$2" ] || { printf 'got:      %s\nexpected: %s\n' "$1" "$2"; exit 1; }; }

# Draws the deck in a folder, and prints the output and the exit code.
draw() {
  code=0
  output=$("$dist/sample_deck" "$1" 2>&1) || code=$?
  echo "$output ($code)"
}

holds_the_deck() {
  same "$(cd $1 && cksum $(ls -A))" '1768970427 2362516 back-1.ppm
578287427 2362516 back-2.ppm
1735858738 2362516 back-3.ppm
3596597961 2362516 back-4.ppm
3788233887 2362516 back-5.ppm
3929593271 125 deck.txt
3947559567 2362516 front-1.ppm
1484979863 2362516 front-2.ppm
2623969034 2362516 front-3.ppm
1899214778 2362516 front-4.ppm
3165413864 2362516 front-5.ppm'
}

# Its folder has to be new or empty, so a second run is refused.
holds_the_deck .
same "$(draw .)" "sample_deck: . isn't empty (1)"
holds_the_deck .
same "$(draw new/deck)" ' (0)'
holds_the_deck new/deck
for names in 'deck.txt front-1.ppm' back-5.ppm.part notes.txt .hidden; do
  mkdir mine
  for name in $names; do echo mine > mine/$name; done
  same "$(draw mine)" "sample_deck: mine isn't empty (1)"
  same "$(echo $(ls -A mine))" "$names"
  for name in $names; do same "$(cat mine/$name)" mine; done
  rm -r mine
done

# A file of mine that takes any of its names while it runs is still mine afterward. It arrives as the
# first image is being written.
for name in $(ls new/deck | sed 'p;s/$/.part/'); do
  result=$(export QUIET_WRITES=0 MEANWHILE="echo mine > my-file && mv my-file mine/$name"
    export LD_PRELOAD="$dist/failing_disk.so"
    draw mine)
  same "$(cksum < mine/$name)" "$(echo mine | cksum)"
  same "$result" "sample_deck: mine/$name is in the way (1)"
  rm -r mine
done

# Prints the sample deck's line of that number.
card() { echo "$1 front-$1.ppm back-$1.ppm"; }

# Prints the output and the exit code.
compose() {
  list=$1 code=0
  shift
  output=$("$dist/compose" "$list" out "$@" 2>&1) || code=$?
  echo "$output ($code)"
}

run() {
  printf '%b' "$1" > deck.txt
  shift
  compose deck.txt "$@"
}

gives_the_usual_sheets() {
  same "$(run "$@")" '2 sheets (0)'
  same "$(cksum out/*)" '2365101481 26099537 out/0001-back.ppm
1622763174 26099537 out/0001-front.ppm
2571625946 26099537 out/0002-back.ppm
1008586739 26099537 out/0002-front.ppm'
  rm -r out
}

sample="$(cat deck.txt)\n"
gives_the_usual_sheets "$sample"

# A shift of 0 changes nothing, under either flip.
gives_the_usual_sheets "$sample" back-shift-x=0 back-shift-y=0
same "$(run "$sample" flip=short-edge back-shift-x=0 back-shift-y=0)" '2 sheets (0)'
same "$(cksum out/*)" '2700508259 26099537 out/0001-back.ppm
1622763174 26099537 out/0001-front.ppm
2557998695 26099537 out/0002-back.ppm
1008586739 26099537 out/0002-front.ppm'
rm -r out

# Another moves only the backs. Their margins are white, so moving 12 pixels right and 9 up is the
# same as moving all of the file's pixels toward its start, and adding white at its end.
header=17 moved=$((3 * (9 * 2480 - 12)))
for flip in flip=long-edge flip=short-edge; do
  same "$(run "$sample" $flip)" '2 sheets (0)'
  mv out unshifted
  same "$(run "$sample" $flip back-shift-x=12 back-shift-y=-9)" '2 sheets (0)'
  for sheet in 0001 0002; do
    cmp unshifted/$sheet-front.ppm out/$sheet-front.ppm
    {
      head -c $header unshifted/$sheet-back.ppm
      tail -c +$((header + moved + 1)) unshifted/$sheet-back.ppm
      head -c $moved /dev/zero | LC_ALL=C tr '\000' '\377'
    } | cmp - out/$sheet-back.ppm
  done
  rm -r out unshifted
done

# A line ends at LF, at CR LF or at CR alone.
gives_the_usual_sheets "# cards\r$(card 1)\r$(card 2)\r$(card 3)\r$(card 4)\r$(card 5)\r"
gives_the_usual_sheets "$(card 1)\n$(card 2)\n# more\r$(card 3)\r\n$(card 4)\r\n$(card 5)"
same "$(run "# cards\r\n\r$(card 1)\n\r1 front-1.ppm")" \
  'compose: line 5: expected COPIES FRONT BACK (1)'

# UTF-8's byte order mark is ignored at the start of a line.
mark='\0357\0273\0277'
gives_the_usual_sheets "$mark$(card 1)\n$(card 2)\n$mark# more\n$(card 3)\n$(card 4)\n$(card 5)\n"
same "$(run "$mark")" '0 sheets (0)'

# A list in UTF-16 is refused by name.
for encoding in UTF-16LE UTF-16BE; do
  printf '%b' "$mark$sample" | iconv -f UTF-8 -t $encoding > deck.txt
  same "$(compose deck.txt)" "compose: deck.txt isn't UTF-8 text (1)"
  same "$(ls -A out)" ''
done

# This purple card's last bytes spell P6, but they're only spare because of the comment after its 255.
{ printf 'P6\n750 1050\n255\n# scanned\n'; yes '6 P' | head -n 787500 | tr -d '\n'; } > a.ppm
same "$(run '1 a.ppm a.ppm')" 'compose: line 1: a.ppm has more bytes than its header says (1)'
same "$(ls -A out 2>&1)" ''

# With its standard input and output closed, a job gives the same files.
same "$(run '9 front-1.ppm back-1.ppm')" '2 sheets (0)'
mv out with-streams
stdbuf -oL "$dist/compose" deck.txt out <&- >&-
same "$(head -n 3 out/0002-front.ppm)" "$(printf 'P6\n2480 3508\n255')"
diff -r with-streams out
rm -r with-streams out

# A job that fails leaves an empty folder, so the same command can be run again.
lost="compose: line 6: lost.ppm can't be opened (1)"
same "$(run "${sample}1 lost.ppm back-1.ppm\n")" "$lost"
same "$(ls -A out 2>&1)" ''
gives_the_usual_sheets "$sample"

# It leaves the files that were put there meanwhile, and so does a job that's refused for them.
feed_slowly() {
  printf '%b' "$sample"
  for _ in $(seq 600); do
    [ -e out/0001-back.ppm ] || sleep 0.1
  done
  [ -e out/0001-back.ppm ] || return
  echo notes > out/notes.txt
  echo mine > out/0009-front.ppm
  echo '1 lost.ppm back-1.ppm'
}
mkfifo slow-deck
feed_slowly > slow-deck &
same "$(compose slow-deck)" "$lost"
wait $!
same "$(echo $(ls -A out) $(cat out/*))" '0009-front.ppm notes.txt mine notes'
same "$(compose deck.txt)" "compose: out isn't empty (1)"
same "$(echo $(ls -A out) $(cat out/*))" '0009-front.ppm notes.txt mine notes'
rm -r out

# The disk fills at the start, middle or end of the second sheet. A side takes a write for its header
# and one for each of its 3508 rows. compose_test.sh tries every write of a smaller job.
for writes in 7018 7019 10500 10501 14034 14035; do
  result=$(export FAULT=full GOOD_WRITES=$writes LD_PRELOAD="$dist/failing_disk.so"; compose deck.txt)
  same "${result#compose: *out/0002-*.ppm }" "can't be written (1)"
  same "$(ls -A out 2>&1)" ''
done

# A deck can mix templates. Own bleed that only repeats the edges gives the same sheets as none.
enlarge() { "$dist/enlarge" $1 larger.ppm $2 $3 && mv larger.ppm $1; }
enlarge front-2.ppm 36 36
for image in front-[145].ppm back-[1245].ppm; do enlarge $image 37 38; done
gives_the_usual_sheets "$sample" template=825x1125 template=822x1122
same "$(run "$sample" template=825x1125)" \
  'compose: line 2: front-2.ppm is 822x1122, which fits neither the card nor a template (1)'
same "$(ls -A out 2>&1)" ''
