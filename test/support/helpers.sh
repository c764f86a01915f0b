# What the cases in test/commands/ share.

# If a case fails, its last lines of this say which input it had got to.
log() { printf '%s\n' "$@" >&2; }

fail() {
  log "$@"
  exit 1
}

same() { [ "$1" = "$2" ] || fail "got:      $1" "expected: $2"; }

## Commands

# Runs any command, and sets `code`, `output` and `errors`.
run() {
  log "run: $*"
  code=0
  output=$("$@" 2> "$scratch/errors") || code=$?
  errors=
  [ ! -s "$scratch/errors" ] || errors=$(cat "$scratch/errors")
}

# run_under LIBRARIES [VARIABLE=VALUE ...] COMMAND ... preloads some of test/support/'s libraries. Each
# one's source says what its variables do.
run_under() {
  libraries=$1
  shift
  run timeout 60 env LD_LIBRARY_PATH="$dist" LD_PRELOAD="$libraries" "$@"
}

# These check the last command that was run.
ends_with() { same "code $code, output [$output], errors [$errors]" "code $1, output [$2], errors [$3]"; }
gives() { ends_with 0 "$1" ''; }
fails_with() { ends_with 1 '' "$1"; }

# The same, but a * in the message stands for any text.
fails_like() {
  case $errors in
    $1) fails_with "$errors" ;;
    *) fails_with "$1" ;;
  esac
}

# compose DECK [OPTION ...] prints to the folder `out`. The case's `options` come before those given.
options=
compose() {
  deck=$1
  shift
  run "$dist/compose" "$deck" out $options "$@"
}

# compose_list TEXT [OPTION ...] writes deck.txt, and prints it to a new `out`.
compose_list() {
  write deck.txt "$1"
  shift
  rm -rf out
  compose deck.txt "$@"
}

# compose_under LIBRARIES [VARIABLE=VALUE ...] prints deck.txt to `out`.
compose_under() { run_under "$@" "$dist/compose" deck.txt out $options; }

# compose_piped COMMAND ... prints to a new `out`, while the command writes the list to a pipe.
compose_piped() {
  log "list from: $*"
  rm -rf out slow-deck
  mkfifo slow-deck
  "$@" > slow-deck &
  compose slow-deck
  wait $! || fail "the list wasn't written to its end, and the job said: $output$errors"
}

## Files

utf8_mark='\0357\0273\0277'  # This is UTF-8's byte order mark.

# write FILE TEXT takes escapes such as \n and \0377.
write() {
  log "write $1: $2"
  printf '%b' "$2" > "$1"
}

is_missing() { [ ! -e "$1" ] || fail "$1 exists"; }

# holds_just FOLDER NAMES takes the names in order, with spaces between them.
holds_just() { same "$1 holds [$(LC_ALL=C ls -A "$1" 2>&1 | paste -s -d ' ')]" "$1 holds [$2]"; }
is_empty() { holds_just "$1" ''; }

# Waits for up to a minute, until a file has something in it.
wait_for() {
  for _ in $(seq 3000); do
    [ -s "$1" ] && return
    sleep 0.02
  done
  fail "$1 was never written"
}

## Pictures
# An image is gray, and each pixel's three bytes are one letter, so that a sheet can be read as text.

# write_image FILE WIDTHxHEIGHT LETTERS
write_image() { write "$1" "P6\n# a comment\n${2%x*} ${2#*x}\n255\n$(echo "$3" | sed 's/./&&&/g')"; }

# write_dot FILE LETTER
write_dot() { write "$1" "P6\n1 1\n255\n$2$2$2"; }

# Prints the rows of a side, such as 0001-front, with . for paper and # for a mark.
rows_of() {
  tail -n +4 "out/$1.ppm" | LC_ALL=C tr '\377\000' '.#' | sed 's/\(.\)\1\1/\1/g' |
    fold -w "$(sed -n '2{s/ .*//p;q;}' "out/$1.ppm")"
}

# side_is SIDE ROWS takes the rows with spaces between them.
side_is() { same "$1: $(rows_of "$1" | paste -s -d ' ')" "$1: $2"; }

# gives_sides FRONT BACK checks a job of one sheet.
gives_sides() {
  gives '1 sheet'
  side_is 0001-front "$1"
  side_is 0001-back "$2"
}

## Jobs to start from
# Each of these sets `options`, and writes some images.

bare='bleed=0 margin=0 mark-length=0'
one_card='1 front.ppm back.ppm'
lost_card='1 lost.ppm back.ppm'

# A sheet has two strips of two cards, and a spare row.
use_tiny_cards() {
  options="sheet-width=4 sheet-height=7 card-width=2 card-height=3 $bare"
  write_image front.ppm 2x3 ABCDEF
  write_image back.ppm 2x3 abcdef
}

# A sheet is a row of four cards, each of one pixel.
use_dots() {
  options="sheet-width=4 sheet-height=1 card-width=1 card-height=1 $bare"
  write_dot A.ppm A
  write_dot B.ppm B
}
