# What compose does if its list changes during the job.

# Each job begins with a copy of first.txt, and these change it to second.txt.
save='cat second.txt > deck.txt'
save_with_old_time="$save && touch -r first.txt deck.txt"
rename_over='cp second.txt new.txt && mv new.txt deck.txt'

# compose_first_under LIBRARIES [VARIABLE=VALUE ...]
compose_first_under() {
  rm -rf out
  cp -p first.txt deck.txt
  compose_under "$@"
}

write_second_by() {
  log "edit: $1"
  LC_ALL=C sed "$1" first.txt > second.txt
}

# Keeps the sheets that the job gives if it's left alone.
usually_gives() {
  usual_output=$1
  compose first.txt
  gives "$usual_output"
  mv out usual
}

is_usual() {
  gives "$usual_output"
  diff -rq usual out
}

is_usual_or_refused() {
  if [ $code = 0 ]; then
    is_usual
  else
    fails_with 'compose: deck.txt changed during the job'
    is_empty out
  fi
}

use_500_different_cards() {
  options="$bare rotation=upright sheet-width=800 sheet-height=560 card-width=200 card-height=280"
  for card in $(seq -f card-%04g.ppm 500); do
    { printf 'P6\n200 280\n255\n'; yes $card | head -c 168000; } > $card
    echo "1 $card $card"
  done > first.txt
  usually_gives '63 sheets'
}

test_saving_the_list_after_sheet_2_loses_no_card() {
  use_500_different_cards
  for edit in 1d 1p '1{h;d;};$G' '1{h;s/.*/# x/;G;}' d; do
    write_second_by "$edit"
    for how in "$save" "$save_with_old_time"; do
      compose_first_under meanwhile.so QUIET_RENAMES=4 MEANWHILE="$how"
      cmp second.txt deck.txt
      is_usual_or_refused
    done
    compose_first_under meanwhile.so QUIET_RENAMES=4 MEANWHILE="$rename_over"
    cmp second.txt deck.txt
    is_usual
  done
}

list_that_ends_after_sheet_1() {
  sed '$d' first.txt
  wait_for out/0001-back.ppm
  tail -n 1 first.txt
}

test_through_a_pipe_the_first_sheet_does_not_wait_for_the_last_line() {
  use_500_different_cards
  compose_piped list_that_ends_after_sheet_1
  is_usual
}

# The job is small, but its list has such long comments that it takes several reads.
use_three_cards() {
  options="$bare rotation=upright sheet-width=1 sheet-height=1 card-width=1 card-height=1"
  for card in A B C; do
    write_dot $card.ppm $card
    printf '1 %s.ppm %s.ppm\n#%09000d\n' $card $card 0
  done | sed '$d' > first.txt
  usually_gives '3 sheets'
}

# at_every_read CHECK COMMAND LIBRARIES [VARIABLE=VALUE ...] runs a command just before each of the job's
# reads in turn, and checks each result.
at_every_read() {
  check=$1 command=$2
  shift 2
  for reads in $(seq 0 100); do
    rm -f reached
    compose_first_under "$@" QUIET_READS=$reads MEANWHILE=": > reached && $command"
    [ -e reached ] || break
    $check
  done
  is_missing reached
  [ $reads -ge 9 ] || fail "the faults didn't reach a read for each face, and three for the list"
  is_usual
}

# The edits move, change, add, remove and garble lines, and make the list look like UTF-16.
test_whatever_the_change_and_whenever_it_comes_the_job_prints_its_first_list_or_fails() {
  use_three_cards
  for edit in '1{h;d;};$G' '1s/A/B/' '$s/^1/2/' '$p' '$d' d '1s/^/ /' 's/^1/x/' 's/\.ppm/.png/' \
    "1s/^1 /$(printf '\377\376')/"; do
    write_second_by "$edit"

    # Until the folder is made, the job goes by the clock that dates files, which can take 10 ms to tick.
    at_every_read is_usual_or_refused "{ [ -d out ] || sleep 0.02; } && $save_with_old_time" \
      meanwhile.so

    # Once it's made, the job can tell even if the list's times show nothing, and it's put back at once.
    at_every_read is_usual_or_refused "[ ! -d out ] || $save" \
      'meanwhile.so stopped_clock.so' AFTERWARD='cat first.txt > deck.txt'
  done
}

test_a_changed_line_is_not_obeyed() {
  use_three_cards
  mkfifo Z.ppm  # A job that opened this would never finish.
  write_second_by s/C/Z/
  at_every_read is_usual_or_refused "$save" meanwhile.so
}

test_a_list_that_is_replaced_or_removed_is_still_printed() {
  use_three_cards
  write_second_by s/C/Z/
  for how in "$rename_over" 'rm deck.txt'; do
    at_every_read is_usual "$how" meanwhile.so
  done
}

test_once_the_folder_is_made_a_list_whose_text_stays_is_still_printed() {
  use_three_cards
  write_second_by s/C/Z/
  for how in 'touch deck.txt' 'chmod 600 deck.txt' 'cat first.txt > deck.txt' \
    "mv deck.txt backup.txt && $save"; do
    at_every_read is_usual "[ ! -d out ] || { $how; }" meanwhile.so
  done
}

# Sets `peak` to the most kilobytes that the job has held, by the time of its last rename.
measure_memory() {
  rm -f peak.txt
  compose_first_under meanwhile.so QUIET_RENAMES=5 MEANWHILE='grep VmHWM /proc/$PPID/status > peak.txt'
  is_usual
  peak=$(tr -cd 0-9 < peak.txt)
}

test_a_list_of_64_MB_takes_at_most_1_MB_more_than_a_short_one() {
  use_three_cards
  measure_memory
  short=$peak
  { yes "#$(printf %062d 0)" | head -n 1000000; cat first.txt; } > long.txt
  mv long.txt first.txt
  measure_memory
  [ $peak -le $((short + 1024)) ] || fail "it took $peak KB, and the short one took $short KB"
}
