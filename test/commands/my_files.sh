# How compose treats files in its folder that it didn't write.

# The names of a job that's halfway down its third sheet.
finished='0001-front.ppm 0001-back.ppm 0002-front.ppm 0002-back.ppm'
unfinished='0003-front.ppm.part 0003-back.ppm.part'
later='0003-front.ppm 0003-back.ppm 0004-front.ppm 0004-back.ppm 0004-front.ppm.part 0004-back.ppm.part'

more_cards='8 front.ppm back.ppm'  # These make it five sheets.
lost_message="compose: line 2: lost.ppm can't be opened"

# midway LAST_LINE COMMAND ... runs a command while such a job waits, and then ends its list.
midway() { compose_piped list_with_a_pause "$@"; }

list_with_a_pause() {
  last_line=$1
  shift
  printf '10 front.ppm back.ppm\r'  # The job mustn't wait to see whether an LF follows.
  wait_for out/0003-back.ppm.part
  sleep 0.02  # The clock that dates files can take 10 ms to tick.
  "$@"
  echo "$last_line"
}

# It's as long as a sheet, so its size doesn't give it away.
write_mine() {
  compose_list '4 front.ppm back.ppm'
  sed s/A/Z/ out/0001-front.ppm > mine
}

# These put it at a path.
move_over() { cp mine copy && mv copy "$1"; }
write_over() { cat mine > "$1"; }
make_anew() { rm -f "$1" && cp mine "$1"; }
link_to() { ln -sf ../mine "$1"; }

just_mine_is_left_at() {
  holds_just out "$1"
  cmp mine "out/$1"
}

test_a_folder_that_holds_sheets_is_refused() {
  use_tiny_cards
  compose_list "$one_card"
  gives '1 sheet'
  run "$dist/compose" deck.txt out
  fails_with "compose: out isn't empty"
}

test_a_file_that_takes_the_place_of_a_finished_sheet_is_mine() {
  use_tiny_cards
  write_mine
  for name in $finished; do
    for put in move_over write_over make_anew link_to; do
      midway "$lost_card" $put out/$name
      fails_with "$lost_message"
      just_mine_is_left_at $name
    done
  done
}

test_a_finished_sheet_that_I_rename_is_mine() {
  use_tiny_cards
  for name in $finished; do
    midway "$lost_card" mv out/$name out/saved.ppm
    fails_with "$lost_message"
    holds_just out saved.ppm
  done
}

test_a_file_in_the_way_of_the_last_sheet_is_reported_with_no_line() {
  use_tiny_cards
  write_mine
  midway '' write_over out/0003-back.ppm
  fails_with 'compose: out/0003-back.ppm is in the way'
  just_mine_is_left_at 0003-back.ppm
}

test_my_file_stays_whichever_name_it_takes_and_however_the_job_ends() {
  use_tiny_cards
  write_mine
  for name in $unfinished $later; do
    for put in move_over make_anew link_to; do
      midway "$lost_card" $put out/$name
      fails_with "$lost_message"
      just_mine_is_left_at $name
      midway "$more_cards" $put out/$name
      fails_with "compose: line 2: out/$name is in the way"
      just_mine_is_left_at $name
    done
  done
}

test_even_a_link_to_nowhere_is_in_the_way() {
  use_tiny_cards
  for name in $unfinished $later; do
    midway "$more_cards" ln -sf nowhere out/$name
    fails_with "compose: line 2: out/$name is in the way"
    holds_just out $name
    same "$(readlink out/$name)" nowhere
  done
}

test_a_name_that_the_job_does_not_need_is_not_in_the_way() {
  use_tiny_cards
  write_mine
  midway "$more_cards" move_over out/0006-front.ppm
  gives '5 sheets'
  cmp mine out/0006-front.ppm
}

test_of_two_jobs_that_race_for_a_folder_at_most_one_succeeds_and_leaves_just_its_sheets() {
  use_dots
  for letter in A B; do
    compose_list "40 $letter.ppm $letter.ppm"
    gives '10 sheets'
    mv deck.txt $letter.txt
    mv out sheets-$letter
  done
  mkdir sheets-  # Both may fail.
  for _ in $(seq 50); do
    rm -rf out
    winner=$(for letter in A B; do
      "$dist/compose" $letter.txt out $options > /dev/null 2>&1 && echo $letter &
    done; wait)
    diff -r "sheets-$winner" out
  done
}
