# How compose prints the sample deck, whose poker cards go on A4 sheets at 300 pixels an inch.

# Sets `sample` to the text of its list.
use_the_sample_deck() {
  "$dist/sample_deck" .
  sample="$(cat deck.txt)\n"
}

# Prints the list's line of that number.
card() { echo "$1 front-$1.ppm back-$1.ppm"; }

gives_the_usual_sheets() {
  gives '2 sheets'
  same "$(cksum out/*)" '2365101481 26099537 out/0001-back.ppm
1622763174 26099537 out/0001-front.ppm
2571625946 26099537 out/0002-back.ppm
1008586739 26099537 out/0002-front.ppm'
}

test_the_sample_deck() {
  use_the_sample_deck
  compose deck.txt
  gives_the_usual_sheets
}

test_a_shift_of_0_changes_nothing_under_either_flip() {
  use_the_sample_deck
  compose_list "$sample" back-shift-x=0 back-shift-y=0
  gives_the_usual_sheets
  compose_list "$sample" flip=short-edge back-shift-x=0 back-shift-y=0
  gives '2 sheets'
  same "$(cksum out/*)" '2700508259 26099537 out/0001-back.ppm
1622763174 26099537 out/0001-front.ppm
2557998695 26099537 out/0002-back.ppm
1008586739 26099537 out/0002-front.ppm'
}

# Their margins are white, so moving 12 pixels right and 9 up is the same as moving all of the file's
# pixels toward its start, and adding white at its end.
test_a_shift_moves_only_the_backs() {
  use_the_sample_deck
  header=17 moved=$((3 * (9 * 2480 - 12)))
  for flip in flip=long-edge flip=short-edge; do
    compose deck.txt $flip
    gives '2 sheets'
    mv out unshifted
    compose deck.txt $flip back-shift-x=12 back-shift-y=-9
    gives '2 sheets'
    for sheet in 0001 0002; do
      cmp unshifted/$sheet-front.ppm out/$sheet-front.ppm
      {
        head -c $header unshifted/$sheet-back.ppm
        tail -c +$((header + moved + 1)) unshifted/$sheet-back.ppm
        head -c $moved /dev/zero | LC_ALL=C tr '\000' '\377'
      } | cmp - out/$sheet-back.ppm
    done
    rm -r out unshifted
  done
}

test_a_line_ends_at_LF_or_CR_LF_or_CR() {
  use_the_sample_deck
  compose_list "# cards\r$(card 1)\r$(card 2)\r$(card 3)\r$(card 4)\r$(card 5)\r"
  gives_the_usual_sheets
  compose_list "$(card 1)\n$(card 2)\n# more\r$(card 3)\r\n$(card 4)\r\n$(card 5)"
  gives_the_usual_sheets
  compose_list "# cards\r\n\r$(card 1)\n\r1 front-1.ppm"
  fails_with 'compose: line 5: expected COPIES FRONT BACK'
}

test_a_byte_order_mark_is_ignored_at_the_start_of_a_line() {
  use_the_sample_deck
  compose_list "$utf8_mark$(card 1)\n$(card 2)\n$utf8_mark# more\n$(card 3)\n$(card 4)\n$(card 5)\n"
  gives_the_usual_sheets
  compose_list "$utf8_mark"
  gives '0 sheets'
}

test_a_list_in_UTF_16_is_refused_by_name() {
  use_the_sample_deck
  for encoding in UTF-16LE UTF-16BE; do
    printf '%b' "$utf8_mark$sample" | iconv -f UTF-8 -t $encoding > deck.txt
    compose deck.txt
    fails_with "compose: deck.txt isn't UTF-8 text"
    is_empty out
  done
}

# This purple card's last bytes spell P6, but they're only spare because of the comment.
test_a_comment_after_the_255_is_refused() {
  { printf 'P6\n750 1050\n255\n# scanned\n'; yes '6 P' | head -n 787500 | tr -d '\n'; } > a.ppm
  compose_list '1 a.ppm a.ppm'
  fails_with 'compose: line 1: a.ppm has more bytes than its header says'
  is_empty out
}

test_closed_input_and_output_do_not_damage_a_sheet() {
  use_the_sample_deck
  compose_list '9 front-1.ppm back-1.ppm'
  gives '2 sheets'
  mv out with-streams
  stdbuf -oL "$dist/compose" deck.txt out <&- >&-
  same "$(head -n 3 out/0002-front.ppm)" "$(printf 'P6\n2480 3508\n255')"
  diff -r with-streams out
}

test_a_job_that_failed_can_be_run_again() {
  use_the_sample_deck
  compose_list "${sample}1 lost.ppm back-1.ppm\n"
  fails_with "compose: line 6: lost.ppm can't be opened"
  is_empty out
  write deck.txt "$sample"
  compose deck.txt
  gives_the_usual_sheets
}

list_that_fails_after_I_add_files() {
  cat deck.txt
  wait_for out/0001-back.ppm
  echo notes > out/notes.txt
  echo mine > out/0009-front.ppm
  echo '1 lost.ppm back-1.ppm'
}

just_my_files_are_left() {
  holds_just out '0009-front.ppm notes.txt'
  same "$(cat out/0009-front.ppm) $(cat out/notes.txt)" 'mine notes'
}

test_my_files_outlast_a_job_that_fails_and_one_that_is_refused_for_them() {
  use_the_sample_deck
  compose_piped list_that_fails_after_I_add_files
  fails_with "compose: line 6: lost.ppm can't be opened"
  just_my_files_are_left
  compose deck.txt
  fails_with "compose: out isn't empty"
  just_my_files_are_left
}

# A side takes a write for its header and one for each of its 3508 rows. failed_jobs.sh tries every
# write of a smaller job.
test_the_disk_fills_at_the_start_or_middle_or_end_of_the_second_sheet() {
  use_the_sample_deck
  for writes in 7018 7019 10500 10501 14034 14035; do
    compose_under failing_disk.so GOOD_WRITES=$writes
    fails_like "compose: *out/0002-*.ppm can't be written"
    is_empty out
  done
}

enlarge() { "$dist/enlarge" $1 larger.ppm $2 $3 && mv larger.ppm $1; }

# Own bleed that only repeats the edges gives the same sheets as none.
test_a_deck_can_mix_templates() {
  use_the_sample_deck
  enlarge front-2.ppm 36 36
  for image in front-[145].ppm back-[1245].ppm; do enlarge $image 37 38; done
  compose_list "$sample" template=825x1125 template=822x1122
  gives_the_usual_sheets
  compose_list "$sample" template=825x1125
  fails_with 'compose: line 2: front-2.ppm is 822x1122, which fits neither the card nor a template'
  is_empty out
}
