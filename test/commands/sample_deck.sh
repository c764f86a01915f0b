# The command that draws the sample deck.

holds_the_deck() {
  same "$(cd "$1" && cksum $(ls -A))" '1768970427 2362516 back-1.ppm
578287427 2362516 back-2.ppm
1735858738 2362516 back-3.ppm
3596597961 2362516 back-4.ppm
3788233887 2362516 back-5.ppm
3929593271 125 deck.txt
3947559567 2362516 front-1.ppm
1484979863 2362516 front-2.ppm
2623969034 2362516 front-3.ppm
1899214778 2362516 front-4.ppm
3165413864 2362516 front-5.ppm'
}

test_the_wrong_number_of_arguments_gives_the_usage() {
  for arguments in '' 'a b'; do
    run "$dist/sample_deck" $arguments
    ends_with 2 '' 'usage: sample_deck FOLDER'
    is_empty .
  done
}

test_a_new_folder_is_made() {
  run "$dist/sample_deck" new/deck
  gives ''
  holds_the_deck new/deck
}

test_an_empty_folder_will_do_but_only_once() {
  run "$dist/sample_deck" .
  gives ''
  holds_the_deck .
  run "$dist/sample_deck" .
  fails_with "sample_deck: . isn't empty"
  holds_the_deck .
}

test_a_folder_that_holds_my_files_is_left_alone() {
  for names in 'deck.txt front-1.ppm' back-5.ppm.part notes.txt .hidden; do
    mkdir mine
    for name in $names; do echo mine > mine/$name; done
    run "$dist/sample_deck" mine
    fails_with "sample_deck: mine isn't empty"
    holds_just mine "$names"
    for name in $names; do same "$(cat mine/$name)" mine; done
    rm -r mine
  done
}

# Gives my file that name as the first image is being written, and checks that it's still mine afterward.
is_stopped_by_my_file_at() {
  run_under meanwhile.so QUIET_WRITES=0 MEANWHILE="echo mine > my-file && mv my-file mine/$1" \
    "$dist/sample_deck" mine
  fails_with "sample_deck: mine/$1 is in the way"
  echo mine | cmp - "mine/$1"
}

test_my_file_stays_whichever_name_it_takes() {
  "$dist/sample_deck" usual
  holds_the_deck usual
  for name in $(ls usual | sed 'p;s/$/.part/'); do
    is_stopped_by_my_file_at $name
    rm -r mine
  done
}
