# What compose leaves in its folder if it fails, or is killed.

test_a_failure_leaves_no_sheet_finished_or_not() {
  use_tiny_cards
  write_image short.ppm 2x3 ABCDE
  compose_list '6 front.ppm back.ppm\n1 short.ppm back.ppm'
  fails_with "compose: line 2: short.ppm can't be read to its last row"
  is_empty out
}

test_a_failure_after_sheet_10000_leaves_nothing() {
  use_dots
  compose_list '40000 A.ppm B.ppm\n1 lost.ppm B.ppm'
  fails_with "compose: line 2: lost.ppm can't be opened"
  is_empty out
}

test_no_kind_of_bad_line_leaves_anything_however_far_the_job_has_got() {
  use_tiny_cards
  write_image short.ppm 2x3 ABCDE
  write_image square.ppm 2x2 ABCD
  write windows.ppm 'P6\r\n2 3\r\n255\r\nRGBRGBRGBRGBRGBRGB'
  for bad in '1 front.ppm' '1x front.ppm back.ppm' '-1 front.ppm back.ppm' "$lost_card" \
    '1 front.ppm deck.txt' '1 front.ppm square.ppm' '1 front.ppm short.ppm' '1 front.ppm windows.ppm'; do
    compose_list "\n$bad"
    fails_like 'compose: line 2: *'
    message=$errors
    for copies in $(seq 0 10); do
      compose_list "$copies front.ppm back.ppm\n$bad"
      fails_with "$message"
      is_empty out
    done
  done
}

test_if_one_file_cannot_be_removed_the_rest_are_and_the_first_failure_is_reported() {
  use_tiny_cards
  write deck.txt "10 front.ppm back.ppm\n$lost_card"
  for stuck in 0001-front.ppm 0001-back.ppm 0002-front.ppm 0002-back.ppm \
    0003-front.ppm.part 0003-back.ppm.part; do
    compose_under failing_disk.so STUCK_FILE=out/$stuck
    fails_with "compose: line 2: lost.ppm can't be opened"
    holds_just out $stuck
    rm -r out
  done
}

# The list is a pipe, so the job waits halfway down its first sheet.
test_a_kill_leaves_a_half_written_sheet_only_as_part_files() {
  use_tiny_cards
  mkfifo slow-deck
  "$dist/compose" slow-deck out $options &
  exec 3> slow-deck
  echo '2 front.ppm back.ppm' >&3
  wait_for out/0001-back.ppm.part
  kill -KILL $!
  wait $! || same $? 137
  holds_just out '0001-back.ppm.part 0001-front.ppm.part'
  [ -s out/0001-back.ppm.part ] || fail 'the back was emptied'
}

# stop_at_every LIBRARY ALLOWANCE EXIT_CODE [VARIABLE=VALUE ...] stops a job at each call of one kind in
# turn, until it has enough of them to finish. Each sheet that it leaves must have both of its sides, and
# both must be right. If it fails and isn't killed, it must leave nothing.
stop_at_every() {
  library=$1 allowance=$2 fault_code=$3
  shift 3
  for flip in flip=long-edge flip=short-edge; do
    use_tiny_cards
    options="$options $flip"
    compose_list '5 front.ppm back.ppm'
    gives '2 sheets'
    mv out whole
    for calls in $(seq 0 500); do
      mkdir out
      compose_under $library $allowance=$calls "$@"
      for sheet in $(ls out | sed -n 's/-[a-z]*\.ppm$//p'); do
        cmp whole/$sheet-front.ppm out/$sheet-front.ppm
        cmp whole/$sheet-back.ppm out/$sheet-back.ppm
      done
      [ $code = 0 ] && break
      same $code $fault_code
      [ $code = 137 ] || is_empty out
      rm -r out
    done
    gives '2 sheets'
    [ $calls -ge 4 ] || fail "the faults didn't reach all four files"
    diff -r whole out
    rm -r whole
  done
}

test_the_disk_fills_at_each_write() { stop_at_every failing_disk.so GOOD_WRITES 1; }
test_the_disk_fills_at_each_rename() { stop_at_every failing_disk.so GOOD_RENAMES 1; }
test_memory_runs_out_at_each_allocation() { stop_at_every scarce_memory.so GOOD_ALLOCATIONS 1; }
test_a_kill_at_each_write() { stop_at_every failing_disk.so GOOD_WRITES 137 FAULT=kill; }
