# How compose reads its list of cards.

one_a='1 A.ppm A.ppm'
two_b='2 B.ppm "B.ppm"'
bad_form='expected COPIES FRONT BACK'

test_an_empty_list_gives_no_sheets() {
  use_tiny_cards
  compose_list ''
  gives '0 sheets'
}

test_a_list_can_order_more_than_9999_sheets() {
  use_dots
  compose_list '39996 A.ppm B.ppm\n1 B.ppm A.ppm'
  gives '10000 sheets'
  same $(ls -A out | wc -l) 20000
  side_is 9999-front AAAA
  side_is 10000-front B...
  side_is 10000-back A...
}

test_a_folder_is_not_a_list() {
  use_tiny_cards
  compose .
  fails_with "compose: . can't be read"
}

# is_refused LIST PROBLEM
is_refused() {
  compose_list "$1"
  fails_with "compose: $2"
}

test_each_kind_of_bad_line_has_its_message() {
  use_tiny_cards
  write_image square.ppm 2x2 ABCD
  is_refused '1 front.ppm' "line 1: $bad_form"
  is_refused '1x front.ppm back.ppm' 'line 1: bad number: 1x'
  is_refused '-1 front.ppm back.ppm' 'line 1: the number of copies is negative'
  is_refused '1 lost.ppm back.ppm' "line 1: lost.ppm can't be opened"
  is_refused '1 deck.txt back.ppm' "line 1: deck.txt isn't an 8-bit binary PPM file"
  is_refused '1 front.ppm square.ppm' \
    'line 1: square.ppm is 2x2, which fits neither the card nor a template'
}

test_a_backslash_escapes_the_next_character_only_in_quotes() {
  use_dots
  write_dot xy.ppm C
  write_dot 'x\y.ppm' D
  write_dot 'x"y.ppm' E
  printf '1 %s B.ppm\n' '"x\y.ppm"' '"x\\y.ppm"' 'x\y.ppm' '"x\"y.ppm"' > deck.txt
  compose deck.txt
  gives_sides CDDE BBBB
}

test_a_comment_cannot_follow_a_card() {
  use_dots
  is_refused '1 A.ppm B.ppm # ace' "line 1: $bad_form"
  is_empty out
}

test_a_relative_path_starts_at_the_folder_of_the_list_or_of_the_link_to_it() {
  use_dots
  mkdir real
  write_dot real/A.ppm R
  write real/deck.txt "1 A.ppm \"$PWD/B.ppm\""
  compose real/deck.txt
  gives_sides R... B...
  rm -r out
  ln -s real/deck.txt link.txt
  compose link.txt
  gives_sides A... B...
}

# Checks a list's cards, and that a bad line after it would have the number that an editor shows.
is_three_lines_of_ABB() {
  for last_ending in '' '\n' '\r\n' '\r'; do
    compose_list "$1$last_ending"
    gives '1 sheet'
    side_is 0001-front ABB.
    [ -z "$last_ending" ] || is_refused "$1${last_ending}bad" "line 4: $bad_form"
  done
}

test_any_mix_of_endings_can_surround_a_line_with_no_card() {
  use_dots
  for no_card in '# 1 A.ppm A.ppm' '#' ' ' '' '0 A.ppm A.ppm'; do
    for first in '\n' '\r\n' '\r'; do
      for second in '\n' '\r\n' '\r'; do
        is_three_lines_of_ABB "$no_card$first$one_a$second$two_b"
        [ "$first$no_card$second" = '\r\n' ] && continue  # That's one ending, with no line in it.
        is_three_lines_of_ABB "$one_a$first$no_card$second$two_b"
      done
    done
  done
}

# Joining lists can put one at the start of any line, or two if a list was empty.
test_byte_order_marks_are_ignored_at_the_start_of_a_line() {
  use_dots
  for marks in "$utf8_mark" "$utf8_mark$utf8_mark"; do
    for ending in '\n' '\r\n' '\r'; do
      for no_card in '# 1 A.ppm A.ppm' ' ' ''; do
        is_three_lines_of_ABB "$marks$one_a$ending$marks$no_card$ending$marks$two_b"
        is_three_lines_of_ABB "$marks$no_card$ending$one_a$ending$two_b"
      done
    done
  done
}

test_odd_bytes_are_kept_anywhere_else() {
  use_dots
  for odd in "$utf8_mark" '\0377\0376' '\0376\0377' '\0351'; do
    cp B.ppm "$(printf '%b' "$odd.ppm")"
    is_three_lines_of_ABB "# $odd\n$one_a\n2 $odd.ppm $odd.ppm"
  done
}

test_only_the_first_two_bytes_make_a_list_UTF_16() {
  use_tiny_cards
  for utf16 in '\0377\0376' '\0376\0377'; do
    is_refused "$utf16" "deck.txt isn't UTF-8 text"
    run "$dist/compose" .//deck.txt out
    fails_with "compose: .//deck.txt isn't UTF-8 text"
    is_refused "\n$utf16" "line 2: $bad_form"
    is_refused "$utf8_mark$utf16" "line 1: $bad_form"
  done
  for part_of_a_mark in '\0357\0273' '\0377' '\0376'; do
    is_refused "$part_of_a_mark" "line 1: $bad_form"
  done
}
