# The arguments and options of compose, apart from its templates.

no_card_fits='compose: no card fits inside the margin, with its bleed and its marks'
bad_spacing='compose: the bleed, the gap and the margin must be from 0 to 2^28 pixels'

gives_the_usage() {
  ends_with 2 '' "$errors"
  same "$(echo "$errors" | head -n 1)" 'usage: compose DECK FOLDER [NAME=VALUE ...]'
  echo "$errors" | grep -q template=825x1125 || fail 'the usage shows no template'
}

test_too_few_arguments_give_the_usage() {
  run "$dist/compose"
  gives_the_usage
  run "$dist/compose" deck.txt
  gives_the_usage
}

test_by_default_cards_are_upright_and_flip_on_the_long_edge() {
  use_tiny_cards
  write_image 'wide one.ppm' 3x2 UVWXYZ
  compose_list '# cards\n\n4 front.ppm back.ppm\r\n1 "wide one.ppm" back.ppm'
  gives '2 sheets'
  side_is 0001-front 'ABAB CDCD EFEF ABAB CDCD EFEF ....'
  side_is 0002-front 'WZ.. VY.. UX.. .... .... .... ....'
  side_is 0002-back '..ab ..cd ..ef .... .... .... ....'
}

test_a_short_edge_flip() {
  use_tiny_cards
  compose_list "$one_card" flip=short-edge
  gives '1 sheet'
  side_is 0001-back '.... .... .... .... fe.. dc.. ba..'
}

test_a_sideways_rotation() {
  use_tiny_cards
  compose_list "$one_card" rotation=sideways
  gives '1 sheet'
  side_is 0001-front 'ECA. FDB. .... .... .... .... ....'
  side_is 0001-back '.bdf .ace .... .... .... .... ....'
}

test_a_bleed_and_marks() {
  use_tiny_cards
  compose_list "$one_card" sheet-width=8 sheet-height=9 bleed=1 \
    mark-length=1 mark-thickness=1 mark-clearance=1
  gives '1 sheet'
  side_is 0001-front '..#..#.. ........ #.AABB.# ..AABB.. ..CCDD.. ..EEFF.. #.EEFF.# ........ ..#..#..'
}

# Each length is different, so that no option can be taken for another.
compose_spaced() {
  write_image dot.ppm 1x1 A
  compose_list '2 dot.ppm dot.ppm' sheet-width=32 sheet-height=23 card-width=1 card-height=1 \
    bleed=1 mark-clearance=2 mark-length=3 mark-thickness=4 margin=5 gap=6 "$@"
}

test_each_option_sets_its_own_length() {
  compose_spaced
  gives '1 sheet'
  same "$(rows_of 0001-front | sed -n 5p)" '................................'
  same "$(rows_of 0001-front | sed -n 6p)" '.........#####....#####.........'
  same "$(rows_of 0001-front | sed -n 12p)" '.....###..AAA..##..AAA..###.....'
}

test_each_kind_of_bad_settings_has_its_message() {
  compose_spaced margin=6
  fails_with "$no_card_fits"
  compose_spaced card-width=0
  fails_with 'compose: each side of the sheet and the card must be from 1 to 2^28 pixels'
  compose_spaced gap=-1
  fails_with "$bad_spacing"
  compose_spaced mark-clearance=0
  fails_with "compose: a mark's length, thickness and clearance must be from 1 to 2^28 pixels"
}

# are_refused OPTIONS MESSAGE also checks that no folder is made.
are_refused() {
  compose_list "$one_card" $1
  fails_with "$2"
  is_missing out
}

test_an_unknown_option_is_refused() {
  use_tiny_cards
  are_refused flip=over 'compose: unknown option: flip=over'
}

test_a_bleed_needs_room() {
  use_tiny_cards
  are_refused bleed=2 "$no_card_fits"
}

test_a_shift_moves_the_back() {
  use_tiny_cards
  compose_list '3 front.ppm back.ppm' back-shift-y=1
  gives '1 sheet'
  side_is 0001-back '.... abab cdcd efef ..ab ..cd ..ef'
}

test_a_bad_shift_is_refused_after_other_bad_settings() {
  use_tiny_cards
  are_refused back-shift-x=1.5 'compose: bad number: 1.5'
  for far in back-shift-x=268435457 back-shift-y=-9223372036854775808; do
    are_refused $far "compose: the back's shift must be from -2^28 to 2^28 pixels"
    are_refused "$far bleed=-1" "$bad_spacing"
  done
  for far in back-shift-x=1 back-shift-y=-1 back-shift-y=2 back-shift-x=268435456; do
    are_refused $far \
      "compose: the back's shift would move a card or its bleed into the margin, or off the sheet"
  done
}

test_the_last_of_two_options_counts() {
  use_dots
  compose_list '1 A.ppm B.ppm' flip=short-edge flip=long-edge bleed=-1 bleed=0
  gives_sides A... B...
  compose_list '1 A.ppm B.ppm' flip=long-edge flip=short-edge
  gives_sides A... ...B
}

test_a_bad_number_is_refused_even_if_its_option_is_given_again() {
  use_dots
  for number in +12 9223372036854775808; do
    compose_list '1 A.ppm B.ppm' back-shift-x=$number back-shift-x=0
    fails_with "compose: bad number: $number"
    is_missing out
  done
}

# reports_first OPTIONS MESSAGE
reports_first() {
  compose deck.txt $1
  fails_with "$2"
  holds_just out notes.txt
  same "$(cat out/notes.txt)" mine
}

test_mistakes_are_reported_in_order() {
  use_dots
  mkdir out
  write out/notes.txt mine
  reports_first 'bleed=-1 card-width=2 template=1x1 flip=over' 'compose: unknown option: flip=over'
  reports_first 'bleed=-1 card-width=2 template=1x1' 'compose: template 1x1 is smaller than the card'
  reports_first bleed=-1 "compose: deck.txt can't be opened"
  write deck.txt 'bad\n'
  reports_first bleed=-1 "$bad_spacing"
  reports_first '' "compose: out isn't empty"
  rm out/notes.txt
  compose deck.txt
  fails_with 'compose: line 1: expected COPIES FRONT BACK'
  is_empty out
}
