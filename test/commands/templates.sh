# How compose finds the card in an image that has a template's size.

big='1 big.ppm big.ppm'

# One 2x1 card and its bleed fill the sheet.
use_a_card_with_bleed() {
  options='sheet-width=4 sheet-height=3 card-width=2 card-height=1 bleed=1 margin=0 mark-length=0'
  options="$options flip=short-edge"
  write_image big.ppm 4x5 ABCDEFGHIJKLMNOPQRST
}

# is_misfit PATH SIZE
is_misfit() { fails_with "compose: line 1: $1 is $2, which fits neither the card nor a template"; }

test_an_odd_pixel_is_at_the_right_or_the_bottom_of_the_stored_image() {
  use_a_card_with_bleed
  compose_list "$big" template=5x4
  gives_sides 'CGKO BFJN AEIM' 'MIEA NJFB OKGC'
}

test_an_upright_template_comes_before_a_sideways_one_wherever_the_options_are() {
  use_a_card_with_bleed
  others=$options
  for options in "$others template=5x4 template=4x5" "template=4x5 $others template=5x4"; do
    compose_list "$big"
    gives_sides 'EFGH IJKL MNOP' 'EFGH IJKL MNOP'
  done
}

test_a_card_can_mix_sizes_and_a_template_can_repeat_another_or_the_card() {
  use_a_card_with_bleed
  write_image tall.ppm 1x2 yz
  compose_list '1 tall.ppm big.ppm' template=2x1 template=4x5 template=4x5
  gives_sides 'yyzz yyzz yyzz' 'EFGH IJKL MNOP'
}

# compose_wide LETTERS OPTION
compose_wide() {
  write_image wide.ppm 9x2 "$1"
  compose_list '1 wide.ppm wide.ppm' "$2"
}

test_own_bleed_that_is_dropped_still_has_to_end_where_the_header_says() {
  use_a_card_with_bleed
  letters=ABCDEFGHIabcdefghi
  compose_wide $letters template=9x2
  gives_sides 'CDEF CDEF cdef' 'CDEF CDEF cdef'
  compose_wide $letters template=2x9
  gives_sides 'FFff EEee DDdd' 'ddDD eeEE ffFF'
  for length in $(seq 17); do
    compose_wide "$(echo $letters | cut -c -$length)" template=9x2
    fails_with "compose: line 1: wide.ppm can't be read to its last row"
  done
  compose_wide ${letters}j template=9x2
  fails_with 'compose: line 1: wide.ppm has more bytes than its header says'
}

# Its file is nearly all a hole, which takes no disk.
test_even_the_widest_image_takes_little_memory() {
  use_a_card_with_bleed
  options="$options template=268435456x1"
  write deck.txt '1 widest.ppm widest.ppm'
  write widest.ppm 'P6\n268435456 1\n255\n'
  start=$(wc -c < widest.ppm)
  printf AAABBBCCCDDD | dd of=widest.ppm bs=1 seek=$((start + 3 * (134217728 - 2))) 2> /dev/null
  printf ZZZ | dd of=widest.ppm bs=1 seek=$((start + 3 * (268435456 - 1))) 2> /dev/null
  compose_under scarce_memory.so MOST_BYTES=65536
  gives_sides 'ABCD ABCD ABCD' 'ABCD ABCD ABCD'
}

# just_these_fit SIZES [OPTION ...] tries every image that's up to 5x5, as a front and as a back.
just_these_fit() {
  fitting=$1
  shift
  for size in $(for width in 1 2 3 4 5; do seq -f "${width}x%g" 5; done); do
    write_image any.ppm $size "$(printf "%0$((${size%x*} * ${size#*x}))d" 0)"
    for faces in 'any.ppm big.ppm' 'big.ppm any.ppm'; do
      compose_list "1 $faces" "$@"
      case $fitting in
        *$size*) gives '1 sheet' ;;
        *) is_misfit any.ppm $size ;;
      esac
    done
  done
}

test_an_image_fits_the_card_or_a_template_either_way_round() {
  use_a_card_with_bleed
  just_these_fit '1x2 2x1 4x5 5x4' template=4x5
  just_these_fit '1x2 1x3 2x1 3x1 4x5 5x4' template=4x5 template=3x1
}

test_the_template_of_a_square_card_is_never_sideways() {
  use_a_card_with_bleed
  just_these_fit '1x1 4x5' template=4x5 card-width=1
}

test_a_misfit_front_is_named_first_even_with_no_copies_but_not_with_fewer() {
  use_tiny_cards
  write_image square.ppm 2x2 ABCD
  write_image big.ppm 4x5 ABCDEFGHIJKLMNOPQRST
  compose_list '0 square.ppm big.ppm'
  is_misfit square.ppm 2x2
  compose ./deck.txt
  is_misfit ./square.ppm 2x2
  compose_list '-1 square.ppm big.ppm'
  fails_with 'compose: line 1: the number of copies is negative'
}

test_a_size_that_is_out_of_range_is_a_misfit() {
  use_tiny_cards
  for size in 0x0 -2x-3 268435457x3; do
    write_image any.ppm $size ''
    compose_list '1 any.ppm back.ppm' template=268435456x3
    is_misfit any.ppm $size
  done
}

# is_too_small SIZE OPTIONS
is_too_small() {
  compose_list "$big" $2
  fails_with "compose: template $1 is smaller than the card"
  is_missing out
}

test_a_template_that_is_smaller_than_the_card_is_refused_wherever_it_is() {
  use_a_card_with_bleed
  for size in 1x4 5x1; do
    is_too_small $size "template=$size card-width=2 card-height=2"
    is_too_small $size "card-width=2 card-height=2 template=4x5 template=$size"
  done
  is_too_small 1x4 'template=1x4 card-width=2 card-height=1'
  is_too_small 1x4 'card-width=2 card-height=1 template=1x4'
}

test_a_badly_written_template_is_refused() {
  use_a_card_with_bleed
  for text in 5x0 0x5 5 5x4x3 -5x4 5x-4 +5x4 '' x 5x x4 5X4 ' 5x4' '5 x4' 5.0x4 268435457x4 \
    5x268435457 18446744073709551621x4; do
    compose_list "$big" "template=$text"
    fails_with "compose: bad template: $text"
    is_missing out
  done
}

test_the_largest_template_is_accepted() {
  use_tiny_cards
  compose_list '' template=268435456x268435456
  gives '0 sheets'
}
