# How compose reads a PPM file.

not_ppm="isn't an 8-bit binary PPM file"
too_long='has more bytes than its header says'

# Prints a file with that text, as a card of two pixels that fills its sheet.
compose_image() {
  write scan.ppm "$1"
  compose_list '1 scan.ppm scan.ppm' sheet-width=2 sheet-height=1 card-width=2 card-height=1 $bare
}

# is_printed FILE_TEXT PIXELS
is_printed() {
  printf '%b' "P6\n2 1\n255\n$2" > meant.ppm
  compose_image "$1"
  gives '1 sheet'
  cmp meant.ppm out/0001-front.ppm
}

# is_refused FILE_TEXT PROBLEM
is_refused() {
  compose_image "$1"
  fails_with "compose: line 1: scan.ppm $2"
}

test_red_green_and_blue_keep_their_order() {
  write color.ppm 'P6\n1 1\n255\n\nG\0377'
  compose_list '1 color.ppm color.ppm' sheet-width=1 sheet-height=1 card-width=1 card-height=1 $bare
  gives '1 sheet'
  cmp color.ppm out/0001-front.ppm
}

test_other_kinds_of_PPM_and_an_empty_file_are_refused() {
  use_dots
  for text in 'P3\n1 1\n255\n65 65 65\n' 'P6\n1 1\n65535\nAAAAAA' 'P6\n1 1\n254\nAAA' ''; do
    write A.ppm "$text"
    compose_list '1 A.ppm B.ppm'
    fails_with "compose: line 1: A.ppm $not_ppm"
    is_empty out
  done
}

test_a_first_header_can_have_leading_zeros_or_signs_or_no_space_after_P6() {
  use_dots
  for text in 'P6\n01 01\n0255\nAAA' 'P6\n+1 +1\n+255\nAAA' 'P61 1\n255\nAAA'; do
    write A.ppm "$text"
    compose_list '1 A.ppm B.ppm'
    gives '1 sheet'
    side_is 0001-front A...
  done
}

test_the_lines_of_a_header_can_end_in_CR_alone() { is_printed 'P6\r# scan\r2 1\r255\rRGBrgb' RGBrgb; }

# The header's last line feed would be taken for a color, and would push the others along.
test_a_header_that_ends_in_CR_LF_is_refused() {
  use_tiny_cards
  write windows.ppm 'P6\r\n2 3\r\n255\r\nRGBRGBRGBRGBRGBRGB'
  compose_list '1 windows.ppm back.ppm'
  fails_with "compose: line 1: windows.ppm $too_long"
}

test_a_comment_is_skipped_before_the_255_and_refused_after_it() {
  for ending in '\n' '\r\n' '\r'; do
    for comment in "#$ending" "# 7 7$ending" "# a$ending# b\n" "# a\n# b$ending"; do
      for header in "P6\n${comment}2 1\n" "P6${comment}2 1\r" "P6 2${comment}1\n" "P6 2 1 $comment"; do
        is_printed "${header}255\nRGBrgb" RGBrgb
      done
      is_refused "P6 2 1 255${comment}RGBrgb" "$not_ppm"
      is_refused "P6 2 1 255$ending${comment}RGBrgb" "$too_long"
    done
  done
}

test_a_comment_that_never_ends_is_refused() { is_refused 'P6 # 2 1 255 RGBrgb' "$not_ppm"; }

test_a_padded_image_is_printed_with_its_own_pixels_or_refused() {
  header='P6\n2 1\n255'
  for first in R '#' ' ' '\n' '\r'; do
    for last in b '#' ' ' '\n' '\r'; do
      pixels="${first}GBrg$last"
      is_printed "$header\n$pixels" "$pixels"
      is_printed "$header\r$pixels" "$pixels"
      is_printed "$header\n$pixels$header\nsecond" "$pixels"
      is_refused "$header\n${pixels}Aa" "$too_long"
      for padding in '\r\n' ' \n' '\n\n' '\n ' '\n# a comment\n'; do
        is_refused "$header$padding$pixels" "$too_long"
        is_refused "$header$padding$pixels\n" "$too_long"
      done

      # If the first byte could be the header's, there's no telling which end has the spare one.
      case $first in
        R | '#') is_printed "$header\n$pixels\n" "$pixels" ;;
        *) is_refused "$header\n$pixels\n" "$too_long" ;;
      esac
    done
  done
}

# These take an image's pixels, and the bytes that come after them.
can_be_followed_by() { is_printed "P6\n2 1\n255\n$1$2" "$1"; }
cannot_be_followed_by() { is_refused "P6\n2 1\n255\n$1$2" "$too_long"; }

test_spare_bytes_are_not_an_image_just_because_they_begin_with_P6() {
  cannot_be_followed_by '#\nRGBr' P6
  cannot_be_followed_by '#c\nRGB' 'P6\n'
  cannot_be_followed_by RGBrgb P6
  cannot_be_followed_by RGBrgb 'P6\n2 1\n'
  can_be_followed_by RGBrgb 'P6\n# next\n2 1\n255\nXYZxyz'
}

test_pixels_can_look_like_a_comment() {
  can_be_followed_by '#GBrgb' 'P6\n2 1\n255\nXYZxyz'
  can_be_followed_by '#\nBrgb' ''
}

test_a_second_header_can_have_any_numbers_but_no_part_of_one_will_do() {
  for header in 'P6 2 1 255 ' 'P6\t0\v007\f65535\r' 'P6#\n2# 1 \r1 # 2 \n#\r\n 3\n' \
    'P6 99999999999999999999 1 1\n'; do
    can_be_followed_by RGBrgb "$header"
    while header=$(printf %s "$header" | sed 's/\\\{0,1\}.$//') && [ "$header" ]; do
      cannot_be_followed_by RGBrgb "$header"
    done
  done
}

# Each byte is left out, or replaced by one of each kind. A pattern says which headers are whole.
test_a_damaged_second_header_is_refused() {
  for at in $(seq 15); do
    for byte in '' ' ' 6 P x + - '#'; do
      header=$(echo 'P6 22 11 255 RG' | sed "s/./$byte/$at")
      if echo "$header" | grep -Eq '^P6( +[0-9]+){3} '; then
        can_be_followed_by RGBrgb "$header"
      else
        cannot_be_followed_by RGBrgb "$header"
      fi
    done
  done
  cannot_be_followed_by RGBrgb '\nP6 2 1 255 XYZxyz'
}
