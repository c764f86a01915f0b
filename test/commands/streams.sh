# How compose runs when its standard streams are closed, or buffered in other ways.

test_the_files_and_the_exit_code_do_not_depend_on_the_standard_streams() {
  use_tiny_cards
  mkfifo unread
  exec 4<> unread 5> unread 4<&-  # Descriptor 5 is a pipe whose other end is closed.
  for list in '' "$one_card" '4 front.ppm back.ppm' '5 front.ppm back.ppm' \
    "5 front.ppm back.ppm\n$lost_card"; do
    compose_list "$list"
    usual_code=$code
    mv out usual
    for buffering in env 'stdbuf -oL -eL' 'stdbuf -o0 -e0' 'stdbuf -o4096 -e4096'; do
      for stdin in '< /dev/null' '<&-'; do
        for stdout in '> /dev/null' '>&-' '>&5'; do
          for stderr in '2> /dev/null' '2>&-' '2>&5'; do
            run eval "$buffering \"\$dist/compose\" deck.txt out $options $stdin $stdout $stderr"
            same $code $usual_code
            diff -rq usual out
            rm -r out
          done
        done
      done
    done
    rm -r usual
  done
}
