# Reviews

## 2027-01-07, at 9146829
I found three bugs. All are in the C++, and each takes an unusual input. I found none in the Stet library.

### Bugs, worst first
1. **A caller from before the shift can be refused, or get shifted backs with no warning.**
   - Input: the ticket's 6x6 sheet and 2x2 card, with the back `ab/cd`, from a caller that has no
     braces on its settings and sets every field that there was before the shift:

         Settings s;
         s.sheet_width = 6; s.sheet_height = 6; s.card_width = 2; s.card_height = 2;
         s.bleed = 1; s.gap = 0; s.margin = 0; s.marks = {}; s.paper = '.';
         s.flip = cardsheet_Flip_long_edge; s.rotation = cardsheet_Rotation_upright;
         Composer composer(s);

   - Right: the back is `....../.aabb./.aabb./.ccdd./.ccdd./......`, as it is at 52350e6. The ticket
     says that both shifts "are 0 unless given, and today's callers build and work unchanged".
   - Seen: built with `g++ -O2 -Wall`, it gives no warning, and throws `BadSettings`: `the back's shift
     must be from -2^28 to 2^28 pixels`. At `-O0` it worked. With `new Settings`, just after freeing a
     vector of the same size that held `int64_t` ones, the job succeeds and the back is
     `....../....../..aabb/..aabb/..ccdd/..ccdd`. `Settings settings{}`, as in README.md, is safe.

2. **An image with a comment after its 255 can be printed in the wrong colors, with no warning.**
   - Input: a list of `1 a.ppm a.ppm`, the default options, and this dark purple card as a.ppm:

         b'P6\n750 1050\n255\n# scanned\n' + bytes([0x36, 0x20, 0x50]) * 750 * 1050

   - Right: it's refused. README.md says that a comment after the 255 gets the image refused, and
     NOTES.md says so of bytes left over.
   - Seen: `1 sheet` and exit code 0. The card is brown, 50 36 20 in hex, where the artwork is 36 20 50.
     It's rare, since it depends on the image's last few pixels. `P6\n2 1\n255\n#\nRGBrP6` shows it
     too, on a 2x1 card, and prints `#\nRGBr`.

3. **A failed job removes a sheet that I've edited, if the edit kept the file's time.**
   - Input: the list comes through a pipe. Once 0001-front.ppm is finished, I change one of its pixels
     in place, and put its time back with `touch -r`, as a tool that preserves times does. Then the
     list names an image that doesn't exist.
   - Right: the sheet stays. NOTES.md says that a finished sheet that I edit is mine from then on.
   - Seen: it was removed, with my edit. Sheets that I edited in the usual way, touched or replaced
     all stayed.

### For the owner to decide
- **Saving the list while its job runs can lose a card, with exit code 0.** I listed 500 different
  cards, on lines of equal length. A second into the job, I saved the list in place without its first
  line. I got `63 sheets` and 499 cards. The missing one was the 274th, which was on both versions of
  the list. Should the job fail if its list changes, or should README.md warn of it?
- **A shift with no room is refused,** which the ticket doesn't ask for. This is the open question in
  NOTES.md. With marks, there's always some room. Without them, a tight grid can't take a millimeter:
  `mark-length=0 margin=140 back-shift-x=12` is refused.
- **A backslash in a quoted path is dropped,** and nothing says so. `"x\y.ppm"` printed the file xy.ppm,
  while the same path without quotes printed x\y.ppm. Usually it would just fail to open.
- **`back-shift-x=+12` is a `bad number`.** So is a shift too large for 64 bits, where the ticket's
  message about 2^28 might be expected. Both exit with code 1.

### What I tried, and found right
- 12,000 random jobs through `compose`, against a model of my own. They mixed flips, rotations, gaps,
  marks, shifts, templates, sideways faces, 0 copies and line endings. About 4,500 were accepted, and
  matched byte for byte. The rest were rightly refused, for a card or a shift that had no room.
- The sample deck under both flips, against the build at 52350e6, and shifts at the edge of their room.
- Images that are cut short or doubled, bad quotes, a list in UTF-16 with no mark, a folder given as the
  list, a linked folder, the same job twice, and a closed or full standard output.
- From C++: empty rows, 2^63 - 1 copies, extreme sizes and own bleeds, cards too large for memory,
  100,000 jobs in turn, and eight at once on threads. A strip of a million cards, large turned faces and
  400 cards with uneven own bleed each took under 2 seconds, and no memory built up.
- Two gaps that the owner has already accepted are as described. A killed job leaves its files, and a
  card that's joined onto a comment with no line ending is skipped.

## 2027-01-08, at a178d6d
I looked where the last review didn't, and found one more bug. It's in `compose`, and takes a very
unusual way of running it. I found none in the Stet library. The code is the same, so the three above
are still open.

### The bug
1. **With its standard streams closed, `compose` can damage the last sheet, and exit with code 0.**
   - Input: the sample deck's images, a list of `9 front-1.ppm back-1.ppm`, and this command:

         stdbuf -oL dist/compose deck/nine.txt out <&- >&-

   - Right: the same four files as with the streams open, or a failure that leaves none. NOTES.md says
     that every sheet is whole, and that I get each card as often as I ordered it.
   - Seen: out/0002-front.ppm begins `2 sheets\n508\n255\n`, in place of `P6\n2480 3508\n255\n`, so it's
     no longer an image. One copy is damaged too, but not two or eight. The files were right without
     `stdbuf`, or with standard input open.

### For the owner to decide
- **`sample_deck` replaces my files, with no warning.** I ran it on a folder that had my own deck.txt
  and front-1.ppm, and lost both. README.md calls my list deck.txt too. Only `compose` promises to leave
  my files alone. Should `sample_deck` do so as well?
- **A sheet's back sorts before its front,** so `sheets/*.ppm` gives the printer the back first. The
  shift is meant for the side that's printed second, and README.md doesn't warn of the order. Sheet
  10000 also sorts between 1000 and 1001.
- **A list that's a link takes its images from the link's folder,** and not from the real list's. With
  images of the same names in both, I got those beside the link, and exit code 0. A list that's given as
  /dev/stdin looks for them in /dev, and fails.
- **A job doesn't follow its folder.** I renamed the folder partway through. The job failed, and left
  nine sheets and two .part files there. When the folder was a link that I pointed elsewhere between two
  sheets, I got `2 sheets`, with one in each folder.
- **Whether an image with a last line feed is accepted depends on its first color.** A card of #212121
  was printed, while #202020 and #0a0a0a gave `has more bytes than its header says`. NOTES.md allows
  this, but the message won't tell me why only my darkest cards fail.
- **Emptying a .part file while its job runs gives a broken sheet,** and the job still says `1 sheet`.
  NOTES.md says only that such a file is still the job's.
- **Faces that come through named pipes can hang the job.** It does if one program writes all of the
  front and then the back. It works if the two are written at once.

### What I tried, and found right
- 33,000 random jobs through the C++ class, against a model of my own. They had 32-bit pixels, uneven own
  bleed, mixed rows, canceled cards, flushes partway through a strip, and rows that lay against
  unreadable memory. About 15,000 were accepted and matched pixel for pixel, with 288,000 refused calls
  among their good ones. The rest were rightly refused. In 3,000 of the jobs, the calls moved from
  thread to thread. Another 500 were clean under valgrind.
- The reason for bad settings, which isn't proved: 200,000 mixes of extreme values all got the right answer.
- 366 runs of `compose`, each with EIO or EINTR at one system call, such as a read, an open, a seek or a
  close. Each gave the right sheets, or failed and left none. So did running out of file descriptors,
  and a failure after 10,001 sheets.
- README.md's example as it's written, under the address, undefined-behavior and thread sanitizers, and
  linked statically. A job that runs out of memory leaves another one unharmed.
- Sixteen cards at 1200 pixels an inch took 1 to 5 seconds from C++, and held one strip. Only tiny cards
  held much more: 1x1 ones whose own bleed grew through the deck took 1.3 MB, where a strip is 0.3 MB.
  That hardly rose from 2,000 cards to 200,000, and cards of 17x17 or more didn't show it.
