# Notes

## Rules that must always hold
1. Every front has its own back exactly behind it, when I flip the sheet the way I chose, apart from
   the shift that I gave. Every back moves by exactly that shift, and no front changes. If I give no
   shift, there is none, however I declare my settings in C++.
2. I get each card exactly as often as I ordered it, however my list's lines end. If `compose` succeeds,
   I get whole sheets with exactly the cards that my list had when the job began.
3. No cut mark touches my artwork, or its extended edge.
4. After a flush every sheet is whole, and the places left over are blank on both sides.
5. My artwork is printed pixel for pixel on both sides, as far as it reaches into the job's bleed, and
   no further. So a card that I cut out is just as if I'd cropped it myself, and a cut that's a little
   off shows no paper.
6. No more is held than one strip of cards with the job's bleed, however large my deck or my images are.
7. I can correct a failure and try again. A call that's refused changes nothing, and if `compose`
   reports a failure, it leaves none of its sheets that it can remove.
8. Neither `compose` nor `sample_deck` replaces or removes a file that it didn't write.

## Other rules

### Cards and sheets
- All cards of a job are cut to one size. They fill the front from left to right and top to bottom,
  in the order that they were pushed, with a card's copies together.
- A card with 0 copies is accepted, and not printed.
- A flush adds no sheet if none is begun. Cards that are pushed after it start a new sheet.
- Memory is taken as each card begins, so a job can run out of it partway through.
- If centering the grid leaves an odd pixel, it goes to the right or the bottom of the front.
- Every other reason for bad settings comes before a shift that's out of range, and that comes before
  one that has no room.

### Turning
- A card that's laid sideways has its top to the right, on the front. If as many fit either way, the
  best fit is upright.
- A cut card that's turned over like a page shows its back upright, whatever the flip and rotation.
- A face that's pushed sideways has its top at the card's left edge, as seen from the front.
- A square sheet's long edge is taken to be its left one.

### Marks
- A mark is centered on its cut. If its thickness is odd, the extra pixel is outside the card, so a
  cut that two cards share has one on each side.
- A mark in a gap is cut short to keep clear of the next card, or left out if there's no room.
- Both sides of every sheet have their marks, even around blanks, so a stack can be cut at once.

### Options and lists
- `compose` reports only its first mistake. It looks at the options, the templates' sizes, whether the
  list opens, the settings, the folder, and then each line. It makes the folder only when it gets there.
- If a length, the flip or the rotation is given twice, the last counts, but both have to be well formed.
- A number in an option or a list has to fit in 64 bits, and can't begin with `+`.
- A template is two whole numbers from 1 to 2^28 joined by `x`, and can't be narrower or shorter than
  the card.
- A comment in a list is a whole line, whatever it holds, even a byte order mark. It can't follow a card.
- A job begins by reading its list through, if that's an ordinary file, before it makes the folder. Just
  during that reading, touching the list, moving it or changing its permissions counts as a change.
- If a job fails and finds that its list has changed, it reports the change, whatever else went wrong.

### Images
- An image that fits neither the card nor a template fails the job, even with 0 copies. If both faces
  are the wrong size, the front is named. A file that can't be opened or isn't a PPM, on either face, is
  reported first, and so is a negative number of copies.
- The numbers in an image's own header can have a sign or leading zeros, and the first can follow `P6`
  directly.
- An image can have a line feed after its pixels, unless their first byte is white space, as in the color
  #202020. Then the spare byte could be at either end.
- Of several images in one file, `compose` prints the first. Bytes count as another image only if they
  begin with `P6` and three numbers, with white space or comments between them, and white space after.
  Those numbers are digits with no sign, and can have any value.

### My files
- If a file of mine has a name that either command needs, with or without .part, the command fails with
  `PATH is in the way`.
- A finished sheet that I rename, replace, edit or touch while the job runs is mine from then on, and
  stays if the job fails. README.md says which edits go unnoticed.
- A .part file that I write into is still the job's.
- If `sample_deck` fails partway, it leaves the images that it finished, but no deck.txt.
