# Notes

## Open questions
None.

## Rules that must always hold
1. Every front has its own back exactly behind it, when I flip the sheet the way I chose, apart from
   the shift that I gave.
2. I get each card exactly as often as I ordered it, however my list's lines end. If `compose` succeeds,
   I get whole sheets with exactly the cards that my list had when the job began.
3. No cut mark touches my artwork, or its extended edge.
4. After a flush every sheet is whole, and the places left over are blank on both sides.
5. A card that I cut out is my artwork, pixel for pixel, just as if I'd cropped it myself, and a cut
   that's a little off shows no paper.
6. No more is held than one strip of cards with the job's bleed, however large my deck or my images are.
7. A call that's refused changes nothing.
8. If `compose` reports a failure, it leaves none of its sheets that it can remove, so I can correct
   the cause and run the same command again.
9. Neither `compose` nor `sample_deck` replaces or removes a file that it didn't write.
10. Wherever my artwork reaches into the job's bleed, that's what is printed there, pixel for pixel, on
    both sides. None of it is printed beyond the job's bleed.
11. Each back moves by exactly the shift that I gave, on every sheet.
12. A shift never changes a front.
13. If I give no shift, no back is shifted, however I declare my settings in C++. I get just the rows
    that I got before there were shifts, in the same order.

## Other rules
- All cards of a job are cut to one size. They fill the front from left to right and top to bottom,
  in the order that they were pushed, with a card's copies together.
- Memory is taken as each card begins, so a job can run out of it partway through.
- The grid is centered on the front. An odd pixel left over goes to the right or the bottom.
- A card that's laid sideways has its top to the right, on the front. If as many fit either way, the
  best fit is upright.
- A cut card that's turned over like a page shows its back upright, whatever the flip and rotation.
- A face that's pushed sideways has its top at the card's left edge, as seen from the front.
- A square sheet's long edge is taken to be its left one.
- A mark is centered on its cut. If its thickness is odd, the extra pixel is outside the card, so a
  cut that two cards share has one on each side.
- A mark in a gap is cut short to keep clear of the next card, or left out if there's no room.
- Both sides of every sheet have all of their marks, even around blanks, so a stack can be cut at once.
  But a back's mark loses any part that a shift moves into the margin, or off the sheet.
- A shift that would move a card or its bleed into the margin, or off the sheet, is bad settings. Every
  place of the grid counts.
- Every other reason for bad settings comes before a shift that's out of range, and that comes before
  one that has no room. The grid is never changed to make room for a shift.
- A card with 0 copies is accepted, and not printed.
- A flush adds no sheet if none is begun. Cards that are pushed after it start a new sheet.
- An image that fits neither the card nor a template fails the job, even with 0 copies. If both faces
  are the wrong size, the front is named. A file that can't be opened or isn't a PPM, on either face, is
  reported first, and so is a negative number of copies.
- If the card is square, an image of a template's size with its sides swapped doesn't fit that template.
- A template that isn't two whole numbers from 1 to 2^28 joined by `x`, or is narrower or shorter than
  the card, is refused before the folder is made.
- A job begins by reading its list through, if that's an ordinary file, before it makes the folder. Just
  during that reading, touching the list, moving it or changing its permissions counts as a change.
- If a job fails and finds that its list has changed, it reports the change, whatever else went wrong.
- A comment in a list runs to the end of its line, whatever it holds, even a byte order mark.
- `compose` refuses an image with bytes left over, apart from a last line feed that can't have moved
  its pixels. Of several images in one file, it prints the first. Bytes count as another image only if
  they begin with `P6` and three numbers, with white space or comments between them, and white space after.
  Those numbers are digits with no sign, and can have any value.
- `compose` writes a sheet's sides under names that end in .part, and renames one and then the other
  once both are whole.
- If a file of mine has a name that either command needs, with or without .part, the command fails with
  `PATH is in the way`, and my file stays.
- If `sample_deck` fails partway, it leaves the images that it finished, but no deck.txt.
- A finished sheet that I rename, replace, edit or touch while the job runs is mine from then on, and
  stays if the job fails. But an edit that keeps its size and time goes unnoticed, so that sheet is removed.
- A .part file that I write into is still the job's. That spoils its sheet, with no error.
- A job doesn't follow a folder that's moved. It writes and removes its sheets by the path that I gave.
- In a list, a backslash in quotes escapes the next character.
- A back's name sorts before its front's.
