# cardsheet

cardsheet lays out a deck of cards on print sheets, so that you can print both sides and cut the cards
out. It puts each back behind its front, turns the cards if more fit that way, and draws cut marks. It
also gives each card a *bleed*, which is a border of artwork past the cut, so that a cut that's a little
off shows no paper.

It's a library for C++ programs, written in Stet, and it comes with a command called `compose`. It works
a row of pixels at a time, and holds only one *strip*, which is as many cards as fit across a sheet. So
500 poker cards at 300 pixels an inch became 3 GB of A4 sheets in 16 MB of memory, and about 6 seconds.

## Print a deck
You need Stet, make and a C++20 compiler. Run `make`, which builds everything in dist/. Then draw a
sample deck, and turn it into sheets:

```console
$ dist/sample_deck dist/deck
$ cat dist/deck/deck.txt
1 front-1.ppm back-1.ppm
2 front-2.ppm back-2.ppm
3 front-3.ppm back-3.ppm
4 front-4.ppm back-4.ppm
5 front-5.ppm back-5.ppm
$ dist/compose dist/deck/deck.txt dist/sheets flip=long-edge
2 sheets
$ ls -1 dist/sheets
0001-back.ppm
0001-front.ppm
0002-back.ppm
0002-front.ppm
```

Each line of the list gives a number of copies, the front's image and the back's. Paths start at the
list's folder, and go in double quotes if they have spaces. A line that begins with `#` is skipped. The
images and the sheets are 8-bit binary PPM files.

The defaults are for cards of 750x1050 pixels, on A4 at 300 pixels an inch. Set `flip` to `long-edge` or
`short-edge`, to match how your printer turns a sheet over. Run `dist/compose` alone to see every option.

- Each command's folder has to be new or empty. Otherwise it says so, and changes nothing.
- If a job fails, `compose` says why and removes its sheets, so you can correct the cause and run it again.
- **A back's name sorts before its front's,** so `sheets/*.ppm` would give your printer each back first.

## Call it from C++
For each card, call `begin_card`, push the rows of both faces, and collect the sheet rows that are
ready. At the end, flush and collect the rest. Lengths are in pixels, and a pixel is any 32 bits, such
as RGBA or CMYK. This program uses letters, and prints a sheet's front beside its back:

```cpp
#include <cstdio>
#include <string>
#include <vector>

#include "cardsheet.hpp"

int main() {
  using namespace cardsheet;
  Settings settings{};  // Long-edge flip, the best rotation, and no margin, gap or shift.
  settings.sheet_width = 8;
  settings.sheet_height = 8;
  settings.card_width = 2;
  settings.card_height = 2;
  settings.bleed = 1;
  settings.marks = {.length = 1, .thickness = 1, .clearance = 1, .color = '#'};
  settings.paper = '.';
  Composer composer(settings);

  std::vector<Pixel> front(8), back(8);
  auto collect = [&] {
    while (auto place = composer.next_rows(front, back)) {
      // A real caller stores these in place->sheet, at place->front_y and place->back_y.
      std::string left(front.begin(), front.end()), right(back.begin(), back.end());
      std::printf("%s  %s\n", left.c_str(), right.c_str());
    }
  };

  composer.begin_card(1, {2, 2}, {2, 2});  // The copies, and the size of each face.
  composer.push_row(Side::front, std::vector<Pixel>{'A', 'B'});
  composer.push_row(Side::front, std::vector<Pixel>{'C', 'D'});
  composer.push_row(Side::back, std::vector<Pixel>{'a', 'b'});
  composer.push_row(Side::back, std::vector<Pixel>{'c', 'd'});
  collect();

  composer.flush();
  collect();
}
```

Save it as example.cpp, and then build and run it:

```console
$ c++ -std=c++20 -Ihosts/cpp -Idist/c example.cpp dist/libcardsheet.a -pthread -o dist/example
$ dist/example
..#..#..  ..#..#..
........  ........
#.AABB.#  #.aabb.#
..AABB..  ..aabb..
..CCDD..  ..ccdd..
#.CCDD.#  #.ccdd.#
........  ........
..#..#..  ..#..#..
```

- **Put each back row at `back_y`.** If the sheet is flipped top to bottom, as a portrait one is on
  its short edge, the back comes out from the bottom up. With a shift up or down, its rows start
  partway along the sheet, and wrap around to the other end.
- A face can be pushed with its width and height swapped, and is turned to fit.
- A bad length in the settings, or a card or a shift that doesn't fit, throws `BadSettings`.
- A call that's out of turn, or has a wrong size, throws `Refused`, and the job can carry on.
- A flip, a rotation or a side that's none of its named values throws `std::invalid_argument`, and so
  do front and back rows that overlap. That doesn't lose the job either.
- Running out of memory throws `std::bad_alloc`, and loses the job.
- The generated dist/c/cardsheet.h describes every setting and call. Use the one that `make` writes,
  since it adds the settings' defaults for C++. hosts/cpp/compose.cpp is a whole caller.

## Artwork that has its own bleed
The job's bleed is how far printing goes past each cut. An image's own bleed fills as much of that as
it reaches, and the rest of it is dropped. Where it falls short, the image's nearest pixel is repeated.
It turns with its face, and the grid and the marks don't move.

**With the command,** give the size of each printer's template, width first, for an upright card:

```console
$ dist/compose dist/deck/deck.txt dist/templated template=825x1125 template=822x1122
2 sheets
```

- **`compose` goes by an image's size alone,** and takes the card to be in its middle. It can't tell if
  the artwork is off center, or was scaled to that size. An odd pixel of own bleed goes to the right or
  the bottom of the image as it's stored.
- An image of the card's size, either way round, has no own bleed. Otherwise, one of a template's size
  is upright. Failing that, one of a template's size with its sides swapped is sideways, unless the card
  is square. A list can mix them all, even within a card.
- Any other image fails the job, which gives its path and its size.

**From C++,** give each face's whole size, and then its own bleed at the left, top, right and bottom
of the image as it's pushed. Here the front is on a template, and the back has no own bleed:

```cpp
composer.begin_card_with_bleed(1, {825, 1125}, {37, 37, 38, 38}, {750, 1050}, {});
```

- What's inside those lengths has to be the card's size, either way round, and decides whether the face
  is sideways. A square one counts as upright. Any other size, a negative length, or an image with a side
  over 2^28 is refused as `wrong_face_size`.
- Push every row at its full width, even those that are dropped. Own bleed that's dropped or lacking
  takes no memory.

## Shifting the backs to suit your printer
If your printer always puts the second side a little off, give the correction in pixels. It moves the
cards, bleeds and marks of every back, and leaves the fronts alone. **Positive is to the right and down,
on the back's image as it's stored,** whatever the flip and rotation.

Hold a printed back the way its file looks. If it came out 12 pixels too far left and 9 too low, move it
right and up:

```console
$ dist/compose dist/deck/deck.txt dist/shifted back-shift-x=12 back-shift-y=-9
2 sheets
```

From C++, set `settings.back_shift_x` and `settings.back_shift_y`. Like every setting, each is 0 unless
you give it, whether or not you declare your settings with braces.

- The margin stays where it is, and bare. A mark that's moved into it, or off the sheet, loses that part.
- **A shift that would move a card or its bleed there is refused,** as `shift_does_not_fit`, even if only
  a blank would be in that place. With marks, there's always room for their length and clearance. The
  command's defaults have room for 94 pixels across and 110 down, either way.
- A shift below -2^28 or above 2^28 is refused as `bad_shift`.

## What's proved
These hold for the Stet library, with any settings, and any calls in any order. The C++ class and
`compose` are only tested. `stet prove` checks the proofs. `make` doesn't, which is why the header that
it generates calls them "not proved".

- **The grid is the one you asked for.** It has your sizes, bleed, gap, marks, paper, flip and
  rotation, for the whole job. It's centered, and has as many rows and columns as fit.
- **Each card is your artwork,** pixel for pixel and the right way up, just as if you'd cropped off its
  own bleed first. That's proved from the rows that you push to the rows that you collect.
- **The job's bleed shows your own bleed,** pixel for pixel on both sides, or the image's nearest pixel
  where that falls short. None of your artwork is printed beyond it.
- **Each front has its own back exactly behind it,** once the sheet is flipped as you chose, apart from
  your shift.
- **Each back moves by exactly your shift,** and loses no part of a card or its bleed. The grid and the
  fronts are the same as with no shift. A shift is refused only if it's out of range or has no room.
- **Each card comes out exactly as often as you ordered,** and in order. No row of a sheet is skipped
  or repeated. `cancel_card` forgets the unfinished card, and nothing else.
- **A place is left blank only when you flush,** and is then bare paper on both sides. After a flush,
  rows keep coming until every copy is on a whole sheet, and then they stop.
- **No mark is on a card or its bleed,** or within the clearance around them. Nothing is printed
  in the margin.
- **If you ask for marks, every cut across the grid has one at each end,** on both sides of the sheet.
  A back's mark loses only what a shift moves into the margin or off the sheet.
- **No more cards are held than fit across a sheet,** counting the one that's arriving. A face holds
  only the pixels of its image that are on the card or within the job's bleed.
- **Good settings, cards and rows are always accepted** in their turn. A call that's refused changes
  nothing. It gives a true reason, though for bad settings that's only tested.
- **No call stops on an internal error** (a panic), unless a job reaches 2^56 sheets.

## Where the proofs stop
- They assume that memory doesn't run out.
- Each proof is about one call, or about the state between calls. What's said above of a whole job is
  those put together, and no single claim states it.
- They compare the code with a description of what's right, which could itself be wrong. That's in
  card.stet, image.stet and shift_laws.stet, and in the spec functions of the other files. The tests
  below check the results by other means.

## What's only tested
- Tests measure the bytes of memory that a job holds, both between calls and within one.
- Checksums show that the sample deck gives the very files that it gave before there were shifts.
- None of the C++ is proved. That's the class, its settings' defaults, the commands and their PPM files.
  It includes reading every card from your list, noticing that it has changed, finding the card in a
  template, skipping the columns that won't be printed, removing a failed job's sheets, and leaving your
  own files alone.
- The class checks on every call that a flip, a rotation or a side is one of its named values, and that
  the two rows given to `next_rows` don't overlap.

The tests also compare thousands of random jobs with a plain composer, pixel for pixel, including jobs
with uneven own bleed or a shift, and jobs whose calls come in any order. They flip the sheets, cut them
along the marks, and check the pile against the order.

The tests of the C++ use a deck of 500 full-size cards, one of 300,000 tiny ones, and an image that's
2^28 pixels wide. They kill the command, and fill its disk, at each write of a small job. They fail each
of that job's renames and allocations, put files in a running job's way, and race two jobs for one folder.
They change a list at each read of its job, close each mix of the standard streams, and run the commands
on this page.

## Rare cases and limits of `compose`
NOTES.md has the smaller rules, such as which mistake is reported first.

### Lists
- A line of the list ends at LF, at CR LF or at CR alone, in any mix. The last needs no ending.
- UTF-8 byte order marks are ignored at the start of any line, so lists can be joined if each ends
  its last line. A list that begins with UTF-16's mark is refused. Nothing else about its encoding is
  checked.
- In a path that's in double quotes, a backslash escapes the next character. So `"x\y.ppm"` names xy.ppm,
  and `"x\\y.ppm"` keeps one backslash. Outside quotes, it's an ordinary character.
- A list that's a symbolic link takes its images from the link's folder, and not from the real list's.
  So one that's given as /dev/stdin looks for them in /dev.
- If the list is an ordinary file, a job prints it as it stood when the job began, or else fails with
  `DECK changed during the job`. Renaming a new list over the old one doesn't disturb the job. A pipe is
  read as it comes.
- A job knows its list by a 64-bit digest, so a longer list takes no more memory. While it first takes that
  digest, it goes by the file's size and times. So a save at that moment can count as coming before the job,
  if it keeps the size and is in the same tick of the disk's clock as the save before.

### Images
- A comment in an image's header ends at its first CR or LF, and has to come before the 255. One after the
  255 gets the image refused, and so do spare bytes, such as the LF of a header that ends in CR LF.
  NOTES.md says which trailing bytes are allowed.
- **A comment after the 255 is noticed only by the spare bytes that it leaves.** An image with none is
  printed, even if its pixels look like a comment. So a real comment there is printed as pixels if the file
  is also short by just that many bytes, or if the bytes left over happen to begin with a whole header.
- If a card's faces come through named pipes, write both at once. A program that writes all of the front
  and then the back can hang the job.

### The sheets and their folder
- **A job that's killed, as by Ctrl-C, removes nothing.** It leaves its finished sheets, which are only
  part of the deck, and the one under way in files that end in .part. A kill just as a sheet is
  finished can leave its front named, and its back still a .part. Empty the folder before the next try.
- A job that fails removes every sheet that it wrote, finished or not, so the same command can be run
  again. It leaves the folder, and any file of yours. It reports its first failure, even if a removal
  fails too. To know its own files, it keeps 64 bytes of memory for each sheet.
- A job never replaces a file of yours, and fails if one is in a sheet's way. It looks just before it
  renames or removes a file, so it can miss only one that takes that very name in the instant between.
- The files and the exit code are the same whichever standard streams are closed, and however they're
  buffered. That includes output to a pipe whose other end is closed.
- A sheet's number has at least four digits, so sheet 10000 sorts before sheet 1001.

Leave a job's folder alone while it runs, since there are things that it can't tell:
- An edit that keeps a finished sheet's size and time goes unnoticed. If the job fails, it removes that
  sheet, with your edit.
- A job doesn't follow a folder that's moved. It usually fails, and leaves its sheets in the moved folder.
  If the old path leads to another folder, as with a link that you repoint, it can succeed with its sheets
  split between the two.
- Writing into a .part file spoils its sheet, and the job still reports success.

## Working on it
`stet prove` checks the proofs, and `stet test --scripts` runs every test. NOTES.md has the rules that a
change must keep.

| Where | What's there |
|-|-|
| *.stet | The library. Its calls are in cardsheet.stet, and its settings are in layout.stet. |
| *.tests, tests/ | Its tests in Stet, of each module and of whole jobs. tests/plain.tests is the plain composer. |
| hosts/cpp/ | cardsheet.hpp, which is all that a caller includes, and the two commands with their parts. |
| test/hosts.sh | The script that builds and runs the tests of the C++. |
| test/library/ | The tests of cardsheet.hpp. |
| test/commands/ | The tests of the commands, with a file for each subject and a function for each case. |
| test/support/ | Those cases' runner and helpers, and the libraries that they preload to cause faults. |

To run one file of cases, or one case, use `make test-programs` and then
`sh test/support/run_cases.sh FILE [CASE]`. A case that fails prints its name and its last inputs, and
keeps its folder for you to look at.
