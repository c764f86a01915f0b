# cardsheet

A library for C++ programs that takes card artwork a row at a time, and streams out front and back
print sheets. It turns the cards if more fit that way, extends their edges into a bleed, draws cut
marks, and puts each back behind its front. It holds only one strip of cards, so 500 poker cards at
300 pixels an inch became 3 GB of A4 sheets in 16 MB of memory, and about 8 seconds.

## Try it
You need Stet, make and a C++20 compiler.

    make
    dist/sample_deck dist/deck
    dist/compose dist/deck/deck.txt dist/sheets flip=long-edge

That writes both sides of two sheets, as PPM files. Run `dist/compose` alone to see its options.

## Call it
For each card, call `begin_card`, push the rows of both faces, and collect the sheet rows that are
ready. At the end, flush and collect the rest. Lengths are in pixels, and a pixel is any 32 bits, such
as RGBA or CMYK.

```cpp
#include <cstdio>
#include <string>
#include <vector>

#include "cardsheet.hpp"

int main() {
  using namespace cardsheet;
  Settings settings{};  // Long-edge flip, the best rotation, and no margin or gap.
  settings.sheet_width = 8;
  settings.sheet_height = 8;
  settings.card_width = 2;
  settings.card_height = 2;
  settings.bleed = 1;
  settings.marks = {.length = 1, .thickness = 1, .clearance = 1, .color = '#'};
  settings.paper = '.';
  Composer composer(settings);

  std::vector<Pixel> front(8), back(8);
  auto collect = [&] {
    while (auto place = composer.next_rows(front, back)) {
      // A real caller stores these in place->sheet, at place->front_y and place->back_y.
      std::string left(front.begin(), front.end()), right(back.begin(), back.end());
      std::printf("%s  %s\n", left.c_str(), right.c_str());
    }
  };

  composer.begin_card(1, {2, 2}, {2, 2});  // The copies, and the size of each face.
  composer.push_row(Side::front, std::vector<Pixel>{'A', 'B'});
  composer.push_row(Side::front, std::vector<Pixel>{'C', 'D'});
  composer.push_row(Side::back, std::vector<Pixel>{'a', 'b'});
  composer.push_row(Side::back, std::vector<Pixel>{'c', 'd'});
  collect();

  composer.flush();
  collect();
}
```

    c++ -std=c++20 -Ihosts/cpp -Idist/c example.cpp dist/libcardsheet.a -pthread -o dist/example

- **Put each back row at `back_y`.** If the sheet is flipped top to bottom, as a portrait one is on
  its short edge, the back comes out from the bottom up.
- A face can be pushed with its width and height swapped, and is turned to fit.
- A bad setting throws `BadSettings`. A call that's out of turn, or has a wrong size, throws `Refused`.
- Running out of memory throws `std::bad_alloc`, and loses the job.
- The generated dist/c/cardsheet.h describes every setting and call. hosts/cpp/compose.cpp is a whole
  caller.

## What's proved
- Each pair of rows has the same cards in the same places on both sides, once the sheet is flipped,
  with their edges extended. A place with no card is bare paper on both sides.
- No mark is on a card or its bleed, or within the clearance around them.
- A finished card adds exactly its number of copies to the queue. Copies leave it in order, and only
  as their strip's last row comes out. No row is skipped or repeated.
- Only a flush lets out blanks. After one, rows keep coming until no copy or part of a sheet is left.
- Cards and bleeds stay out of the margin.
- No more cards are held than fit across a sheet, counting the one that's arriving.
- A refused call changes nothing.
- No index or sum goes out of range. The one panic that can be reached takes 2^56 sheets.

## What's only tested
- That good cards are accepted, and that their rows are stored, turned and mirrored correctly.
- Turning the settings into a grid: the best rotation, the centering, and which way an edge flips.
- The helpers that the proofs share with the code, which say where a place is, which face is on which
  side, and which pixel a bleed repeats.
- That the marks are there, in line with the cuts and out of the margin.
- The bytes of memory that a job holds, and all of the C++.

The tests compare thousands of random jobs with a plain composer, pixel for pixel. They also flip the
sheets, cut them along the marks, and check the pile against the order. test/hosts.sh tests the C++
side, with a deck of 500 full-size cards.
