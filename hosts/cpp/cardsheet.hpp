// A C++20 class over the generated cardsheet.h, which documents each call and setting.
#pragma once

#include <cstddef>
#include <cstdint>
#include <functional>
#include <new>
#include <optional>
#include <span>
#include <stdexcept>

// Otherwise its types are hidden, and GCC warns about each class that holds one.
#ifndef STET_HIDES_NOTHING
#define STET_HIDES_NOTHING
#endif
#include "cardsheet.h"

namespace cardsheet {

using Pixel = std::uint32_t;
using Settings = cardsheet_Settings;
using Grid = cardsheet_Grid;
using ImageSize = cardsheet_ImageSize;
using OwnBleed = cardsheet_OwnBleed;
using RowPlace = cardsheet_RowPlace;

// A caller can't set a field that's newer than it is, so each needs a default. C++ allows a const
// object with no initializer only if they all have one.
template <class Record>
concept HasEveryDefault = requires { new const Record; };
static_assert(HasEveryDefault<Settings>, "a setting has no default, so build cardsheet.h with make");

enum class Side : cardsheet_Side { front = cardsheet_Side_front, back = cardsheet_Side_back };

class BadSettings : public std::invalid_argument {
 public:
  explicit BadSettings(cardsheet_BadSettings why) : invalid_argument(describe(why)), reason(why) {}
  cardsheet_BadSettings reason;

 private:
  static const char *describe(cardsheet_BadSettings why) {
    switch (why) {
      case cardsheet_BadSettings_bad_size:
        return "each side of the sheet and the card must be from 1 to 2^28 pixels";
      case cardsheet_BadSettings_bad_spacing:
        return "the bleed, the gap and the margin must be from 0 to 2^28 pixels";
      case cardsheet_BadSettings_bad_marks:
        return "a mark's length, thickness and clearance must be from 1 to 2^28 pixels";
      case cardsheet_BadSettings_card_does_not_fit:
        return "no card fits inside the margin, with its bleed and its marks";
      case cardsheet_BadSettings_bad_shift:
        return "the back's shift must be from -2^28 to 2^28 pixels";
      case cardsheet_BadSettings_shift_does_not_fit:
        return "the back's shift would move a card or its bleed into the margin, or off the sheet";
    }
    return "bad settings";
  }
};

// The call changed nothing, and the job can carry on.
class Refused : public std::runtime_error {
 public:
  explicit Refused(cardsheet_Refusal why) : runtime_error(describe(why)), reason(why) {}
  cardsheet_Refusal reason;

 private:
  static const char *describe(cardsheet_Refusal why) {
    switch (why) {
      case cardsheet_Refusal_negative_copies: return "the number of copies is negative";
      case cardsheet_Refusal_wrong_face_size: return "a face isn't the size of the card";
      case cardsheet_Refusal_wrong_row_size: return "a row has the wrong number of pixels";
      case cardsheet_Refusal_unexpected_row: return "no face is waiting for that row";
      case cardsheet_Refusal_card_unfinished: return "the last card is missing some rows";
      case cardsheet_Refusal_rows_waiting: return "there are sheet rows to collect first";
    }
    return "the call was refused";
  }
};

// One print job, which one thread may use at a time. If memory runs out, the call throws
// std::bad_alloc and the job is lost, so that later calls throw std::logic_error.
//
// A value that's none of its type's named ones, or two rows that overlap, would stop the library and
// lose the job. So this class looks for those first, throws std::invalid_argument and changes nothing.
class Composer {
 public:
  explicit Composer(const Settings &settings) {
    if (settings.flip > cardsheet_Flip_short_edge) throw std::invalid_argument("unknown flip");
    if (settings.rotation > cardsheet_Rotation_sideways) {
      throw std::invalid_argument("unknown rotation");
    }

    cardsheet_ComposerOrBadSettings result;
    check(cardsheet_try_Composer_new(&heap_, &settings, &result));
    if (result.kind == cardsheet_ComposerOrBadSettings_failed) throw BadSettings(result.failed);
    handle_ = result.ok;
  }

  ~Composer() { cardsheet_try_drop_Composer(&heap_, &handle_); }

  // A heap can't be copied or moved once it's in use.
  Composer(const Composer &) = delete;
  Composer &operator=(const Composer &) = delete;

  Grid grid() const {
    Grid result;
    check(cardsheet_try_Composer_grid(&heap_, &handle_, &result));
    return result;
  }

  std::size_t bytes_held() const { return heap_.size; }

  void begin_card(std::int64_t copies, ImageSize front, ImageSize back) {
    cardsheet_NothingOrRefusal result;
    check(cardsheet_try_Composer_begin_card(&heap_, &handle_, copies, &front, &back, &result));
    check(result);
  }

  void begin_card_with_bleed(std::int64_t copies, ImageSize front, OwnBleed front_bleed,
                             ImageSize back, OwnBleed back_bleed) {
    cardsheet_NothingOrRefusal result;
    check(cardsheet_try_Composer_begin_card_with_bleed(&heap_, &handle_, copies, &front,
                                                       &front_bleed, &back, &back_bleed, &result));
    check(result);
  }

  void push_row(Side side, std::span<const Pixel> row) {
    if (side != Side::front && side != Side::back) throw std::invalid_argument("unknown side");

    cardsheet_NothingOrRefusal result;
    check(cardsheet_try_Composer_push_row(&heap_, &handle_, static_cast<cardsheet_Side>(side),
                                          {row.data(), row.size()}, &result));
    check(result);
  }

  void cancel_card() { check(cardsheet_try_Composer_cancel_card(&heap_, &handle_)); }

  void flush() {
    cardsheet_NothingOrRefusal result;
    check(cardsheet_try_Composer_flush(&heap_, &handle_, &result));
    check(result);
  }

  [[nodiscard]] std::optional<RowPlace> next_rows(std::span<Pixel> front, std::span<Pixel> back) {
    if (overlap(front, back)) throw std::invalid_argument("the front and back rows overlap");

    cardsheet_RowPlaceOrNoneOrRefusal result;
    check(cardsheet_try_Composer_next_rows(&heap_, &handle_, {front.data(), front.size()},
                                           {back.data(), back.size()}, &result));
    if (result.kind == cardsheet_RowPlaceOrNoneOrRefusal_failed) throw Refused(result.failed);
    if (!result.ok.is_some) return std::nullopt;
    return result.ok.value;
  }

 private:
  static bool overlap(std::span<Pixel> a, std::span<Pixel> b) {
    const std::less<const Pixel *> is_before;
    return is_before(a.data(), b.data() + b.size()) && is_before(b.data(), a.data() + a.size());
  }

  static void check(cardsheet_TryStatus status) {
    if (status == cardsheet_RETURNED) return;
    if (status == cardsheet_OUT_OF_MEMORY) throw std::bad_alloc();
    if (status == cardsheet_HEAP_LOST) throw std::logic_error("an earlier call lost this job");
    throw std::logic_error(cardsheet_stopped());
  }

  static void check(cardsheet_NothingOrRefusal result) {
    if (result.kind == cardsheet_NothingOrRefusal_failed) throw Refused(result.failed);
  }

  mutable cardsheet_Heap heap_{};
  cardsheet_Composer handle_;
};

}  // namespace cardsheet
