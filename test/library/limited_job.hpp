// `Composer::bytes_held` can't see a copy that's made and freed within one call, but a heap's limit does.
// Only the C functions let a caller set one.
#pragma once

#include <algorithm>
#include <span>

#include "cardsheet.hpp"
#include "expect.hpp"

namespace cardsheet {

// A job whose every call has to be accepted, and has to stay within a limit in bytes, unless that's 0.
class LimitedJob {
 public:
  LimitedJob(const Settings &settings, std::size_t limit) {
    heap_.limit = limit;
    cardsheet_ComposerOrBadSettings made;
    expect_return(cardsheet_try_Composer_new(&heap_, &settings, &made));
    EXPECT(made.kind == cardsheet_ComposerOrBadSettings_ok);
    handle_ = made.ok;
  }

  ~LimitedJob() { expect_return(cardsheet_try_drop_Composer(&heap_, &handle_)); }

  LimitedJob(const LimitedJob &) = delete;

  // Returns the most bytes that it has held between calls.
  std::size_t peak_bytes() const { return peak_; }

  void begin_card(std::int64_t copies, ImageSize face) {
    expect_accepted(cardsheet_try_Composer_begin_card, copies, &face, &face);
  }

  void begin_card_with_bleed(std::int64_t copies, ImageSize face, OwnBleed own) {
    expect_accepted(cardsheet_try_Composer_begin_card_with_bleed, copies, &face, &own, &face, &own);
  }

  void push_row(Side side, std::span<const Pixel> row) {
    expect_accepted(cardsheet_try_Composer_push_row, static_cast<cardsheet_Side>(side),
                    cardsheet_U32Slice{row.data(), row.size()});
  }

  // Returns whether any were waiting.
  bool next_rows(std::span<Pixel> front, std::span<Pixel> back) {
    cardsheet_RowPlaceOrNoneOrRefusal rows;
    expect_return(cardsheet_try_Composer_next_rows(&heap_, &handle_, {front.data(), front.size()},
                                                   {back.data(), back.size()}, &rows));
    EXPECT(rows.kind == cardsheet_RowPlaceOrNoneOrRefusal_ok);
    return rows.ok.is_some;
  }

 private:
  void expect_return(cardsheet_TryStatus status) {
    EXPECT(status == cardsheet_RETURNED);
    peak_ = std::max(peak_, heap_.size);
  }

  void expect_accepted(auto call, auto... arguments) {
    cardsheet_NothingOrRefusal answer;
    expect_return(call(&heap_, &handle_, arguments..., &answer));
    EXPECT(answer.kind == cardsheet_NothingOrRefusal_ok);
  }

  cardsheet_Heap heap_{};
  cardsheet_Composer handle_;
  std::size_t peak_ = 0;
};

}  // namespace cardsheet
