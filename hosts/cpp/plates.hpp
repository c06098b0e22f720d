// A C++17 face for the library's C header. It frees what the library returns, and throws
// plates::Refused where the library refuses a call. plates.h says what each call does.
#pragma once

#include <atomic>
#include <cstdint>
#include <optional>
#include <stdexcept>
#include <string>
#include <type_traits>
#include <utility>
#include <vector>

#if __has_include(<dlfcn.h>)
#include <dlfcn.h>
#endif

// Otherwise the C types have hidden visibility, and g++ warns of every class that holds one.
#ifndef STET_HIDES_NOTHING
#define STET_HIDES_NOTHING
#endif
#include "plates.h"

namespace plates {

using Format = plates_Format;    // {rows, columns, capacity, dead_volume}
using Well = plates_Well;        // {plate, row, column}, all counted from 0
using Portion = plates_Portion;  // {ingredient, amount}
using Column = plates_Column;    // {plate, column}
using Concentration = plates_Concentration;  // {amount, volume}
using Mix = plates_Mix;  // {sample_volume, diluent_volume, concentration}

namespace detail {

// Only a whole number has a remainder. Unlike std::is_integral, this includes plain enums, and
// classes that convert to an integer.
template <class T, class = void>
inline constexpr bool is_whole = false;
template <class T>
inline constexpr bool is_whole<T, std::void_t<decltype(std::declval<T>() % 2)>> = true;

}  // namespace detail

// The type of every parameter that's a number. It's an int64_t that a floating-point number doesn't
// convert to, since C++ would silently cut off the fraction.
class Whole {
 public:
  Whole(int64_t number = 0) : number_(number) {}

  // For a class such as std::atomic<int>, which C++ wouldn't convert twice.
  template <class T,
            std::enable_if_t<std::is_class_v<std::decay_t<T>> && detail::is_whole<T>, int> = 0>
  Whole(T &&number) : number_(std::forward<T>(number)) {}

  template <class T, std::enable_if_t<!detail::is_whole<T>, int> = 0>
  Whole(const T &) = delete;  // Round it first, as with std::llround.

  operator int64_t() const { return number_; }

 private:
  int64_t number_;
};

// Place and Lanes wrap C variants. They have constructors, since otherwise the first number in a
// caller's braces would be taken for the variant's `kind`.

// A well or the waste. A Well converts to one, and so does {plate, row, column}.
struct Place : plates_Place {
  Place(Well at) : plates_Place{} {
    kind = plates_Place_well;
    well = at;
  }

  Place(Whole plate, Whole row, Whole column) : Place(Well{plate, row, column}) {}

  // Without this, Place({plate, row, column}) would be ambiguous.
  Place(const int64_t (&at)[3]) : Place(at[0], at[1], at[2]) {}

  static Place waste() {
    Place place{Well{}};
    place.kind = plates_Place_waste;
    return place;
  }
};

// Which of the denser plate's rows or columns a transfer uses.
struct Lanes : plates_Lanes {
  static Lanes all() { return Lanes({plates_Lanes_all, {}}); }
  static Lanes only(Whole offset) { return Lanes({plates_Lanes_only, {offset}}); }

 private:
  explicit Lanes(plates_Lanes lanes) : plates_Lanes(lanes) {}
};

struct Move {
  Well from;
  Place to;
  int64_t volume;
};

struct Contents {
  int64_t volume;
  int64_t reachable;
  std::vector<Portion> portions;
};

struct Addition {
  int64_t step;
  std::optional<Well> from;  // Empty for a fill.
  Well to;
  int64_t volume;
  std::vector<Portion> portions;
};

// Without a constructor, braces that left out the destination would send the sample to {0, 0, 0}.
struct WellPair : plates_WellPair {
  WellPair(Well sample, Well destination) : plates_WellPair{sample, destination} {}
};

enum class Skip {
  empty = plates_Skip_empty,
  too_weak = plates_Skip_too_weak,
  too_strong = plates_Skip_too_strong,
  too_little = plates_Skip_too_little,
  too_full = plates_Skip_too_full,
};

// Just one of `skipped` and `made` has a value.
struct PairLine {
  Well sample;
  Well destination;
  std::optional<Skip> skipped;
  std::optional<Mix> made;
};

struct Normalization {
  int64_t step;
  std::vector<PairLine> lines;
};

namespace detail {

// Frees a value that the library made, even if copying it throws.
template <class T>
struct Owned {
  T value;
  void (*drop)(T *);
  ~Owned() { drop(&value); }
};

template <class List>
auto to_vector(const List &list) {
  return std::vector(list.data, list.data + list.size);
}

// Copies a list of lines, and frees it.
inline std::vector<PairLine> take_lines(plates_PairLineList list) {
  Owned<plates_PairLineList> found{list, plates_drop_PairLineList};
  std::vector<PairLine> lines;
  lines.reserve(list.size);
  for (size_t at = 0; at < list.size; at++) {
    const auto &[sample, destination, outcome] = list.data[at];
    if (outcome.kind == plates_Outcome_made) {
      lines.push_back({sample, destination, std::nullopt, outcome.made});
    } else {
      lines.push_back({sample, destination, Skip(outcome.skipped), std::nullopt});
    }
  }
  return lines;
}

inline std::string describe(const plates_Problem &problem) {
  Owned<plates_Text> text{plates_describe(&problem), plates_drop_Text};
  return {text.value.data, text.value.size};
}

// A program and its shared libraries may each link a copy of libplates.a. Each copy hashes with a
// seed of its own, and so can't find what another put in a stack. So a stack keeps these calls of
// the copy that made it, and uses no others. Any copy can free a result, which is just from malloc.
struct Calls {
  decltype(&plates_Stack_new) make = plates_Stack_new;
  decltype(&plates_drop_Stack) drop = plates_drop_Stack;
  decltype(&plates_Stack_add_plate) add_plate = plates_Stack_add_plate;
  decltype(&plates_Stack_fill) fill = plates_Stack_fill;
  decltype(&plates_Stack_transfer) transfer = plates_Stack_transfer;
  decltype(&plates_Stack_transfer_all) transfer_all = plates_Stack_transfer_all;
  decltype(&plates_Stack_transfer_column) transfer_column = plates_Stack_transfer_column;
  decltype(&plates_Stack_copy_plate) copy_plate = plates_Stack_copy_plate;
  decltype(&plates_Stack_normalize) normalize = plates_Stack_normalize;
  decltype(&plates_Stack_preview_normalize) preview_normalize = plates_Stack_preview_normalize;
  decltype(&plates_Stack_normalize_plate) normalize_plate = plates_Stack_normalize_plate;
  decltype(&plates_Stack_preview_normalize_plate) preview_normalize_plate =
      plates_Stack_preview_normalize_plate;
  decltype(&plates_Stack_contents) contents = plates_Stack_contents;
  decltype(&plates_Stack_concentration) concentration = plates_Stack_concentration;
  decltype(&plates_Stack_diluent_needed) diluent_needed = plates_Stack_diluent_needed;
  decltype(&plates_Stack_history_of) history_of = plates_Stack_history_of;
  decltype(&plates_Stack_contributors) contributors = plates_Stack_contributors;
};

// Returns the calls of the copy that this file is linked with. It's static, or the loader could
// merge one copy's with another's.
static inline const Calls *calls_of_this_copy() {
  static constexpr Calls calls;

  // A stack may outlive the dlclose of the shared library that made it, so that has to stay loaded.
#if defined __PIC__ && !defined __PIE__ && defined RTLD_NODELETE
  static std::atomic<bool> is_kept_loaded{false};
  if (Dl_info file; !is_kept_loaded && dladdr(&calls, &file)) {
    dlopen(file.dli_fname, RTLD_LAZY | RTLD_NOLOAD | RTLD_NODELETE);
    is_kept_loaded = true;
  }
#endif

  return &calls;
}

}  // namespace detail

// The call changed nothing. `problem.kind` is one of the plates_Problem_… constants.
struct Refused : std::runtime_error {
  plates_Problem problem;
  explicit Refused(const plates_Problem &why)
      : std::runtime_error(detail::describe(why)), problem(why) {}
};

// Several threads may use the const methods at once, but any other call needs the stack to itself.
class Stack {
 public:
  Stack() : maker_(detail::calls_of_this_copy()) { maker_->make(&stack_); }
  ~Stack() { maker_->drop(&stack_); }
  Stack(Stack &&other) noexcept : Stack() { *this = std::move(other); }
  Stack &operator=(Stack &&other) noexcept {
    std::swap(maker_, other.maker_);
    std::swap(stack_, other.stack_);
    return *this;
  }

  int64_t add_plate(Format format) { return checked(maker_->add_plate(&stack_, &format)).ok; }

  int64_t fill(Well well, Whole volume, const std::vector<Portion> &portions = {}) {
    return checked(maker_->fill(&stack_, &well, volume, {portions.data(), portions.size()})).ok;
  }

  int64_t transfer(Well from, Place to, Whole volume) {
    return checked(maker_->transfer(&stack_, &from, &to, volume)).ok;
  }

  int64_t transfer_all(const std::vector<Move> &moves) {
    std::vector<plates_Move> plain;
    plain.reserve(moves.size());
    for (const Move &move : moves) plain.push_back({move.from, move.to, move.volume});
    return checked(maker_->transfer_all(&stack_, {plain.data(), plain.size()})).ok;
  }

  int64_t transfer_column(Column from, Column to, Lanes rows, Whole volume) {
    return checked(maker_->transfer_column(&stack_, &from, &to, &rows, volume)).ok;
  }

  int64_t copy_plate(Whole from, Whole to, Lanes rows, Lanes columns, Whole volume) {
    return checked(maker_->copy_plate(&stack_, from, to, &rows, &columns, volume)).ok;
  }

  Normalization normalize(const std::vector<WellPair> &pairs, Well diluent, Whole ingredient,
                          Concentration target, Whole volume) {
    std::vector<plates_WellPair> plain(pairs.begin(), pairs.end());
    plates_Recipe recipe{diluent, ingredient, target, volume};
    auto done = checked(maker_->normalize(&stack_, {plain.data(), plain.size()}, &recipe)).ok;
    return {done.step, detail::take_lines(done.lines)};
  }

  std::vector<PairLine> preview_normalize(const std::vector<WellPair> &pairs, Well diluent,
                                          Whole ingredient, Concentration target,
                                          Whole volume) const {
    std::vector<plates_WellPair> plain(pairs.begin(), pairs.end());
    plates_Recipe recipe{diluent, ingredient, target, volume};
    auto lines = maker_->preview_normalize(&stack_, {plain.data(), plain.size()}, &recipe);
    return detail::take_lines(checked(lines).ok);
  }

  Normalization normalize_plate(Whole from, Whole to, Lanes rows, Lanes columns, Well diluent,
                                Whole ingredient, Concentration target, Whole volume) {
    plates_Recipe recipe{diluent, ingredient, target, volume};
    auto done = checked(maker_->normalize_plate(&stack_, from, to, &rows, &columns, &recipe)).ok;
    return {done.step, detail::take_lines(done.lines)};
  }

  std::vector<PairLine> preview_normalize_plate(Whole from, Whole to, Lanes rows, Lanes columns,
                                                Well diluent, Whole ingredient,
                                                Concentration target, Whole volume) const {
    plates_Recipe recipe{diluent, ingredient, target, volume};
    auto lines = maker_->preview_normalize_plate(&stack_, from, to, &rows, &columns, &recipe);
    return detail::take_lines(checked(lines).ok);
  }

  Contents contents(Place place) const {
    detail::Owned<plates_Contents> found{checked(maker_->contents(&stack_, &place)).ok,
                                         plates_drop_Contents};
    return {found.value.volume, found.value.reachable, detail::to_vector(found.value.portions)};
  }

  Concentration concentration(Well well, Whole ingredient) const {
    return checked(maker_->concentration(&stack_, &well, ingredient)).ok;
  }

  int64_t diluent_needed(Well well, Whole ingredient, Concentration target) const {
    return checked(maker_->diluent_needed(&stack_, &well, ingredient, &target)).ok;
  }

  std::vector<Addition> history_of(Well well) const {
    detail::Owned<plates_AdditionList> found{checked(maker_->history_of(&stack_, &well)).ok,
                                             plates_drop_AdditionList};
    std::vector<Addition> history;
    for (size_t at = 0; at < found.value.size; at++) {
      const plates_Addition &each = found.value.data[at];
      auto from = each.from.is_some ? std::optional(each.from.value) : std::nullopt;
      history.push_back({each.step, from, each.to, each.volume, detail::to_vector(each.portions)});
    }
    return history;
  }

  std::vector<Well> contributors(Well well) const {
    detail::Owned<plates_WellList> found{checked(maker_->contributors(&stack_, &well)).ok,
                                         plates_drop_WellList};
    return detail::to_vector(found.value);
  }

 private:
  // Every result type lists `ok` and then `failed`, so one constant serves for all of them.
  template <class Result>
  static Result checked(Result result) {
    if (result.kind == plates_IntOrProblem_failed) throw Refused(result.failed);
    return result;
  }

  const detail::Calls *maker_;
  plates_Stack stack_;
};

}  // namespace plates
