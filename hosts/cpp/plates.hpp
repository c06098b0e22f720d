// A C++17 face for the library's C header. It frees what the library returns, and throws
// plates::Refused where the library refuses a call. plates.h says what each call does.
#pragma once

#include <atomic>
#include <cstdint>
#include <optional>
#include <stdexcept>
#include <string>
#include <type_traits>
#include <utility>
#include <vector>

#if __has_include(<dlfcn.h>)
#include <dlfcn.h>
#endif

// Otherwise the C types have hidden visibility, and g++ warns of every class that holds one.
#ifndef STET_HIDES_NOTHING
#define STET_HIDES_NOTHING
#endif
#include "plates.h"

namespace plates {

namespace detail {

// Only a whole number has a remainder. Unlike std::is_integral, this includes plain enums, and
// classes that convert to an integer.
template <class T, class = void>
inline constexpr bool is_whole = false;
template <class T>
inline constexpr bool is_whole<T, std::void_t<decltype(std::declval<T>() % 2)>> = true;

}  // namespace detail

// The type of every parameter that's a number. It's an int64_t that a floating-point number doesn't
// convert to, since C++ would silently cut off the fraction.
class Whole {
 public:
  constexpr Whole() : number_(0) {}

  template <class T, std::enable_if_t<!std::is_class_v<T> && detail::is_whole<T>, int> = 0>
  constexpr Whole(T number) : number_(number) {}

  // For a class such as std::atomic<int>, which can't be copied.
  template <class T,
            std::enable_if_t<std::is_class_v<std::decay_t<T>> && detail::is_whole<T>, int> = 0>
  constexpr Whole(T &&number) : number_(std::forward<T>(number)) {}

  template <class T, std::enable_if_t<std::is_floating_point_v<T>, int> = 0>
  Whole(T) = delete;  // Round it first, as with std::llround.

  constexpr operator int64_t() const { return number_; }

 private:
  int64_t number_;
};

// These have the int64_t fields of the C structs, but can only be built from a whole number for
// each. Braces around a C struct would cut off a fraction, and take a missing number as 0. So
// nothing converts from one, either.

struct Format : plates_Format {
  constexpr Format(Whole rows, Whole columns, Whole capacity, Whole dead_volume)
      : plates_Format{rows, columns, capacity, dead_volume} {}
};

// All three count from 0.
struct Well : plates_Well {
  constexpr Well(Whole plate, Whole row, Whole column) : plates_Well{plate, row, column} {}
};

struct Column : plates_Column {
  constexpr Column(Whole plate, Whole column) : plates_Column{plate, column} {}
};

struct Portion : plates_Portion {
  constexpr Portion(Whole ingredient, Whole amount) : plates_Portion{ingredient, amount} {}
};

struct Concentration : plates_Concentration {
  constexpr Concentration(Whole amount, Whole volume) : plates_Concentration{amount, volume} {}
};

// Place and Lanes stand for C variants. They have constructors, since otherwise the first number in
// a caller's braces would be taken for the variant's `kind`.

// A well or the waste. A Well converts to one, and so does {plate, row, column}.
struct Place {
  // If this weren't a template, Place({plate, row, column}) would be ambiguous.
  template <class = void>
  Place(Well at) : well(at) {}

  Place(Whole plate, Whole row, Whole column) : Place(Well{plate, row, column}) {}

  static Place waste() {
    Place place(0, 0, 0);
    place.kind = plates_Place_waste;
    return place;
  }

  operator plates_Place() const { return {kind, {well}}; }

  uint8_t kind = plates_Place_well;
  Well well;
};

// Which of the denser plate's rows or columns a transfer uses.
struct Lanes : plates_Lanes {
  static Lanes all() { return Lanes({plates_Lanes_all, {}}); }
  static Lanes only(Whole offset) { return Lanes({plates_Lanes_only, {offset}}); }

 private:
  explicit Lanes(plates_Lanes lanes) : plates_Lanes(lanes) {}
};

struct Move {
  Move(Well from, Place to, Whole volume) : from(from), to(to), volume(volume) {}

  Well from;
  Place to;
  int64_t volume;
};

struct Contents {
  int64_t volume;
  int64_t reachable;
  std::vector<Portion> portions;
};

struct Addition {
  int64_t step;
  std::optional<Well> from;  // Empty for a fill.
  Well to{0, 0, 0};
  int64_t volume;
  std::vector<Portion> portions;
};

// Without a constructor, braces that left out the destination would send the sample to {0, 0, 0}.
struct WellPair {
  WellPair(Well sample, Well destination) : sample(sample), destination(destination) {}

  operator plates_WellPair() const { return {sample, destination}; }

  Well sample;
  Well destination;
};

enum class Skip {
  empty = plates_Skip_empty,
  too_weak = plates_Skip_too_weak,
  too_strong = plates_Skip_too_strong,
  too_little = plates_Skip_too_little,
  too_full = plates_Skip_too_full,
};

struct Mix {
  int64_t sample_volume;
  int64_t diluent_volume;
  Concentration concentration{0, 0};
};

// Just one of `skipped` and `made` has a value.
struct PairLine {
  Well sample{0, 0, 0};
  Well destination{0, 0, 0};
  std::optional<Skip> skipped;
  std::optional<Mix> made;
};

struct Normalization {
  int64_t step;
  std::vector<PairLine> lines;
};

namespace detail {

struct Shortfall {
  operator plates_Shortfall() const { return {well, wanted, available}; }

  Well well;
  int64_t wanted;
  int64_t available;
};

// Frees a value that the library made, even if copying it throws.
template <class T>
struct Owned {
  T value;
  void (*drop)(T *);
  ~Owned() { drop(&value); }
};

// These are only for what the library returns.
inline Well from_c(plates_Well well) { return {well.plate, well.row, well.column}; }
inline Portion from_c(plates_Portion portion) { return {portion.ingredient, portion.amount}; }
inline Concentration from_c(plates_Concentration found) { return {found.amount, found.volume}; }

inline Mix from_c(plates_Mix mix) {
  return {mix.sample_volume, mix.diluent_volume, from_c(mix.concentration)};
}

inline Shortfall from_c(plates_Shortfall shortfall) {
  return {from_c(shortfall.well), shortfall.wanted, shortfall.available};
}

template <class List>
auto to_vector(const List &list) {
  std::vector<decltype(from_c(*list.data))> items;
  items.reserve(list.size);
  for (size_t at = 0; at < list.size; at++) items.push_back(from_c(list.data[at]));
  return items;
}

// Copies a list of lines, and frees it.
inline std::vector<PairLine> take_lines(plates_PairLineList list) {
  Owned<plates_PairLineList> found{list, plates_drop_PairLineList};
  std::vector<PairLine> lines;
  lines.reserve(list.size);
  for (size_t at = 0; at < list.size; at++) {
    Well sample = from_c(list.data[at].sample), destination = from_c(list.data[at].destination);
    const plates_Outcome &outcome = list.data[at].outcome;
    if (outcome.kind == plates_Outcome_made) {
      lines.push_back({sample, destination, std::nullopt, from_c(outcome.made)});
    } else {
      lines.push_back({sample, destination, Skip(outcome.skipped), std::nullopt});
    }
  }
  return lines;
}

inline std::string describe(const plates_Problem &problem) {
  Owned<plates_Text> text{plates_describe(&problem), plates_drop_Text};
  return {text.value.data, text.value.size};
}

// A program and its shared libraries may each link a copy of libplates.a. Each copy hashes with a
// seed of its own, and so can't find what another put in a stack. So a stack keeps these calls of
// the copy that made it, and uses no others. Any copy can free a result, which is just from malloc.
struct Calls {
  decltype(&plates_Stack_new) make = plates_Stack_new;
  decltype(&plates_drop_Stack) drop = plates_drop_Stack;
  decltype(&plates_Stack_add_plate) add_plate = plates_Stack_add_plate;
  decltype(&plates_Stack_fill) fill = plates_Stack_fill;
  decltype(&plates_Stack_transfer) transfer = plates_Stack_transfer;
  decltype(&plates_Stack_transfer_all) transfer_all = plates_Stack_transfer_all;
  decltype(&plates_Stack_transfer_column) transfer_column = plates_Stack_transfer_column;
  decltype(&plates_Stack_copy_plate) copy_plate = plates_Stack_copy_plate;
  decltype(&plates_Stack_normalize) normalize = plates_Stack_normalize;
  decltype(&plates_Stack_preview_normalize) preview_normalize = plates_Stack_preview_normalize;
  decltype(&plates_Stack_normalize_plate) normalize_plate = plates_Stack_normalize_plate;
  decltype(&plates_Stack_preview_normalize_plate) preview_normalize_plate =
      plates_Stack_preview_normalize_plate;
  decltype(&plates_Stack_contents) contents = plates_Stack_contents;
  decltype(&plates_Stack_concentration) concentration = plates_Stack_concentration;
  decltype(&plates_Stack_diluent_needed) diluent_needed = plates_Stack_diluent_needed;
  decltype(&plates_Stack_history_of) history_of = plates_Stack_history_of;
  decltype(&plates_Stack_contributors) contributors = plates_Stack_contributors;
};

// Returns the calls of the copy that this file is linked with. It's static, or the loader could
// merge one copy's with another's.
static inline const Calls *calls_of_this_copy() {
  static constexpr Calls calls;

  // A stack may outlive the dlclose of the shared library that made it, so that has to stay loaded.
#if defined __PIC__ && !defined __PIE__ && defined RTLD_NODELETE
  static std::atomic<bool> is_kept_loaded{false};
  if (Dl_info file; !is_kept_loaded && dladdr(&calls, &file)) {
    dlopen(file.dli_fname, RTLD_LAZY | RTLD_NOLOAD | RTLD_NODELETE);
    is_kept_loaded = true;
  }
#endif

  return &calls;
}

// `kind` is one of the plates_Problem_… constants, and the field of that name has any details.
// These fields hide the C ones, so that a well that a problem names can be passed to a call.
struct Problem : plates_Problem {
  union {
    Well no_such_well, destination_not_empty, diluent_has_ingredient;
    Shortfall overdraw, overflow;
  };

  explicit Problem(const plates_Problem &why) : plates_Problem(why), overdraw{{0, 0, 0}, 0, 0} {
    if (kind == plates_Problem_no_such_well) {
      no_such_well = detail::from_c(why.no_such_well);
    } else if (kind == plates_Problem_destination_not_empty) {
      destination_not_empty = detail::from_c(why.destination_not_empty);
    } else if (kind == plates_Problem_diluent_has_ingredient) {
      diluent_has_ingredient = detail::from_c(why.diluent_has_ingredient);
    } else if (kind == plates_Problem_overdraw) {
      overdraw = detail::from_c(why.overdraw);
    } else if (kind == plates_Problem_overflow) {
      overflow = detail::from_c(why.overflow);
    }
  }
};

}  // namespace detail

// The call changed nothing. No other exception promises that.
struct Refused : std::runtime_error {
  detail::Problem problem;
  explicit Refused(const plates_Problem &why)
      : std::runtime_error(detail::describe(why)), problem(why) {}
};

// Several threads may use the const methods at once, but any other call needs the stack to itself.
class Stack {
 public:
  Stack() : maker_(detail::calls_of_this_copy()) { maker_->make(&stack_); }
  ~Stack() { maker_->drop(&stack_); }
  Stack(Stack &&other) noexcept : Stack() { *this = std::move(other); }
  Stack &operator=(Stack &&other) noexcept {
    std::swap(maker_, other.maker_);
    std::swap(stack_, other.stack_);
    return *this;
  }

  int64_t add_plate(Format format) { return checked(maker_->add_plate(&stack_, &format)).ok; }

  int64_t fill(Well well, Whole volume, const std::vector<Portion> &portions = {}) {
    std::vector<plates_Portion> plain(portions.begin(), portions.end());
    return checked(maker_->fill(&stack_, &well, volume, {plain.data(), plain.size()})).ok;
  }

  int64_t transfer(Well from, Place to, Whole volume) {
    plates_Place plain = to;
    return checked(maker_->transfer(&stack_, &from, &plain, volume)).ok;
  }

  int64_t transfer_all(const std::vector<Move> &moves) {
    std::vector<plates_Move> plain;
    plain.reserve(moves.size());
    for (const Move &move : moves) plain.push_back({move.from, move.to, move.volume});
    return checked(maker_->transfer_all(&stack_, {plain.data(), plain.size()})).ok;
  }

  int64_t transfer_column(Column from, Column to, Lanes rows, Whole volume) {
    return checked(maker_->transfer_column(&stack_, &from, &to, &rows, volume)).ok;
  }

  int64_t copy_plate(Whole from, Whole to, Lanes rows, Lanes columns, Whole volume) {
    return checked(maker_->copy_plate(&stack_, from, to, &rows, &columns, volume)).ok;
  }

  Normalization normalize(const std::vector<WellPair> &pairs, Well diluent, Whole ingredient,
                          Concentration target, Whole volume) {
    std::vector<plates_WellPair> plain(pairs.begin(), pairs.end());
    plates_Recipe recipe{diluent, ingredient, target, volume};
    auto done = checked(maker_->normalize(&stack_, {plain.data(), plain.size()}, &recipe)).ok;
    return {done.step, detail::take_lines(done.lines)};
  }

  std::vector<PairLine> preview_normalize(const std::vector<WellPair> &pairs, Well diluent,
                                          Whole ingredient, Concentration target,
                                          Whole volume) const {
    std::vector<plates_WellPair> plain(pairs.begin(), pairs.end());
    plates_Recipe recipe{diluent, ingredient, target, volume};
    auto lines = maker_->preview_normalize(&stack_, {plain.data(), plain.size()}, &recipe);
    return detail::take_lines(checked(lines).ok);
  }

  Normalization normalize_plate(Whole from, Whole to, Lanes rows, Lanes columns, Well diluent,
                                Whole ingredient, Concentration target, Whole volume) {
    plates_Recipe recipe{diluent, ingredient, target, volume};
    auto done = checked(maker_->normalize_plate(&stack_, from, to, &rows, &columns, &recipe)).ok;
    return {done.step, detail::take_lines(done.lines)};
  }

  std::vector<PairLine> preview_normalize_plate(Whole from, Whole to, Lanes rows, Lanes columns,
                                                Well diluent, Whole ingredient,
                                                Concentration target, Whole volume) const {
    plates_Recipe recipe{diluent, ingredient, target, volume};
    auto lines = maker_->preview_normalize_plate(&stack_, from, to, &rows, &columns, &recipe);
    return detail::take_lines(checked(lines).ok);
  }

  Contents contents(Place place) const {
    plates_Place plain = place;
    detail::Owned<plates_Contents> found{checked(maker_->contents(&stack_, &plain)).ok,
                                         plates_drop_Contents};
    return {found.value.volume, found.value.reachable, detail::to_vector(found.value.portions)};
  }

  Concentration concentration(Well well, Whole ingredient) const {
    return detail::from_c(checked(maker_->concentration(&stack_, &well, ingredient)).ok);
  }

  int64_t diluent_needed(Well well, Whole ingredient, Concentration target) const {
    return checked(maker_->diluent_needed(&stack_, &well, ingredient, &target)).ok;
  }

  std::vector<Addition> history_of(Well well) const {
    detail::Owned<plates_AdditionList> found{checked(maker_->history_of(&stack_, &well)).ok,
                                             plates_drop_AdditionList};
    std::vector<Addition> history;
    for (size_t at = 0; at < found.value.size; at++) {
      const plates_Addition &each = found.value.data[at];
      auto from = each.from.is_some ? std::optional(detail::from_c(each.from.value)) : std::nullopt;
      Well to = detail::from_c(each.to);
      history.push_back({each.step, from, to, each.volume, detail::to_vector(each.portions)});
    }
    return history;
  }

  std::vector<Well> contributors(Well well) const {
    detail::Owned<plates_WellList> found{checked(maker_->contributors(&stack_, &well)).ok,
                                         plates_drop_WellList};
    return detail::to_vector(found.value);
  }

 private:
  // Every result type lists `ok` and then `failed`, so one constant serves for all of them.
  template <class Result>
  static Result checked(Result result) {
    if (result.kind == plates_IntOrProblem_failed) throw Refused(result.failed);
    return result;
  }

  const detail::Calls *maker_;
  plates_Stack stack_;
};

}  // namespace plates
