// A C++17 face for the library's C header. It frees what the library returns, and throws
// plates::Refused where the library refuses a call. plates.h says what each call does.
//
// A planner needs only the first half, down to the end of Stack. The rest is how the calls reach C.
#pragma once

#include <atomic>
#include <cstdint>
#include <optional>
#include <stdexcept>
#include <string>
#include <type_traits>
#include <utility>
#include <vector>

#if __has_include(<dlfcn.h>)
#include <dlfcn.h>
#endif

// Otherwise the C types have hidden visibility, and g++ warns of every class that holds one.
#ifndef STET_HIDES_NOTHING
#define STET_HIDES_NOTHING
#endif
#include "plates.h"

namespace plates {

namespace detail {

struct Calls;

// Only a whole number has a remainder. Unlike std::is_integral, this includes plain enums, and
// classes that convert to an integer.
template <class T, class = void>
inline constexpr bool is_whole = false;
template <class T>
inline constexpr bool is_whole<T, std::void_t<decltype(std::declval<T>() % 2)>> = true;

}  // namespace detail

// The type of every parameter that's a number. It's an int64_t that a floating-point number doesn't
// convert to, since C++ would silently cut off the fraction.
class Whole {
 public:
  constexpr Whole() : number_(0) {}

  template <class T, std::enable_if_t<!std::is_class_v<T> && detail::is_whole<T>, int> = 0>
  constexpr Whole(T number) : number_(number) {}

  // For a class such as std::atomic<int>, which can't be copied.
  template <class T,
            std::enable_if_t<std::is_class_v<std::decay_t<T>> && detail::is_whole<T>, int> = 0>
  constexpr Whole(T &&number) : number_(std::forward<T>(number)) {}

  template <class T, std::enable_if_t<std::is_floating_point_v<T>, int> = 0>
  Whole(T) = delete;  // Round it first, as with std::llround.

  constexpr operator int64_t() const { return number_; }

 private:
  int64_t number_;
};

// These have the int64_t fields of the C structs, but can only be built from a whole number for
// each. Braces around a C struct would cut off a fraction, and take a missing number as 0. So
// nothing converts from one, either.

struct Format : plates_Format {
  constexpr Format(Whole rows, Whole columns, Whole capacity, Whole dead_volume)
      : plates_Format{rows, columns, capacity, dead_volume} {}
};

// All three count from 0.
struct Well : plates_Well {
  constexpr Well(Whole plate, Whole row, Whole column) : plates_Well{plate, row, column} {}
};

struct Column : plates_Column {
  constexpr Column(Whole plate, Whole column) : plates_Column{plate, column} {}
};

struct Portion : plates_Portion {
  constexpr Portion(Whole ingredient, Whole amount) : plates_Portion{ingredient, amount} {}
};

struct Concentration : plates_Concentration {
  constexpr Concentration(Whole amount, Whole volume) : plates_Concentration{amount, volume} {}
};

// Place and Lanes stand for C variants. They have constructors, since otherwise the first number in
// a caller's braces would be taken for the variant's `kind`.

// A well or the waste. A Well converts to one, and so does {plate, row, column}.
struct Place {
  // If this weren't a template, Place({plate, row, column}) would be ambiguous.
  template <class = void>
  Place(Well at) : well(at) {}

  Place(Whole plate, Whole row, Whole column) : Place(Well{plate, row, column}) {}

  static Place waste() {
    Place place(0, 0, 0);
    place.kind = plates_Place_waste;
    return place;
  }

  operator plates_Place() const { return {kind, {well}}; }

  uint8_t kind = plates_Place_well;
  Well well;
};

// Which of the denser plate's rows or columns a transfer uses.
struct Lanes : plates_Lanes {
  static Lanes all() { return Lanes({plates_Lanes_all, {}}); }
  static Lanes only(Whole offset) { return Lanes({plates_Lanes_only, {offset}}); }

 private:
  explicit Lanes(plates_Lanes lanes) : plates_Lanes(lanes) {}
};

struct Move {
  Move(Well from, Place to, Whole volume) : from(from), to(to), volume(volume) {}

  Well from;
  Place to;
  int64_t volume;
};

struct WellPair {
  // C++17 needs this for WellPair(a, b) and emplace_back(a, b).
  WellPair(Well sample, Well destination) : sample(sample), destination(destination) {}

  operator plates_WellPair() const { return {sample, destination}; }

  Well sample;
  Well destination;
};

// These are what the calls return. The zeros in them are only there so that a planner can declare
// one and assign it later, as in `PairLine line;`, which a Well or a Concentration with no value
// would prevent. A call always sets every field.

struct Contents {
  int64_t volume;
  int64_t reachable;
  std::vector<Portion> portions;
};

struct Addition {
  int64_t step;
  std::optional<Well> from;  // Empty for a fill.
  Well to{0, 0, 0};
  int64_t volume;
  std::vector<Portion> portions;
};

enum class Skip {
  empty = plates_Skip_empty,
  too_weak = plates_Skip_too_weak,
  too_strong = plates_Skip_too_strong,
  too_little = plates_Skip_too_little,
  too_full = plates_Skip_too_full,
};

struct Mix {
  int64_t sample_volume;
  int64_t diluent_volume;
  Concentration concentration{0, 0};
};

// Just one of `skipped` and `made` has a value.
struct PairLine {
  Well sample{0, 0, 0};
  Well destination{0, 0, 0};
  std::optional<Skip> skipped;
  std::optional<Mix> made;
};

struct Normalization {
  int64_t step;
  std::vector<PairLine> lines;
};

// The call changed nothing. No other exception promises that. `what()` says why in words, and
// `problem` says it for a program.
struct Refused : std::runtime_error {
  // A well had only `available` to give, or room for only that much, when `wanted` was needed.
  struct Shortfall {
    operator plates_Shortfall() const { return {well, wanted, available}; }

    Well well;
    int64_t wanted;
    int64_t available;
  };

  // `kind` is one of the plates_Problem_… constants, and the field of that name has any details.
  // That's `no_such_plate`, which is a number, or one of those below.
  //
  // The base lets a planner pass a problem to C. But its wells are C structs, which no call accepts,
  // so these fields hide them with copies that are Wells.
  struct Problem : plates_Problem {
    explicit Problem(const plates_Problem &why);

    union {
      Well no_such_well, destination_not_empty, diluent_has_ingredient;
      Shortfall overdraw, overflow;
    };
  };

  explicit Refused(const plates_Problem &why);

  Problem problem;
};

// Several threads may use the const methods at once, but any other call needs the stack to itself.
class Stack {
 public:
  Stack();
  ~Stack();
  Stack(Stack &&other) noexcept;
  Stack &operator=(Stack &&other) noexcept;

  int64_t add_plate(Format format);

  // Each of these returns its step number.
  int64_t fill(Well well, Whole volume, const std::vector<Portion> &portions = {});
  int64_t transfer(Well from, Place to, Whole volume);
  int64_t transfer_all(const std::vector<Move> &moves);
  int64_t transfer_column(Column from, Column to, Lanes rows, Whole volume);
  int64_t copy_plate(Whole from, Whole to, Lanes rows, Lanes columns, Whole volume);

  Normalization normalize(const std::vector<WellPair> &pairs, Well diluent, Whole ingredient,
                          Concentration target, Whole volume);
  std::vector<PairLine> preview_normalize(const std::vector<WellPair> &pairs, Well diluent,
                                          Whole ingredient, Concentration target,
                                          Whole volume) const;
  Normalization normalize_plate(Whole from, Whole to, Lanes rows, Lanes columns, Well diluent,
                                Whole ingredient, Concentration target, Whole volume);
  std::vector<PairLine> preview_normalize_plate(Whole from, Whole to, Lanes rows, Lanes columns,
                                                Well diluent, Whole ingredient,
                                                Concentration target, Whole volume) const;

  Contents contents(Place place) const;
  Concentration concentration(Well well, Whole ingredient) const;
  int64_t diluent_needed(Well well, Whole ingredient, Concentration target) const;
  std::vector<Addition> history_of(Well well) const;
  std::vector<Well> contributors(Well well) const;

 private:
  const detail::Calls *maker_;
  plates_Stack stack_;
};

namespace detail {

// ---- Reading what the library returns ----

// Returns a call's answer, or throws its refusal. Every result type lists `ok` and then `failed`, so
// one constant serves for all of them.
template <class Result>
auto answer_of(const Result &result) {
  if (result.kind == plates_IntOrProblem_failed) throw Refused(result.failed);
  return result.ok;
}

// These copy a C value, and leave it to be freed.

template <class Item, class List>
std::vector<Item> list_from_c(const List &list);

inline Well from_c(plates_Well well) { return {well.plate, well.row, well.column}; }
inline Portion from_c(plates_Portion portion) { return {portion.ingredient, portion.amount}; }
inline Concentration from_c(plates_Concentration found) { return {found.amount, found.volume}; }
inline std::string from_c(const plates_Text &text) { return {text.data, text.size}; }

inline Refused::Shortfall from_c(const plates_Shortfall &shortfall) {
  return {from_c(shortfall.well), shortfall.wanted, shortfall.available};
}

inline Contents from_c(const plates_Contents &contents) {
  return {contents.volume, contents.reachable, list_from_c<Portion>(contents.portions)};
}

inline Addition from_c(const plates_Addition &added) {
  auto from = added.from.is_some ? std::optional(from_c(added.from.value)) : std::nullopt;
  return {added.step, from, from_c(added.to), added.volume, list_from_c<Portion>(added.portions)};
}

inline Mix from_c(const plates_Mix &mix) {
  return {mix.sample_volume, mix.diluent_volume, from_c(mix.concentration)};
}

inline PairLine from_c(const plates_PairLine &line) {
  Well sample = from_c(line.sample), destination = from_c(line.destination);
  if (line.outcome.kind == plates_Outcome_made) {
    return {sample, destination, std::nullopt, from_c(line.outcome.made)};
  }
  return {sample, destination, Skip(line.outcome.skipped), std::nullopt};
}

inline Normalization from_c(const plates_Normalization &done) {
  return {done.step, list_from_c<PairLine>(done.lines)};
}

inline auto from_c(const plates_WellList &list) { return list_from_c<Well>(list); }
inline auto from_c(const plates_AdditionList &list) { return list_from_c<Addition>(list); }
inline auto from_c(const plates_PairLineList &list) { return list_from_c<PairLine>(list); }

template <class Item, class List>
std::vector<Item> list_from_c(const List &list) {
  std::vector<Item> items;
  items.reserve(list.size);
  for (size_t at = 0; at < list.size; at++) items.push_back(detail::from_c(list.data[at]));
  return items;
}

// Copies a value that owns memory, and frees it, even if copying it throws.
template <class T>
auto take(T value, void (*drop)(T *)) {
  struct Owned {
    T value;
    void (*drop)(T *);
    ~Owned() { drop(&value); }
  } owned{value, drop};
  return detail::from_c(owned.value);
}

// ---- Sharing a stack among the parts of a program ----

// A program and its shared libraries may each link a copy of libplates.a. Each copy hashes with a
// seed of its own, and so can't find what another put in a stack. So a stack keeps these calls of
// the copy that made it, and uses no others. Any copy can free a result, which is just from malloc.
struct Calls {
  decltype(&plates_Stack_new) make = plates_Stack_new;
  decltype(&plates_drop_Stack) drop = plates_drop_Stack;
  decltype(&plates_Stack_add_plate) add_plate = plates_Stack_add_plate;
  decltype(&plates_Stack_fill) fill = plates_Stack_fill;
  decltype(&plates_Stack_transfer) transfer = plates_Stack_transfer;
  decltype(&plates_Stack_transfer_all) transfer_all = plates_Stack_transfer_all;
  decltype(&plates_Stack_transfer_column) transfer_column = plates_Stack_transfer_column;
  decltype(&plates_Stack_copy_plate) copy_plate = plates_Stack_copy_plate;
  decltype(&plates_Stack_normalize) normalize = plates_Stack_normalize;
  decltype(&plates_Stack_preview_normalize) preview_normalize = plates_Stack_preview_normalize;
  decltype(&plates_Stack_normalize_plate) normalize_plate = plates_Stack_normalize_plate;
  decltype(&plates_Stack_preview_normalize_plate) preview_normalize_plate =
      plates_Stack_preview_normalize_plate;
  decltype(&plates_Stack_contents) contents = plates_Stack_contents;
  decltype(&plates_Stack_concentration) concentration = plates_Stack_concentration;
  decltype(&plates_Stack_diluent_needed) diluent_needed = plates_Stack_diluent_needed;
  decltype(&plates_Stack_history_of) history_of = plates_Stack_history_of;
  decltype(&plates_Stack_contributors) contributors = plates_Stack_contributors;
};

// "This copy" is the one that the including file is linked with. These two functions are static, or
// the loader could merge one copy's with another's.

static inline const Calls *calls_of_this_copy() {
  static constexpr Calls calls;
  return &calls;
}

// A stack may outlive the dlclose of the shared library that made it, so that has to stay loaded.
static inline void keep_this_copy_loaded() {
#if defined __PIC__ && !defined __PIE__ && defined RTLD_NODELETE
  static std::atomic<bool> is_kept_loaded{false};
  if (Dl_info file; !is_kept_loaded && dladdr(calls_of_this_copy(), &file)) {
    dlopen(file.dli_fname, RTLD_LAZY | RTLD_NOLOAD | RTLD_NODELETE);
    is_kept_loaded = true;
  }
#endif
}

// ---- Older names, which a planner may have spelled out ----

using Problem = Refused::Problem;
using Shortfall = Refused::Shortfall;

}  // namespace detail

// ---- The methods ----

inline Refused::Problem::Problem(const plates_Problem &why)
    : plates_Problem(why), overdraw{{0, 0, 0}, 0, 0} {
  if (kind == plates_Problem_no_such_well) {
    no_such_well = detail::from_c(why.no_such_well);
  } else if (kind == plates_Problem_destination_not_empty) {
    destination_not_empty = detail::from_c(why.destination_not_empty);
  } else if (kind == plates_Problem_diluent_has_ingredient) {
    diluent_has_ingredient = detail::from_c(why.diluent_has_ingredient);
  } else if (kind == plates_Problem_overdraw) {
    overdraw = detail::from_c(why.overdraw);
  } else if (kind == plates_Problem_overflow) {
    overflow = detail::from_c(why.overflow);
  }
}

inline Refused::Refused(const plates_Problem &why)
    : std::runtime_error(detail::take(plates_describe(&why), plates_drop_Text)), problem(why) {}

inline Stack::Stack() : maker_(detail::calls_of_this_copy()) {
  detail::keep_this_copy_loaded();
  maker_->make(&stack_);
}

inline Stack::~Stack() { maker_->drop(&stack_); }

inline Stack::Stack(Stack &&other) noexcept : Stack() { *this = std::move(other); }

inline Stack &Stack::operator=(Stack &&other) noexcept {
  std::swap(maker_, other.maker_);
  std::swap(stack_, other.stack_);
  return *this;
}

inline int64_t Stack::add_plate(Format format) {
  return detail::answer_of(maker_->add_plate(&stack_, &format));
}

inline int64_t Stack::fill(Well well, Whole volume, const std::vector<Portion> &portions) {
  std::vector<plates_Portion> plain(portions.begin(), portions.end());
  return detail::answer_of(maker_->fill(&stack_, &well, volume, {plain.data(), plain.size()}));
}

inline int64_t Stack::transfer(Well from, Place to, Whole volume) {
  plates_Place plain = to;
  return detail::answer_of(maker_->transfer(&stack_, &from, &plain, volume));
}

inline int64_t Stack::transfer_all(const std::vector<Move> &moves) {
  std::vector<plates_Move> plain;
  plain.reserve(moves.size());
  for (const Move &move : moves) plain.push_back({move.from, move.to, move.volume});
  return detail::answer_of(maker_->transfer_all(&stack_, {plain.data(), plain.size()}));
}

inline int64_t Stack::transfer_column(Column from, Column to, Lanes rows, Whole volume) {
  return detail::answer_of(maker_->transfer_column(&stack_, &from, &to, &rows, volume));
}

inline int64_t Stack::copy_plate(Whole from, Whole to, Lanes rows, Lanes columns, Whole volume) {
  return detail::answer_of(maker_->copy_plate(&stack_, from, to, &rows, &columns, volume));
}

inline Normalization Stack::normalize(const std::vector<WellPair> &pairs, Well diluent,
                                      Whole ingredient, Concentration target, Whole volume) {
  std::vector<plates_WellPair> plain(pairs.begin(), pairs.end());
  plates_Recipe recipe{diluent, ingredient, target, volume};
  auto result = maker_->normalize(&stack_, {plain.data(), plain.size()}, &recipe);
  return detail::take(detail::answer_of(result), plates_drop_Normalization);
}

inline std::vector<PairLine> Stack::preview_normalize(const std::vector<WellPair> &pairs,
                                                      Well diluent, Whole ingredient,
                                                      Concentration target, Whole volume) const {
  std::vector<plates_WellPair> plain(pairs.begin(), pairs.end());
  plates_Recipe recipe{diluent, ingredient, target, volume};
  auto result = maker_->preview_normalize(&stack_, {plain.data(), plain.size()}, &recipe);
  return detail::take(detail::answer_of(result), plates_drop_PairLineList);
}

inline Normalization Stack::normalize_plate(Whole from, Whole to, Lanes rows, Lanes columns,
                                            Well diluent, Whole ingredient, Concentration target,
                                            Whole volume) {
  plates_Recipe recipe{diluent, ingredient, target, volume};
  auto result = maker_->normalize_plate(&stack_, from, to, &rows, &columns, &recipe);
  return detail::take(detail::answer_of(result), plates_drop_Normalization);
}

inline std::vector<PairLine> Stack::preview_normalize_plate(Whole from, Whole to, Lanes rows,
                                                            Lanes columns, Well diluent,
                                                            Whole ingredient, Concentration target,
                                                            Whole volume) const {
  plates_Recipe recipe{diluent, ingredient, target, volume};
  auto result = maker_->preview_normalize_plate(&stack_, from, to, &rows, &columns, &recipe);
  return detail::take(detail::answer_of(result), plates_drop_PairLineList);
}

inline Contents Stack::contents(Place place) const {
  plates_Place plain = place;
  auto result = maker_->contents(&stack_, &plain);
  return detail::take(detail::answer_of(result), plates_drop_Contents);
}

inline Concentration Stack::concentration(Well well, Whole ingredient) const {
  return detail::from_c(detail::answer_of(maker_->concentration(&stack_, &well, ingredient)));
}

inline int64_t Stack::diluent_needed(Well well, Whole ingredient, Concentration target) const {
  return detail::answer_of(maker_->diluent_needed(&stack_, &well, ingredient, &target));
}

inline std::vector<Addition> Stack::history_of(Well well) const {
  auto result = maker_->history_of(&stack_, &well);
  return detail::take(detail::answer_of(result), plates_drop_AdditionList);
}

inline std::vector<Well> Stack::contributors(Well well) const {
  auto result = maker_->contributors(&stack_, &well);
  return detail::take(detail::answer_of(result), plates_drop_WellList);
}

}  // namespace plates
