// Checks, as it's compiled, that C++ can't silently misread a caller's number in either of two ways.
// - Each number in braces has to land in a 64-bit field. C++ fills a plain struct's fields in order,
//   right through the structs inside it. So if an argument lays bare one of the C header's variants,
//   a caller's number can be taken for its `kind`.
// - No argument may accept a floating-point number, since C++ would cut off its fraction.
#include <atomic>
#include <type_traits>

#include "plates.hpp"

using namespace plates;

namespace {

// Fills any one field. For a plain struct, that's the first field inside it.
struct AnyField {
  template <class T, std::enable_if_t<!std::is_aggregate_v<T>, int> = 0>
  operator T() const;
};

// Fills only a number that isn't an int64_t, such as a variant's `kind`.
struct OtherNumber {
  template <class T,
            std::enable_if_t<std::is_arithmetic_v<T> && !std::is_same_v<T, int64_t>, int> = 0>
  operator T() const;
};

// Whether `T{Fields...}` compiles.
template <class T, class... Fields>
constexpr auto can_build(int) -> decltype(T{Fields{}...}, true) { return true; }
template <class T, class... Fields>
constexpr bool can_build(...) { return false; }

// Whether braces can reach such a number, anywhere after the fields that `Skipped` fills.
template <class T, class... Skipped>
constexpr bool has_other_number() {
  if constexpr (can_build<T, Skipped..., OtherNumber>(0)) return true;
  else if constexpr (!can_build<T, Skipped..., AnyField>(0)) return false;
  else return has_other_number<T, Skipped..., AnyField>();
}

// The last of these stands for any class that converts to a floating-point number.
template <class T>
constexpr bool takes_fraction =
    std::is_convertible_v<float, T> || std::is_convertible_v<double, T> ||
    std::is_convertible_v<long double, T> || std::is_convertible_v<std::atomic<double> &, T>;

template <class T>
constexpr bool is_sound = !has_other_number<T>() && !takes_fraction<T>;
template <class T>
constexpr bool is_sound<std::vector<T>> = is_sound<T>;

template <class Result, class... Arguments>
constexpr bool has_sound_arguments(Result (Stack::*)(Arguments...)) {
  return (is_sound<std::decay_t<Arguments>> && ...);
}

template <class Result, class... Arguments>
constexpr bool has_sound_arguments(Result (Stack::*)(Arguments...) const) {
  return (is_sound<std::decay_t<Arguments>> && ...);
}

template <class Result, class... Arguments>
constexpr bool has_sound_arguments(Result (*)(Arguments...)) {
  return (is_sound<std::decay_t<Arguments>> && ...);
}

// The check does find a `kind`, whether it comes first or deep in an item of a list.
static_assert(!is_sound<plates_Lanes> && !is_sound<std::vector<plates_Move>>);

// It also finds a plain integer, which any floating-point number converts to.
static_assert(!is_sound<int64_t>);

// Each of Stack's methods needs a line here.
static_assert(has_sound_arguments(&Stack::add_plate));
static_assert(has_sound_arguments(&Stack::fill));
static_assert(has_sound_arguments(&Stack::transfer));
static_assert(has_sound_arguments(&Stack::transfer_all));
static_assert(has_sound_arguments(&Stack::transfer_column));
static_assert(has_sound_arguments(&Stack::copy_plate));
static_assert(has_sound_arguments(&Stack::normalize));
static_assert(has_sound_arguments(&Stack::preview_normalize));
static_assert(has_sound_arguments(&Stack::normalize_plate));
static_assert(has_sound_arguments(&Stack::preview_normalize_plate));
static_assert(has_sound_arguments(&Stack::contents));
static_assert(has_sound_arguments(&Stack::concentration));
static_assert(has_sound_arguments(&Stack::diluent_needed));
static_assert(has_sound_arguments(&Stack::history_of));
static_assert(has_sound_arguments(&Stack::contributors));

// So does any other function or constructor that takes a number.
static_assert(has_sound_arguments(&Lanes::only));
static_assert(std::is_constructible_v<Place, int, int, int>);
static_assert(!std::is_constructible_v<Place, double, int, int>);
static_assert(!std::is_constructible_v<Place, int, double, int>);
static_assert(!std::is_constructible_v<Place, int, int, double>);

// A pair needs both of its wells.
static_assert(can_build<WellPair, Well, Well>(0));
static_assert(!can_build<WellPair, Well>(0) && !can_build<WellPair, int, int, int>(0));

}  // namespace
