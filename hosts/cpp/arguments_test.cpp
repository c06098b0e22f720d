// Checks, as it's compiled, that C++ can't silently misread a caller's number in any of three ways.
// - Each number in braces has to land in a 64-bit field. C++ fills a plain struct's fields in order,
//   right through the structs inside it. So if an argument lays bare one of the C header's variants,
//   a caller's number can be taken for its `kind`.
// - No argument may accept a floating-point number, since C++ would cut off its fraction. Nor may
//   any part of one, in braces or in parentheses.
// - No argument may be built from only some of its parts, since C++ would make the rest 0.
#include <atomic>
#include <type_traits>
#include <utility>

#include "plates.hpp"

using namespace plates;

namespace {

// Fills any one field. For a plain struct, that's the first field inside it.
struct AnyField {
  template <class T, std::enable_if_t<!std::is_aggregate_v<T>, int> = 0>
  operator T() const;
};

// Fills only a number that isn't an int64_t, such as a variant's `kind`.
struct OtherNumber {
  template <class T,
            std::enable_if_t<std::is_arithmetic_v<T> && !std::is_same_v<T, int64_t>, int> = 0>
  operator T() const;
};

// Whether `T{Fields...}` compiles.
template <class T, class... Fields>
constexpr auto can_build(int) -> decltype(T{std::declval<Fields>()...}, true) { return true; }
template <class T, class... Fields>
constexpr bool can_build(...) { return false; }

// Whether braces can reach such a number, anywhere after the fields that `Skipped` fills.
template <class T, class... Skipped>
constexpr bool has_other_number() {
  if constexpr (can_build<T, Skipped..., OtherNumber>(0)) return true;
  else if constexpr (!can_build<T, Skipped..., AnyField>(0)) return false;
  else return has_other_number<T, Skipped..., AnyField>();
}

// The last of these stands for any class that converts to a floating-point number.
template <class T>
constexpr bool takes_fraction =
    std::is_convertible_v<float, T> || std::is_convertible_v<double, T> ||
    std::is_convertible_v<long double, T> || std::is_convertible_v<std::atomic<double> &, T>;

// Whether these can make a T in any way: in parentheses, in braces, or in two pairs of braces, which
// reach whatever T converts from.
template <class T, class... Fields>
constexpr auto can_nest(int) -> decltype(T({std::declval<Fields>()...}), true) { return true; }
template <class T, class... Fields>
constexpr bool can_nest(...) { return false; }
template <class T, class... Fields>
constexpr bool can_make =
    std::is_constructible_v<T, Fields...> || can_build<T, Fields...>(0) || can_nest<T, Fields...>(0);

template <class... Types>
struct Parts {};

// Whether T is made from just these parts, and neither from fewer nor with a fraction for one.
template <class T, class... Given>
constexpr bool needs(Parts<>, Parts<Given...>) {
  return can_build<T, Given...>(0) && !can_build<T, Given..., int>(0);
}
template <class T, class Next, class... Rest, class... Given>
constexpr bool needs(Parts<Next, Rest...>, Parts<Given...> = {}) {
  return !can_make<T, Given...> && !can_make<T, Given..., float, Rest...> &&
         !can_make<T, Given..., double, Rest...> && !can_make<T, Given..., long double, Rest...> &&
         !can_make<T, Given..., std::atomic<double> &, Rest...> &&
         needs<T>(Parts<Rest...>{}, Parts<Given..., Next>{});
}

// An argument's parts have to be one of these lists, so a struct of any other shape fails.
template <class T, class N>
constexpr bool needs_whole_parts =
    needs<T>(Parts<N, N>{}) || needs<T>(Parts<N, N, N>{}) || needs<T>(Parts<N, N, N, N>{}) ||
    needs<T>(Parts<Well, Well>{}) || needs<T>(Parts<Well, Place, N>{});

template <class T>
constexpr bool has_sound_parts = needs_whole_parts<T, int> && needs_whole_parts<T, int64_t>;
template <>
constexpr bool has_sound_parts<Whole> = true;
template <>
constexpr bool has_sound_parts<Lanes> = true;

template <class T>
constexpr bool is_sound = !has_other_number<T>() && !takes_fraction<T> && has_sound_parts<T>;
template <class T>
constexpr bool is_sound<std::vector<T>> = is_sound<T>;

template <class Result, class... Arguments>
constexpr bool has_sound_arguments(Result (Stack::*)(Arguments...)) {
  return (is_sound<std::decay_t<Arguments>> && ...);
}

template <class Result, class... Arguments>
constexpr bool has_sound_arguments(Result (Stack::*)(Arguments...) const) {
  return (is_sound<std::decay_t<Arguments>> && ...);
}

template <class Result, class... Arguments>
constexpr bool has_sound_arguments(Result (*)(Arguments...)) {
  return (is_sound<std::decay_t<Arguments>> && ...);
}

// The check does find a `kind`, whether it comes first or deep in an item of a list.
static_assert(has_other_number<plates_Lanes>() && has_other_number<plates_Move>());
static_assert(!is_sound<plates_Lanes> && !is_sound<std::vector<plates_Move>>);

// It also finds a plain integer, which any floating-point number converts to.
static_assert(takes_fraction<int64_t> && !is_sound<int64_t>);

// The C header's structs fail it, so no argument may be made from one.
static_assert(!is_sound<plates_Well>);
static_assert(!can_make<Format, plates_Format> && !can_make<Column, plates_Column>);
static_assert(!can_make<Well, plates_Well> && !can_make<Place, plates_Well>);
static_assert(!can_make<Portion, plates_Portion> && !can_make<Move, plates_Move>);
static_assert(!can_make<Concentration, plates_Concentration>);

// Each of Stack's methods needs a line here.
static_assert(has_sound_arguments(&Stack::add_plate));
static_assert(has_sound_arguments(&Stack::fill));
static_assert(has_sound_arguments(&Stack::transfer));
static_assert(has_sound_arguments(&Stack::transfer_all));
static_assert(has_sound_arguments(&Stack::transfer_column));
static_assert(has_sound_arguments(&Stack::copy_plate));
static_assert(has_sound_arguments(&Stack::normalize));
static_assert(has_sound_arguments(&Stack::preview_normalize));
static_assert(has_sound_arguments(&Stack::normalize_plate));
static_assert(has_sound_arguments(&Stack::preview_normalize_plate));
static_assert(has_sound_arguments(&Stack::contents));
static_assert(has_sound_arguments(&Stack::concentration));
static_assert(has_sound_arguments(&Stack::diluent_needed));
static_assert(has_sound_arguments(&Stack::history_of));
static_assert(has_sound_arguments(&Stack::contributors));

// So does any other function or constructor that takes a number.
static_assert(has_sound_arguments(&Lanes::only));
static_assert(std::is_constructible_v<Place, int, int, int>);
static_assert(!std::is_constructible_v<Place, double, int, int>);
static_assert(!std::is_constructible_v<Place, int, double, int>);
static_assert(!std::is_constructible_v<Place, int, int, double>);

// A pair needs both of its wells, in braces or in parentheses.
static_assert(can_build<WellPair, Well, Well>(0) && std::is_constructible_v<WellPair, Well, Well>);
static_assert(!can_build<WellPair, Well>(0) && !can_build<WellPair, int, int, int>(0));

// Wells are never mistaken for numbers, so braces can pick among a caller's own overloads.
[[maybe_unused]] std::false_type is_move(Well) { return {}; }
[[maybe_unused]] std::true_type is_move(Move) { return {}; }
static_assert(decltype(is_move({Well{0, 0, 0}, Well{0, 0, 1}, 5}))::value);

// Unlike an argument, a result can be declared first and assigned later.
static_assert(std::is_default_constructible_v<Addition> && std::is_default_constructible_v<Mix>);
static_assert(std::is_default_constructible_v<PairLine>);

// `using namespace plates` leaves a planner these names for its own types.
struct Problem {};
struct Shortfall {};
static_assert(std::is_empty_v<Problem> && std::is_empty_v<Shortfall>);

}  // namespace
