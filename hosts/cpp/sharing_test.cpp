// Passes stacks between a planner and a shared library that each link their own copy of libplates.a.
// test/sharing.sh compiles this file as both, and gives the planner the shared library's path.
#include <dlfcn.h>

#include "expect.hpp"
#include "plates.hpp"

using namespace plates;

namespace {

constexpr int64_t dye = 1;
constexpr Well a1{0, 0, 0};

Stack make() {
  Stack stack;
  for (int n = 0; n < 2; n++) stack.add_plate({8, 12, 200, 10});
  stack.add_plate({1, 1, 10'000, 100});
  return stack;
}

void fill_wells(Stack &stack, int count) {
  for (int n = 0; n < count; n++) stack.fill({0, n % 8, n / 8}, 150, {{dye, 1500}});
}

void expect_a_full_well(Stack &stack) {
  EXPECT(stack.contents(a1).volume == 150 && stack.history_of(a1).size() == 1);
  auto problem = refusal([&] { stack.fill(a1, 200); }).problem;
  EXPECT(problem.kind == plates_Problem_overflow && problem.overflow.available == 50);
}

void fill_ingredients(Stack &stack) {
  std::vector<Portion> portions;
  for (int n = 1; n <= 20; n++) portions.push_back({n, 100 * n});
  stack.fill(a1, 100, portions);
}

void expect_the_ingredients(const Stack &stack) {
  for (int n = 1; n <= 20; n++) {
    Concentration found = stack.concentration(a1, n);
    EXPECT(found.amount == 100 * n && found.volume == 100);
  }
}

// The functions above, as one part of the program has them.
struct Part {
  decltype(&::make) make = ::make;
  decltype(&::fill_wells) fill_wells = ::fill_wells;
  decltype(&::expect_a_full_well) expect_a_full_well = ::expect_a_full_well;
  decltype(&::fill_ingredients) fill_ingredients = ::fill_ingredients;
  decltype(&::expect_the_ingredients) expect_the_ingredients = ::expect_the_ingredients;
};

constexpr Part here;

}  // namespace

#ifdef IS_SHARED_LIBRARY

extern "C" [[gnu::visibility("default")]] const void *shared_part() { return &here; }

#else

static Part part_in(void *library) {
  EXPECT(library);
  auto shared_part = reinterpret_cast<const void *(*)()>(dlsym(library, "shared_part"));
  return *static_cast<const Part *>(shared_part());
}

static void any_part_can_make_fill_or_read_a_stack(Part there) {
  for (Part maker : {here, there}) {
    for (auto [filler, reader] : {std::pair(there, here), std::pair(here, there)}) {
      for (int count : {1, 8, 9, 96}) {
        Stack stack = maker.make();
        filler.fill_wells(stack, count);
        reader.expect_a_full_well(stack);
      }

      Stack stack = maker.make();
      filler.fill_ingredients(stack);
      reader.expect_the_ingredients(stack);
    }
  }
}

int main(int, char **arguments) {
  void *library = dlopen(arguments[1], RTLD_NOW);
  any_part_can_make_fill_or_read_a_stack(part_in(library));
}

#endif
