// Passes stacks between a planner and a shared library that each link their own copy of libplates.a.
// test/sharing.sh compiles this file as both, and gives the planner the shared library's path.
#include <dlfcn.h>

#include <random>
#include <sstream>
#include <thread>

#include "expect.hpp"
#include "plates.hpp"

using namespace plates;

namespace {

constexpr int64_t dye = 1;
constexpr Well a1{0, 0, 0};

Stack make() {
  Stack stack;
  for (int n = 0; n < 2; n++) stack.add_plate({8, 12, 200, 10});
  stack.add_plate({1, 1, 10'000, 100});
  return stack;
}

void fill_wells(Stack &stack, int count) {
  for (int n = 0; n < count; n++) stack.fill({0, n % 8, n / 8}, 150, {{dye, 1500}});
}

void expect_a_full_well(Stack &stack) {
  EXPECT(stack.contents(a1).volume == 150 && stack.history_of(a1).size() == 1);
  auto problem = refusal([&] { stack.fill(a1, 200); }).problem;
  EXPECT(problem.kind == plates_Problem_overflow && problem.overflow.available == 50);
}

void fill_ingredients(Stack &stack) {
  std::vector<Portion> portions;
  for (int n = 1; n <= 20; n++) portions.push_back({n, 100 * n});
  stack.fill(a1, 100, portions);
}

void expect_the_ingredients(const Stack &stack) {
  for (int n = 1; n <= 20; n++) {
    Concentration found = stack.concentration(a1, n);
    EXPECT(found.amount == 100 * n && found.volume == 100);
  }
}

std::ostream &operator<<(std::ostream &out, Well well) {
  return out << well.plate << "," << well.row << "," << well.column;
}

std::ostream &operator<<(std::ostream &out, Portion portion) {
  return out << portion.amount << " of " << portion.ingredient;
}

std::ostream &operator<<(std::ostream &out, const Addition &addition) {
  return out << addition.step << ": " << addition.volume << " to " << addition.to;
}

std::ostream &operator<<(std::ostream &out, const PairLine &line) {
  if (line.skipped) return out << "skipped " << int(*line.skipped);
  return out << line.made->sample_volume << " + " << line.made->diluent_volume;
}

template <class Item>
std::ostream &operator<<(std::ostream &out, const std::vector<Item> &items) {
  for (const Item &item : items) out << item << "; ";
  return out;
}

// Each of Stack's methods needs a case in `call`.
constexpr int method_count = 15;

// Calls a method with arguments that the seed picks, and returns its answer or its refusal.
std::string call(Stack &stack, int method, unsigned seed) {
  std::mt19937 random(seed);
  auto any_well = [&] { return Well{int(random() % 2), int(random() % 8), int(random() % 12)}; };
  Well a = any_well(), b = any_well(), trough{2, 0, 0};
  int64_t volume = 1 + random() % 3, ingredient = random() % 20;
  Lanes all = Lanes::all();
  std::vector<Portion> portions;
  for (int n = 0; n < 20; n++) portions.push_back({n, int(random() % 1000)});

  std::ostringstream out;
  try {
    int64_t fresh = stack.add_plate({8, 12, 200, 10});
    std::vector<WellPair> pairs{{a, {fresh, 0, 0}}, {b, {fresh, 1, 0}}};
    switch (method) {
      case 0: out << fresh << " " << stack.fill(trough, 1000); break;
      case 1: out << stack.fill(a, 20 * volume, portions); break;
      case 2: out << stack.transfer(a, b, volume); break;
      case 3: out << stack.transfer_all({{a, b, volume}, {b, Place::waste(), 1}}); break;
      case 4: out << stack.transfer_column({2, 0}, {b.plate, b.column}, all, volume); break;
      case 5: out << stack.copy_plate(random() % 3, b.plate, all, all, volume); break;
      case 6: out << stack.normalize(pairs, trough, ingredient, {2, 1}, 20).lines; break;
      case 7: out << stack.preview_normalize(pairs, trough, ingredient, {2, 1}, 20); break;
      case 8: out << stack.normalize_plate(0, fresh, all, all, trough, dye, {2, 1}, 9).lines; break;
      case 9: out << stack.preview_normalize_plate(0, fresh, all, all, trough, dye, {2, 1}, 9); break;
      case 10: out << stack.contents(a).volume << " " << stack.contents(a).portions; break;
      case 11: out << stack.concentration(a, ingredient).amount; break;
      case 12: out << stack.diluent_needed(a, ingredient, {5, 1}); break;
      case 13: out << stack.history_of(a); break;
      case 14: out << stack.contributors(a); break;
    }
  } catch (const Refused &refused) {
    return std::string("refused: ") + refused.what();
  }
  return out.str();
}

// The functions above, as one part of the program has them.
struct Part {
  decltype(&::make) make = ::make;
  decltype(&::fill_wells) fill_wells = ::fill_wells;
  decltype(&::expect_a_full_well) expect_a_full_well = ::expect_a_full_well;
  decltype(&::fill_ingredients) fill_ingredients = ::fill_ingredients;
  decltype(&::expect_the_ingredients) expect_the_ingredients = ::expect_the_ingredients;
  decltype(&::call) call = ::call;
};

constexpr Part here;

}  // namespace

#ifdef IS_SHARED_LIBRARY

extern "C" [[gnu::visibility("default")]] const void *shared_part() { return &here; }

#else

static Part part_in(void *library) {
  EXPECT(library);
  auto shared_part = reinterpret_cast<const void *(*)()>(dlsym(library, "shared_part"));
  return *static_cast<const Part *>(shared_part());
}

static void any_part_can_make_fill_or_read_a_stack(Part there) {
  for (Part maker : {here, there}) {
    for (auto [filler, reader] : {std::pair(there, here), std::pair(here, there)}) {
      for (int count : {1, 8, 9, 96}) {
        Stack stack = maker.make();
        filler.fill_wells(stack, count);
        reader.expect_a_full_well(stack);
      }

      Stack stack = maker.make();
      filler.fill_ingredients(stack);
      reader.expect_the_ingredients(stack);
    }
  }
}

// Each part makes a stack. Those get calls from both parts, and now and then change places.
static void shared_stacks_answer_as_a_single_programs_do(Part there) {
  std::mt19937 random(1);
  int accepted[method_count] = {};
  for (int protocol = 0; protocol < 10; protocol++) {
    Stack shared[] = {here.make(), there.make()}, alone[] = {here.make(), here.make()};
    for (int n = 0; n < 1000; n++) {
      int method = random() % method_count;
      unsigned seed = random();
      std::string answer = (random() % 2 ? here : there).call(shared[0], method, seed);
      EXPECT(answer == here.call(alone[0], method, seed));
      if (answer.find("refused") == std::string::npos) accepted[method]++;
      if (random() % 20 == 0) {
        std::swap(shared[0], shared[1]);
        std::swap(alone[0], alone[1]);
      }
    }
  }
  for (int count : accepted) EXPECT(count > 0);
}

static void both_parts_can_read_at_once(Part there) {
  Stack stack = there.make();
  here.fill_ingredients(stack);
  std::vector<std::thread> readers;
  for (Part reader : {here, there, here, there}) {
    readers.emplace_back([&stack, reader] {
      for (int n = 0; n < 1000; n++) reader.expect_the_ingredients(stack);
    });
  }
  for (std::thread &reader : readers) reader.join();
}

static void a_stack_works_after_its_maker_is_closed(void *library) {
  Stack stack = part_in(library).make();
  part_in(library).fill_wells(stack, 96);
  EXPECT(dlclose(library) == 0);
  here.expect_a_full_well(stack);
}

int main(int, char **arguments) {
  void *library = dlopen(arguments[1], RTLD_NOW);
  shared_stacks_answer_as_a_single_programs_do(part_in(library));
  any_part_can_make_fill_or_read_a_stack(part_in(library));
  both_parts_can_read_at_once(part_in(library));
  a_stack_works_after_its_maker_is_closed(library);
}

#endif
