// What the C++ tests share.
#pragma once

#include <cstdio>
#include <cstdlib>

#include "plates.hpp"

#define EXPECT(condition)                                             \
  do {                                                                \
    if (!(condition)) {                                               \
      std::printf("%s:%d: failed: %s\n", __FILE__, __LINE__, #condition); \
      std::exit(1);                                                   \
    }                                                                 \
  } while (false)

#define EXPECT_REFUSED(call, why) EXPECT(refusal([&] { call; }).problem.kind == plates_Problem_##why)

template <class Call>
plates::Refused refusal(Call call) {
  try {
    call();
  } catch (const plates::Refused &refused) {
    return refused;
  }
  std::puts("failed: a call should have been refused");
  std::exit(1);
}

inline bool is_at(plates::Well well, plates::Well other) {
  return well.plate == other.plate && well.row == other.row && well.column == other.column;
}
