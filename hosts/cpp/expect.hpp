// What the C++ tests share.
#pragma once

#include <cstdio>
#include <cstdlib>

#include "sightlines.hpp"

using namespace sightlines;
using Tiles = std::vector<Tile>;
using Ids = std::vector<Id>;
using Pairs = std::vector<Pair>;

#define EXPECT(...) expect((__VA_ARGS__), #__VA_ARGS__, __FILE__, __LINE__)

inline void expect(bool is_true, const char *text, const char *file, int line) {
  if (is_true) return;
  std::fprintf(stderr, "%s:%d: failed: %s\n", file, line, text);
  std::exit(1);
}

template <typename Call>
inline bool is_refused(Problem problem, Call call) {
  try {
    call();
  } catch (const Refused &refused) {
    return refused.problem == problem;
  }
  return false;
}

inline Ids characters_in(const std::vector<ViewChange> &changes) {
  Ids ids;
  for (const ViewChange &change : changes) ids.push_back(change.character);
  return ids;
}
