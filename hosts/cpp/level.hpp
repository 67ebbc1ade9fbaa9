// Generates dungeons for the demo and the tests. This stands in for an engine's own map.
#pragma once

#include <random>

#include "sightlines.hpp"

// Rooms with pillars, joined by doors that start closed. Walls and pillars are on even coordinates
// and doors on odd ones, so nothing is ever built in a doorway.
class Level {
 public:
  using Tile = sightlines::Tile;
  static constexpr char floor = '.', wall = '#', closed_door = '+', open_door = '\'';

  // Both sizes are odd, and at least 3.
  Level(int columns, int rows, unsigned seed)
      : width(columns), height(rows), marks_(std::size_t(columns) * rows, wall), random_(seed) {
    build(0, 0, width - 1, height - 1);
  }

  char &operator[](Tile tile) { return marks_[tile.y * width + tile.x]; }
  char operator[](Tile tile) const { return marks_[tile.y * width + tile.x]; }
  bool is_open(Tile tile) const { return !blocks((*this)[tile]); }

  sightlines::Dungeon dungeon(int range) const {
    std::vector<std::uint8_t> blocking;
    for (char mark : marks_) blocking.push_back(blocks(mark));
    return {width, height, blocking, range};
  }

  // The standard's distributions differ between compilers, and this doesn't.
  int below(std::size_t limit) { return int(random_() % limit); }

  Tile random_floor() { return {odd_between(0, width - 1), odd_between(0, height - 1)}; }

  Tile random_step(Tile from) {
    const Tile to{from.x + below(3) - 1, from.y + below(3) - 1};
    return is_open(to) ? to : from;
  }

  const int width, height;
  std::vector<Tile> doors;

 private:
  static bool blocks(char mark) { return mark == wall || mark == closed_door; }
  int odd_between(int low, int high) { return low + 1 + 2 * below((high - low) / 2); }
  int wall_between(int low, int high) { return low + 4 + 2 * below((high - low - 6) / 2); }

  // Fills the space inside four walls with one room, or with two parts and a door between them.
  void build(int left, int top, int right, int bottom) {
    const int across = right - left, down = bottom - top;
    if (across > 20 && across >= 2 * down) {
      const int x = wall_between(left, right);
      build(left, top, x, bottom);
      build(x, top, right, bottom);
      add_door({x, odd_between(top, bottom)});
    } else if (down > 10) {
      const int y = wall_between(top, bottom);
      build(left, top, right, y);
      build(left, y, right, bottom);
      add_door({odd_between(left, right), y});
    } else {
      for (int y = top + 1; y < bottom; y++) {
        for (int x = left + 1; x < right; x++) {
          const bool is_pillar = x % 2 == 0 && y % 2 == 0 && below(7) == 0;
          (*this)[{x, y}] = is_pillar ? wall : floor;
        }
      }
    }
  }

  void add_door(Tile tile) {
    (*this)[tile] = closed_door;
    doors.push_back(tile);
  }

  std::vector<char> marks_;
  std::mt19937 random_;
};
