// Tests that a call's time grows only with the work that it has to do. Every limit on time is here.
#include <algorithm>
#include <map>

#include "expect.hpp"
#include "timing.hpp"

using Actions = std::vector<Action>;

constexpr Id crowd = 10'000;

static Actions operator+(Actions first, const Actions &second) {
  first.insert(first.end(), second.begin(), second.end());
  return first;
}

static void turns_of_steps_are_quick() {
  const TurnTimes times = time_turns(Level(1001, 1001, 1));
  std::printf("Steps: %.5f s for one, and for all %.3f s as a turn and %.3f s as single calls\n",
              times.one_steps.seconds, times.all_step.seconds, times.all_step_singly.seconds);
  EXPECT(times.one_steps.seconds < 0.0005);
  EXPECT(times.all_step.seconds <= 3 * times.all_step_singly.seconds);
}

static void one_turn_lays_out_a_level_and_fills_it() {
  Level level(1001, 1001, 1);
  Actions layout, arrivals;
  for (int y = 0; y < level.height; y++) {
    for (int x = 0; x < level.width; x++) {
      if (level.is_open({x, y})) layout.push_back(Action::open_door({x, y}));
    }
  }
  for (Id id = 0; id < crowd; id++) arrivals.push_back(Action::add(id, level.random_floor()));
  const Actions both = layout + arrivals;

  const std::vector<std::uint8_t> solid(1001 * 1001, 1);
  Best one_turn, two_turns;
  TurnReport report;
  for (int round = 0; round < 5; round++) {
    Dungeon one(1001, 1001, solid, 12), two(1001, 1001, solid, 12);
    two_turns.time([&] { two.play(layout), two.play(arrivals); });
    report = {};
    one_turn.time([&] { report = one.play(both); });
  }

  Dungeon singly = level.dungeon(12);
  std::map<Tile, Ids> seen_by;
  for (const Action &arrival : arrivals) {
    for (Tile tile : singly.add(arrival.character, arrival.tile).entered) seen_by[tile].push_back(arrival.character);
  }
  EXPECT(report.doors.size() == 758'520 && report.views.size() == crowd);
  for (const DoorChange &door : report.doors) EXPECT(door.is_open && door.witnesses == seen_by[door.tile]);

  std::printf("A level and its characters: %.2f s as one turn, %.2f s as two\n", one_turn.seconds, two_turns.seconds);
  EXPECT(one_turn.seconds <= 3 * two_turns.seconds);
}

static void closing_tiles_that_nobody_sees_is_quick() {
  std::vector<std::uint8_t> blocking(1001 * 1001);
  std::fill_n(blocking.begin() + 800 * 1001, 1001, 1);
  Dungeon dungeon(1001, 1001, blocking, 12);
  std::mt19937 random(1);
  for (Id id = 0; id < crowd; id++) dungeon.add(id, {int(random() % 1001), int(random() % 780)});

  Actions closing, opening;
  for (int y = 900; y < 1000; y++) {
    for (int x = 0; x < 1000; x++) {
      closing.push_back(Action::close_door({x, y}));
      opening.push_back(Action::open_door({x, y}));
    }
  }

  Best turn;
  for (int round = 0; round < 5; round++) {
    TurnReport report;
    turn.time([&] { report = dungeon.play(closing); });
    EXPECT(report.doors.size() == 100'000 && report.views.empty() && report.met.empty() && report.parted.empty());
    for (const DoorChange &door : report.doors) EXPECT(!door.is_open && door.witnesses.empty());
    dungeon.play(opening);
  }

  std::printf("Closing 100,000 unseen tiles: %.3f s\n", turn.seconds);
  EXPECT(turn.seconds < 0.3);
}

// For the next test, the characters live on the even rows of 300 by 200 tiles, in a corner of the map.
constexpr int side = 600, doors_each = 3;
constexpr Tile gate{side - 1, side - 1};

static Tile home_of(Id id) { return {id % 100 * 3, id / 100 * 2}; }

enum Doors { among_them, beside_them, below_them, just_the_gate };
enum Deed { stay, arrive, leave, squint, visit_the_gate };

static Tile door_at(Doors doors, int at) {
  if (doors == among_them) return {at % 300, at / 300 * 2 + 1};
  if (doors == beside_them) return {400 + at % 150, at / 150};
  return doors == below_them ? Tile{at % 300, 400 + at / 300} : gate;
}

static Actions actions_of(Deed deed, Id id) {
  if (deed == arrive) return {Action::add(id, home_of(id))};
  if (deed == leave) return {Action::remove(id)};
  if (deed == squint) return {Action::set_range(id, 1)};
  return deed == visit_the_gate ? Actions{Action::move(id, gate), Action::move(id, home_of(id))} : Actions{};
}

// A turn should cost about what its doors do with nobody there, plus what its characters do with no
// doors. Any work for each pair of a door and a character would take many times that.
static void doors_and_characters_add_up(Doors doors, bool is_opening, Deed deed, int batch) {
  std::vector<std::uint8_t> blocking(side * side);
  Actions just_doors, arrivals, mixed;
  for (Id first = 0; first < crowd; first += batch) {
    for (Id id = first; id < first + batch; id++) {
      arrivals.push_back(Action::add(id, home_of(id)));
      mixed = std::move(mixed) + actions_of(deed, id);
    }
    for (int at = first * doors_each; at < (first + batch) * doors_each; at++) {
      const Tile door = door_at(doors, at);
      blocking[door.y * side + door.x] = is_opening && door != gate;
      const Actions swing = door == gate ? Actions{Action::close_door(gate), Action::open_door(gate)}
                                         : Actions{Action::set_door(door, is_opening)};
      just_doors = std::move(just_doors) + swing;
      mixed = std::move(mixed) + swing;
    }
  }

  Best apart, together;
  for (int round = 0; round < 5; round++) {
    Dungeon empty(side, side, blocking, 2), still(side, side, blocking, 2), busy(side, side, blocking, 2);
    if (deed != arrive) busy.play(arrivals);
    apart.time([&] { empty.play(just_doors), still.play(arrivals); });
    together.time([&] { busy.play(mixed); });
    if (together.seconds <= 4 * apart.seconds) return;
  }

  std::fprintf(stderr, "Doors %d, opening %d, deed %d, in batches of %d: %.3f s together and %.3f s apart\n", doors,
               is_opening, deed, batch, together.seconds, apart.seconds);
  std::exit(1);
}

static double time_steps_in_a_sealed_cell(int range) {
  constexpr int width = 1'000'000, x = 500'000;
  std::vector<std::uint8_t> blocking(width * 3, 1);
  blocking[width + x] = blocking[width + x + 1] = 0;
  Dungeon dungeon(width, 3, blocking, range);

  Tiles cell;
  for (int at = 0; at < 12; at++) cell.push_back({x - 1 + at % 4, at / 4});
  EXPECT(dungeon.add(1, {x, 1}).entered == cell);

  Best steps;
  for (int round = 0; round < 200; round++) {
    steps.time([&] {
      for (int to : {x + 1, x}) {
        const ViewChange change = dungeon.move(1, {to, 1});
        EXPECT(change.entered.empty() && change.left.empty());
      }
    });
  }
  return steps.seconds;
}

static void a_view_ends_where_its_light_does() {
  EXPECT(time_steps_in_a_sealed_cell(INT32_MAX) <= 10 * time_steps_in_a_sealed_cell(12));
}

// Times a door that's walled in, on a map of scattered pillars.
static double time_an_unlit_door(unsigned pillars_percent, int range) {
  constexpr int side = 201;
  std::mt19937 random(1);
  std::vector<std::uint8_t> blocking(side * side);
  for (auto &tile : blocking) tile = random() % 100 < pillars_percent;
  blocking[1] = blocking[side] = blocking[side + 1] = 1;

  Dungeon dungeon(side, side, blocking, range);
  for (Id id = 0; id < 200; id++) {
    const Tile tile{id % 20 * 10 + 5, id / 20 * 20 + 10};
    if (!blocking[tile.y * side + tile.x]) dungeon.add(id, tile);
  }

  Best door;
  for (int turn = 0; turn < 200; turn++) door.time([&] { EXPECT(dungeon.set_door({0, 0}, turn % 2).empty()); });
  return door.seconds;
}

// An open field has the most tiles in sight, and pillars have the most that are only grazed.
static void an_unlit_door_is_quick_however_far_they_see() {
  for (unsigned percent : {0, 2, 10, 30}) {
    const double nearsighted = time_an_unlit_door(percent, 1);
    for (int range : {30, 100, INT32_MAX}) EXPECT(time_an_unlit_door(percent, range) < 20 * nearsighted);
  }
}

int main() {
  a_view_ends_where_its_light_does();
  an_unlit_door_is_quick_however_far_they_see();
  turns_of_steps_are_quick();
  for (Doors doors : {among_them, beside_them, below_them, just_the_gate}) {
    for (Deed deed : {stay, arrive, leave, squint, visit_the_gate}) {
      for (bool is_opening : {false, true}) {
        for (int batch : {1, int{crowd}}) doors_and_characters_add_up(doors, is_opening, deed, batch);
      }
    }
  }
  closing_tiles_that_nobody_sees_is_quick();
  one_turn_lays_out_a_level_and_fills_it();
  std::puts("The speed tests passed.");
}
