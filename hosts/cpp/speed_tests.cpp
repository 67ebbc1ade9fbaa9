// Tests that a call's time grows only with the work that it has to do. Every limit on time is here.
#include <algorithm>
#include <map>

#include "expect.hpp"
#include "timing.hpp"

using Actions = std::vector<Action>;

constexpr Id crowd = 10'000;

static void operator+=(Actions &actions, const Actions &more) {
  actions.insert(actions.end(), more.begin(), more.end());
}

static void turns_of_steps_are_quick() {
  const TurnTimes times = time_turns(Level(1001, 1001, 1));
  std::printf("Steps: %.5f s for one, and for all %.3f s as a turn and %.3f s as single calls\n",
              times.one_steps.seconds, times.all_step.seconds, times.all_step_singly.seconds);
  EXPECT(times.one_steps.seconds < 0.0005);
  EXPECT(times.all_step.seconds <= 3 * times.all_step_singly.seconds);
}

static void one_turn_lays_out_a_level_and_fills_it() {
  Level level(1001, 1001, 1);
  Actions layout, arrivals;
  for (int y = 0; y < level.height; y++) {
    for (int x = 0; x < level.width; x++) {
      if (level.is_open({x, y})) layout.push_back(Action::open_door({x, y}));
    }
  }
  for (Id id = 0; id < crowd; id++) arrivals.push_back(Action::add(id, level.random_floor()));
  Actions both = layout;
  both += arrivals;

  const std::vector<std::uint8_t> solid(1001 * 1001, 1);
  Best one_turn, two_turns;
  TurnReport report;
  for (int round = 0; round < 5; round++) {
    Dungeon one(1001, 1001, solid, 12), two(1001, 1001, solid, 12);
    two_turns.time([&] { two.play(layout), two.play(arrivals); });
    report = {};
    one_turn.time([&] { report = one.play(both); });
  }

  Dungeon singly = level.dungeon(12);
  std::map<Tile, Ids> seen_by;
  for (const Action &arrival : arrivals) {
    for (Tile tile : singly.add(arrival.character, arrival.tile).entered) seen_by[tile].push_back(arrival.character);
  }
  EXPECT(report.doors.size() == 758'520 && report.views.size() == crowd);
  for (const DoorChange &door : report.doors) EXPECT(door.is_open && door.witnesses == seen_by[door.tile]);

  std::printf("A level and its characters: %.2f s as one turn, %.2f s as two\n", one_turn.seconds, two_turns.seconds);
  EXPECT(one_turn.seconds <= 3 * two_turns.seconds);
}

static void closing_tiles_that_nobody_sees_is_quick() {
  std::vector<std::uint8_t> blocking(1001 * 1001);
  std::fill_n(blocking.begin() + 800 * 1001, 1001, 1);
  Dungeon dungeon(1001, 1001, blocking, 12);
  std::mt19937 random(1);
  for (Id id = 0; id < crowd; id++) dungeon.add(id, {int(random() % 1001), int(random() % 780)});

  Actions closing, opening;
  for (int y = 900; y < 1000; y++) {
    for (int x = 0; x < 1000; x++) {
      closing.push_back(Action::close_door({x, y}));
      opening.push_back(Action::open_door({x, y}));
    }
  }

  Best turn;
  for (int round = 0; round < 5; round++) {
    TurnReport report;
    turn.time([&] { report = dungeon.play(closing); });
    EXPECT(report.doors.size() == 100'000 && report.views.empty() && report.met.empty() && report.parted.empty());
    for (const DoorChange &door : report.doors) EXPECT(!door.is_open && door.witnesses.empty());
    dungeon.play(opening);
  }

  std::printf("Closing 100,000 unseen tiles: %.3f s\n", turn.seconds);
  EXPECT(turn.seconds < 0.3);
}

// The next test mixes doors and characters in many ways. Its characters live on the even rows of 300 by
// 200 tiles, in a corner of the map, and there are three doors for each of them.
namespace mixes {

constexpr int side = 600, doors_each = 3;
constexpr Tile gate{side - 1, side - 1};

static Tile home_of(Id id) { return {id % 100 * 3, id / 100 * 2}; }

// Where the nth door is.
struct Site {
  const char *name;
  Tile (*door)(int n);
};

static const Site sites[] = {
    {"among them", [](int n) { return Tile{n % 300, n / 300 * 2 + 1}; }},
    {"beside them", [](int n) { return Tile{400 + n % 150, n / 150}; }},
    {"below them", [](int n) { return Tile{n % 300, 400 + n / 300}; }},
    {"all at the gate", [](int) { return gate; }},
};

// What each character does.
struct Deed {
  const char *name;
  bool starts_at_home;
  Actions (*actions)(Id id);
};

static const Deed deeds[] = {
    {"stay", true, [](Id) { return Actions{}; }},
    {"arrive", false, [](Id id) { return Actions{Action::add(id, home_of(id))}; }},
    {"leave", true, [](Id id) { return Actions{Action::remove(id)}; }},
    {"squint", true, [](Id id) { return Actions{Action::set_range(id, 1)}; }},
    {"visit the gate", true, [](Id id) { return Actions{Action::move(id, gate), Action::move(id, home_of(id))}; }},
};

struct Mix {
  Site site;
  Deed deed;
  bool is_opening;
  Id batch;  // How many characters act before their doors move.

  // Each door starts the other way from how it ends, except the gate, which starts and ends open.
  std::vector<std::uint8_t> blocking() const {
    std::vector<std::uint8_t> tiles(side * side);
    for (int n = 0; n < crowd * doors_each; n++) {
      const Tile door = site.door(n);
      tiles[door.y * side + door.x] = is_opening && door != gate;
    }
    return tiles;
  }

  // Moves the doors of the characters from `first` up to `end`.
  Actions door_actions(Id first, Id end) const {
    Actions actions;
    for (int n = first * doors_each; n < end * doors_each; n++) {
      const Tile door = site.door(n);
      actions += door == gate ? Actions{Action::close_door(gate), Action::open_door(gate)}
                              : Actions{Action::set_door(door, is_opening)};
    }
    return actions;
  }

  Actions whole_turn() const {
    Actions actions;
    for (Id first = 0; first < crowd; first += batch) {
      for (Id id = first; id < first + batch; id++) actions += deed.actions(id);
      actions += door_actions(first, first + batch);
    }
    return actions;
  }
};

// A turn should cost about what its doors do with nobody there, plus what adding its characters does
// with no doors. Any work for each pair of a door and a character would take many times that.
static void expect_to_add_up(const Mix &mix) {
  const std::vector<std::uint8_t> blocking = mix.blocking();
  const auto new_dungeon = [&] { return Dungeon(side, side, blocking, 2); };
  const Actions just_doors = mix.door_actions(0, crowd), whole_turn = mix.whole_turn();
  Actions arrivals;
  for (Id id = 0; id < crowd; id++) arrivals.push_back(Action::add(id, home_of(id)));

  Best apart, together;
  for (int round = 0; round < 5; round++) {
    Dungeon for_doors = new_dungeon(), for_characters = new_dungeon(), for_both = new_dungeon();
    if (mix.deed.starts_at_home) for_both.play(arrivals);
    apart.time([&] { for_doors.play(just_doors), for_characters.play(arrivals); });
    together.time([&] { for_both.play(whole_turn); });
    if (together.seconds <= 4 * apart.seconds) return;
  }

  std::fprintf(stderr, "Characters %s in batches of %d, while doors %s %s: %.3f s together and %.3f s apart\n",
               mix.deed.name, int(mix.batch), mix.is_opening ? "open" : "close", mix.site.name, together.seconds,
               apart.seconds);
  std::exit(1);
}

}  // namespace mixes

static void doors_and_characters_add_up() {
  for (const mixes::Site &site : mixes::sites) {
    for (const mixes::Deed &deed : mixes::deeds) {
      for (bool is_opening : {false, true}) {
        for (Id batch : {Id{1}, crowd}) mixes::expect_to_add_up({site, deed, is_opening, batch});
      }
    }
  }
}

static double time_steps_in_a_sealed_cell(int range) {
  constexpr int width = 1'000'000, x = 500'000;
  std::vector<std::uint8_t> blocking(width * 3, 1);
  blocking[width + x] = blocking[width + x + 1] = 0;
  Dungeon dungeon(width, 3, blocking, range);

  Tiles cell;
  for (int at = 0; at < 12; at++) cell.push_back({x - 1 + at % 4, at / 4});
  EXPECT(dungeon.add(1, {x, 1}).entered == cell);

  Best steps;
  for (int round = 0; round < 200; round++) {
    steps.time([&] {
      for (int to : {x + 1, x}) {
        const ViewChange change = dungeon.move(1, {to, 1});
        EXPECT(change.entered.empty() && change.left.empty());
      }
    });
  }
  return steps.seconds;
}

static void a_view_ends_where_its_light_does() {
  EXPECT(time_steps_in_a_sealed_cell(INT32_MAX) <= 10 * time_steps_in_a_sealed_cell(12));
}

// Times a door that's walled in, on a map of scattered pillars.
static double time_an_unlit_door(unsigned pillars_percent, int range) {
  constexpr int side = 201;
  std::mt19937 random(1);
  std::vector<std::uint8_t> blocking(side * side);
  for (auto &tile : blocking) tile = random() % 100 < pillars_percent;
  blocking[1] = blocking[side] = blocking[side + 1] = 1;

  Dungeon dungeon(side, side, blocking, range);
  for (Id id = 0; id < 200; id++) {
    const Tile tile{id % 20 * 10 + 5, id / 20 * 20 + 10};
    if (!blocking[tile.y * side + tile.x]) dungeon.add(id, tile);
  }

  Best door;
  for (int turn = 0; turn < 200; turn++) door.time([&] { EXPECT(dungeon.set_door({0, 0}, turn % 2).empty()); });
  return door.seconds;
}

// An open field has the most tiles in sight, and pillars have the most that are only grazed.
static void an_unlit_door_is_quick_however_far_they_see() {
  for (unsigned percent : {0, 2, 10, 30}) {
    const double nearsighted = time_an_unlit_door(percent, 1);
    for (int range : {30, 100, INT32_MAX}) EXPECT(time_an_unlit_door(percent, range) < 20 * nearsighted);
  }
}

int main() {
  a_view_ends_where_its_light_does();
  an_unlit_door_is_quick_however_far_they_see();
  turns_of_steps_are_quick();
  doors_and_characters_add_up();
  closing_tiles_that_nobody_sees_is_quick();
  one_turn_lays_out_a_level_and_fills_it();
  std::puts("The speed tests passed.");
}
