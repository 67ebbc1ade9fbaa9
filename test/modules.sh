#!/bin/sh
# Runs engines of several modules. It starts in the package's folder.
set -eu

sources=$PWD/hosts/cpp
stet build --lib c sightlines.stet -o tmp/modules/archive
stet build --lib c --shared sightlines.stet -o tmp/modules/shared
cd tmp/modules

archive="-Iarchive archive/libsightlines.a"
shared="-Ishared -Lshared -lsightlines -Wl,-rpath,\$ORIGIN/shared"

compile() {
  name=$1
  shift
  c++ -std=c++17 -Wall -Wextra -Werror "$sources/modules/$name.cpp" "$@" -pthread -ldl
}

build_game() {
  echo "Game code: $*"
  compile game -fPIC -shared "$@" -o libgame.so
  cp libgame.so plugin.so
}

build_engine() {
  echo "Engine: $*"
  compile engine "$@" ./libgame.so -o engine
}

# The loader's plugin always gets a new copy of the archive when it's reloaded.
expect_own_copies_to_stop() {
  ./engine own-copies 2>stops.log || { tail -n 1 stops.log && exit 1; }
  status=0
  ./loader 2>stops.log || status=$?
  [ $status = 134 ]
  grep -q "^sightlines: this Dungeon was made by another copy of the library" stops.log
}

ulimit -c 0
compile loader -o loader

# The flags decide which module's copy of each of the wrapper's functions a call runs.
for flags in -O2 -O0 "-O0 -fvisibility=hidden"; do
  # This is how README.md says to link.
  build_game $flags $shared
  build_engine $flags $shared
  ./engine one-copy
  ./loader

  build_game $flags $archive
  expect_own_copies_to_stop
  build_engine $flags $archive
  expect_own_copies_to_stop
done
