#!/bin/sh
# Runs engines of several modules. It starts in the package's folder.
set -eu

sources=$PWD/hosts/cpp
stet build --lib c sightlines.stet -o tmp/modules/archive
cd tmp/modules

archive="-Iarchive archive/libsightlines.a"

compile() {
  name=$1
  shift
  c++ -std=c++17 -Wall -Wextra -Werror "$sources/modules/$name.cpp" "$@" -pthread -ldl
}

build_game() {
  echo "Game code: $*"
  compile game -fPIC -shared "$@" -o libgame.so
  cp libgame.so plugin.so
}

build_engine() {
  echo "Engine: $*"
  compile engine "$@" ./libgame.so -o engine
}

compile loader -o loader

# The flags decide which module's copy of each of the wrapper's functions a call runs.
for flags in -O2 -O0 "-O0 -fvisibility=hidden"; do
  # This is how README.md says to link.
  build_game $flags $archive
  build_engine $flags $archive
  ./engine one-copy
  ./loader
done
