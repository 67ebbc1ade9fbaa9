#!/bin/sh
# Runs engines of several modules, linked as README.md says. It starts in the package's folder.
set -eu

sources=$PWD/hosts/cpp/modules
stet build --lib c sightlines.stet -o tmp/modules/archive
cd tmp/modules/archive

compile() { c++ -std=c++17 -Wall -Wextra -Werror -I. "$@" -pthread -ldl; }

compile -O2 -fPIC -shared "$sources/game.cpp" libsightlines.a -o libgame.so
cp libgame.so plugin.so
compile -O2 "$sources/engine.cpp" libsightlines.a ./libgame.so -o engine
compile -O2 "$sources/loader.cpp" -o loader
./engine
./loader
