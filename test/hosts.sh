#!/bin/sh
# Builds the library, and runs its C++ callers. It starts in the package's folder.
set -eu

out=tmp/hosts
stet build --lib c sightlines.stet -o $out

compile() {
  name=$1
  shift
  c++ -std=c++17 -Wall -Wextra -Werror -I$out "$@" hosts/cpp/$name.cpp $out/libsightlines.a -pthread -o $out/$name
}

# The sanitizers catch a result that the wrapper leaks or frees twice.
compile tests -O1 -fsanitize=address,undefined -fno-sanitize-recover=all
$out/tests

compile memory_tests -O1
$out/memory_tests

# README.md shows the example's source, and then what it prints in the first block of text.
first_block() { awk -v start="\`\`\`$1" 'inside && /^```/ { exit } inside; $0 == start { inside = 1 }' README.md; }
compile example -O1
first_block cpp | diff - hosts/cpp/example.cpp
$out/example >$out/example.txt
first_block text | diff - $out/example.txt

compile demo -O1
$out/demo | diff hosts/cpp/demo.expected -

# This holds every limit on time.
compile speed_tests -O2
$out/speed_tests

# This runs the largest maps and ranges, and only prints their times.
compile bench -O2
$out/bench
