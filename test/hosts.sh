#!/bin/sh
set -eu
# Builds the library, and runs its C++ callers. It runs in the package's folder.

stet build --lib c callcenter.stet -o dist/c
for part in rt try; do
  cc -O2 -c "dist/c/callcenter_$part.c" -o "dist/c/callcenter_$part.o"
done

# Compiles hosts/cpp/NAME.cpp, with any further flags.
compile() {
  name=$1
  shift
  c++ -std=c++20 -Wall -Wextra -Werror -Idist/c "$@" "hosts/cpp/$name.cpp" \
    dist/c/*.o dist/c/libcallcenter.a -pthread -o "dist/$name"
}

compile tests -O1
dist/tests

compile out_of_memory -O1
dist/out_of_memory

compile large_runs -O2
dist/large_runs

compile growth -O2
dist/growth

compile outage -O1
dist/outage > dist/outage.txt

# Each of the four plans counts the same 10,650 problems, however many calls they cause.
test "$(grep -c "^Week.*| *10650 " dist/outage.txt)" = 4

# The plan that closes at night both turns calls away and cuts them off.
test "$(awk '$1 == "Week" && $8 == "|" && $5 > 0 && $6 > 0' dist/outage.txt | wc -l)" -eq 1
