#!/bin/sh
set -eu
# Builds the library, and runs its C++ callers. It runs in the package's folder.

stet build --lib c callcenter.stet -o dist/c
for part in rt try; do
  cc -O2 -c "dist/c/callcenter_$part.c" -o "dist/c/callcenter_$part.o"
done

# Compiles FOLDER/NAME.cpp as dist/NAME, with any further flags.
compile() {
  source=$1
  shift
  c++ -std=c++20 -Wall -Wextra -Werror -Idist/c -Ihosts/cpp "$@" "$source" \
    dist/c/*.o dist/c/libcallcenter.a -pthread -o "dist/$(basename "$source" .cpp)"
}

compile hosts/cpp/tests.cpp -O1
dist/tests

compile hosts/cpp/out_of_memory.cpp -O1
dist/out_of_memory

compile hosts/cpp/large_runs.cpp -O2
dist/large_runs

compile hosts/cpp/growth.cpp -O2
dist/growth

compile hosts/cpp/outage.cpp -O1
dist/outage > dist/outage.txt

# Each of the four plans counts the same 10,650 problems, however many calls they cause.
test "$(grep -c "^Week.*| *10650 " dist/outage.txt)" = 4

# The plan that closes at night both turns calls away and cuts them off.
test "$(awk '$1 == "Week" && $8 == "|" && $5 > 0 && $6 > 0' dist/outage.txt | wc -l)" -eq 1

# README.md's example prints the line in the block of text that follows it.
sed -n '/^```cpp$/,/^```$/p' README.md | grep -v '^```' > dist/example.cpp
compile dist/example.cpp
test "$(dist/example)" = "$(sed -n '/^```text$/{n;p;q;}' README.md)"
