#!/bin/sh
# Runs the two examples that README.md begins with, in a copy of the project.
. "$(dirname "$0")/helpers.sh"

# Prints one of README.md's fenced blocks, counting from 1.
block() {
  awk -v wanted="$1" '/^```/ { fences++; next } fences == 2 * wanted - 1' "$project/README.md"
}

mkdir -p library/tmp
cd library
cp -r "$project/src" "$project/examples" "$project"/*.stet .

# The command is built already.
cp "$PROGRAM" tmp/main
expect_exit 1 sh -c "$(block 1 | grep -vx 'stet build')"
block 2 > beginning
head -n "$(wc -l < beginning)" out | diff beginning -

eval "$(block 3)" > /dev/null
block 4 > src/main.stet
stet run > out
block 5 | diff - out
