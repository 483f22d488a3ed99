#!/bin/sh
# Runs the two programs in README.md, and compares what they print with what it shows.
set -eu
mkdir -p tmp

# Prints a block of README.md, given its language and which of those it is.
block() {
  awk -v fence="\`\`\`$1" -v wanted="$2" '
    /^```/ { inside = $0 == fence && ++seen == wanted; next }
    inside { sub("local/forkchoice", "forkchoice"); print }
  ' README.md
}

block stet 1 > tmp/readme_1.stet

# The second program uses the first one's hall.
{ block stet 2; block stet 1 | sed '/^import/d; /^fn main/,$d'; } > tmp/readme_2.stet

for number in 1 2; do
  stet run "tmp/readme_$number.stet" > tmp/readme.out
  block text "$number" | diff - tmp/readme.out
done
