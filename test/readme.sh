#!/bin/sh
# Runs the programs in README.md, and compares what they print with what it shows.
set -eu
mkdir -p tmp

# Prints a block of README.md, given its language and which of those it is.
block() {
  awk -v fence="\`\`\`$1" -v wanted="$2" '
    /^```/ { inside = $0 == fence && ++seen == wanted; next }
    inside { sub("local/forkchoice", "forkchoice"); print }
  ' README.md
}

for number in $(seq "$(grep -c '^```stet' README.md)"); do
  block stet "$number" > "tmp/readme_$number.stet"

  # The later programs use the first one's hall.
  if [ "$number" -gt 1 ]; then
    block stet 1 | sed '/^import/d; /^fn main/,$d' >> "tmp/readme_$number.stet"
  fi

  stet run "tmp/readme_$number.stet" > tmp/readme.out
  block text "$number" | diff - tmp/readme.out
done
