#!/bin/sh
# Runs README.md's example by the commands that it shows, and compares the output with what it shows.
# It runs in the package's folder.
set -eu

# Prints the code block that's marked with a language.
block() { sed -n "/^\`\`\`$1\$/,/^\`\`\`\$/p" README.md | sed '1d;$d'; }

rm -rf dist/readme
mkdir -p dist/readme
block c > dist/readme/example.c
block text > dist/readme/expected

# A build stands in for the release, which would prove and test everything again.
release='stet release switchboard.stet --lib c -o out'
test "$(block sh | head -n 1)" = "$release"
stet build switchboard.stet --lib c -o dist/readme/out
block sh | tail -n +2 > dist/readme/commands.sh

cd dist/readme
sh -e commands.sh > printed
diff expected printed
