#!/bin/sh
# Runs README.md's example in a new project, by the commands that it gives, and checks that it
# prints what README.md says.
set -eu

# Prints README.md's first block of code in this language.
block() { awk -v fence="\`\`\`$1" 'on && /^```/ { exit } on; $0 == fence { on = 1 }' README.md; }

# The new project can't be inside this one, and other scripts are changing tmp/.
work=$(mktemp -d)
trap 'rm -rf "$work"' EXIT
mkdir "$work/orderxor"
cp -R core orderxor.stet package.stet "$work/orderxor"
block stet > "$work/example.stet"
block sh > "$work/commands"
block text > "$work/expected"

cd "$work"
sed '$s/$/ > ..\/printed/' commands | sh -e
diff expected printed
