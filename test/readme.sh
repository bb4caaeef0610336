#!/bin/sh
# Runs README.md's example of a program as text, and compares its output with what's shown there.
set -eu

# Prints the code block in a language from that section.
block() { sed -n '/^## Programs as text/,/^## /p' README.md | sed -n "/^\`\`\`$1/,/^\`\`\`/p" | sed '1d;$d'; }

mkdir -p tmp/readme
trap 'rm -r tmp/readme' EXIT
block stet | sed 's|club/ternary|ternary|' > tmp/readme/main.stet
stet run tmp/readme/main.stet > tmp/readme/output
block text | diff - tmp/readme/output
