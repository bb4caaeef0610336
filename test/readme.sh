#!/bin/sh
# Runs README.md's example of a program as text, with its own text and with a reader's.
set -eu

# Prints the code block in a language from that section.
block() { sed -n '/^## Programs as text/,/^## /p' README.md | sed -n "/^\`\`\`$1/,/^\`\`\`/p" | sed '1d;$d'; }

example() { block stet | sed 's|club/ternary|ternary|'; }
without_text() { example | sed '/^const text = """/,/"""/d'; }

mkdir -p tmp/readme
trap 'rm -r tmp/readme' EXIT
example > tmp/readme/main.stet
stet run tmp/readme/main.stet > tmp/readme/output
block text | diff - tmp/readme/output

# This program has no label `total`.
{ without_text; printf '%s\n' 'const text = "set r1, 1\nhalt\n"'; } > tmp/readme/main.stet
stet run tmp/readme/main.stet > tmp/readme/output
printf 'halted on line 2\nset r1, 1 ; 0\nhalt ; 1\n' | diff - tmp/readme/output

# No text can make it panic.
without_text |
  awk '/^fn main/ { $0 = "pub fn try_text(text: Str) {\n  claim never panics\n" } { print }' \
    > tmp/readme/any_text.stet
stet prove tmp/readme/any_text.stet try_text
