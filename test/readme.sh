#!/bin/sh
# Runs each of README.md's examples as it's shown, and those that take a text with a reader's too.
set -eu

mkdir -p tmp/readme
trap 'rm -r tmp/readme' EXIT

# Prints the nth code block in a language.
block() {
  awk -v fence="\`\`\`$1" -v n="$2" '
    $0 == "```" { is_inside = 0 }
    is_inside { print }
    $0 == fence && ++seen == n { is_inside = 1 }
  ' README.md
}

example() { block stet "$1" | sed 's|club/ternary|ternary|'; }
without_text() { example "$1" | sed '/^const text = """/,/"""/d'; }

# Expects the program on standard input to print these lines.
expect_output() {
  cat > tmp/readme/main.stet
  stet run tmp/readme/main.stet > tmp/readme/output
  printf '%s\n' "$@" | diff - tmp/readme/output
}

# Prints an example with another text in place of its own.
with_text() { without_text "$1"; printf 'const text = "%s"\n' "$2"; }

for n in $(seq "$(grep -c '^```stet' README.md)"); do
  example "$n" | expect_output "$(block text "$n")"
done

# The examples that take a text, by their order on the page.
running=1
listing=3

# These programs have no label `total`, and the last one strays.
with_text $running 'set r1, 1\nhalt\n' | expect_output 'halted on line 2'
with_text $listing 'set r1, 1\nhalt\n' | expect_output 'set r1, 1 ; 0' 'halt ; 1'
with_text $running 'jump 200\n' | expect_output 'halted outside the program, at 200'

# No text can make either panic.
for n in $running $listing; do
  without_text "$n" |
    awk '/^fn main/ { $0 = "pub fn try_text(text: Str) {\n  claim never panics\n" } { print }' \
      > tmp/readme/any_text.stet
  stet prove tmp/readme/any_text.stet try_text
done
