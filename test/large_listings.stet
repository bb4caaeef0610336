// Has the built lister list a full memory of branches, with about 10 MB of names that are large in
// one way or another. Each listing has to assemble to the same bytes.
import ternary { Instruction }

// Expects the first line to have this label.
fn check(title: Str, bytes: [u8], names: Map<Text, Int>, first: Str) {
  start = Clock.monotonic()
  listing = ternary.list(bytes, at: -3280, names: names)
  Console.print("{title}: {listing.size} bytes in {Clock.monotonic() - start}")
  program = ternary.assemble_text(listing, at: -3280)
  if program.bytes != bytes or program.labels.size != 6561 or program.labels.get(first) != -3280 {
    panic("the listing with {title} is wrong")
  }
}

fn names_by(count: Size, entry: fn(Int) -> (Text, Int)) -> Map<Text, Int> {
  Map.of_pairs(List.filled_by(count, i => entry(i)))
}

fn main() {
  bytes = ternary.assemble(List.filled_by(6561, i => Instruction.branch(1, 3280 - i, 0, i - 3280)))
  check("no names", bytes, Map(), "at_minus_3280")
  check("many names", bytes, names_by(1_000_000, i => ("n{i}", i % 6561 - 3280)), "n0")
  check(
    "names for one address, each before the last",
    bytes,
    names_by(1_000_000, i => ("n{(999_999 - i).zero_pad(6)}", -3280)),
    "n000000",
  )

  long = "a".repeat(1500)
  check("long names", bytes, names_by(6561, i => ("{long}{i}", i - 3280)), "{long}0")
  check(
    "names that a made-up label gives way to",
    bytes,
    names_by(4500, i => ("at_minus_3280" + "_".repeat(i), 5000)),
    "at_minus_3280" + "_".repeat(4500),
  )
}
