// Gives the built assembler texts of about 10 MB, each large in its own way. Any work that grew
// faster than the text would take hours.
import ternary

const size = 10_000_000

// Expects this many words, or else this many faulty lines.
fn check(name: Str, text: Str, words: Int = 0, faulty: Int = 0) {
  start = Clock.monotonic()
  counts = outcome(text)
  Console.print("{name}: {text.size} bytes in {Clock.monotonic() - start}")
  if counts != (words, faulty) {
    panic("{name} gave {counts.0} words and {counts.1} faulty lines")
  }
}

fn outcome(text: Str) -> (Int, Int) {
  program = ternary.assemble_text(text, at: -3280) catch error { return (0, error.lines.size) }
  (program.bytes.size / 6, 0)
}

fn main() {
  check("blank lines", "\n".repeat(size))
  check("one comment", ";".repeat(size))
  check("blanks", "word" + " ".repeat(size) + "1", words: 1)
  check("leading zeros", "word " + "0".repeat(size), words: 1)
  check("one number", "word " + "9".repeat(size), faulty: 1)
  check("one label", "a".repeat(size / 2) + ": jump " + "a".repeat(size / 2), words: 1)
  check("labels", List.filled_by(size / 10, i => "l{i}:\n").join(""))
  check(
    "uses of labels",
    List.filled_by(size / 20, i => "l{i}:jump l{i / 2}\n").join(""),
    faulty: 1,
  )
  check("repeated labels", "a:\n".repeat(size / 3), faulty: size / 3 - 1)
  check("values", "word 1" + ",1".repeat(size / 2), faulty: 1)
  check("commas", "add " + ",".repeat(size), faulty: 1)
  check("colons", ":".repeat(size), faulty: 1)
  check("control characters", "\u{1b}".repeat(size), faulty: 1)
  check("instructions", "halt\n".repeat(size / 5), faulty: 1)
  check("spaces", "space 6561\n".repeat(size / 11), faulty: 1)
  check("empty spaces", "space 6561\n" + "space 0\n".repeat(size / 8), words: 6561)
  check("unknown names", "nop\n".repeat(size / 4), faulty: size / 4)
  check("shortest faulty lines", "x\n".repeat(size / 2), faulty: size / 2)
  check("lone CRs", ";\r\r\n".repeat(size / 4), faulty: size / 4)
  check("lines that end in CR", "halt\r".repeat(size / 5), faulty: 1)
  check("values of three digits", "word 1" + ", 100".repeat(size / 5) + ",100", faulty: 1)
  check("invisible characters", "\u{200b}".repeat(size / 3), faulty: 1)
}
