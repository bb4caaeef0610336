// Assembles standard input, and prints what was found, for slow/memory.py to measure. With the
// argument `show`, it prints the whole error or listing instead.
import io
import ternary

fn main() {
  is_shown = Env.args().size > 0
  text = io.read_stdin().into_text() else panic("the text isn't UTF-8")
  program = ternary.assemble_text(text, at: -3280) catch error {
    Console.print(if is_shown { "{error}" } else { "{error.lines.size} faulty lines" })
    return
  }

  Console.print(
    if is_shown {
      ternary.list(program.bytes, at: -3280, names: program.labels)
    } else {
      "{program.bytes.size} bytes"
    }
  )
}
