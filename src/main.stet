// The command: reads the options and the palette, and prints what the other modules make of them.
import cli
import io
import system
import unix { Stderr }
import ./clamping { Clamp }
import ./color { Color }
import ./linking
import ./near { Reach }
import ./notation { Notation }
import ./palette { Palette }
import ./printing
import ./remark { Remark }
import ./report
import ./rewriting
import ./style { Style }

// Describes a palette's colors, groups its duplicates, and rewrites it in one notation.
data Options {
  file: cli.FileOrDash?,  // the palette, or else standard input
  to: Notation = :hex,    // the notation to write colors in
  over: Text = "#fff",    // the background: an opaque color, a name or a mix
  near: Reach?,           // list the colors that are within N levels of an earlier one
  link: Bool,             // keep names and mixes in the rewrite, and set copies to one name
  names: Bool,            // write CSS's name for a color in the rewrite, where that's shorter
  palette_only: Bool,     // print just the rewritten palette
}

Options is cli.Cli {
  file as "FILE", to as "--to", over as "--over COLOR", near as "--near N"
}

table Failure      | exit_code: u8 {
  bad_palette      | 1
  unreadable_input | 2
  bad_background   | 2
  lost_output      | 3
}

// This doesn't use Log, which would escape a name's direction marks too.
fn complain(message: Str) {
  escaped = printing.replace_unsafe(message, symbol => "{system.unquoted_line("{symbol}")}")
  _ = Stderr.write("swatch: {escaped}\n")
}

// Unlike a complaint, a warning leaves no trace in the exit code. So if it can't be written, the
// tool stops, and doesn't print a color that was changed unannounced.
fn warn(place: Str, clamp: Clamp) {
  claim if succeeds { Stderr.write returned :done }

  // A clamp quotes only a valid number, so there is nothing to escape.
  written = Stderr.write("swatch: {place}: warning: {clamp.message()}\n")
  if written is :failed(_) { fail Failure.lost_output }
}

fn read_input(file: cli.FileOrDash?) -> Text {
  bytes = io.reader_or_stdin(file?.path()).read_all() catch e {
    complain("{e}")
    fail Failure.unreadable_input
  }

  bytes.into_text() else {
    complain("the palette isn't UTF-8 text")
    fail Failure.unreadable_input
  }
}

fn parse_palette(text: Str) -> Palette {
  var remarks = List<Remark>()
  parsed = Palette.parse(text, edit remarks)
  for at, remark in remarks {
    invariant every earlier in remarks[..at] {
      if earlier.finding is :clamped(clamp) { warn("line {earlier.line_number}", clamp) returned _ }
    }

    match remark.finding {
      :clamped(clamp) => warn("line {remark.line_number}", clamp)
      :mistake(message) => complain("line {remark.line_number}: error: {message}")
    }
  }

  parsed else fail Failure.bad_palette
}

fn choose_background(parsed: Palette, text: Str) -> Color {
  var clamps = List<Clamp>()
  found = some(parsed.evaluate(text, edit clamps)) catch e {
    complain("--over: error: {e.message}")
    none
  }

  for at, clamp in clamps {
    invariant every earlier in clamps[..at] { warn("--over", earlier) returned _ }

    warn("--over", clamp)
  }

  background = found else fail Failure.bad_background
  if not background.is_opaque() {
    complain("--over: error: the background has to be opaque")
    fail Failure.bad_background
  }

  background
}

fn run(options: Options) {
  claim never uses Stdout except [io.with_stdout]

  // Nothing is printed until each clamp, in the palette or the background, has had its warning.
  claim before io.with_stdout(_) {
    every Palette.parse(_, remarks) returned _ {
      every remark in remarks {
        if remark.finding is :clamped(clamp) { warn("line {remark.line_number}", clamp) returned _ }
      }
    }
  }

  claim before io.with_stdout(_) {
    every Palette.evaluate(_, _, clamps) returned _ {
      every clamp in clamps { warn("--over", clamp) returned _ }
    }
  }

  text = read_input(options.file)
  parsed = parse_palette(text)
  background = choose_background(parsed, options.over)
  style = Style { notation: options.to, prefers_names: options.names }
  rewritten = if options.link {
    linking.link(parsed, style)
  } else {
    rewriting.rewrite(parsed, style)
  }

  output = if options.palette_only {
    rewritten
  } else {
    report.write(parsed, options.to, background, options.near, rewritten)
  }

  io.with_stdout(print => print(output)) catch e {
    complain("the output is incomplete: {e}")
    fail Failure.lost_output
  }
}

fn main() -> u8 {
  options = cli.read<Options>("swatch") catch e { return cli.report(e) }
  run(options) catch failure { return failure.exit_code }
  0
}
