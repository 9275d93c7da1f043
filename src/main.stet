// commentary [FILE]
//
// Exits with 1 if the match file has mistakes, with 2 if it can't be read or the command line is
// wrong, and with 3 if the output was lost.
import cli
import io
import printf
import ./report

// Prints a match's commentary with its corrections applied, and a summary.
data Options {
  file: cli.FileOrDash?,  // the team sheets and the commentary (default: standard input)
}

Options is cli.Cli { file as "FILE" }

fn main() -> u8 {
  options = cli.read<Options>("commentary") catch e { return cli.report(e) }
  input = io.reader_or_stdin(options.file?.path()).read_all() catch e {
    return io.report(2, "commentary: {e}")
  }

  output = report.write(input) catch refusal {
    for mistake in refusal.mistakes {
      message = printf.replace_control_chars(mistake.message)
      io.print_error("commentary: line {mistake.line_number}: {message}")
    }

    return 1
  }

  io.with_stdout(add => add(output)) catch e {
    return io.report(3, "commentary: the output is incomplete: {e}")
  }

  0
}
