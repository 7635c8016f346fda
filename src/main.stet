// miter [--html] [FRAME]
//
// Reads a bicycle frame's dimensions, and prints its tubes' lengths and cutting templates.
import cli
import io
import system
import ./assembly { BadOrder }
import ./frame
import ./plan
import ./report
import ./sheet

// Prints the lengths and cutting templates for a bicycle frame's tubes.
data Options {
  file: cli.File?,  // the frame, in JSON. Without it, standard input is read
  html: Bool,       // write a page to print, with the templates at full size
}

Options is cli.Cli { file as "FRAME" }

const cannot_be_made = 1
const bad_input = 2
const output_lost = 3

fn complain(exit_code: u8, message: Str) -> u8 {
  io.report(exit_code, "miter: {system.unquoted_line(message)}")
}

fn main() -> u8 {
  // Nothing is printed to cut by until every tube has been worked out.
  claim before io.write_stdout(_) { plan.pieces returned _ }
  claim never uses Stdout except [io.write_stdout, cli.read, cli.report]  // Those print --help.

  // What's printed is the whole of that plan, for the frame that was read.
  claim before plan.pieces(planned) {
    last frame.read returned entered and identical(planned, entered)
  }

  claim before io.write_stdout(printed) {
    last plan.pieces(planned) returned made
      and (printed == report.text(made, planned.paper).bytes
        or printed == sheet.page(made, planned.paper).into_text().bytes)
  }

  // A script can trust the exit code. These are README.md's numbers, so that a slip in one of the
  // constants above doesn't change the claim too.
  claim every plan.pieces(planned) failed _ {
    result == if assembly.has_each_once(planned.order, planned.tubes()) { 1 } else { 2 }
  }

  claim if frame.read failed _ { result == 2 }
  claim if io.write_stdout failed _ { result == 3 }
  claim if io.write_stdout returned _ { result == 0 }
  claim if result == 0 { io.write_stdout returned _ or cli.read failed _ }  // It fails for --help.

  // It never gives up on a frame that was read, or on a plan that was made.
  claim after frame.read(_) returned _ { plan.pieces called }
  claim after plan.pieces(_) returned _ { io.write_stdout called }

  options = cli.read<Options>("miter") catch e { return cli.report(e) }
  source = io.reader_or_stdin(options.file?.path()).read_all() catch e {
    return complain(bad_input, "{e}")
  }

  design = frame.read(source) catch e { return complain(bad_input, "{e}") }
  pieces = plan.pieces(design) catch e {
    is_mistyped = e is BadOrder(reason) and reason.is_mistyped()
    return complain(if is_mistyped { bad_input } else { cannot_be_made }, "{e}")
  }

  output = if options.html {
    sheet.page(pieces, design.paper).into_text()
  } else {
    report.text(pieces, design.paper)
  }

  io.write_stdout(output) catch e {
    return complain(output_lost, "the output is incomplete: {e}")
  }

  0
}
