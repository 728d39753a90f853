// screenplay [--lines N] [--only pages|speakers] [--numbered] [--sides NAME]... [FILE]
import cli
import io
import system
import ./decoding
import ./pages
import ./printing

// Formats a plain-text screenplay as script pages, and lists who speaks in each scene.
//
// For an actor with several parts, repeat --sides. A shared cue, such as ANN & BOB, is one name.
//
// To start a new page, type a break: three or more = on a line of their own, as in ===. It isn't
// printed, and page and scene numbers carry on.
//
// To force what a line is, begin it with a mark:
//   .heading  !action  @speaker  ~dialogue  ^direction  >transition
data Options {
  file: cli.FileOrDash?,  // the screenplay, or standard input if it's left out
  lines: pages.Height = 55,  // lines of script on each page
  only: printing.Part?,  // print just the pages, or just the list of speakers
  numbered: Bool,  // number the headings, and give each scene's pages in the list
  sides: List<Text>,  // print just the scenes in which NAME speaks, on the whole script's pages
}

Options is cli.Cli { file as "FILE", only as "--only", sides as "--sides NAME" }

fn main() -> u8 {
  // What's formatted is the decoded input, and all of it is printed unless the tool says otherwise.
  claim before printing.screenplay(text, _, _, _, _) {
    any decoding.decode(_) returned decoded { text == decoded }
  }

  claim every printing.screenplay(_, _, _, _, _) returned output {
    result != 0 or io.printed() == output
  }

  options = cli.read<Options>("screenplay") catch e { return cli.report(e) }
  input = io.reader_or_stdin(options.file?.path()).read_all() catch e {
    return io.report(2, "screenplay: {e}")
  }

  text = decoding.decode(input) catch e {
    return io.report(
      1,
      "screenplay: line {e.line_number} isn't UTF-8. Save the file as UTF-8 text.",
    )
  }

  output = printing.screenplay(
    text, options.lines, options.only, options.numbered, options.sides,
  ) catch e {
    for name in e.names {
      Log.line("screenplay: {system.unquoted_line(name)} speaks in no scene")
    }

    return 2
  }

  io.with_stdout(add => add(output)) catch e {
    return io.report(3, "screenplay: the output is incomplete: {e}")
  }

  0
}
