// shallow EXPORT
import cli
import io
import system
import ./export { Export, InvalidLine, ParentElsewhere }
import ./tree { Tree, Unrooted }

// Moves deeply nested discussions into comments with one level of replies.
data Options {
  export: cli.FileOrDash,  // the posts, as JSON Lines, or - for standard input
}

Options is cli.Cli { export as "EXPORT" }

fn read_export(file: cli.FileOrDash) -> Export {
  var export = Export.new()
  io.reader_or_stdin(file.path()).each_line(line => export.add_line(line))
  export.add_missing_parents()
  export
}

fn run(options: Options) {
  export = read_export(options.export)
  trees = export.discussions.map((_, posts) => Tree.of(posts))
  Console.print("discussions: {trees.size}")
}

fn report(exit_code: u8, message: Str) -> u8 {
  io.report(exit_code, "shallow: {system.unquoted_line(message)}")
}

fn main() -> u8 {
  options = cli.read<Options>("shallow") catch e { return cli.report(e) }
  run(options) catch failure {
    return match failure {
      InvalidLine(invalid) => report(1, "line {invalid.line_number}: {invalid.reason}")
      ParentElsewhere(e) => report(1, "post {e.post} answers {e.parent}, in another discussion")
      Unrooted(e) => report(1, "the parents of post {e.post} go round in a circle")
      io.Error(e) => report(2, "{e}")
    }
  }

  0
}
