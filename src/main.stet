// shallow EXPORT OUT [--link PATTERN] [--promote-at N] [--markup markdown|html]
//   [--reply-order branch|time]
import cli
import error
import file_trees
import io
import system
import ./export { Export, InvalidLine, ParentElsewhere, ZeroParent }
import ./layout
import ./links
import ./migration { Migration, SharedLink }
import ./posts { Language }
import ./tree { Unrooted }

// Moves deeply nested discussions into comments with one level of replies.
data Options {
  export: cli.FileOrDash,  // the posts, as JSON Lines, or - for standard input
  out: cli.File,  // the folder to write, which has to be new or empty
  link: links.Pattern = links.default_pattern,  // a post's address on the new platform
  promote_at: layout.BranchSize = 5,  // promote a side conversation of at least N visible posts
  markup: Language?,  // what the posts are written in, so that quotes show what readers saw
  reply_order: layout.ReplyOrder = :branch,  // keep each branch together, or put the oldest first
}

Options is cli.Cli {
  export as "EXPORT",
  out as "OUT",
  link as "--link PATTERN",
  promote_at as "--promote-at N",
  markup as "--markup",
  reply_order as "--reply-order"
}

// What's saved is a finished migration, so a refused export writes nothing.
claim before save(_, saved) { Migration.of returned saved }
claim never uses files except [read_export, save]

fn read_export(file: cli.FileOrDash, language: Language?) -> Export {
  var export = Export.new(language)
  io.reader_or_stdin(file.path()).each_line(line => export.add_line(line))
  export.add_missing_parents()
  export
}

// The folder appears with all of its files or not at all.
fn save(folder: Path, migration: Migration) {
  options = system.TreeOptions {
    max_total_bytes: Size.largest(),
    mode: 0o666,
    allow_empty_target: true,
  }

  file_trees.save_tree_with(folder, options, writer => {
    for (name, contents) in migration.files() { writer.add_file(name, add => add(contents)) }
  })
}

fn run(options: Options) {
  export = read_export(options.export, options.markup)
  migration = Migration.of(export, options.link, options.promote_at, options.reply_order)
  save(options.out.path(), migration)
  Console.print(migration.summary())
}

fn report(exit_code: u8, message: Str) -> u8 {
  io.report(exit_code, "shallow: {system.unquoted_line(message)}")
}

fn main() -> u8 {
  options = cli.read<Options>("shallow") catch e { return cli.report(e) }
  run(options) catch failure {
    return match failure {
      InvalidLine(invalid) => report(1, "line {invalid.line_number}: {invalid.reason}")
      ParentElsewhere(e) => report(1, "post {e.post} answers {e.parent}, in another discussion")
      ZeroParent(e) => report(
        1,
        "post {e.post} answers 0, which isn't in the export. "
          + "A top-level post's parent must be null or absent",
      )
      Unrooted(e) => report(1, "the parents of post {e.post} go round in a circle")
      SharedLink(e) => report(2, "--link gives two posts the address {e.link}")
      io.Error(e) => report(2, "{e}")
      error.Error(e) => report(3, "can't write {options.out.path()}: {e}")
    }
  }

  0
}
