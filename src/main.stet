// lineage-merge --table FILE [--answers FILE] --out FOLDER SUBMISSION...
//
// Reads the files, and saves the results in a new folder. The other modules don't touch files.
import cli
import file_trees
import io
import system
import unicode
import ./answers { Answer }
import ./association
import ./edition { Edition }
import ./elements { Invalid }
import ./entries { Submission }
import ./letters
import ./queries
import ./register_xml
import ./submissions

// Merges branches' submissions into one lineage register, and writes queries for their editors.
data Options {
  table: cli.File,     // the association's founder and table of generation syllables
  answers: cli.File?,  // the editors' answers to earlier queries
  out: cli.File,       // the folder to create for the results
  submissions: Files,
}

type Files = List<cli.File> where it.size > 0

Options is cli.Cli {
  table as "--table FILE",
  answers as "--answers FILE",
  out as "--out FOLDER",
  submissions as "SUBMISSION"
}

data Failure { exit_code: u8, message: Text }

const invalid_input: u8 = 1
const unreadable_input: u8 = 2
const unsaved_output: u8 = 3

fn read_file<T: Owned>(file: cli.File, parse: fn([u8]) -> T fails Invalid) -> T {
  document = io.read(file.path()) catch e {
    fail Failure { exit_code: unreadable_input, message: "{e.unquoted()}" }
  }

  parse(document) catch e {
    fail Failure { exit_code: invalid_input, message: "{file}: {e.reason}" }
  }
}

fn read_submissions(files: [cli.File]) -> List<Submission> {
  var branches = List<Submission>(), taken = Set.of([unicode.name_key(association.branch)])
  for file in files {
    submission = read_file(file, document => submissions.read(document))
    if not taken.add(unicode.name_key(submission.branch)) {
      message = "{file}: the branch name \"{submission.branch}\" is already in use"
      fail Failure { exit_code: invalid_input, message }
    }

    branches.push(submission)
  }

  branches
}

// The folder appears whole or not at all, and never replaces anything, such as an earlier draft
// that someone has worked on.
fn save(folder: cli.File, files: [(Text, Text)]) {
  options = system.TreeOptions {
    max_total_bytes: Size.largest(),
    mode: 0o666,
    allow_empty_target: true,
  }

  file_trees.save_tree_with(folder.path(), options, tree => {
    for (name, contents) in files { tree.add_file(name, fill: add => add(contents)) }
  }) catch e {
    fail Failure { exit_code: unsaved_output, message: "couldn't create {folder}: {e}" }
  }
}

fn run(options: Options) {
  lineage = read_file(options.table, document => association.read(document))
  branches = read_submissions(options.submissions)
  editors = Map.of(branches, submission => (submission.branch, submission.editor))
  given = if options.answers is some(file) {
    read_file(file, document => answers.read(document))
  } else {
    List<Answer>()
  }

  edition = Edition.of(lineage, branches, given) catch e {
    fail Failure { exit_code: invalid_input, message: e.reason }
  }

  asked = queries.find(edition)

  var files: List<(Text, Text)> = [("register.xml", register_xml.write(edition))]
  for letter in letters.write(edition, editors, asked) {
    files.push(("queries/{letter.branch}.txt", letter.text))
  }

  save(options.out, files)

  Console.print("entries: {edition.register.entries().size}")
  Console.print("people: {edition.register.people.size}")
  Console.print("without a generation: {edition.generations.count(number => number is none)}")
  Console.print("queries: {asked.size}")
}

fn main() -> u8 {
  options = cli.read<Options>("lineage-merge", reject_repeats: true) catch e {
    return cli.report(e)
  }

  run(options) catch failure {
    return io.report(failure.exit_code, "lineage-merge: {system.unquoted_line(failure.message)}")
  }

  0
}
