// The command: it reads the chart files, and prints a report or the reasons for refusing them.
import cli
import io
import ./herd { Herd }
import ./problems { Refused }
import ./records { ChartFile }
import ./report

const exit_refused: u8 = 1
const exit_unreadable: u8 = 2
const exit_output_lost: u8 = 3

// Merges goats' ancestry charts by ear tag.
type Command =
  | check(files: Files)  // check that the charts agree, and list the merged goats

type Files = List<cli.File> where it.size > 0

Command is cli.Cli

fn read_herd(files: Files) -> Herd {
  var texts = List<ChartFile>()
  for file in files {
    texts.push(ChartFile { name: file.text(), text: io.read_text(file.path()) })
  }

  Herd.read(texts)
}

fn run(command: Command) -> Text {
  match command {
    :check(files) => report.merged_goats(read_herd(files))
  }
}

fn main() -> u8 {
  command = cli.read<Command>("pedigree") catch e { return cli.report(e) }
  output = run(command) catch e {
    match e {
      Refused(refused) => {
        for problem in refused.problems { io.print_error("{problem}") }
        return exit_refused
      }
      io.Error(reason) => return io.report(exit_unreadable, "pedigree: {reason}")
    }
  }

  io.with_stdout(add => add(output)) catch e {
    return io.report(exit_output_lost, "pedigree: the output is incomplete: {e}")
  }

  0
}
