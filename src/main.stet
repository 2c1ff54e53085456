// The command: it reads the chart files, and prints a report or the reasons for refusing them.
import cli
import io
import system
import ./herd { Herd }
import ./mating { BadPair }
import ./planning
import ./problems { Refused }
import ./records { ChartFile }
import ./report
import ./season { BadSeason, Season }

const exit_refused: u8 = 1
const exit_usage: u8 = 2
const exit_output_lost: u8 = 3

// Merges goats' ancestry charts by ear tag, works out how closely a pair is related, and plans a
// breeding season.
type Command =
  | check(files: Files)  // check that the charts agree, and list the merged goats
  | pair(buck: Text, doe: Text, files: Files)  // assess a breeding pair, given by their tags
  | plan(season: cli.File, files: Files)  // share out a season's does among its bucks

type Files = List<cli.File> where it.size > 0

Command is cli.Cli

// A file that's named again is left out. Its text has to match too, since some disks give several
// files one number, and no chart may be lost that way.
fn read_herd(files: Files) -> Herd {
  var texts = List<ChartFile>(), seen = Set<((Int, Int)?, Text)>()
  for file in files {
    text = io.read_text(file.path())
    identity = io.stat(file.path()).map(stat => (stat.device, stat.inode))
    if seen.add((identity, text)) { texts.push(ChartFile { name: file.text(), text }) }
  }

  Herd.read(texts)
}

fn run(command: Command) -> Text {
  claim before report.assessment(goats, assessed) {
    command is :pair(buck, doe, _) and assessed.is_about(goats.pedigree, buck, doe)
  }

  match command {
    :check(files) => report.merged_goats(read_herd(files))
    :pair(buck, doe, files) => {
      goats = read_herd(files)
      report.assessment(goats, mating.assess_tags(goats, buck, doe))
    }
    :plan(file, files) => {
      text = io.read_text(file.path())
      goats = read_herd(files)
      listed = Season.read(goats, file.text(), text)
      report.season_plan(goats, planning.plan(goats.pedigree, listed))
    }
  }
}

fn main() -> u8 {
  command = cli.read<Command>("pedigree") catch e { return cli.report(e) }
  output = run(command) catch e {
    match e {
      Refused(refused) => {
        for problem in refused.problems { io.print_error("{problem}") }
        return exit_refused
      }
      BadPair(bad) => return io.report(exit_usage, "pedigree: {system.unquoted_line(bad.message)}")
      BadSeason(bad) => {
        for message in bad.messages { io.print_error(message) }
        return exit_usage
      }
      io.Error(reason) => return io.report(exit_usage, "pedigree: {reason}")
    }
  }

  io.with_stdout(add => add(output)) catch e {
    return io.report(exit_output_lost, "pedigree: the output is incomplete: {e}")
  }

  0
}
