// Runs the real main, to test its command line, its files and its output. The files main_*.tests
// test what the commands say, with a file for each subject.
import server/scenarios { CommandResult, run_command, start_command, write_file }
import ./commands { bat, in_empty_folder, with_examples }

test "a file that's named twice doesn't make its goats look repeated" with scenarios {
  with_examples(() => {
    expect run_command("check bat.txt bat.txt").stdout
      .starts_with("Read 2 charts with no conflicts: 6 goats, 1 drawn in several places.")
  })
}

test "naming a file again, by any path, changes nothing" with scenarios {
  again = each("bat.txt", "./bat.txt", "oyun.txt f", "f ./f copy")
  command = each("check", "pair MN-301 MN-302")
  with_examples(() => {
    write_file("f", each("MN-101 Bor", "/-- MN-103\nMN-201", "|"))
    write_file("copy", bat)
    once = "{command} bat.txt oyun.txt f copy"
    expect run_command("{once} {again}") == run_command(once)
  })
}

test "a file with a byte-order mark, CR LF and a form feed is read, and just once" with scenarios {
  stdout = """
    Buck: A1 Bor
    Doe:  B1
    Inbreeding coefficient of their kids: 1/4 (25%)

    Shared ancestors, nearest first:
    Tag  Name  To the buck    To the doe
    A1   Bor   the same goat  parent

    These goats' unknown parents were treated as unrelated, so the true coefficient may be higher:
    Tag  Name  Unknown       Side   Drawn at
    A1   Bor   both parents  both   herd.txt:2
    B1         mother        doe's  herd.txt:3

    """
  in_empty_folder(() => {
    write_file("herd.txt", "\u{feff}Chart 1\r\n  /-- A1 Bor\r\nB1\r\n\u{c}\r\nC1\r\n")
    expect run_command("pair A1 B1 herd.txt ./herd.txt") == CommandResult { stdout }
  })
}

test "a copy of a file is another file" with scenarios {
  with_examples(() => {
    write_file("copy", bat)
    expect run_command("check bat.txt copy").stdout.contains("bat.txt:3, copy:3\n")
  })
}

test "a wrong command line or a file that can't be read ends with 2" with scenarios {
  with_examples(() => {
    expect run_command("check bat.txt x")
      == CommandResult { exit_code: 2, stderr: "pedigree: \"x\": no such file or folder\n" }
    write_file("windows-1251.txt", [0xd5, 0xe0, 0xf0])
    expect run_command("check windows-1251.txt").exit_code == 2
    expect run_command("check").exit_code == 2
    expect run_command("--help").stdout.contains("usage")
  })
}

test "plan needs a season that can be read, and a chart file" with scenarios {
  with_examples(() => {
    write_file("empty", "")
    run = run_command(each("plan", "plan bat.txt", "plan missing bat.txt", "plan missing empty"))
    expect run.exit_code == 2 and run.stdout.is_empty() and not run.stderr.is_empty()
  })
}

test "a reader that goes away ends the tool with 141" with scenarios {
  with_examples(() => {
    process = start_command("check bat.txt")
    process.close_output()
    expect process.wait_for_exit(1m) == 141
  })
}
