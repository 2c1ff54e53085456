// These tests run the real main on a simulated machine.
import server/scenarios { CommandResult, run_command, start_command, write_file }

const bat: [u8] = embed "../examples/bat.txt"
const oyun: [u8] = embed "../examples/oyun.txt"

fn with_examples(scene: fn()) {
  scenarios.run(main, autostart: false, () => {
    write_file("bat.txt", bat)
    write_file("oyun.txt", oyun)
    scene()
  })
}

test "check lists the merged goats" with scenarios {
  stdout = """
    Read 3 charts with no conflicts: 9 goats, 2 drawn in several places.

    Tag     Name     Father  Mother  Drawn at
    MN-101  Khar     ?       ?       bat.txt:3, oyun.txt:1
    MN-201  Bor      MN-101  MN-102  bat.txt:4
    MN-102  Tsagaan  ?       ?       bat.txt:5
    MN-301  Altai    MN-201  MN-202  bat.txt:6
    MN-202  Saran    MN-103  ?       bat.txt:7, bat.txt:11, oyun.txt:5
    MN-103  Khukh    ?       ?       bat.txt:10
    MN-203  Baatar   MN-101  MN-104  oyun.txt:2
    MN-104  Shar     ?       ?       oyun.txt:3
    MN-302  Tsetseg  MN-203  MN-202  oyun.txt:4

    """
  with_examples(() => {
    expect run_command("check bat.txt oyun.txt") == CommandResult { stdout }
  })
}

test "charts that disagree are refused with 1" with scenarios {
  stderr = "dorj.txt:1: the father of MN-201 is MN-103 here, but MN-101 at bat.txt:3\n"
  with_examples(() => {
    write_file("dorj.txt", "  /-- MN-103\nMN-201\n")
    expect run_command("check bat.txt dorj.txt") == CommandResult { exit_code: 1, stderr }
  })
}

test "a wrong command line or a file that can't be read ends with 2" with scenarios {
  with_examples(() => {
    expect run_command("check bat.txt x")
      == CommandResult { exit_code: 2, stderr: "pedigree: \"x\": no such file or folder\n" }
    write_file("windows-1251.txt", [0xd5, 0xe0, 0xf0])
    expect run_command("check windows-1251.txt").exit_code == 2
    expect run_command("check").exit_code == 2
    expect run_command("--help").stdout.contains("usage")
  })
}

test "a reader that goes away ends the tool with 141" with scenarios {
  with_examples(() => {
    process = start_command("check bat.txt")
    process.close_output()
    expect process.wait_for_exit(1m) == 141
  })
}
