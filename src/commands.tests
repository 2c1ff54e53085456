// Helpers for the tests that run the real main on a simulated machine.
import server/scenarios { CommandResult, run_command, write_file }
import ./drawing { Drawing }
import ./main

pub const bat: [u8] = embed "../examples/bat.txt"
const oyun: [u8] = embed "../examples/oyun.txt"

pub fn in_empty_folder(scene: fn()) { scenarios.run(main.main, autostart: false, scene) }

// The folder has the two chart files from examples/.
pub fn with_examples(scene: fn()) {
  in_empty_folder(() => {
    write_file("bat.txt", bat)
    write_file("oyun.txt", oyun)
    scene()
  })
}

// Writes the files, and returns their names as they're given on a command line.
pub fn write_charts(drawn: Drawing) -> Text {
  for file in drawn.files { write_file(file.name, file.text) }
  drawn.files.map(file => file.name).join(" ")
}

// Runs plan on season.txt and these chart files, each of which is a name and a text.
pub fn expect_plan(season_text: Str, charts: [(Str, Str)], expected: CommandResult) {
  in_empty_folder(() => {
    write_file("season.txt", season_text)
    for (name, text) in charts { write_file(name, text) }
    expect run_command("plan season.txt {charts.map(file => file.0).join(" ")}") == expected
  })
}
