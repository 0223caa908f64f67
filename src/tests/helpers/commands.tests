// Runs the real main on a simulated machine, and says what to expect of a command.
import server/scenarios { CommandResult, run_command, write_file }
import ../../main
import ./samples { clan_file, clan_text, terms_text }

// The machine starts with these two files, named "clan" and "terms".
pub fn with_files(clan: Str, terms: Str, scene: fn()) {
  scenarios.run(main.main, autostart: false, files: [("clan", clan), ("terms", terms)], scene)
}

pub fn with_book(scene: fn()) { with_files(clan_text, terms_text, scene) }

pub fn printed(lines: [Str]) -> CommandResult { CommandResult { stdout: lines.join("\n") + "\n" } }

pub fn refused(message: Str) -> CommandResult {
  CommandResult { exit_code: 2, stderr: "kinship: {message}\n" }
}

// Expects every command to refuse the clan, even for two strangers who are added after its rows.
pub fn expect_clan_refused(rows: [Str], message: Str) {
  write_file("bad", clan_file(rows) + "\n8,客,M,1,,,,,,,\n9,宾,M,1,,,,,,,")
  for command in [
    "term bad terms 2 1",
    "term bad terms 2 3",
    "term bad terms 8 9",
    "compare bad terms",
    "compare bad terms --from 1",
    "compare bad terms --from 8 --all",
    "children bad 1",
    "children bad 8",
  ] {
    expect run_command(command) == refused("bad:{message}")
  }
}
