// Runs the real main, and the real Python, on a simulated machine. The tests here are about a
// missing or damaged file, and command_tests/ uses these helpers for every other subject.
import server/scenarios { CommandResult, run_command, write_file }

pub const short_board = "board 1;1 2 420;3 4 450;5 6 450;board 2;1 3 50;2 4 100;"
pub const doubtful = "board 1;1 2 420;3 4 -450;5 6 420 disputed 430;"
pub const not_alone = "By itself, it doesn't change the winners."

const names = [
  "Ada & Ben", "Cleo & Dev", "Esme & Finn", "Gus & Hana", "Ivo & Jun", "Kit & Lena", "Mo & Noor",
  "Otto & Pia",
]

// Returns the lines that list pairs 1 to `count`.
pub fn named_pairs(count: Size) -> Text {
  List.filled_by(count, at => "pair {at + 1} {names[at]};").join("")
}

// Runs a test's commands beside a file named night.
pub fn with_file(contents: [u8], scene: fn()) {
  scenarios.run(main, autostart: false, () => {
    write_file("night", contents)
    scene()
  })
}

// The file lists this many pairs, and then has `lines`, with a ; for each line break.
pub fn with_evening(pair_count: Size, lines: Str, scene: fn()) {
  with_file((named_pairs(pair_count) + lines).replace(";", "\n"), scene)
}

pub fn refusal(exit_code: u8, message: Str) -> CommandResult {
  CommandResult { exit_code, stderr: "matchpoints: {message}\n" }
}

// Returns the verdicts on the queries page.
pub fn verdicts() -> List<Text> {
  run_command("queries night").stdout
    .lines()
    .filter(line => line.contains("winners"))
    .map(line => copy line)
}

test "a missing file" with scenarios {
  command = each("standings", "shortlist")
  with_file("", () => {
    expect run_command("{command} x") == refusal(2, "\"x\": no such file or folder")
  })
}

test "a damaged file is scored or refused, and never crashes" (position: u16, new_byte: u8?)
    with scenarios {
  // Short names leave more of the damage for the lines that matter.
  pairs = "pair 1 Ann;pair 2 Bob;pair 3 Cat;pair 4 Dan;pair 5 Eve;pair 6 Fay;"
  whole = "{pairs}winners 1;rounds of 1;scale (points+1)*expected/played-1;{doubtful}board 2;1 3 60% 40%;2 4 pass;5 6 -620 confirmed;penalty 1 25%;board 3;1 6 A+ a-;2 3 weighted 70% 110 30% -50"
  var input = whole.replace(";", "\n").into_bytes()
  index = Int(position) % input.size
  if new_byte is some(byte) { input[index] = byte } else { input.truncate(index) }
  with_file(input, () => {
    for command in ["standings", "cards", "queries", "shortlist"] {
      outcome = run_command("{command} night")
      refusal_code = if input.utf8() is none { 2 } else { 1 }
      expect outcome.exit_code == if outcome.stdout.is_empty() { refusal_code } else { 0 }
    }
  })
}
