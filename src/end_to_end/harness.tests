// Runs the real main on a simulated machine, where waiting takes no time.
import bytes
import codec
import file_details
import extra/tui
import server/scenarios {
  CommandResult, HostProcess, becomes_true, main_host, read_file_bytes, run_command, start_command,
  write_file,
}
import /src/driver { escape, interrupt }
import /src/main
import /src/notebook { Entry, Notebook }
import /src/samples { chain_of }

pub const data_folder: Path = "home/chain"
pub const notebook_file = "home/chain/notebook"

pub fn on_machine(scene: fn()) {
  scenarios.run(main.main, autostart: false, settings: ["XDG_DATA_HOME=home"], scene)
}

pub fn start() -> HostProcess { start_command("", has_terminal: true) }

pub fn screen(program: HostProcess) -> Text {
  var pane = tui.Pane.new(80, 24, 0)
  _ = pane.push(program.terminal_output().bytes)
  pane.frame(0).text()
}

// Types the keys, and waits for the screen to show the text.
pub fn press(program: HostProcess, keys: Str, expected: Str) {
  program.type_text(keys)
  expect becomes_true(2s, () => screen(program).contains(expected))
}

// Returns a trainer that's open on a number that begins with 314, with "meter" placed and saved.
pub fn start_with_meter(number: Str) -> HostProcess {
  program = start()
  left = number.size - "314".size
  press(program, "{number}\rmeter ", if left == 0 { "Complete." } else { "{left} digits to cover" })
  scenarios.wait(500ms)
  program
}

pub fn expect_warning_to_go(program: HostProcess) {
  expect becomes_true(2s, () => not screen(program).contains("Not saved"))
}

pub fn quit(program: HostProcess, exit_code: Int = 0) {
  program.type_text("{escape}q")
  expect program.wait_for_exit(5s) == exit_code
}

pub table Stop | exit_code: Int {
  q            | 0
  ctrl_c       | 130
  sigterm      | 143
  hangup       | 129
}

pub fn stop(program: HostProcess, way: Stop) {
  match way {
    :q => program.type_text("{escape}{escape}q")  // The list may be two steps away.
    :ctrl_c => program.type_text(interrupt)
    :sigterm => program.signal(:term)
    :hangup => program.signal(:hup)
  }

  expect program.wait_for_exit(5s) == way.exit_code
}

pub fn add(lines: Str) -> CommandResult {
  write_file("words.txt", lines)
  run_command("add words.txt")
}

pub fn expect_mine(lines: Str) {
  expect run_command("mine") == CommandResult { stdout: lines }
}

pub fn mode_of(path: Path) -> Int? {
  main_host().run_function(() => file_details.metadata(path, false))?.mode
}

pub fn saved_contents() -> List<u8> { read_file_bytes(notebook_file) else panic("it was saved") }

pub fn kept_file(number: Int) -> Text { "{notebook_file}.kept-{number}" }

pub fn kept_contents() -> List<List<u8>> {
  List.filled_by(20, at => kept_file(at + 1)).filter_map(file => read_file_bytes(file))
}

pub fn backup() -> List<u8> {
  bytes.encode(Notebook { entries: [Entry { name: "", chain: chain_of("0014", []) }] })
}

// The release before my words wrote this: 31415926 as meter, tulip and notch, each recalled once.
const older_notebook_hex = """
  81abeda102df3062c34082df30766b63c1b20b826583aecb828142c7fc456d6574657263c074c7c0afccc019b0a102d4
  6790ae01c06583c1b20b826583aecb828142c7fc4574756c697063c0afccc007d8c0e3b6a102d46790ae01c06583c1b2
  0b826583aecb828142c7fc456e6f74636862c03ddfc067c0a102d46790ae01c06583480301040105090206
  """

pub fn older_notebook() -> List<u8> {
  codec.from_hex(older_notebook_hex.replace("\n", "")) else panic("it's hex")
}
