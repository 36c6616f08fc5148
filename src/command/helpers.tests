// What the tests in this folder share. They run the real main on a simulated machine.
import io
import server/scenarios { CommandResult, main_host, read_file, run_command, start_command, wait }
import ../main
import ../model

pub const orders = "order,item\n1,pen\n2,ink\n2,nib\n3,pad\n"
pub const more_orders = "{orders}3,cap\n4,box\n"
pub const numbers_and_text = `[1, 2, 3, "far too large", 4, 5]`

pub fn with_tool(scene: fn()) {
  scenarios.run(main.main, autostart: false, files: [("orders.csv", orders)], scene)
}

pub fn split_rows(options: Str, input: [u8]) -> CommandResult {
  run_command("--format csv --out o {options}", input)
}

pub fn split_elements(options: Str, input: [u8]) -> CommandResult {
  run_command("--format json --out o {options}", input)
}

pub fn resume_orders(options: Str, input: [u8]) -> CommandResult {
  split_rows("--limit 23 --key order --resume {options}", input)
}

pub fn resume_numbers(input: Str) -> CommandResult { split_elements("--limit 5 --resume", input) }

pub type PieceSize = Int where 1 <= it <= 64

// Gives the input to a run through a pipe, and lets it read each piece before it sends the next.
pub fn run_in_pieces(arguments: Str, input: [u8], piece_size: PieceSize) -> CommandResult {
  process = start_command(arguments)
  for piece in input.chunks(piece_size) {
    process.type_bytes(piece)
    wait(10ms)
  }

  process.close_input()
  exit_code = process.wait_for_exit(1m) else panic("the run didn't end with its input")
  CommandResult { exit_code, stdout: process.stdout(), stderr: process.stderr() }
}

// Returns the contents of the parts that were announced.
pub fn parts(stdout: Str) -> List<Text> {
  stdout.lines().map(path => read_file(path) else panic("{path} was announced, but is missing"))
}

// Returns every file below the folder, by its path.
pub fn files_in(folder: Str) -> Map<Text, List<u8>> {
  var files = main_host().edit_disk(disk => copy disk.files)
  files.retain((path, _) => path.starts_with("{folder}/"))
  files
}

// Leaves out the hidden files that a killed run leaves behind.
pub fn finished_files() -> model.Files {
  var files = files_in("o")
  files.retain((path, _) => not path.contains("/."))
  files
}

// That includes an empty folder. Every simulated machine starts with data/.
pub fn has_created_nothing() -> Bool {
  main_host().edit_disk(disk => disk.files.keys()) == ["orders.csv"]
    and main_host().run_function(() => io.list_names(".")) == ["data", "orders.csv"]
}

// Returns the lines that have any of the phrases.
pub fn lines_with(text: Str, phrases: [Str]) -> List<Text> {
  text.lines().filter(line => phrases.any(phrase => line.contains(phrase))).map(line => copy line)
}

pub fn failure(exit_code: Int, message: Str) -> CommandResult {
  CommandResult { exit_code, stderr: "safesplit: {message}\n" }
}

pub fn mismatch(message: Str) -> CommandResult { failure(2, "can't resume: {message}") }

// Returns UTF-16 or UTF-32, for a text with nothing above U+FFFF.
pub fn widened(text: Str, width: Size, is_big_endian: Bool) -> List<u8> {
  text.char_list().flat_map(char => {
    var unit = copy u32(Int(char)).le_bytes()[..width]
    if is_big_endian { unit.reverse() }
    unit
  })
}
