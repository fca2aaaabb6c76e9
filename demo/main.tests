import system { FakeEnv, FakeLog, FakeStdout }
import unix { Terminal }

test "the board wraps, and then steps down to smaller fonts" with Env = FakeEnv.new() {
  for _ in 0..3 { Terminal.is_terminal.answer_next(false) }
  var stdout = FakeStdout.new()
  code = with Console = edit stdout, Log = FakeLog.new() { main() }
  expect code == 0

  printed = stdout.out.utf8_lossy()
  rows = printed.lines()
  expect rows.size == 28 and rows[9] == "(The font lines has no !.)"
  expect rows[15] == "  |_____|_____| |_|     |_|/_/  ╵  ╵ ╵"
  expect rows[26..] == ["╶┴╴╰─╯·  ╵  ╵PM ALL", "    SYSTEMS GO!"]
}
