import system { FakeEnv, FakeLog, FakeStdout }
import unix { Terminal }

test "the banner and the board wrap, and then step down to smaller fonts" with Env = FakeEnv.new() {
  for _ in 0..6 { Terminal.is_terminal.answer_next(false) }
  var stdout = FakeStdout.new()
  code = with Console = edit stdout, Log = FakeLog.new() { main() }
  expect code == 0

  printed = stdout.out.utf8_lossy()
  rows = printed.lines()
  expect rows.size == 56 and rows[9] == "(The font lines has no !.)"
  expect rows[15] == "  |_____|_____| |_|     |_|/_/  ╵  ╵ ╵"
  expect rows[26..28] == ["╶┴╴╰─╯·  ╵  ╵PM ALL", "    SYSTEMS GO!"]
  expect rows[29] == "              ┌─┐┌─┐╷                         ╷ ╷┌─┐           ╶─┐"
  expect rows[45] == "┌┬┐┌─┐╷╷             ┌─╮┌─┐╷ ╷┌┐╷  ╶┐ ╶─╮╭─╮"
    and rows[48] == "  ┌─┐╷ ╷┌─╴╷ ╷┌─╴"
  expect rows[52..]
    == ["API         UP     7", "BILLING     UP    42", "MAIL       DOWN  120", "  QUEUE"]
}
