import system { FakeEnv, FakeStdout }

fn printed(arguments: List<Text>) -> Text {
  var stdout = FakeStdout.new()
  code = with Console = edit stdout, Env = FakeEnv { arguments } { main() }
  expect code == 0
  stdout.out.utf8_lossy()
}

test "the demo prints its index" {
  expect printed([]) == """
    B
    barm. See bread: sourdough
    bread, ix–x, 11–12, *121–28*. See also leavening
      rye, 101–8, 103–4t
      sourdough, 64, *65f*
    butter, clarifying, 40, 41nn3–4

    L
    leavening, xii n, *30–35*
    levain. See bread: sourdough
    loaves. See bread

    """
}

test "the demo prints HTML if it's asked to" {
  expect printed(["--html"]).contains("<strong>121–28</strong>")
}
