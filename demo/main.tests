import system { FakeLog, FakeStdout }

test "the viewer and the stacker keep their frames, and the third is freed" {
  var stdout = FakeStdout.new()
  code = with Console = edit stdout, Log = FakeLog.new() { main() }
  expect code == 0
  story = stdout.out.utf8_lossy()
  expect story.contains("The stacker repairs the heap in 6 writes.\n")
  expect story.contains("A sweep clears 2 dead clients, and frees 1 frame.\n")
  expect story.ends_with("The viewer still has M31.\nThe stacker receives M42.\n")
}
