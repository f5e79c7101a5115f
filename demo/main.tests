import system { FakeLog, FakeStdout }

test "the film is fitted to the television" {
  var stdout = FakeStdout.new()
  code = with Console = edit stdout, Log = FakeLog.new() { main() }
  expect code == 0
  expect stdout.out.utf8_lossy().lines() == [
    "Send as mp4, with a loss of 39.",
    "picture: downscale (H.264 up to 1920 wide), then burn in (video and audio only)",
    "sound: encode as AAC (AAC audio)",
    "dub: keep",
    "commentary: drop (two audio tracks)",
    "subtitles: burn in (video and audio only)",
  ]
}
