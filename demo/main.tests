import system { FakeLog, FakeStdout }

test "the demo's shot plays with a seek for each gap, and two for a large frame" {
  var stdout = FakeStdout.new()
  code = with Console = edit stdout, Log = FakeLog.new() { main() }
  expect code == 0
  expect stdout.out.utf8_lossy() == """
    After the farm finishes, in random order:
      beauty.####.exr 1-416,421-1299,1301-2000
      missing: [417-420, 1300]
      directory: 36 bytes
      played 1995 frames with 3 seeks
    After the missing frames are rendered again:
      beauty.####.exr 1-2000
      missing: []
      directory: 30 bytes
      played 2000 frames with 1 seek
    After frame 900 gets an explosion, and outgrows its slot:
      beauty.####.exr 1-2000
      missing: []
      directory: 30 bytes
      played 2000 frames with 3 seeks

    """
}
