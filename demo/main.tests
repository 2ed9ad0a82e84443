import system { FakeLog, FakeStdout }

test "the demo's session ends with Mail at its first size" {
  var stdout = FakeStdout.new()
  code = with Console = edit stdout, Log = FakeLog.new() { main() }
  expect code == 0
  expect stdout.out.utf8_lossy() == """
    Three windows, from back to front
      Editor: 700x500 at 60,80, floating
      Save: 300x140 at 260,260, floating
    * Mail: 640x480 at 500,200, floating
    Click the blocked editor
      (the dialog flashes)
      Mail: 640x480 at 500,200, floating
      Editor: 700x500 at 60,80, floating
    * Save: 300x140 at 260,260, floating
    Drop Mail at the monitor's right edge
      Editor: 700x500 at 60,80, floating
      Save: 300x140 at 260,260, floating
    * Mail: 960x1080 at 2240,0, right
    Unplug the monitor
      Editor: 700x500 at 60,80, floating
      Save: 300x140 at 260,260, floating
    * Mail: 640x776 at 640,24, right
    Pull Mail out of its tile
      Editor: 700x500 at 60,80, floating
      Save: 300x140 at 260,260, floating
    * Mail: 640x480 at 580,184, floating

    """
}
