import system { FakeLog, FakeStdout }

test "the demo's session ends with Mail at its first size" {
  var stdout = FakeStdout.new()
  code = with Console = edit stdout, Log = FakeLog.new() { main() }
  expect code == 0
  expect stdout.out.utf8_lossy() == """
    Three windows, from back to front
      Editor: 700x500 at 60,80, floating
      Save: 300x140 at 260,260, floating
    * Mail: 640x480 at 500,200, floating
      Taskbar: [Mail] [Editor]
    Click the blocked editor
      (the dialog flashes)
      Mail: 640x480 at 500,200, floating
      Editor: 700x500 at 60,80, floating
    * Save: 300x140 at 260,260, floating
      Taskbar: [Editor] [Mail]
    Drop Mail at the monitor's right edge
      Editor: 700x500 at 60,80, floating
      Save: 300x140 at 260,260, floating
    * Mail: 960x1080 at 2240,0, right
      Taskbar: [Mail] [Editor]
    Unplug the monitor
      Editor: 700x500 at 60,80, floating
      Save: 300x140 at 260,260, floating
    * Mail: 640x776 at 640,24, right
      Taskbar: [Mail] [Editor]
    Pull Mail out of its tile
      Editor: 700x500 at 60,80, floating
      Save: 300x140 at 260,260, floating
    * Mail: 640x480 at 580,184, floating
      Taskbar: [Mail] [Editor]
    Try to minimize Save alone
      (a dialog prevents it)
      Editor: 700x500 at 60,80, floating
      Save: 300x140 at 260,260, floating
    * Mail: 640x480 at 580,184, floating
      Taskbar: [Mail] [Editor]
    Minimize the editor, which takes Save along
    * Mail: 640x480 at 580,184, floating
      Taskbar: [Mail] (Editor)
    Bring the editor back from the taskbar
      Mail: 640x480 at 580,184, floating
      Editor: 700x500 at 60,80, floating
    * Save: 300x140 at 260,260, floating
      Taskbar: [Editor] [Mail]
    Switch to the previous family
      Editor: 700x500 at 60,80, floating
      Save: 300x140 at 260,260, floating
    * Mail: 640x480 at 580,184, floating
      Taskbar: [Mail] [Editor]
    Plug the monitor in and drag the editor, which Save follows
      (the dialog flashes)
      Mail: 640x480 at 580,184, floating
      Editor: 700x500 at 360,130, floating
    * Save: 300x140 at 560,310, floating
      Taskbar: [Editor] [Mail]
    Drop them on the monitor
      Mail: 640x480 at 580,184, floating
      Editor: 700x500 at 1560,200, floating
    * Save: 300x140 at 1760,380, floating
      Taskbar: [Editor] [Mail]

    """
}

test "a press on a blocked window's content doesn't drag the dialog that it uncovers" {
  var desktop = Desktop([Display(1, Rect(0, 0, 1280, 800))])
  editor = desktop.open(Extent(700, 500), at: Point(0, 0))
  save = desktop.open(Extent(200, 100), at: Point(100, 200), owner: editor, blocks: :family)
  warning = desktop.open(Extent(50, 50), owner: editor, blocks: :family)
  tools = desktop.open(Extent(400, 400), at: Point(50, 100), owner: editor)
  _mail = desktop.open(Extent(50, 50), at: Point(900, 0))
  _ = desktop.close(warning)

  // The dialog's title bar is covered at this point.
  expect desktop.window_at(Point(150, 210))?.id == tools
  forward(edit desktop, :pressed(Point(150, 210)))
  forward(edit desktop, :released(Point(0, 400)))
  expect desktop.active() == save and desktop.window(save).rect == Rect(100, 200, 200, 100)
}
