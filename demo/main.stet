// A short session with the package. The events are scripted, and "drawing" prints the layout.
import winstack { Desktop, DialogInTheWay, Display, Extent, Point, Rect, WindowId }

type Event =
  | pressed(Point)
  | moved(Point)
  | released(Point)
  | displays_changed(List<Display>)
  | minimize_button(WindowId)
  | taskbar_button(WindowId)
  | switch_key

// This is all that an event loop has to forward.
fn forward(edit desktop: Desktop, event: Event) {
  // A press only takes hold of the window that the user saw under the pointer.
  claim if event is :pressed(point) and (old desktop).dragged() is none {
    desktop.dragged() is none or desktop.dragged() == (old desktop).window_at(point)?.id
  }

  match event {
    :pressed(point) => {
      // Either call can raise a covered dialog under the pointer. If the click came first, the drag
      // could take hold of that dialog. In this order it can't, and the click is taken as part of
      // the same press, so it still answers for the window that the user saw.
      _ = desktop.begin_drag(point)
      if desktop.click(point) is :redirected(_) { Console.print("  (the dialog flashes)") }
    }
    :moved(point) => desktop.drag_to(point)
    :released(point) => desktop.end_drag(point)
    // With no display there's nothing to draw on, so the layout waits for the next one.
    :displays_changed(displays) => if not displays.is_empty() { desktop.set_displays(displays) }
    :minimize_button(id) => {
      _ = desktop.minimize(id) catch DialogInTheWay(_) { Console.print("  (a dialog prevents it)") }
    }
    :taskbar_button(id) => _ = desktop.activate(id)
    :switch_key => if desktop.families().get(1) is some(previous) {
      _ = desktop.activate(previous.id)
    }
  }
}

fn draw(desktop: Desktop, titles: Map<WindowId, Text>) {
  layout = desktop.layout()
  for window in layout.windows {
    marker = if window.id == layout.active { "*" } else { " " }
    Rect { x, y, width, height } = window.rect
    state = window.tile?.name else "floating"
    Console.print("{marker} {titles[window.id]}: {width}x{height} at {x},{y}, {state}")
  }

  buttons = desktop.families().map(family => {
    if family.is_minimized { "({titles[family.id]})" } else { "[{titles[family.id]}]" }
  })

  Console.print("  Taskbar: {buttons.join(" ")}")
}

fn main() {
  laptop = Display(1, Rect(0, 0, 1280, 800), work_area: Rect(0, 24, 1280, 776))
  monitor = Display(2, Rect(1280, 0, 1920, 1080))
  var desktop = Desktop([laptop, monitor])

  editor = desktop.open(Extent(700, 500), at: Point(60, 80))
  save = desktop.open(Extent(300, 140), owner: editor, blocks: :family, tiles_at_edges: false)
  mail = desktop.open(Extent(640, 480), at: Point(500, 200))
  titles: Map<WindowId, Text> = Map.of_pairs([(editor, "Editor"), (save, "Save"), (mail, "Mail")])

  script: List<(Text, List<Event>)> = [
    ("Three windows, from back to front", []),
    ("Click the blocked editor", [:pressed(Point(100, 300)), :released(Point(100, 300))]),
    (
      "Drop Mail at the monitor's right edge",
      [:pressed(Point(1000, 210)), :moved(Point(2000, 400)), :released(Point(3199, 500))],
    ),
    ("Unplug the monitor", [:displays_changed([laptop])]),
    ("Pull Mail out of its tile", [:pressed(Point(960, 40)), :released(Point(900, 200))]),
    ("Try to minimize Save alone", [:minimize_button(save)]),
    ("Minimize the editor, which takes Save along", [:minimize_button(editor)]),
    ("Bring the editor back from the taskbar", [:taskbar_button(editor)]),
    ("Switch to the previous family", [:switch_key]),
    (
      "Plug the monitor in and drag the editor, which Save follows",
      [:displays_changed([laptop, monitor]), :pressed(Point(200, 90)), :moved(Point(500, 140))],
    ),
    ("Drop them on the monitor", [:released(Point(1700, 210))]),
  ]

  for (caption, events) in script {
    Console.print(caption)
    for event in events { forward(edit desktop, event) }
    draw(desktop, titles)
  }
}
