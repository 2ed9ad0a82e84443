# winstack

winstack is a Stet package for an application with overlapping windows. It decides which window is in front, which one is active and where each one goes. You declare windows and displays, and forward what the user does. It gives you a list of rectangles to draw. It draws nothing itself, and has no effects.

## Using it

Add it to your project with `stet add PATH/TO/THIS/FOLDER ui/winstack`. This program does the whole job once:

```stet
import ui/winstack { Desktop, Display, Extent, Point, Rect }

fn main() {
  // Declare the displays and the windows: an editor, a dialog that blocks it, and mail.
  laptop = Display(1, Rect(0, 0, 1280, 800), work_area: Rect(0, 24, 1280, 776))
  monitor = Display(2, Rect(1280, 0, 1920, 1080))
  var desktop = Desktop([laptop, monitor])
  editor = desktop.open(Extent(700, 500), at: Point(60, 80))
  _dialog = desktop.open(Extent(300, 140), owner: editor, blocks: :family)
  _mail = desktop.open(Extent(640, 480), at: Point(500, 200))
  draw("Opened", desktop)

  // The user drags mail by its title bar, and drops it at the monitor's right edge.
  press(edit desktop, Point(1000, 210))
  desktop.drag_to(Point(2000, 400))
  desktop.end_drag(Point(3199, 500))
  draw("Tiled mail", desktop)

  // They unplug the monitor, and press on the editor.
  desktop.set_displays([laptop])
  press(edit desktop, Point(100, 300))
  draw("Unplugged the monitor, and pressed on the editor", desktop)
}

fn press(edit desktop: Desktop, point: Point) {
  _ = desktop.begin_drag(point)
  if desktop.click(point) is :redirected(_) { Console.print("The dialog took the click") }
}

// The windows come from back to front, which is the order to paint them in.
fn draw(caption: Str, desktop: Desktop) {
  Console.print(caption)
  layout = desktop.layout()
  for window in layout.windows {
    Rect { x, y, width, height } = window.rect
    state = if window.id == layout.active { ", active" } else { "" }
    Console.print("  window {Int(window.id)}: {width}x{height} at {x},{y}{state}")
  }
}
```

It prints:

```text
Opened
  window 1: 700x500 at 60,80
  window 2: 300x140 at 260,260
  window 3: 640x480 at 500,200, active
Tiled mail
  window 1: 700x500 at 60,80
  window 2: 300x140 at 260,260
  window 3: 960x1080 at 2240,0, active
The dialog took the click
Unplugged the monitor, and pressed on the editor
  window 3: 640x776 at 640,24
  window 1: 700x500 at 60,80
  window 2: 300x140 at 260,260, active
```

Forward every press as `begin_drag` and then `click`, at the same point. Together they answer and raise as the click alone would have, and the answer tells you whether to pass the press on to a window's content. You can forward every move and release too, since they do nothing unless a title bar was hit. demo/main.stet has an event loop to start from.

## How windows behave

**Families.** A window with no owner forms a family with all that it owns, directly or not. Raising a family brings each member to the front of its layer. A layer is any Int, and higher ones are in front.

**Dialogs.** A window that opens with `blocks: :family` takes the clicks of the rest of its family, and with `blocks: :everything` those of other families too. It never blocks the windows that it owns. Give a dialog a layer as high as the windows that it blocks, or they can cover it.

**Minimizing.** A window is hidden while it, or any owner above it, is minimized. It stays open, but isn't in the layout. A window that's only covered by others still counts as showing.

**Dragging.** When a window is dragged, the floating windows that it owns follow it. A drop at a display's left or right edge tiles the window in that half, one at a corner fills that quarter, and one at the top maximizes. Dragging a tiled window away restores its size. The distances, in pixels, are `DragSettings { threshold: 4, edge: 8, corner: 64 }`, where the threshold is how far the pointer has to go before anything moves.

**Title bars.** A window may hang off a display, but its title bar stays reachable. With the default `TitleBar { height: 28, grip: 48 }`, that means a piece 28 high and 48 wide is in one work area, or as much as the window and the area allow. Other windows may cover it.

**Displays.** A window whose display is missing is rescued: it shows on the primary one, shrunk if need be. It goes back when its display does, unless it's been put somewhere else since.

NOTES.md has the finer rules.

## Calls on a Desktop

| Call | What it does |
|-|-|
| `Desktop(displays, title_bar:, drag_settings:)` | Makes an empty desktop. The first display is the primary one. |
| `open(extent, at:, owner:, layer:, blocks:, tiles_at_edges:)` | Opens a window and returns its id. Without `at`, it's centered over its owner, or on the active window's display. With `tiles_at_edges: false`, a drop never tiles it. |
| `close(id)` | Closes a window and all that it owns, and returns their ids. |
| `minimize(id)` | Hides a window and all that it owns, and returns the ids of those that showed until now, from back to front. |
| `click(point)`, `activate(id)` | Activates a window, or the dialog that blocks it, and raises its family. `activate` brings back a hidden window. A click returns `:background`, `:title_bar(id)`, `:content(id)` or `:redirected(dialog)`. |
| `begin_drag(point)`, `drag_to(point)`, `end_drag(point)`, `cancel_drag()` | Takes hold of the title bar at a point, moves its window, and drops it or puts it back. Taking hold activates as a click does. |
| `place(id, rect)`, `tile(id, tile)`, `restore(id)` | Moves, resizes, tiles or restores a window, for your own handles, buttons and shortcuts. |
| `set_displays(displays)` | Replaces the displays. Give each the same id whenever it's plugged in. |
| `layout()` | Returns the showing windows from back to front, and the active one. |
| `families()` | Lists each family for a taskbar or a switcher, by its window with no owner, and says if that `is_minimized`. Showing ones come first, and in each group the most recently raised, whatever its layer. So activating the second goes back to the previous family. |
| `drop_preview()` | Returns the tile that a drop would fill now. |
| `window(id)`, `window_at(point)`, `blocker(id)`, `active()`, `dragged()`, `displays()` | Look things up. A window's `visibility` is `:showing`, `:minimized` or `:hidden_by_owner`. |

A call fails with `UnknownWindow` if an id isn't open, with `BadDisplays` if a list of displays is empty or repeats an id, and with `DialogInTheWay` if a dialog prevents a `minimize`.

Coordinates are pixels that fit in 32 bits, with y growing downward. A width or height is from 1 to 2^30. A `Point`, `Extent` or `Rect` outside those ranges panics as you make it, so check numbers from outside first. A `Display` is refused unless it lies within 2^30 of the origin, and has its work area inside it.

## What's proved

These hold for every input. Each call's claims are at its top in winstack.stet, and those that span several calls are in proved.stet.

- **Order.** In every layout, each window is above its owner and above all lower layers. When families are raised, all other windows keep their order.
- **Activation.** While any window shows, a showing one is active, and no dialog blocks it. When nothing shows, nothing is active.
- **Presses.** With no drag under way, a press activates the frontmost window at its point, or else the dialog that `blocker` names. If it's on the frontmost window's title bar, it takes hold of that.
- **Closing and minimizing.** `close` removes just the window and what it owns. The layout has exactly the showing windows, and none shows while its owner, or the dialog that would take its clicks, is hidden.
- **Title bars.** In every layout, even during a drag, each title bar is reachable on one of your displays.
- **Tiles.** `tile` fills the tile that you ask for on the display that shows the most of the window, and a drop at the last `drag_to` fills the one that was previewed. A window that leaves its tile, by `restore` or by a drag, has the exact size that it last floated with, if that fits its work area.
- **Drags.** A drag moves only the dragged window and windows that it owns, and never resizes or tiles a follower. Canceling it puts back the windows that it was moving.
- **Displays.** With no drag under way, unplugging a display doesn't move the windows that report another, and changing the displays back gives the same layout as before.
- **Refusals.** A call on a Desktop is refused only for the reasons above, and then changes nothing. Arithmetic and indexes stay in range. The one check that's left to run time is on the 64-bit count of windows ever opened.

The claims take the meaning of "owner", "blocks", "hidden" and "shows the most" from a few short functions that the code uses too, so those are also tested against models that don't.

## What's only tested

- Which of several dialogs takes a click, the order of siblings within a family, and the list that `families` returns.
- Who takes over from an active window that has no owner, or whose owner is blocked, and which dialog a refusal names.
- Just where a window goes when it's new, dragged, nudged into reach, rescued or restored on another display, and which display it then reports.
- Which tile a pointer picks, and each tile's rectangle.
- That a hidden window is placed exactly as a showing one is, and where a cancel leaves a window that was opened or placed during the drag.

Count any other rule as only tested, unless you find its claim. tests/ has worked cases by subject, and tests/generated/ compares generated sessions with slow models.

## Checking that it can be imported

A project that adds the package proves some of its claims again, depending on the calls that it makes, and doesn't get proofs/found/. So a proof can pass here and fail there. After any change to the code or its proofs, run this from a clone that has the history:

```sh
slow/importers.sh
```

It takes 20 to 30 minutes on four cores, so `stet test --scripts` leaves it out. To run only some cases, name them, as in `slow/importers.sh example one_drag`. Each gets a new project and an empty cache, and fails if a step exits with anything but 0, or reports something as unproved.

| Case | What it does |
|-|-|
| `example`, `demo`, `one_drag`, `no_drag`, `every_call`, `own_claims` | Adds the package, and then proves, releases and runs the example above, the demo, or that program in slow/programs/. The example has to print what this page shows. |
| `upgrade` | Does the same with the example, first with the package of commit 316f449, and then with this one over it. |
| `some_calls` | Adds the package, and proves a program for each call alone, and for five random sets of calls, from the lines of slow/programs/one_call_per_line.stet. |
