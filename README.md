# winstack

A Stet package that decides the stacking, activation and placement of overlapping windows. You declare windows and displays, and forward clicks, title-bar drags and display changes. It gives you a back-to-front list of rectangles and the active window. It draws nothing, and has no effects.

Add it to your project with `stet add PATH/TO/THIS/FOLDER ui/winstack`.

```stet
import ui/winstack { Desktop, Display, Extent, Point, Rect }

fn main() {
  laptop = Display(1, Rect(0, 0, 1280, 800), work_area: Rect(0, 24, 1280, 776))
  monitor = Display(2, Rect(1280, 0, 1920, 1080))
  var desktop = Desktop([laptop, monitor])

  // Drag a window by its title bar to the monitor's right edge, which tiles it.
  editor = desktop.open(Extent(700, 500), at: Point(60, 80))
  _ = desktop.begin_drag(Point(200, 90))
  desktop.end_drag(Point(3199, 500))

  // Open a dialog, and unplug the monitor. Both windows move to the laptop.
  _ = desktop.open(Extent(300, 140), owner: editor, blocks: :family, tiles_at_edges: false)
  desktop.set_displays([laptop])
  if desktop.click(Point(700, 100)) is :redirected(_) { Console.print("the dialog took the click") }

  for window in desktop.layout().windows { Console.print("{window.rect}") }
}
```

demo/main.stet has an event loop to start from.

## Calls on a Desktop

| Call | What it does |
|-|-|
| `Desktop(displays, title_bar:, drag_settings:)` | Makes an empty desktop. The first display is the primary one. |
| `open(extent, at:, owner:, layer:, blocks:, tiles_at_edges:)` | Opens a window and returns its id. Without `at`, it's centered over its owner, or on the active window's display. |
| `close(id)` | Closes a window and all that it owns, and returns their ids. |
| `minimize(id)` | Hides a window and all that it owns, and returns the ids of those that showed until now, from back to front. |
| `click(point)`, `activate(id)` | Activates a window, or the dialog that blocks it, and raises its family. `activate` brings back a hidden window. A click returns `:background`, `:title_bar(id)`, `:content(id)` or `:redirected(dialog)`. |
| `begin_drag(point)`, `drag_to(point)`, `end_drag(point)`, `cancel_drag()` | Drags the title bar at a point, and takes along the floating windows that its window owns. They do nothing if no title bar was hit, so you can forward every pointer event. On a press, call `begin_drag` and then `click` at the same point. The click answers as it would have alone, even if taking hold raised a dialog under the pointer. |
| `place(id, rect)`, `tile(id, tile)`, `restore(id)` | Moves, resizes, tiles or restores a window, for your own handles, buttons and shortcuts. |
| `set_displays(displays)` | Replaces the displays. Give each the same id whenever it's plugged in. |
| `layout()` | Returns the showing windows from back to front, and the active one. |
| `families()` | Lists each family for a taskbar or a switcher, by its window with no owner, and says if that `is_minimized`. Showing ones come first, and in each group the most recently raised, so activating the second goes back to the previous family. |
| `drop_preview()` | Returns the tile that a drop would fill now. |
| `window(id)`, `window_at(point)`, `blocker(id)`, `active()`, `dragged()`, `displays()` | Look things up. A window's `visibility` is `:showing`, `:minimized` or `:hidden_by_owner`. |

A call fails with `UnknownWindow` if an id isn't open, with `BadDisplays`, as for an empty list, or with `DialogInTheWay`, which names the newest dialog that prevents a `minimize`, and then changes nothing. Coordinates are pixels that fit in 32 bits, with y growing downward. A width or height is from 1 to 2^30, and displays lie within 2^30 of the origin. A `Point`, `Extent` or `Rect` outside those ranges panics as you make it, so check numbers from outside first, such as a width that's been resized to 0.

## How windows behave

- **Families.** A window with no owner is a family with all that it owns, directly or not. Raising it brings each member to the front of its layer. A layer is any Int, and higher ones are in front.
- **Dialogs.** `blocks: :family` blocks the rest of the dialog's family, and `blocks: :everything` blocks other families too. Neither blocks the windows that the dialog owns. Give a dialog a layer as high as the windows that it blocks, or they can cover it.
- **Minimizing.** A window is hidden while it, or any owner above it, is minimized. It stays open, follows the displays and can be placed, tiled, restored or closed, and `window(id)` gives the rectangle that it would show with. Activating it un-minimizes it and its owners, and no others. A window that opens under a hidden owner is hidden too, unless it's a blocking dialog, which brings its owners back. A window that is or owns a blocking dialog can only be minimized if it has no owner, and none of those dialogs blocks everything.
- **Following.** When a drag begins, each floating window that the dragged one owns, directly or not, becomes a follower, even if it's hidden. A tiled one stays, with all that it owns. From the threshold on, each follower is shifted as far as the dragged window's top left corner, and is nudged if its title bar would be out of reach. If the drag takes its window out of a tile, or drops it into one, a follower that's a blocking dialog is centered over that window instead. A drop places it there, and a cancel puts it back. Placing, tiling or restoring a follower stops it alone from following. A window that opens without a position, while its owner is dragged or following, follows as if it had opened before the drag began. Any other new window doesn't follow, and without a position is centered as if the drag had moved nothing.
- **Edges.** A drop at a display's left or right edge fills that half, one at a corner fills that quarter, and one at the top maximizes. Dragging a tiled window away restores its size. The distances are `DragSettings { threshold: 4, edge: 8, corner: 64 }`.
- **Across displays.** `tile`, and centering a new window, go by the display that shows the most of a window, even if its title bar is only reachable on another. If it's tiled there, it's restored to the rectangle that it had, nudged just enough for its title bar to be reachable on that display. On the display that it reported, it's restored exactly, whatever other displays are plugged in.
- **Title bars.** A window may hang off a display, but with `TitleBar { height: 28, grip: 48 }` a piece of its title bar that's 28 high and 48 wide stays in a work area, or as much as the window and the area allow.
- **Displays.** A window whose display is missing is rescued: it shows on the primary one, shrunk if need be. It goes back when its display does, unless it's been dragged, taken along, placed, tiled or restored from a tile since.

## What's proved

**Order.**
- In every layout, even during a drag, each window is above its owner and above all lower layers. It reports the owner and the layer that it was opened with, or its owner's layer if that's higher.
- Activating, clicking, grabbing, opening or closing a window brings the active window's family to the front of each layer, and all other windows keep their order. So does `minimize`, if it hides the active window.
- If a window opens or comes back while a dialog in another family blocks it, both families come forward. That the dialog's is the one in front is only tested.
- A window that opens hidden leaves the order of the others, and the active window, alone. No other call changes either.
- `close` removes just the window and what it owns.

**Activation.**
- While any window shows, a showing one is active, and no dialog blocks it. When nothing shows, nothing is active. Only a family's newest blocking dialog counts within it, and only the newest that blocks everything counts for other families.
- A click goes to the frontmost showing window at its point, and activates that window or the dialog that `blocker` names. On a window that isn't blocked, it says whether it hit the title bar or the content. Only the first click after a `begin_drag`, at that point and short of the threshold, may go to the window that's held instead.
- With no drag under way, `begin_drag` and then `click` answer and activate as the click alone would have, and take hold of any title bar at that point. So a press is only reported as on the title bar or content of the window that was in front there.
- A new window becomes active unless it's blocked or opens hidden.
- After a `close`, the active window stays so if it's still open. If it's closed, or hidden by `minimize`, the owner of the window that you named takes over. Neither holds if a dialog blocks the window that would be active.

**Minimizing.**
- The layout has exactly the showing windows. No window shows while its owner, or the dialog that would take its clicks, is hidden.
- `minimize` minimizes just the window that you name, and returns exactly the windows that it hid, in their order.
- `activate`, and opening a blocking dialog, un-minimize just that window and its owners. No other call brings a window back.
- Minimizing and bringing back change no window's place, tile or earlier size, apart from canceling the drag of a window that's hidden.

**Placement.**
- In every layout, even during a drag, each title bar is reachable on one of your displays, by the `title_bar` that you gave. Other windows may cover it.
- A window that leaves its tile, by `restore` or by a drag, has the exact size that it last floated with, if that fits the work area of the display that it reports. That holds whether it was tiled by `tile` or by a drop, and whatever is called in between, apart from a `place` of that window.
- `tile` gives a window the tile that you asked for, on the display that shows the most of it. A tie goes to the display that it reports, and then to the first listed.
- A floating window that's tiled, by `tile` or by a drop, is restored to exactly the rectangle that it had if its tile is then on the display that it reported, and that display is as it was. That holds whatever calls of `tile` and `set_displays` come in between. It leaves out a `tile` during a drag.
- `place` makes a window float with the size that you asked for, and in that very place if its title bar is reachable there.
- `restore`, or a drag as far as the threshold, does take a window out of its tile. `restore` leaves it on the display that it reported, unless it was being dragged or following, when it goes back to the one where it began.
- A drop at the point of the last `drag_to` fills the tile that was previewed, or with no preview leaves the window where it showed.
- A window only moves when it's dragged, placed, tiled or restored, when it follows a drag, or when the displays change.
- Unplugging a display, with the rest listed as before, doesn't move a window that reports another as its `display`, unless it's being dragged or following.
- With no drag under way, a change of displays doesn't move a window if the display that it was last put on is the same before and after. Changing them back gives the same layout as before.
- A drag ends at `end_drag`, `cancel_drag`, any `begin_drag`, a real change of displays, or a `place`, `tile`, `restore` or `close` of its window, or a `minimize` that hides it, and at nothing else.

**Following.**
- A drag moves only the dragged window and windows that it owns, on the way and at the drop. It never resizes or tiles any but the dragged one.
- A window becomes a follower exactly if it floats when the drag begins, and its owner is the dragged window or a follower. While the drag lasts, it stops following only when it's placed, tiled, restored or closed. Another starts exactly if it opens without a position, and its owner is the dragged window or a follower.
- From the threshold on, and after the drop, a follower is as far from where it began as the dragged window's top left corner is, if its title bar is reachable there. If the dragged window began in a tile or is dropped into one, a follower that's a blocking dialog is centered over it instead, on the same condition. Either is on the display that shows the most of it, of those where that's reachable. A release short of the threshold places no follower.
- Canceling a drag puts the dragged window and its followers back as they were. That leaves out a window that you placed, tiled or restored on the way.

The rules on sizes go by the size that a window shows with. If a floating window has shrunk to fit after a change of displays, and is then tiled, dragged or taken along, the smaller size is the one that it keeps.

**Refusals.** A call on a Desktop is refused exactly when an id isn't open, a list of displays is empty or repeats an id, or a dialog prevents a `minimize` as above, and then it changes nothing. Arithmetic and indexes stay in range, and the package's own lookups always find their window. The one check that the package leaves to run time is on the 64-bit count of windows ever opened.

The rules that span several calls are in proved.stet. The proofs take the meaning of "owns", "blocks" and "hidden" from a few short functions that the code uses too (`Entry.family`, `owner`, `blocks_family` and `is_hidden`), and that of "shows the most" from another (`Rect.overlap`), so those are also tested against models that don't.

## What's only tested

- Which of several dialogs takes a click. That `begin_drag` and then `click` leave the very same order as the click alone.
- The order within a family, apart from owners. Who is active after a window opens blocked, after one with no owner closes or is minimized, or when the one that would take over is blocked.
- The list that `families` returns, which dialog a refusal names, and whether a hidden window is reported as minimized or as hidden by its owner.
- That a hidden window is placed, tiled, restored and rescued exactly as a showing one is. The rules under Placement that don't speak of a layout are proved for both.
- Where new, dragged and rescued windows go, and restored ones on any display but their own, and their sizes, except on leaving a tile. That a window that joins a drag is where it would be if it had opened before it. Where a window is nudged to if it's placed or taken along out of reach, and which display a new, placed, dragged or rescued window reports.
- That a window that's opened, placed, tiled or restored during a drag is, after a cancel, where it would have been without that drag. The exception is that a window that's tiled while it's carried keeps the display that it had been carried to.
- Which tile a pointer picks, given your `edge`, `corner` and `tiles_at_edges`, and each tile's rectangle. That a drop away from the last `drag_to` goes by its own point.

tests/generated/stacking.tests compares the order, the active window, what's hidden and the list of families with a slow model, and tests/generated/pixels.tests compares placement with a search of every position. tests/generated/sessions.tests plays generated sessions against the rules, with any settings, and compares a window that's minimized with one that never is. tests/generated/following_twin.tests compares generated drags with a twin that's never dragged, and tests/generated/pressing_twin.tests compares generated presses with a twin that's only clicked.

## Checking that it can be imported

A project that adds the package proves some of its claims again, depending on the calls that it makes, and doesn't get proofs/found/. So a proof can pass here and fail there. After any change to the code or its proofs, run this from a clone that has the history:

```sh
slow/importers.sh
```

It takes about 20 minutes on four cores, so `stet test --scripts` leaves it out. To run only some cases, name them, as in `slow/importers.sh example one_drag`. Each gets a new project and an empty cache, and fails if a step exits with anything but 0, or reports something as unproved.

| Case | What it does |
|-|-|
| `example`, `demo`, `one_drag`, `no_drag`, `every_call`, `own_claims` | Adds the package, and then proves, releases and runs the example above, the demo, or that program in slow/programs/. |
| `upgrade` | Does the same with the example, first with the package of commit 316f449, and then with this one over it. |
| `some_calls` | Adds the package, and proves a program for each call alone, and for five random sets of calls. |
