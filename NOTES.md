# Notes

## Open questions about the spec
None.

## Rules that must always hold
1. A window is never behind its owner, or behind a window of a lower layer.
2. Bringing one family forward never shuffles my other windows. Nor does minimizing or bringing back, apart from raising the families of the window that comes back and of the one that becomes active.
3. I can always reach the title bar of every showing window on some display.
4. Restoring a tiled window gives me back its exact earlier size, when that fits.
5. While any window shows, a showing one is active, and it's never one that a dialog blocks. When nothing shows, nothing is active.
6. Unplugging a display doesn't move the windows that belong to my other displays.
7. No window shows while its owner, or the dialog that would take its clicks, is hidden.
8. A window comes back with the place, tile and earlier size that it would have had if it had stayed showing.
9. A drag moves only the dragged window and windows that it owns.
10. Following never resizes or tiles a window.
11. Canceling a drag leaves every window, even one that opened meanwhile, where it would have been without that drag. The one exception is that a dragged or following window that's tiled by a call stays on the display that the drag had moved it to.
12. With no drag under way, a press is only reported as on the title bar or content of the window that I saw under the pointer.
13. A program that imports the package as README.md says can add it, be proved and be released, whichever calls it makes, with no option, copied file or added line.

## Other rules

### Order and activation
- A window's owner, layer and blocking are fixed when it opens, and its id is never reused. If its layer is lower than its owner's, it's lifted to its owner's.
- Activating, clicking, taking hold, opening a window that shows and closing any window each raise the family of the window that's then active. So does a `minimize` that hides the active window. Nothing else raises or activates, and a click on the background doesn't.
- Within a family, the activated window, its owners and what it owns come in front of their siblings.
- Only the newest blocking dialog of a family counts, and the newest that blocks everything keeps the input in its family. When a dialog closes in a family that isn't active, that family's order stays as it is, so an older dialog that then counts may be behind a window that it blocks, until the family is activated.
- A window that opens showing, or is brought back, becomes active unless it's blocked. If it is, its family is raised and then its dialog becomes active, even if the user was typing elsewhere, so it goes behind the dialog if they share a layer. One that's brought back blocked doesn't count as having been active.
- The active window stays so as others close. When it closes or becomes hidden, the owner of the window that was closed or minimized takes over, or with no owner, the showing window that was last active or opened. A dialog may block any of these, and is then active instead.

### Minimizing
- A hidden window isn't found at a point, and is never active. It follows changes of displays, and can be placed, tiled, restored or closed. `window(id)` gives the rectangle that it would show with.
- Only two things bring a window back. Activating a window, or opening it as a blocking dialog, un-minimizes it and every owner above it, and no others.
- `minimize` minimizes just the window that's named. If an owner already hid it, it then stays away when that owner returns. Minimizing twice changes nothing.
- A window that is or owns a blocking dialog can only be minimized if it has no owner, and none of those dialogs blocks everything. The refusal names the newest dialog that prevents it.
- Any other window that opens under a hidden owner is hidden too, and changes neither the layout nor the list of families. It goes to the front of its layer, even of its owner's siblings, while its owners stay where they are. It counts as opened then, and the window that stayed active counts as more recent.

### Placing and tiling
- A window only moves when it's dragged, placed, tiled or restored, when it follows a drag, or when the displays change. `place`, `tile` and `restore` don't move what it owns.
- A window that's placed, or opened at a point, floats with the size that was asked for, at the nearest place where its title bar is in reach. One that's opened without a position is kept wholly in its work area, and shrinks if it has to.
- `tile`, and centering a new window, go by the display that shows the most of a window now, even if it belongs to another, or its title bar is out of reach there. A tie goes to the display that it reports, and then to the first listed.
- An edge that two displays share tiles too. The middle of the bottom edge doesn't, and a pointer over a panel or off the displays is at the nearest edge.
- The right or bottom tile gets an odd pixel. Windows have no minimum size, so a tile's size is always used.
- `restore` leaves a floating window alone. A tiled one stays on its tile's display, and then belongs to it. Its earlier rectangle is the one that it last floated with, which for a drop is where that drag began. Other tiles and displays in between make no difference:
  - On the display that it reported then, it gets exactly that rectangle, so long as that display hasn't changed.
  - On the display that showed the most of it, or the most of those where its title bar was in reach, it gets the same, nudged just enough for its title bar to be reachable there.
  - On any other display, or at another resolution, it gets the matching place, and shrinks to the work area if it doesn't fit.
- A window that's dragged out of a tile gets the size that a restore on that display would give it, even if that doesn't fit. Across two displays, it gets its earlier size if that fits either the one that shows the most of it at that size, or the one that would once it had shrunk.

### Dragging
- A blocked window can be dragged, while its dialog stays active. Otherwise one in a higher layer could cover the dialog for good.
- The first `click` after a `begin_drag`, at the same point and short of the threshold, is part of that press. It goes to the dragged window, even if taking hold raised a dialog there. If another call has changed which window is in front there, it goes to that one, as any other click does.
- A drop goes by its own point, and with no tile there, leaves the window where a `drag_to` would. A release short of the threshold places no window. From the threshold on, a drop at an edge tiles, even if the press began at that edge.
- A drag is canceled by a real change of displays (even just of their order), by a `place`, `tile`, `restore` or `close` of its window, or by a `minimize` that hides it. Another `begin_drag` cancels it too, before it looks for a title bar. Apart from `end_drag` and `cancel_drag`, nothing else ends it.
- A drag begins with these followers: each floating window that the dragged one owns, directly or not, unless there's a tiled owner between them. A hidden window follows too, as does one that's minimized on the way (rule 8).
- A window that opens without a position, while its owner is dragged or following, is a follower, as if it had opened before the drag began. No other new window is, and any other that has no position is centered as if the drag had moved nothing (rule 11).
- From the threshold on, a follower is shifted by as much as the dragged window's top left corner, even into or out of a tile. If that would put its title bar out of reach, it goes to the nearest place in reach (rule 3), and what it owns still gets the whole shift.
- The exception is a follower that's a blocking dialog, of either kind, when the drag takes its window out of a tile or drops it into one. It's centered over the dragged window, even if it's owned through another, and is rounded as a new window is. It keeps its size and is nudged as any follower, and what it owns is still shifted. On the way to a tile, a floating window's dialog is shifted until the drop.
- Placing, tiling or restoring a follower stops it alone from following. Restoring it puts it back where it began, and restoring the dragged window leaves that on the display where it began.

### Displays
- A window across several displays belongs to the one that showed the most of it when it was put there, of those where its title bar was reachable. It reports that display, and moves when that display does, but not when others change. It doesn't change displays when another is plugged in under it, or when its owner goes back to another, and is rescued if its own is unplugged, even though most of it was on the other.
- A rescued window follows the primary display, so it moves if another is listed first. Once it's been dragged, placed, tiled, restored from a tile or dropped as a follower, it no longer goes back. If it had shrunk to fit and is then tiled, dragged or dropped as a follower, the smaller size is the one that it keeps.
- On another display or at another resolution, a window keeps its relative position and is brought wholly into view. Until it's put somewhere again, it's kept wholly in view as the work area changes. Any other floating window only moves with the work area if its title bar would be out of reach on its own display.
