# Notes

## Open questions about the spec
None.

## Rules that must always hold
1. A window is never behind its owner, or behind a window of a lower layer.
2. Bringing one family forward never shuffles my other windows. Nor does minimizing or bringing back, apart from raising the families of the window that comes back and of the one that becomes active.
3. I can always reach the title bar of every showing window on some display.
4. Restoring a tiled window gives me back its exact earlier size, when that fits.
5. While any window shows, a showing one is active, and it's never one that a dialog blocks. When nothing shows, nothing is active.
6. Unplugging a display doesn't move the windows that belong to my other displays.
7. No window shows while its owner, or the dialog that would take its clicks, is hidden.
8. A window comes back with the place, tile and earlier size that it would have had if it had stayed showing.
9. A drag moves only the dragged window and windows that it owns.
10. Following never resizes or tiles a window.
11. Canceling a drag leaves every window, even one that opened meanwhile, where it would have been without that drag. The one exception is that a dragged or following window that's tiled by a call stays on the display that it had been carried to.
12. With no drag under way, a press is only reported as on the title bar or content of the window that I saw under the pointer.
13. A program that imports the package as README.md says can add it, be proved and be released, whichever calls it makes, with no option, copied file or added line.

## Other rules
- A title bar is reachable if its whole height, and 48 pixels of its width (a setting), are in one display's work area. Other windows may cover it.
- The caller chooses what a dialog blocks: its own family, or every window.
- A blocked window can be dragged, while its dialog stays active. Otherwise a blocked window in a higher layer could cover the dialog for good.
- A window whose layer is lower than its owner's is lifted to its owner's layer.
- An empty list of displays is refused, and the layout stays as it was.
- A restored window whose earlier size doesn't fit shrinks to the work area, unless it's back on the display where it had that size, at the same resolution.
- A window that's dragged out of a tile and across two displays gets its earlier size if that fits either the display that shows the most of it at that size, or the one that would once it had shrunk.
- A window doesn't change displays when another is plugged in under it. If its own display is unplugged, it's rescued, even though most of it was on the other.
- A window's owner, layer and blocking are fixed when it opens. Its id is never reused.
- Within a family, the activated window, its owners and what it owns come in front of their siblings.
- In a family with several blocking dialogs, the newest one counts. The newest dialog that blocks everything keeps the input in its family.
- When a dialog closes in a family that isn't active, the family's order stays as it is. An older dialog that then counts may be behind a window that it blocks, until the family is activated.
- When a showing window is blocked as it opens or comes back, its dialog becomes active, even if the user was typing elsewhere. The window goes behind the dialog if they share a layer.
- When the active window closes or becomes hidden, the owner of the window that was closed or minimized takes over. With no owner, the showing window that was last active or opened does. A dialog may block either. Closing brings nothing back.
- A window that's brought back blocked moves its family up the list, but doesn't count as having been active.
- A window that opens hidden counts as opened at its `open`, so the window that was active then, and stayed so, counts as more recent.
- A window that opens hidden goes to the front of its layer, even of its owner's siblings. Its owners stay where they are.
- A window is hidden while it, or any owner above it, is minimized. It stays open, but isn't in the layout, isn't found at a point and is never active.
- Minimizing a window that's only hidden by an owner keeps it away when that owner returns. Minimizing twice changes nothing.
- Activating a hidden window un-minimizes it and every owner above it, and no others.
- A window that is or owns a blocking dialog can only be minimized if it has no owner, and none of those dialogs blocks everything. The refusal names the newest dialog that prevents it.
- A blocking dialog that opens under a hidden owner un-minimizes every owner above it. Any other window opens hidden there, and changes neither the layout nor the list of families.
- A hidden window follows display changes, and can be placed, tiled, restored or closed. None of these brings it back.
- The list of families has the showing ones first and then the minimized ones, each with the most recently raised first, whatever their layers.
- A window that's opened without a position is kept wholly in its work area, and shrinks if it has to. One that's given a position keeps its size.
- The first `click` after a `begin_drag`, at the same point and short of the threshold, is part of that press, and goes to the window that's held. If another call has changed which window is in front there, it goes to that one, as any other click does.
- A click on the background leaves the active window as it is.
- `place`, `tile` and `restore` don't raise or activate a window. Nor do they take along what it owns.
- A drag begins with these followers: each floating window that the dragged one owns, unless there's a tiled owner between them. A hidden window follows too, as does one that's minimized on the way (rule 8).
- A window that opens without a position, while its owner is dragged or following, is a follower, as if it had opened before the drag began. No other new window is. Any other that has no position is centered as if the drag had moved nothing (rule 11).
- From the threshold on, a follower is shifted by as much as the dragged window's top left corner, even into or out of a tile. If that would put its title bar out of reach, it goes to the nearest place in reach (rule 3), and what it owns still gets the whole shift.
- The exception is a follower that's a blocking dialog, of either kind, when the drag takes its window out of a tile or drops it into one. It's centered over the dragged window, even if it's owned through another, and is rounded as a new window is. It keeps its size and is nudged as any follower, and what it owns is still shifted. On the way to a tile, a floating window's dialog is shifted until the drop.
- A drop places each follower at the size that it shows with, so a rescued one no longer goes back with its display. A release short of the threshold places none.
- Placing, tiling or restoring a follower stops it alone from following. Restoring puts it back where it began.
- A drag is canceled by another `begin_drag`, a real change of displays (even just of their order), or a `place`, `tile`, `restore` or `close` of its window, or a `minimize` that hides it.
- An edge that two displays share tiles too. The middle of the bottom edge doesn't, and a pointer over a panel or off the displays is at the nearest edge.
- The right or bottom tile gets an odd pixel. Windows have no minimum size, so a tile's size is always used.
- A window that was tiled by a drop is restored to where that drag began, or to the matching place on its tile's display.
- A window across several displays belongs to the one that showed the most of it when it was put there, of those where its title bar was reachable. It reports that display, and moves when that display does.
- `tile`, and centering a new window, go by the display that shows the most of a window now, even if it belongs to another, or its title bar is out of reach there. A tie goes to the display that it reports, and then to the first listed.
- A floating window that's tiled on the display that shows the most of it, by a call or a drop, is restored to the same rectangle, nudged just enough for its title bar to be reachable there. It then belongs to that display.
- A floating window that's tiled on the display that it reports is restored to exactly the rectangle that it had, whatever other displays are plugged in, so long as its own hasn't changed.
- Those two rules go by the display that a window is restored on, so they also hold after a spell in a tile on another. A window that's pulled out of its tile on either display gets its earlier size too, even if that doesn't fit.
- On another display or at another resolution, a window keeps its relative position and is brought wholly into view. Until it's put somewhere again, it's kept wholly in view as the work area changes. Any other floating window only moves with the work area if its title bar would be out of reach on its own display.
- A window whose display is missing follows the primary one, so it moves if another display is listed first.
