# Notes

## Open questions about the spec
- **Does a window that's brought back blocked count as having been active?** No, since its dialog took the activation. Its family moves up the list, but when the dialog goes and has no owner to take over, the window that really was active or opened last does. The alternative is to count it like a window that opens blocked.
- **When does a window that opened hidden count as opened?** At its `open`, so the window that was active then, and stayed so, counts as more recent.
- **Does a window that opens hidden also go in front of its owner's siblings?** Yes, it goes to the front of its layer, but its owners stay where they are.

## Rules that must always hold
1. A window is never behind its owner, or behind a window of a lower layer.
2. Bringing one family forward never shuffles my other windows. Nor does minimizing or bringing back, apart from raising the families of the window that comes back and of the one that becomes active.
3. I can always reach the title bar of every showing window on some display.
4. Restoring a tiled window gives me back its exact earlier size, when that fits.
5. While any window shows, a showing one is active, and it's never one that a dialog blocks. When nothing shows, nothing is active.
6. Unplugging a display doesn't move the windows that belong to my other displays.
7. No window shows while its owner, or the dialog that would take its clicks, is hidden.
8. A window comes back with the place, tile and earlier size that it would have had if it had stayed showing.

## Other rules
- A title bar is reachable if its whole height, and 48 pixels of its width (a setting), are in one display's work area. Other windows may cover it.
- The caller chooses what a dialog blocks: its own family, or every window.
- A blocked window can be dragged, while its dialog stays active. Otherwise a blocked window in a higher layer could cover the dialog for good.
- A window whose layer is lower than its owner's is lifted to its owner's layer.
- An empty list of displays is refused, and the layout stays as it was.
- A restored window whose earlier size doesn't fit shrinks to the work area, unless it's back on the display where it had that size, at the same resolution.
- A window that's dragged out of a tile and across two displays gets its earlier size if that fits either the display that shows the most of it at that size, or the one that would once it had shrunk.
- A window doesn't change displays when another is plugged in under it. If its own display is unplugged, it's rescued, even though most of it was on the other.
- A window's owner, layer and blocking are fixed when it opens. Its id is never reused.
- Within a family, the activated window, its owners and what it owns come in front of their siblings.
- In a family with several blocking dialogs, the newest one counts. The newest dialog that blocks everything keeps the input in its family.
- When a dialog closes in a family that isn't active, the family's order stays as it is. An older dialog that then counts may be behind a window that it blocks, until the family is activated.
- When a showing window is blocked as it opens or comes back, its dialog becomes active, even if the user was typing elsewhere. The window goes behind the dialog if they share a layer.
- When the active window closes or becomes hidden, the owner of the window that was closed or minimized takes over. With no owner, the showing window that was last active or opened does. A dialog may block either. Closing brings nothing back.
- A window is hidden while it, or any owner above it, is minimized. It stays open, but isn't in the layout, isn't found at a point and is never active.
- Minimizing a window that's only hidden by an owner keeps it away when that owner returns. Minimizing twice changes nothing.
- Activating a hidden window un-minimizes it and every owner above it, and no others.
- A window that is or owns a blocking dialog can only be minimized if it has no owner, and none of those dialogs blocks everything. The refusal names the newest dialog that prevents it.
- A blocking dialog that opens under a hidden owner un-minimizes every owner above it. Any other window opens hidden there, and changes neither the layout nor the list of families.
- A hidden window follows display changes, and can be placed, tiled, restored or closed. None of these brings it back.
- The list of families has the showing ones first and then the minimized ones, each with the most recently raised first, whatever their layers.
- A window that's opened without a position is kept wholly in its work area, and shrinks if it has to. One that's given a position keeps its size.
- A click on the background leaves the active window as it is.
- `place`, `tile` and `restore` don't raise or activate a window. Moving an owner doesn't move what it owns.
- A drag is canceled by another `begin_drag`, a real change of displays (even just of their order), or a `place`, `tile`, `restore` or `close` of its window, or a `minimize` that hides it.
- An edge that two displays share tiles too. The middle of the bottom edge doesn't, and a pointer over a panel or off the displays is at the nearest edge.
- The right or bottom tile gets an odd pixel. Windows have no minimum size, so a tile's size is always used.
- A window that was tiled by a drop is restored to where that drag began, or to the matching place on its tile's display.
- A window across several displays belongs to the one that showed the most of it when it was put there, of those where its title bar was reachable. It reports that display, and moves when that display does.
- `tile`, and centering a new window, go by the display that shows the most of a window now, even if it belongs to another.
- On another display or at another resolution, a window keeps its relative position and is brought wholly into view. Until it's put somewhere again, it's kept wholly in view as the work area changes. Any other floating window only moves with the work area if its title bar would be out of reach on its own display.
- A window whose display is missing follows the primary one, so it moves if another display is listed first.
