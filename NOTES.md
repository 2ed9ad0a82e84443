# Notes

## Open questions about the spec
- **What makes a title bar reachable?** Taken as: its whole height, and 48 pixels of its width (a setting), are in one display's work area. Other windows may cover it.
- **What does a dialog block?** The caller chooses: its own family, or every window.
- **Can a blocked window be dragged?** Yes, while its dialog stays active. Otherwise a blocked window in a higher layer could hide the dialog for good.
- **What if a window's layer is lower than its owner's?** It's lifted to its owner's layer.
- **What if the last display disappears?** No title bar could be reachable, so an empty list of displays is refused, and the layout stays as it was.
- **What if a restored window's earlier size doesn't fit?** It shrinks to the work area, unless it's back on the display where it had that size, at the same resolution.
- **Which display has to fit a window that's dragged out of a tile and across two?** Either will do: the one that shows the most of it at its earlier size, or the one that would once it had shrunk.
- **Does a window change displays when another is plugged in under it?** No, so that unplugging that one again leaves it as it was. But if its own display is unplugged instead, it's rescued, even though most of it was on the other. The alternative is to hand it over, and then changing the displays back wouldn't always give the same layout.
- **Who is active after a window opens blocked?** The dialog that blocks it, as after a click, even if the user was typing in some other window. The alternative is to leave the active window alone.

## Rules that must always hold
1. A window is never behind its owner, or behind a window of a lower layer.
2. Bringing one family forward never shuffles my other windows.
3. I can always reach every title bar on some display.
4. Restoring a tiled window gives me back its exact earlier size, when that fits.
5. While any window is open, one is active, and it's never one that a dialog blocks.
6. Unplugging a display doesn't move the windows that belong to my other displays.

## Other rules
- A window's owner, layer and blocking are fixed when it opens. Its id is never reused.
- Within a family, the activated window, its owners and what it owns come in front of their siblings.
- In a family with several blocking dialogs, the newest one counts. The newest dialog that blocks everything keeps the input in its family.
- When a dialog closes in a family that isn't active, the family's order stays as it is. An older dialog that then counts may be behind a window that it blocks, until the family is activated.
- A window that's blocked as it opens doesn't become active, and goes behind the dialog if they share a layer.
- When the active window closes, the closed window's owner takes over. With no owner, the window that was last active or opened does.
- A window that's opened without a position is kept wholly in its work area, and shrinks if it has to. One that's given a position keeps its size.
- A click on the background leaves the active window as it is.
- `place`, `tile` and `restore` don't raise or activate a window. Moving an owner doesn't move what it owns.
- A drag is canceled by another `begin_drag`, a real change of displays (even just of their order), or a `place`, `tile`, `restore` or `close` of its window.
- An edge that two displays share tiles too. The middle of the bottom edge doesn't, and a pointer over a panel or off the displays is at the nearest edge.
- The right or bottom tile gets an odd pixel. Windows have no minimum size, so a tile's size is always used.
- A window that was tiled by a drop is restored to where that drag began, or to the matching place on its tile's display.
- A window across several displays belongs to the one that showed the most of it when it was put there, of those where its title bar was reachable. It reports that display, and moves when that display does.
- `tile`, and centering a new window, go by the display that shows the most of a window now, even if it belongs to another.
- On another display or at another resolution, a window keeps its relative position and is brought wholly into view. Until it's put somewhere again, it's kept wholly in view as the work area changes. Any other floating window only moves with the work area if its title bar would be out of reach on its own display.
- A window whose display is missing follows the primary one, so it moves if another display is listed first.
