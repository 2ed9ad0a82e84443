# Notes

## Open questions about the spec
- **What makes a title bar reachable?** Taken as: its whole height, and 48 pixels of its width (a setting), are in one display's work area. Other windows may cover it.
- **What does a dialog block?** The caller chooses: its own family, or every window.
- **Can a blocked window be dragged?** Yes, while its dialog stays active. Otherwise a blocked window in a higher layer could hide the dialog for good.
- **What if a window's layer is lower than its owner's?** It's lifted to its owner's layer.
- **What if the last display disappears?** No title bar could be reachable, so an empty list of displays is refused, and the layout stays as it was.
- **What if a restored window's earlier size doesn't fit?** It shrinks to the work area, unless it's back on the display where it had that size, at the same resolution.

## Rules that must always hold
1. A window is never behind its owner, or behind a window of a lower layer.
2. Bringing one family forward never shuffles my other windows.
3. I can always reach every title bar on some display.
4. Restoring a tiled window gives me back its exact earlier size, when that fits.
5. While any window is open, one is active, and it's never one that a dialog blocks.
6. Unplugging a display doesn't move the windows on my other displays.
