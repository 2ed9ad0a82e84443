# Reviews

## 2027-01-06, at 1b070a1

**No bug found.**

### What I tried
All of it ran through a separate program that adds the package as README.md says, and that isn't committed.
- README.md's example. I also ran the demo.
- 3,000 random sessions of 120 calls, compared after each call with a model in Python: the order, the active window, blockers, families, the preview, and each window's rectangle, display, tile and visibility. Nothing differed or panicked. They had up to four displays (overlapping, apart, with panels, and from 1 to 2^30 pixels wide), odd settings, the extreme layers, closed ids, calls during drags, and about 3,200 releases of a drag with followers. I wrote the model after reading the code, so it would catch a slip sooner than a mistaken rule.
- The gaps that the claims, README.md and NOTES.md name, by hand. See below.
- Size. Opening 10,000 windows and closing each takes 0.7 s in all. Opening, dragging, minimizing and closing a family takes 0.3 s with 10,000 owned windows, and 2.2 s with a chain of 2,000 owners.

### For the owner to decide
Each of these follows a written rule, so it isn't a bug, but it could hurt a user. The worst is first. Display 1 is 1000x700 at (0,0), and display 2 is 1920x1080 at (1000,0). A is 400x300 at (100,100) unless the case says otherwise, and to grab it is to begin a drag at (150,110).

1. **Following can cost a window its size for good.** Open P, owned by A, 1600x900 at (1100,150). Unplug display 2, which shrinks P to 1000x700, and minimize P. Grab A, and drop at (154,110). Plug display 2 in, and activate P: it's 1000x700 at (4,0). Without that 4-pixel drag of another window it would be 1600x900 again. It's the same if P shows. NOTES.md has this rule, but the ticket's "following never resizes" could be read to forbid it.
2. **A dialog that blocks everything can be out of sight.** Open a window in layer 1 and maximize it. Open a dialog with no owner that blocks everything, in the default layer. It's active and wholly covered, and clicks are redirected to it without uncovering it. The user has to guess to drag the other window away. README.md warns the caller.
3. **A blocking dialog can end up far from its owner,** which then looks frozen. D is 200x100, is owned by A, blocks its family and is opened without a position.
   - Put A at (1400,300), maximize it and open D. Drag from (1960,10) to (500,300). A is on display 1, and D stays on display 2, at (1160,780), since it follows A's corner and not its center.
   - With display 1 alone, open D. Grab A, drop at (999,300) and restore A, and do that again. A is back at (100,100), and D is at (952,0), with 48 pixels of its width in view.
   - Grab A, move to (1450,310), open D and drop there. A is on display 2, and D on display 1. This is the first open question in NOTES.md.
   - Put A at (1400,300), unplug display 2, open D and plug display 2 in. A goes back, and D stays on display 1.
4. **A second press during a drag can grab a window that was covered,** as after a lost release. Open B, 300x200 at (600,400). Grab A, and move to (650,410), so that A covers B. Begin a drag there, on A's title bar. A jumps back to (100,100), and B is raised and dragged.
5. **A cancel doesn't undo the display that `tile` chose.** Open P, owned by A, 100x80 at (200,200). Grab A, move to (1450,310), tile P to the right and cancel. A is back on display 1, and P is tiled on display 2, though the ticket says that a cancel leaves every window where it would have been. This is the second open question in NOTES.md.
