# Reviews

## 2027-01-06, at 1b070a1

**No bug found.**

### What I tried
All of it ran through a separate program that adds the package as README.md says, and that isn't committed.
- README.md's example. I also ran the demo.
- 3,000 random sessions of 120 calls, compared after each call with a model in Python: the order, the active window, blockers, families, the preview, and each window's rectangle, display, tile and visibility. Nothing differed or panicked. They had up to four displays (overlapping, apart, with panels, and from 1 to 2^30 pixels wide), odd settings, the extreme layers, closed ids, calls during drags, and about 3,200 releases of a drag with followers. I wrote the model after reading the code, so it would catch a slip sooner than a mistaken rule.
- The gaps that the claims, README.md and NOTES.md name, by hand. See below.
- Size. Opening 10,000 windows and closing each takes 0.7 s in all. Opening, dragging, minimizing and closing a family takes 0.3 s with 10,000 owned windows, and 2.2 s with a chain of 2,000 owners.

### For the owner to decide
Each of these follows a written rule, so it isn't a bug, but it could hurt a user. The worst is first. Display 1 is 1000x700 at (0,0), and display 2 is 1920x1080 at (1000,0). A is 400x300 at (100,100) unless the case says otherwise, and to grab it is to begin a drag at (150,110).

1. **Following can cost a window its size for good.** Open P, owned by A, 1600x900 at (1100,150). Unplug display 2, which shrinks P to 1000x700, and minimize P. Grab A, and drop at (154,110). Plug display 2 in, and activate P: it's 1000x700 at (4,0). Without that 4-pixel drag of another window it would be 1600x900 again. It's the same if P shows. NOTES.md has this rule, but the ticket's "following never resizes" could be read to forbid it.
2. **A dialog that blocks everything can be out of sight.** Open a window in layer 1 and maximize it. Open a dialog with no owner that blocks everything, in the default layer. It's active and wholly covered, and clicks are redirected to it without uncovering it. The user has to guess to drag the other window away. README.md warns the caller.
3. **A blocking dialog can end up far from its owner,** which then looks frozen. D is 200x100, is owned by A, blocks its family and is opened without a position.
   - Put A at (1400,300), maximize it and open D. Drag from (1960,10) to (500,300). A is on display 1, and D stays on display 2, at (1160,780), since it follows A's corner and not its center.
   - With display 1 alone, open D. Grab A, drop at (999,300) and restore A, and do that again. A is back at (100,100), and D is at (952,0), with 48 pixels of its width in view.
   - Grab A, move to (1450,310), open D and drop there. A is on display 2, and D on display 1. This is the first open question in NOTES.md.
   - Put A at (1400,300), unplug display 2, open D and plug display 2 in. A goes back, and D stays on display 1.
4. **A second press during a drag can grab a window that was covered,** as after a lost release. Open B, 300x200 at (600,400). Grab A, and move to (650,410), so that A covers B. Begin a drag there, on A's title bar. A jumps back to (100,100), and B is raised and dragged.
5. **A cancel doesn't undo the display that `tile` chose.** Open P, owned by A, 100x80 at (200,200). Grab A, move to (1450,310), tile P to the right and cancel. A is back on display 1, and P is tiled on display 2, though the ticket says that a cancel leaves every window where it would have been. This is the second open question in NOTES.md.

## 2027-01-06, a second review, at fc03a30

**Two bugs found.** Display 1 is 1000x700 at (0,0) throughout, and the settings are the defaults.

### Bugs
1. **A press on a blocked window is reported as a click inside a dialog that the user couldn't see.** It's rare, since it takes two dialogs.
   - Input: open these in order, and then close E. P now covers the lower part of Save, as NOTES.md allows.
     - A, 400x300 at (100,100).
     - Save, 200x100 with no position, owned by A, which blocks its family. It opens at (200,200).
     - B, 200x100 at (700,500).
     - E, 100x50 with no position, owned by B, which blocks everything.
     - P, 300x100 at (150,260), owned by A.
   - Then press on P's title bar at (350,280), as README.md says to and the demo does: `begin_drag`, and then `click`.
   - Right answer: `:redirected(Save)`, which `click` alone does return. The user pressed on P, and Save blocks P.
   - What it did: `begin_drag` returned P, and `click` returned `:content(Save)`. So the caller would pass the press to whichever of Save's buttons is there, such as "Don't save". Commit be508bb accepts that the dialog doesn't flash here, but doesn't mention this.
2. **A dialog isn't centered over an owner that's across two displays, and opens on the one that shows a sliver of it.**
   - Input: display 2 is 1920x1080 at (0,-1080), above display 1. Open A, 600x500 at (100,-28), so that 472 of its 500 rows are on display 1. Open D, 200x100 with no position, owned by A, which blocks its family.
   - Right answer: D is at (300,172) on display 1, where it fits. README.md says that it's "centered over its owner", and NOTES.md that centering goes "by the display that shows the most of a window now, even if it belongs to another".
   - What it did: D is at (300,-100) on display 2, over A's title bar. A new window with no owner goes to display 2 as well.
   - It happens side by side too. Display 2 is 1920x1080 at (1000,0), with a panel 24 high at its top. Drag A, 1200x600, to (950,20), so that 1,150 of its columns are on display 2. D opens at (800,270) on display 1, and not at (1450,270). With A 4 pixels lower, it's centered.
   - `tile` also picks the sliver's display in both cases. README.md allows that for `tile` ("of those where its title bar is reachable"), but NOTES.md doesn't. The claim on centering and tests/pixels.tests make the same exception, so they pass.

### For the owner to decide
1. **Plugging a display in changes what a drop and a restore on the old one give back.** With display 1 alone, open A, 1200x300 at (850,100). Plug in display 2, 1920x1080 at (1000,0). Drag from (900,110) to (500,2), which maximizes A on display 1, and restore it. It's 1000x300 at (0,12), where without display 2 it comes back exactly. Commit 0db7802 means it to count as having floated on display 2, which is fair. But NOTES.md says that it doesn't change displays, and that it keeps its size "on the display where it had that size", so either the notes or the code should change.
2. **A shaky click can maximize a tiled window and push its palette half off the display.** Open A, 400x300 at (100,100), and P, owned by A, 100x80 at (200,200). Tile A to the right. Press at (750,5), and release at (754,5). A is maximized, and P is at (-52,200). The top 8 rows of that tile's title bar are already in the strip that maximizes.

### What I tried
All of it ran through a separate caller, which isn't committed. The first review compared the code with a model of its rules, so I used answers worked out from README.md and NOTES.md, and twins.
- By hand: displays that are stacked, mirrored, rotated or have unequal panels, a tile pulled across three sizes of display, and what a whole press reports.
- 20,000 random sessions of 150 calls, with about 500,000 drops, each against a twin that shouldn't differ. The twin had a shifted origin, display ids in reverse order and other layer numbers. It also repeated calls, and took detours through other tiles, displays and pointer positions. Nothing differed or panicked.
- Size. With 64 displays and 4,000 followers in 50 layers, a frame of a drag takes 4 ms, and minimizing and activating each takes 0.3 s in all. Opening, minimizing and closing 2 million windows in turn doesn't slow down, and the run peaks at 14 MB.
- `stet prove deps` in the caller, which passes without the saved proofs.
