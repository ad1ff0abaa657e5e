# Reduction Linocut Rehearsal

Carve and print one block in several colors, and learn the order of cuts in a process where nothing can be put back. It's a web page with no server, written in Stet. Stet's pages are experimental, and this one has only been tried in Chromium.

    stet run --watch    # serves it at http://127.0.0.1:8080
    stet release        # writes the site to site/dist
    stet prove --thorough && stet test --thorough --scripts    # the page tests need Chromium

## How to use it

1. **Choose a picture** in two, three or four inks. Flip its tracing, and rub it onto the block.
2. **Carve** whatever should keep the color that it has now, by dragging one of four gouges. With the keyboard, the arrows move the tool, and Space lowers and lifts it. There's no undo.
3. **Print** three sheets, rolling on fresh ink for each. Then carve again for the next ink.
4. **Read the debrief.** Choose a wrong patch to see it on the sheet, beside the block as it was at the stroke or the inking that made it. You can save any sheet as a picture.

Three aids start switched on. *Stop at the lines* keeps a stroke inside the area where it began, or one within 3 mm that's due to be cut. *Chalk* marks what's due, and *Hints* say when an area is lost. The maestra will also finish a round of carving for you. The browser keeps your block, and its tabs share it.

## The rules

The block and each sheet are 600 spots square, which stands for 20 cm. The brief leaves these open, so the page decides:

- A sheet goes through the press once for each ink, in any order. So a spot that the roller misses is lost on that sheet, just as one that's cut too soon is.
- A spot that has too much ink, or its inks out of order, is wrong but isn't called lost.
- A patch is all the spots of a sheet that one stroke or inking spoiled in the same way, whether or not they touch. If several things went wrong at a spot, the first missing or stray ink is blamed.
- The paper always lands in register, and ink is either on a spot or not. The paper's grain is only a style.

No hint may call an area lost on a sheet unless it's lost there, and no hint or mark may blame the carving for what the roller or the order of the inks did.

- **A stroke's hint** gives each sheet its own loss: the spots that this stroke was first to remove, and that need an ink which that sheet hasn't been printed with. It names the first such ink. Sheets are named together if both the size and the ink are the same.
- **A pull's hint** says that its ink went on too soon if it reached spots that need an earlier ink which that sheet hasn't been printed with, and names the first that was skipped. It blames standing lino only where a spot took an ink that it doesn't need, and was waiting for no other on that sheet. A roller's miss is reported alone, unless the ink also came too soon, and then all that went wrong is said.
- **Red on the block** marks just the spots that were cut while some sheet was still waiting for an ink that they need. They stay red after that ink is printed. The sheets' labels and close-ups show all that's lost, the roller's misses too.

**An open question.** If sheet 1 gets marigold and then indigo while the others still wait for marigold, its hint blames standing lino, as the debrief does. But the other sheets still need that lino. Should the hint say so?

**Proved,** for any moves (site/src/edition.stet, promises.stet and the files that they import, with faults.stet, losses.stet and plan.stet):

- **Carved areas never take ink again.** A carved spot stays carved, is never wet, and never adds ink to a sheet.
- **Every print is the exact mirror of the block.** A pull adds its ink to one sheet, just where the mirror spot was wet, and no other move marks paper. The tracing is mirrored in the same way.
- **A spot's color comes from the ordered inks that reached it.** Each impression mixes its ink over the color that was there. On bare paper, no ink wholly hides one other, and any two give a different color in the other order.
- **A spot is lost only if it needs an ink that it can no longer receive,** and every such spot is found. A lost ink isn't on the paper, and no move brings it. Any other ink is there already, or can still be printed.
- **A stroke's loss is counted for each sheet,** exactly as above. It's never more than that sheet has lost, and its ink is never one that the sheet has had.
- **A pull's miss, its first skipped ink and the lino that it found standing** are worked out exactly as above. A miss is never more than that sheet has lost. Which of them the hint then says is only tested.
- **A groove counts as a slip just if a sheet was waiting for it as it was cut,** and no later move changes that. Painting it red is only tested.
- **Cutting what's due is safe.** It never costs a sheet an ink that it needs and could have had.
- **A spot gets a fault just when its inks differ from the target's,** and is grouped under that fault alone. The fault names a real inking of that sheet, and fits what the paper met there. An early cut names the stroke that first removed the spot. This covers the calls that return: that the search always finds a culprit on a finished sheet is only tested.

**Only tested:**

- Which spots a drag cuts or inks, how strokes are numbered, and the three pictures with the inks that they need.
- Which inking is blamed when the right inks arrive in the wrong order.
- All that's drawn and said: the canvases, the hints' words, which stroke or pull they speak of, the sizes in mm² and cm², the scores and the debrief's table. Page tests read back pixels and figures.
- Reloading, sharing a block between tabs, touch, the keyboard and the phone layout.

A stroke is saved when it ends, so one that's under way as the page closes isn't kept.

## The code

It's in site/src. grid, block, ink, sheet, design, edition, plan, losses and faults are the rules. rehearsal turns gestures into their moves, and keeps the journal that's saved. studio, hand and keeping have the page's state, pictures/ has the targets, paint/ makes pixels, and views/ has the screens.

The page uses Stet's look, icons, tabs, dialog, data_table and zoomable. It leaves these parts:

- extra/undo, since nothing can be put back.
- extra/zoomable for the block itself, where a drag has to cut and not pan.
- widgets/toasts, since a hint should stay beside the block until the next move.
- widgets/tooltips, since each tool's purpose is written on it.
- widgets/shortcuts, since the only keys steer a tool while the block has the focus.
