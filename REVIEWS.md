# Reviews

Bugs 1, 2, 3, 5 and 7 have since been mended, and so have the pinch and the tool after a reload. The rest stands.

## 2027-01-08, of 79786bf

I drove the built site in headless Chromium, with mouse, touch and key events.

### Bugs, worst first

**1. On a slow phone, a double tap on "Back to the bench" cuts the block.**

- Input: a touch screen of 390 by 800, with the processor slowed 4 times (`Emulation.setCPUThrottlingRate`). Start the Calavera, transfer it and open Plan. Tap "Back to the bench" twice, 190 ms apart. A script has to send the second tap on time, without waiting for the page to take the first.
- Right: the bench, with no cut. README.md says "The rest of a double click or tap that began on something else does nothing to the block", and there's no undo.
- Seen: a cut at (149, 43), which is saved, and "Stroke 1 lost 1.2 cm² on every sheet." That was 6 of 12 tries when slowed 4 times, and 6 of 9 when slowed 6 times. It never happened at full or half speed, or with a mouse.

**2. In a narrow window, the page jumps under the gouge, and a straight drag cuts a zigzag.**

- Input: a window of 683 by 650, which is half of a small laptop's screen. Start the Calavera, choose the Small U, and switch off "Stop at the lines". Keep the pointer at (180, 380) on the block, where the target says "Needs yellow, marigold and pink", and scroll to the page's bottom. Press there, and drag 100 pixels straight left.
- Right: a level groove along row 380. README.md says that a gouge follows the pointer's straight line "to within 1 mm".
- Seen: the block jumps up and down by 21 pixels as the pointer crosses areas. The groove goes back and forth between rows 380 and 343, which are 12 mm apart, and the hint blames the stroke for all of it. The page's height changes with the pointer at widths from 681 to about 715, on the Colibrí too. I didn't see that at any greater width.

**3. On a slow phone, a double tap on "Pull sheet 1" hangs the print up, so it can't be touched up.**

- Input: a touch screen of 390 by 667, with the processor slowed 4 times. Start the Maguey, and dab the roller at (120, 300). Scroll to the page's bottom, and tap "Pull sheet 1" twice, 190 ms apart, as in bug 1.
- Right: the fresh print stays out with "Touch it up", as it does at full and half speed. The person hasn't seen it yet, and hanging it up can't be undone.
- Seen: in 5 of 6 tries the print is hung up, and 334.6 cm² is lost on sheet 1.

**4. For a moment, a second tab calls a miss lost while it can still be touched up.**

- Input: show a transferred Maguey in two windows. In one, dab the roller at (120, 300) and pull sheet 1.
- Right: both say "Only a touch-up, before sheet 1 is hung up, can save that area." README.md says "A miss isn't called lost while it can be touched up, in any tab."
- Seen: in 6 of 6 tries, the other window first says "that area is lost on sheet 1", for 60 to 85 ms. It's only a flicker, but it's in a live region, so a screen reader may say it.

### Known gaps, for the owner to decide

- **A tab on the older build wipes out work.** I left one open from before touch-ups. In a new tab, I touched up sheet 1 and pulled sheets 2 and 3. One cut in the old tab then took away the touch-up and both pulls, in both tabs, without a question. A copy stays in storage as `rehearsal.unread`, but the page doesn't offer it.
- **A save that can't be read counts as no block.** With a save cut short, choosing a picture replaces it without asking, and the same copy is kept.
- **Two saves close together lose a cut, and "a few milliseconds" is too hopeful.** On a new block, strokes that ended 5 ms apart lost one, and 20 ms apart didn't. After ten minutes of carving, 100 ms apart still lost one. One person with one pointer is unlikely to meet that.
- **Killing the browser puts lino back.** All ten cuts of the last 16 seconds were gone.
- **Full storage stops the saving.** The page says so, and a reload then puts lino back. By the size of a save, that takes about 50 minutes of dragging on one block.
- **A sheet that looks perfect can score 0.0%.** Take your own picture in yellow, marigold, indigo and black, and print the marigold before the yellow. Spots that need all four are (14, 13, 19) either way, and all count as wrong.
- **A stroke that's under way is dropped when another tab finishes the edition,** as README.md says. I saw no harm in that.

### Tried, with no bug found

- Nine random editions of two to four inks, in two tabs, against a separate model. They had early cuts, misses, touch-ups, inks out of order and reloads. Every pixel of the sheets agreed, and so did the lost labels, the offer of a touch-up, the strokes' losses, the patches and the scores.
- The maestra's edition of each of our pictures, and of one made of thin slivers. Every sheet scored 100.0%. She stops if another tab cuts meanwhile, and has to be asked again.
- Files: all eight EXIF orientations, 108 megapixels, 30,000 by 1,000, 9,000 by 1, one pixel, noise, a checkerboard, and files that are empty, cut short or text.
- Titles with quotes, markup, emoji, Hebrew, Chinese or 250 letters. The plan kept to a page a round on Letter and A4. "Save this print" gave no file for titles of 240 and 250 bytes, which I took for the file system's limit.
- Levels that are blank, fractional, out of range or past a neighbor's.
- A debrief of 2,218 patches, a journal of 180,000 acts, blocked storage, and reloading or closing a tab with a missed print out.

I had no real phone, printer or screen reader, and no other browser.

## 2027-01-08, a second review, of 2758e75

The code is the same as above, so those four bugs still stand. I drove the released site in headless Chromium, and looked where that review didn't.

### Bugs, worst first

**5. On a slow phone, a curved stroke cuts its corners, and loses lino that the finger never touched.**

- Input: a touch screen of 390 by 800, with the processor slowed 4 times. Start the Maguey, choose the Small U, and switch off "Stop at the lines". Drag once around the sun in one second, on a circle of radius 69 about (162, 156) on the block. A script has to send its 60 moves on time, without waiting for the page to take each.
- Right: a round groove inside the chalk, and nothing lost, as in 10 of 10 tries at full speed. README.md says that a gouge "follows the straight line between the pointer's positions to within 1 mm", and there's no undo.
- Seen: the groove is a polygon that cuts into the sun's marigold ring. In 8 of 10 tries the hint blames the stroke for 2 to 72 mm² on every sheet. The browser reported all 60 positions (by `getCoalescedEvents`), but the save has only 15 to 24, and the groove is up to 4.3 mm off the finger's path. On the Calavera after ten minutes of carving, a circle of radius 120 was 8 to 10 mm off.

**6. A cut in another tab closes the Pictures screen, and the file that you're choosing is dropped without a word.**

- Input: show a transferred Maguey in two windows. In the first, press Pictures and "Choose my picture". While the file dialog is open, make a cut in the second. Then choose bands.png in the dialog.
- Right: the preview of bands. Under "Your own picture", README.md says "Another tab's work doesn't interrupt you."
- Seen: the first window is back at the Maguey's bench, and choosing the file does nothing. While the maestra works in the other window, Pictures stays open for a third of a second or less.

**7. The hint says that a touch-up can save an area that's already lost.**

- Input: start the Maguey, and let the maestra cut. Dab the roller at (120, 300), pull sheet 1, and hang it up untouched. Roll and pull the rest, and let the maestra cut again. Dab the indigo at the same place, and pull sheet 1.
- Right: no promise to save that area. All of it lost its marigold for good in the first round, and the sheet's label says so at the same moment.
- Seen: "The roller missed 168.6 cm² that needed indigo. Only a touch-up, before sheet 1 is hung up, can save that area." The label is "334.6 cm² lost" both before and after the touch-up, and the debrief has all 334.6 cm² as wrong.

**8. In high contrast, the line under the block doesn't show the color to cut.**

- Input: emulate `forced-colors: active`, which is what Windows' contrast themes set. Start the Maguey, and print the marigold on the whole stack.
- Right: README.md says that the line "shows the color that stays".
- Seen: "Cut away all that stays this color:", and then a blank. The top bar's swatches are gone too. In the light theme, the chosen gouge's name is white on cream, and can hardly be read.

### For the owner to decide

- **A pinch on the block cuts it, and doesn't zoom.** On a phone's new Maguey, spreading two fingers lost 5.2 cm² on every sheet. The page gives no other way to enlarge the block, so people are likely to try it.
- **On a small phone held sideways, the block fills the screen, and a swipe to scroll cuts it.** At 667 by 331, hanging up sheet 3 leaves only 16 pixels beside and below the block to scroll by. A swipe toward the tools lost 5.7 cm² on every sheet.
- **A reload swaps the roller for the gouge,** though the block is still half inked. The next pass is then a cut. The line under the block does change, but on a phone the tools are out of view.
- **A mouse can cut with its left button up.** If the right button goes down during a drag, the cut goes on until that's up too. If the release never reaches the page, the gouge cuts wherever the mouse then goes. I left the release out by script, and couldn't try whether a real context menu does that.
- **Large text shrinks the block.** With the browser's font size at 24 in a window of 1100 by 700, the block is 125 pixels wide, and the target is 420.

### Tried, with no bug found

- About 1,800 random clicks, drags, keys and reloads in two windows. There was no error, and the save only lost acts after "Throw it away". In 25 checks, a reloaded tab had the same block, sheets and lost labels as the live one.
- Double clicks and taps on "Ready to print" and "Touch it up", 190 to 420 ms apart, at full and quarter speed, on phones, tablets and desktops. Enter held down on "Pull sheet 1" and "Touch it up".
- The fresh print's two buttons, which were whole and in view in nine windows from 320 to 1366 pixels wide.
- The maestra on a slow phone, who took at most 8.3 seconds on tiles, slivers and a made-up photo. She also finishes and saves in a hidden tab.
- Leaving the page with a missed print out, and coming back by the browser's Back button.
- PNGs with 16 bits, a palette, transparent gray or dithering. Choosing the same file twice, dropping two files, and pressing Start straight after typing a level.
- The debrief's table, sorted by cause and by size, on a phone and by Tab. The plan with headers and footers, large text and a dark theme.

I had no real phone, printer, screen reader or Windows, and no other browser. The slow phone was Chromium's emulation.
