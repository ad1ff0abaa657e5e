# Reduction Linocut Rehearsal

Carve and print one block in several colors, and learn the order of cuts in a process where nothing can be put back. It's a web page with no server, written in Stet. Stet's pages are experimental, and this one has only been tried in Chromium, with no real phone, printer or screen reader.

    stet run --watch    # serves it at http://127.0.0.1:8080
    stet release        # writes the site to site/dist
    stet prove --thorough && stet test --thorough --scripts    # these tests need Chromium

## Limits

- **An ink may not be visible.** Under the Calavera's three other inks, yellow may change a color by one level in 256. Real black hides yellow too.
- **With your own inks, two stacks may have the same color.** Under black and then indigo, yellow and marigold look alike. A spot is judged by its inks and not by its color, so the debrief may find a wrong patch that looks right, and a sheet that looks perfect can score 0.0%.
- **When two tabs overlap, an unsaved stroke may be dropped.** That happens if the other tab has finished the edition, or if the stroke is guided and would now keep to another area.
- **A tab that still runs an older version of the page can't read a save with your own picture or a touch-up,** and would save its own block over it without asking. Reload such a tab first.
- **A save that can't be read counts as no block,** so it's replaced without asking. A copy stays in storage as `rehearsal.unread`, but the page doesn't offer it.
- **A pinch is only known as one if its second finger lands on the block within 150 ms of the first.** If it's any later, the first finger cuts or inks. The block doesn't zoom.
- **On a slow phone, a curve may still cut its corners if the site isn't served by https,** since a browser then reports just one position for each frame. Some older browsers never report more.
- **A crash can lose cuts.** A browser that's killed can lose a minute of them. If it had a print out with a miss, that isn't called lost until your next move.
- **Of two saves at the same instant, one may be lost,** since browsers don't lock their storage. On a new block, that takes two tabs saving within a few milliseconds. After ten minutes of carving, it has happened 100 ms apart.
- **Full storage stops the saving.** The page says so, and a reload then puts lino back. That takes about 50 minutes of dragging on one block.
- **A second tab calls a fresh miss lost for a moment.** Its hint does so for under a tenth of a second, but a screen reader may say it.
- **Another tab's work closes the Pictures screen.** If you were choosing a file there, it's dropped without a word.
- **The maestra stops if another tab cuts while she works,** and has to be asked again.
- **High contrast hides the swatches,** both in the top bar and in the line under the block. In its light theme, the chosen gouge's name can hardly be read.
- **On a small phone held sideways, the block fills the screen, and a swipe to scroll cuts it.**
- **A mouse goes on cutting while only its right button is down,** if that went down during the drag. If the page never hears the release, the gouge cuts wherever the mouse then goes.
- **Large text can shrink the block to 125 pixels,** as a font size of 24 does in a window of 1100 by 700.
- **"Save this print" may give no file if the title is very long.** It gave none for titles of 240 and 250 bytes.

## How to use it

1. **Choose a picture** in two, three or four inks, or bring a PNG or JPEG of your own and choose its inks. Flip its tracing, and rub it onto the block.
2. **Carve** whatever should keep the color that it has now, by dragging one of four gouges. With the keyboard, the arrows move the tool, and Space lowers and lifts it once it's showing. There's no undo.
3. **Print** three sheets, rolling on fresh ink for each. If the roller missed a patch, touch the print up before you hang it. Then carve again for the next ink.
4. **Read the debrief.** Choose a wrong patch to see it on the sheet, beside the block as it was at the stroke or the inking that made it. You can save any sheet as a picture.
5. **Print the plan,** from the bench or the debrief, and take it to a real block. Print it at actual size.

Three aids start switched on. *Stop at the lines* keeps a stroke inside the area where it began, or one within 3 mm that's due to be cut. *Chalk* marks what's due, and *Hints* say when an area is lost. The maestra will also finish a round of carving for you, within 30 seconds. The browser keeps your block, and its tabs share it. Choosing a picture throws that block and its sheets away, so the page asks first.

## The rules

The block and each sheet are 600 spots square, which stands for 20 cm. The brief leaves these open, so the page decides:

- A sheet goes through the press once for each ink, in any order. So unless it's touched up, a spot that the roller misses is lost on that sheet, just as one that's cut too soon is.
- A spot that has too much ink, or its inks out of order, is wrong but isn't called lost.
- A patch is all the spots of a sheet that one stroke or inking spoiled in the same way, whether or not they touch. If several things went wrong at a spot, the first missing or stray ink is blamed.
- The paper always lands in register, and ink is either on a spot or not. The paper's grain is only a style.
- A gouge or the roller follows the straight line between the pointer's positions to within 1 mm, however far off the block they are. That goes for every position that the browser reports, however slow the page is, though only those that it needs for that are saved. Neither lowering one nor taking it over another area moves the page.
- A pinch neither cuts nor inks, and counts as no stroke. A finger's work shows just after it has been alone for 150 ms, or as soon as it lifts, and starts from where it landed. If it's interrupted before then, it does nothing. A finger that lands while another is on the block never works.
- The rest of a double click or tap that began on something else does nothing to the block. If it began on a button, it also does nothing to the fresh print, the bench's tools or any other button. A press is the rest of one if it's made within half a second and 32 pixels of the last, however late the page hears of it.

No hint may call an area lost on a sheet unless it's lost there, apart from a second tab's moment under Limits, and no hint or mark may blame the carving for what the roller or the order of the inks did. No hint, instruction or debrief may blame lino that some sheet still needed at that pull, or say to leave lino that's due.

- **The line under the block** tells a carver to cut whenever any lino is due, and shows the color that stays, except in high contrast. It says to finish an ink first only if that ink has been started and nothing is due. If a round of the plan has nothing to cut, and nothing is left over from an earlier one, it says so.
- **A stroke's hint** gives each sheet its own loss: the spots that this stroke was first to remove, and that need an ink which that sheet hasn't been printed with. It names the first such ink. Sheets are named together if both the size and the ink are the same.
- **A pull's hint** says that its ink went on too soon if it reached spots that need an earlier ink which that sheet hasn't been printed with, and names the first that was skipped. It blames standing lino only where a spot took an ink that it doesn't need, and no sheet was waiting for any other there. Where only other sheets were, it says that the ink went on before the whole stack had theirs, and that the lino has to stand. A roller's miss is reported alone, unless the ink also came too soon in either way, and then all that went wrong is said.
- **After the whole stack or the rest of it is pulled in one go,** the hint gives what each pull would have said, and names its sheet. Sheets with the same report are named together. After a reload, and in other tabs, it speaks of the last pull alone.
- **The debrief** calls lino left standing only if no sheet was waiting for it at that pull. If the sheet itself was, the ink went on too soon. If only others were, it went on before the whole stack had the plan's first ink that some sheet lacked. A sheet's advice is for the kind of fault that spoiled the most.
- **Red on the block** marks just the spots that were cut while some sheet was still waiting for an ink that they need. They stay red after that ink is printed. The sheets' labels and close-ups show all that's lost, the roller's misses too. Whenever the block shows red, a key under it says what that means. In the debrief, red on the block is the chosen patch.
- **The maestra** makes one stroke for each area that's due, and hurries if that would take over 8 seconds.
- **The bench opens at Print** if the block's last work was rolling, changing the ink, or pulling or touching up sheet 1 or 2, and otherwise at Carve. That goes for a reload, a new tab and coming back from Pictures. A look at the plan keeps your tool, and so does another tab's work.
- **On an upright phone,** the target is just under the block, so that both are in view.

### Touching up

- **"Touch it up" shows on the fresh print just if some standing lino was dry at that pull.** That goes for any picture and any pull, the edition's last too.
- **It gives that sheet the pull's ink wherever the roller missed,** whether or not the target wants it there. It changes no other spot or sheet, and no spot gets an ink twice. From then on, all is as if the whole block had been rolled for that pull, which is still one inking with the same number.
- **The print stays out,** even after a double click, and "Hang it up" has the focus again.
- **A print that has been put away can't be touched up.** Hanging it up puts it away, and so do a reload, leaving the bench or the page, turning to carve or print, and any other work on the block, in any tab. Only the tab that pulled it has it out.
- **A miss isn't called lost while it can be touched up,** though a second tab takes a moment to learn that the print is out. Until the print is put away, the sheet's label and close-up leave out all that a touch-up would save.
- **What the hint says a touch-up can save is just what that sheet would lose by being hung up untouched.** That's the whole miss, unless some of it has already lost another ink. Then the hint gives the size that can still be saved, or says that the area is already lost.

### Your own picture

- **Its title** is its file's name less the last ending, or "Untitled" if that leaves nothing. A file that the browser can't read as a picture is refused.
- **It's scaled to fit the square,** up or down and to the nearest spot. It's whole, centered and upright as a browser shows it, and lies on white.
- **It has two to four inks,** and each new file starts from marigold and indigo. They're planned in the order yellow, marigold, turquoise, pink, indigo, black.
- **A spot needs an ink** if its lightness, (299 red + 587 green + 114 blue) / 1000, is below that ink's level, which is a whole number from 0 to 255. A level stops at its neighbors', so a later ink's is never higher. Whenever the inks change, each level resets to halfway between the lightness of the print's color before and after that ink, rounded to the nearest.
- **Nothing is too small to cut.** An area is spots of one color that join by their sides. It must have 36 spots and hold a square of 3 by 3. Any other takes the color that it has the most border with, until none is left. An area that passed at first keeps all its spots.
- **The preview is the exact target.** You can't start while an ink is needed nowhere in it, and the page names each such ink.
- **Your present block is untouched until you start,** and the page then asks if that block has had its transfer. Once the preview shows, another tab's work doesn't interrupt you. Going back or reloading drops a picture that you haven't started.
- **Once a block is started, its target and inks never change,** in any tab or after a reload. The rules about carved lino, the mirror, colors and lost areas are the same as for our pictures.

### The plan

It depends on the picture alone, whatever has been carved. Each round has one page, which fits Letter and A4. That shows the block, mirrored and 20 cm square, with what's already gone, what to cut now and what stays standing, in grays with a key. It gives the title, the round, the area to cut or "Nothing to cut", the ink to roll afterward, and a small picture of the sheet after that ink.

**Following the plan prints exactly the target.** A spot is marked for cutting once at most, and never while it still needs an ink.

## Saving

A save is a journal of gestures, and an old one has to play back to the same block and sheets. So a gouge, the roller, a picture and the stop at the lines can't be changed, only added to. site/src/old_saves.tests pins them.

- Your own picture's title, inks and target are saved with the block from the moment that you start it, so a reload or another tab needs no file. That takes about half a megabyte. The file itself isn't kept.
- A touch-up is saved with the block, so the sheet is the same after a reload and in another tab. Whether a print with a miss is still out is stored beside the save, for the other tabs' hints.
- A stroke is saved when it ends, and so is each of the maestra's. Closing or reloading the page ends it.
- A tab takes in the others' saves when it hears of them, when it's shown or focused, and before it saves. If it has nothing unsaved, it plays just the new acts, and a stroke shows in about a fifth of a second after ten minutes of dragging. Otherwise it plays the whole journal back, as a reload does, which takes about 3 seconds for that much.
- If two tabs work at once, the acts of the one that saves later are played after the other's, unless they'd mean something else there. So its rolling and printing are dropped if the other has printed or changed ink, and a guided stroke is dropped if it would now keep to another area. A touch-up is dropped if the other's work came between it and its pull, since that put the print away. They're all dropped if the other has finished the edition or started a new block.
- If storage is full or cleared, the open block stays as it is, and the next act tries to save all of it.

## What's proved and tested

The proofs are about what a move does once it's made. That it's the move you meant is only tested, and Limits has cases where it isn't. Most proofs also leave out code that stops with an error. The page then undoes that click or key press.

**Proved of any cut, roll, change of ink, pull or touch-up,** on our pictures or your own (site/src/edition.stet, promises.stet and the files that they import, with stacks.stet, losses.stet, advice.stet and paint/pixels.stet):

- **Carved areas never take ink again.** A carved spot stays carved, is never wet, and never adds ink to a sheet.
- **Every print is the exact mirror of the block.** A pull adds its ink to one sheet, just where the lino facing it was wet. A touch-up adds that ink just where the lino was standing and dry, and no other move marks paper. The tracing is mirrored in the same way.
- **A pull and its touch-up leave the block, the roller and every sheet just as rolling the whole block for that pull would have.** No spot gets the same ink twice. That the hints then say the same is only tested.
- **A spot's color comes from the ordered inks that reached it.** Each pull mixes its ink over the color that was there, by that ink's opacity. The pixels that are made for the fresh print, the debrief's whole print and a saved print have just those colors. Those for the drying line, its close-ups and the target are only tested.
- **Inks cover only partly.** In each of our three pictures, every stack of its inks, in any order, has a color of its own. That no stack was left off the list is only tested. The difference may be too small to see, and with your own inks there may be none (see Limits).
- **A spot is lost only if it needs an ink that it can no longer receive,** and every such spot is counted once. A lost ink isn't on the paper, and nothing that you can still do will bring it. Any other ink is there already, or can still be printed or touched up. This depends on whether the fresh print is still out. That each tab knows that, and that a print can't be touched up once it's hung up, are only tested.
- **A stroke's loss is counted for each sheet,** as the rule for a stroke's hint says. It's never more than that sheet has lost, and its ink is never one that the sheet has had.
- **A pull's mistakes are worked out as the rule for a pull's hint says:** what the roller missed, the first ink that was skipped, the lino that other sheets still needed, and the lino that should have been cut. A miss is never more than that sheet has lost once it's put away, and no sheet still needs the lino that's blamed. Which of them the hint then says is only tested.
- **What a touch-up can save is counted as just what the sheet's loss grows by if it's hung up untouched.** That the hint gives that size, and picks the right sentence for it, is only tested.
- **A groove counts as cut too soon just if some sheet still needed an ink there when it was cut,** and no later move changes that. Painting it red is only tested.
- **Cutting what's due is safe.** It never costs a sheet an ink that it needs and could have had, and any lino that isn't due needs this round's ink. That the chalk marks it, and that the maestra cuts just that, are only tested.
- **Finishing an ink is advised just when it has been started and no lino is due.** All the lino that's standing then needs that ink. The line's words are only tested.
- **A round is called empty just when the plan cuts nothing in it and no lino is due.**

**Proved of any gesture at the bench** (`Rehearsal.perform`, in rehearsal.stet):

- **Nothing is put back.** A carved spot stays carved by the same stroke, and prints nothing more. Sheets keep all that was printed on them, and only the newest pull can be touched up. The picture, its inks and its target stay the same. Any method that's added later has to prove that too. A lost ink stays lost.
- **A pull prints the mirror image on the first sheet that hasn't had its ink,** and nothing else but its touch-up marks paper. Only the picture's own inks are used.
- **A pull can be touched up just if some standing lino was dry,** and only until the block is next worked on. That changes just the spots of that sheet which the roller missed. It's no new inking, and leaves the block and the roller alone.
- **Only a gouge removes lino,** and what it removes belongs to the newest stroke. The record of which strokes came before each pull matches what the paper met, so the debrief can show the block as it was.
- **Whatever changes the block or a sheet is written in the journal.** That the journal is saved, and plays back to the same block and sheets, is only tested.

**Proved of throwing a block away** (app.stet):

- **A block is only opened by choosing a picture or restoring a save.** The code that changes screens can't replace it. That studio.stet, which holds the block, never swaps in a blank one or an earlier copy is only tested.
- **Choosing a picture looks at the save first, and goes on only if you say yes or it finds no started block.** That it finds one whenever there is one, and that your yes was about the block that goes, are only tested.

**Proved of your own picture** (separation.stet and picture.stet):

- **It has two to four inks, from light to dark, and a later ink's level is never higher.** Changing the inks resets each level as the rules say. Setting a level gives what you asked for, or else stops at its neighbor's, 0 or 255, and moves no other.
- **A spot needs just the inks whose levels are above its lightness.** That's proved of one spot's lightness. Making the whole target from your file, and clearing the areas that are too small, are only tested.
- **An ink is found to be needed nowhere just if no spot of the target needs it.** That the page names it and won't start is only tested.
- **A saved picture reads back with the same title, inks and target,** and a rehearsal of it uses that target. That the page saves and restores it, and that it's the one in the preview, are only tested.

**Proved of the plan,** for any picture (plan.stet, promises.stet and paint/pixels.stet):

- **Following it prints exactly the target.** Cutting what each page marks, then rolling its ink all over for each sheet, gives every spot of every sheet just the target's inks, in order.
- **A spot is marked for cutting once at most, and never while it still needs an ink.** What's shown as gone is just what earlier pages cut, and what stands is just what needs that round's ink.
- **A page's area counts each spot to cut once, and each spot of its block gets the gray for gone, cut or standing.** That those grays differ and match the key is only tested. So are the words, the small sheet, and that each block is on the right page.

**Proved of the debrief** (faults.stet), for a sheet that has been printed with every ink, which is checked on every call. A spot is wrong if its inks, or their order, differ from the target's.

- **Every wrong spot has a culprit, and no right one does.** The debrief names one inking of that sheet, and a cause that fits what the paper met there. An early cut names the stroke that first removed the spot.
- **Lino is only called left standing if no sheet still needed it at that pull.** If only other sheets did, the ink is said to have gone on before the whole stack had an earlier one. The one that's named is the plan's first that some sheet lacked.
- **The first missing or stray ink is blamed,** or if there's none, the first that's out of its place. A sheet that was printed in the plan's order never has that order blamed.
- **Each wrong spot is in one patch, once.** A fault has one patch, no patch is empty, and the largest comes first.
- **The score is the share of spots that are right,** rounded down to a tenth of a percent. It's 100% just when the sheet is perfect.

**Only tested:**

- Which spots a drag cuts or inks, on the block or off it. That includes "Stop at the lines", and that "Roll the whole block" leaves nothing dry.
- That the block shows the mirrored tracing, and which inks each spot of our three pictures needs.
- Reading a file: its title, scaling, turning upright, transparency and refusal. That no area is left too small and that those which passed are kept, against a separate check on noisy and patterned pictures.
- What old saves play back to, by checksums that were taken from the page's first version.
- A saved print. Tests decode the PNG of each sheet of two editions, and compare every pixel. Of the caption, they only check that it's there, below the print.
- All else that's drawn and said: the canvases, the hints' words, which stroke or pulls they speak of, the sizes in mm² and cm², and how the debrief shows its scores, table and pictures. Page tests read back pixels and figures.
- The touch-up's button, its focus, and that the sheet is painted again in every tab.
- Saving and reloading, sharing a block between tabs, which acts are kept when two tabs overlap, double clicks, touch, the keyboard and the phone layout.
- Which tool the bench opens with, after each kind of last work.
- A pinch, a double tap and a curve on a slow phone. test/slow_pinch.mjs, slow_double_tap.mjs and slow_curve.mjs slow or stall the built site in Chromium, and send it touches that carry their own times. The last also checks that a mouse which reports every millisecond is saved at about one place a frame. None of it has been tried on a real phone.
- How soon a second tab takes in a stroke or a touch-up. test/second_tab.mjs times that on the built site, and allows half a second of the tab's processor time.
- How soon the maestra finishes. test/maestra.mjs times her on 5,000 small areas, on long thin ones and on a made-up photo of 12 megapixels. Each takes about 8 seconds.
- The plan on paper. test/printed_plan.mjs prints it to a PDF on Letter and on A4, counts the pages and measures each block. It hasn't been tried on a real printer.

## The code

It's in site/src. grid, block, ink, sheet, design, edition, advice, plan, losses and faults are the rules, and promises and stacks have only proofs. photo reads a file, separation turns it into a target, and tidying clears its small areas. rehearsal turns gestures into their moves, and keeps the journal that's saved, and merging joins two tabs' journals. studio, screens, drafting, hand, keeping and open_miss have the page's state, pictures/ has the targets, paint/ makes pixels, and views/ has the screens.

The page uses Stet's look, icons, tabs, dialog, uploads, data_table and zoomable. It leaves these parts:

- extra/undo, since nothing can be put back.
- extra/zoomable for the block itself, where a drag has to cut and not pan.
- extra/zoomable's cropper, since your picture is kept whole.
- widgets/range_slider, since it has two thumbs and there may be four levels.
- widgets/toasts, since a hint should stay beside the block until the next move.
- widgets/tooltips, since each tool's purpose is written on it.
- widgets/shortcuts, since the only keys steer a tool while the block has the focus.
