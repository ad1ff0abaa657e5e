# Reduction Linocut Rehearsal

In reduction printing, one block of linoleum prints every color of a picture. You cut away whatever should stay bare paper, and print the lightest ink on a stack of sheets. Then you cut away whatever should keep that color, and print the next ink over it. Each cut uses up more of the block, so nothing can be put back.

This page lets a newcomer rehearse that order before cutting real lino. You choose a picture, transfer it in mirror image, and take turns at carving the block and printing three sheets. Hints say when an area is lost, and a debrief ties each wrong patch to the stroke or the inking that made it.

The page is written in Stet and needs no server of its own. The first of these commands runs it.

    stet run --watch    # serves it at http://127.0.0.1:8080
    stet release        # writes the site to site/dist
    stet prove --thorough && stet test --thorough --scripts    # these tests need Chromium

## A first print

The Maguey takes two inks, marigold and then indigo. This example makes two mistakes on purpose, of which only one can be mended.

1. Choose the Maguey. Press **Flip the tracing** and then **Rub it down**. The picture is now backward on the block, and the tools say "Left to cut: 53.8 cm²". That's all that should stay bare paper, and it's marked in blue chalk.
2. The Wide U is already in your hand. Press it once in the middle of the sun, which leaves 52.7 cm². Then press **Let the maestra cut the rest**, and wait for "Nothing left to cut".
3. Press **Ready to print**. Press the roller just once, halfway down the block and just clear of its left edge, and then press **Pull sheet 1**. The hint says "The roller missed 334.6 cm² that needed marigold. Only a touch-up, before sheet 1 is hung up, can save that area."
4. Press **Touch it up**, and then **Hang it up**. For the other two sheets, press **Roll and pull the rest** and **Hang it up**.
5. The tools now say "Left to cut: 177.2 cm²", which is all that should stay marigold. Press **Let the maestra cut the rest** again.
6. When she has finished, point near the block's bottom right corner, where the target says "Needs every ink. Never cut it." Press the gouge there once anyway. The hint says "Stroke 24 lost 1.2 cm² on every sheet. That area still needed indigo, and carved lino takes no ink."
7. Press **Ready to print**, **Roll and pull the whole stack** and **Hang it up**. The debrief says "24 strokes and 6 inkings", and each sheet is "99.7% right". Its one wrong patch is "Stroke 24", "Cut away before the indigo", "1.2 cm²". Press **Stroke 24** to see it beside the block as it was then, or **Save this print** to keep the sheet as a picture.

Those figures are for presses at (161, 156), (120, 300) and (560, 530) on the block, which is 600 spots square. Presses elsewhere may give slightly different ones.

## What's proved and what's tested

These are proved, on our pictures or your own:

- Carved areas never take ink again.
- Every print is the exact mirror of the block.
- A spot's color comes from the ordered inks that reached it.
- A spot is counted as lost just if it needs an ink that it can no longer receive.
- The debrief finds a fair culprit for every wrong spot, and for no right one.
- Following the plan prints exactly the target.

The proofs are about what a move does once it's made. That it's the move you meant is only tested, and [Limits](#limits) has cases where it isn't. The page's words, most of its drawing, saving, sharing between tabs and reading your file are only tested too. [The checks in detail](#the-checks-in-detail) has the rest.

## The rules

### Carving and printing

The block and each sheet are 600 spots square, which stands for 20 cm. Our three pictures have two, three and four inks. The paper always lands in register, and ink is either on a spot or not. The paper's grain is only a style.

- **You carve with four gouges, and there's no undo.** With the keyboard, the arrows move the tool, and Space lowers and lifts it once it's showing.
- **A sheet goes through the press once for each ink, in any order,** and each pull needs fresh ink. A pull goes to the first sheet that hasn't had that ink, and mixes it over what's there by the ink's opacity. Unless it's touched up, a spot that the roller misses is lost on that sheet, just as one that's cut too soon is. A spot that has too much ink, or its inks out of order, is wrong but isn't called lost.
- **Three aids start switched on.** *Stop at the lines* keeps a stroke inside the area where it began, or one within 3 mm that's due to be cut. *Chalk* marks what's due, and *Hints* say when an area is lost.
- **The maestra finishes a round of carving within 30 seconds.** She makes one stroke for each area that's due, and hurries if that would take over 8 seconds.
- **The bench opens at Print** if the block's last work was rolling, changing the ink, or pulling or touching up sheet 1 or 2, and otherwise at Carve. That goes for a reload, a new tab and coming back from Pictures. A look at the plan keeps your tool, and so does another tab's work.
- **Choosing a picture throws the present block and its sheets away,** so the page asks first if that block has had its transfer.

### The pointer

- **A tool follows the straight line between the pointer's positions to within 1 mm,** however far off the block they are. That goes for every position that the browser reports, however slow the page is, though only those that it needs for that are saved, which is about one a frame for a fast mouse. Neither lowering a tool nor taking it over another area moves the page.
- **A pinch neither cuts nor inks, and counts as no stroke.** A finger's work shows just after it has been alone for 150 ms, or as soon as it lifts, and starts from where it landed. If it's interrupted before then, it does nothing. A finger that lands while another is on the block never works.
- **The rest of a double click or tap that began on something else does nothing to the block.** If it began on a button, it also does nothing to the fresh print, the bench's tools or any other button. A press is the rest of one if it's made within half a second and 32 pixels of the last, however late the page hears of it.
- **On an upright phone, the target is just under the block,** so that both are in view.

### Touching up

- **"Touch it up" shows on the fresh print just if some standing lino was dry at that pull.** That goes for any picture and any pull, the edition's last too. Afterward the print stays out, even after a double click, and "Hang it up" has the focus again.
- **A touch-up gives that sheet the pull's ink wherever the roller missed,** whether or not the target wants it there. From then on, all is as if the whole block had been rolled for that pull, which is still one inking with the same number. So no other spot or sheet changes, and no spot gets an ink twice.
- **Only the tab that pulled a print can touch it up, and only until it's put away.** Hanging it up puts it away, and so do a reload, leaving the bench or the page, turning to carve or print, and any other work on the block, in any tab.
- **Until then, no tab calls the miss lost,** once it has learned that the print is out (see Limits). The sheet's label and close-up leave out all that a touch-up would save, which is just what the sheet would lose by being hung up untouched. The hint offers to save that much. It's the whole miss, unless some has already lost another ink, and then the hint gives the size that's left or says that the area is already lost.

### Hints and the debrief

Apart from that moment in a second tab, no hint may call an area lost on a sheet unless it's lost there. No hint or mark may blame the carving for what the roller or the order of the inks did. Nothing may say to leave lino that's due.

- **Lino is only blamed for standing if no sheet still needed it at that pull,** in a hint, an instruction or the debrief, and only where a spot took an ink that it doesn't need. If the sheet itself was waiting for another ink there, this one went on too soon. If only other sheets were, it went on before the whole stack had the plan's first ink that some sheet lacked, and the hint says that the lino has to stand.
- **The line under the block tells a carver to cut whenever any lino is due,** and shows the color that stays, except in high contrast. It says to finish an ink first only if that ink has been started and nothing is due. If a round of the plan has nothing to cut, and nothing is left over from an earlier one, it says so.
- **A stroke's hint gives each sheet its own loss.** That's the spots that this stroke was first to remove, and that need an ink which that sheet hasn't been printed with. It names the first such ink.
- **A pull's hint says that its ink went on too soon** if it reached spots that need an earlier ink which that sheet hasn't been printed with, and names the first that was skipped. A roller's miss is reported alone, unless the ink also came too soon for that sheet or for the stack, and then all that went wrong is said.
- **After the whole stack or the rest of it is pulled in one go, the hint gives what each pull would have said,** and names its sheet. After a reload, and in other tabs, it speaks of the last pull alone. Any hint names sheets together if it says the same of them.
- **Red on the block marks just the spots that were cut while some sheet was still waiting for an ink that they need.** They stay red after that ink is printed. The sheets' labels and close-ups show all that's lost, the roller's misses too. In the debrief, red on the block is the chosen patch. Whenever the block shows red, a key under it says what that means.
- **A patch is all the spots of a sheet that one stroke or inking spoiled in the same way,** whether or not they touch. If several things went wrong at a spot, the first missing or stray ink is blamed, or else the first that's out of its place. The largest patch comes first, and a sheet's advice is for the kind of fault that spoiled the most.
- **A sheet's score is the share of spots that have just the target's inks, in order,** rounded down to a tenth of a percent.

### Your own picture

- **You can bring a PNG or a JPEG.** Its title is its file's name less the last ending, or "Untitled" if that leaves nothing. A file that the browser can't read as a picture is refused.
- **It's scaled to fit the square,** up or down and to the nearest spot. It's whole, centered and upright as a browser shows it, and lies on white.
- **It has two to four inks,** and each new file starts from marigold and indigo. They're planned in the order yellow, marigold, turquoise, pink, indigo, black.
- **A spot needs an ink if its lightness is below that ink's level.** Lightness is (299 red + 587 green + 114 blue) / 1000, and a level is a whole number from 0 to 255. A level stops at its neighbors', so a later ink's is never higher. Whenever the inks change, each level resets to halfway between the lightness of the print's color before and after that ink, rounded to the nearest.
- **Nothing is too small to cut.** An area is spots of one color that join by their sides. It must have 36 spots and hold a square of 3 by 3. Any other takes the color that it has the most border with, until none is left. An area that passed at first keeps all its spots.
- **The preview is the exact target.** You can't start while an ink is needed nowhere in it, and the page names each such ink.
- **Your present block is untouched until you start.** Once the preview shows, another tab's work doesn't interrupt you. Going back or reloading drops a picture that you haven't started.
- **Once a block is started, its target and inks never change,** and the other rules are the same as for our pictures. Its title, inks and target are saved with it from then on, in about half a megabyte, so a reload or another tab needs no file. The file itself isn't kept.

### The plan

**Plan**, at the bench or in the debrief, gives pages to print at actual size and take to a real block. They depend on the picture alone, whatever has been carved. Each round has one page, which fits Letter and A4. That shows the block, mirrored and 20 cm square, with what's already gone, what to cut now and what stays standing, in grays with a key. It gives the title, the round, the area to cut or "Nothing to cut", the ink to roll afterward, and a small picture of the sheet after that ink.

### Saving

The browser keeps your block, and its tabs share it. A save is a journal of gestures and touch-ups, and an old one has to play back to the same block and sheets. So a gouge, the roller, a picture and the stop at the lines can't be changed, only added to. site/src/old_saves.tests pins them.

- **A stroke is saved when it ends,** and so is each of the maestra's. Closing or reloading the page ends it. Whether a print with a miss is still out is stored beside the save.
- **A tab takes in the others' saves** when it hears of them, when it's shown or focused, and before it saves. If it has nothing unsaved, it plays just the new acts, and a stroke shows in about a fifth of a second after ten minutes of dragging. Otherwise it plays the whole journal back, as a reload does, which takes about 3 seconds for that much.
- **If two tabs work at once, the acts of the one that saves later are played after the other's,** unless they'd mean something else there. So its rolling and printing are dropped if the other has printed or changed ink, and a guided stroke is dropped if it would now keep to another area. A touch-up is dropped if the other's work came between it and its pull. They're all dropped if the other has finished the edition or started a new block.
- **If storage is full or cleared, the open block stays as it is,** and the next act tries to save all of it.

## Limits

Stet's pages are experimental. This one has only been tried in Chromium, and with no real phone, printer or screen reader.

These limits are in what you see:

- **An ink may not be visible.** Under the Calavera's three other inks, yellow may change a color by one level in 256. Real black hides yellow too.
- **With your own inks, two stacks may have the same color.** Under black and then indigo, yellow and marigold look alike. A spot is judged by its inks and not by its color, so a wrong patch may look right, and a sheet that looks perfect can score 0.0%.
- **High contrast hides the swatches,** both in the top bar and under the block. In its light theme, the chosen gouge's name can hardly be read.
- **Large text can shrink the block to 125 pixels,** as a font size of 24 does in a window of 1100 by 700.

These can make a cut that you didn't mean:

- **On a small phone held sideways, the block fills the screen, and a swipe to scroll cuts it.**
- **A mouse goes on cutting while only its right button is down,** if that went down during the drag. If the page never hears the release, the gouge cuts wherever the mouse then goes.
- **A pinch is only known as one if its second finger lands on the block within 150 ms of the first.** If it's any later, the first finger cuts or inks. The block doesn't zoom.
- **On a slow phone, a curve may still cut its corners if the site isn't served by https,** since a browser then reports just one position for each frame. Some older browsers never report more.

These come from having two tabs:

- **A second tab calls a fresh miss lost for a moment.** Its hint does so for under a tenth of a second, but a screen reader may say it.
- **Another tab's work closes the Pictures screen.** If you were choosing a file there, it's dropped without a word.
- **The maestra stops if another tab cuts while she works,** and has to be asked again.
- **Unsaved work may be dropped when two tabs overlap,** as Saving says. That includes a stroke that's under way.
- **Of two saves close together, one may be lost,** since browsers don't lock their storage. On a new block they have to be within a few milliseconds, but after ten minutes of carving it has happened 100 ms apart.
- **A tab that still runs an older version of the page can't read a save with your own picture or a touch-up,** and would save its own block over it without asking. Reload such a tab first.

These are about saving:

- **A save that can't be read counts as no block,** so it's replaced without asking. A copy stays in storage as `rehearsal.unread`, but the page doesn't offer it.
- **Full storage stops the saving,** after about 50 minutes of dragging on one block. The page says so, and a reload then puts lino back.
- **A browser that's killed can lose a minute of cuts.** If it had a print out with a miss, that isn't called lost until your next move.
- **"Save this print" may give no file if the title is very long.** It gave none for titles of 240 and 250 bytes.

## The checks in detail

Most proofs leave out code that stops with an error. The page then undoes that click or key press.

- **Moves** are proved to put nothing back, and so must any method that's added to `Rehearsal`. Only a gouge removes lino, and a spot remembers the stroke that took it. Only a pull or its touch-up marks paper, as their rules say, and only with the picture's own inks. The picture and its target never change, and the tracing is mirrored. The debrief's record of which strokes came before each pull is true, and the journal has every change. The touch-up's button, that a hung print can't be touched up, that a touch-up leaves the hints as a whole roll would, and that the journal plays back are only tested.
- **Colors** are proved for the pixels of the fresh print, the debrief's whole print and a saved print. In our three pictures, each stack of inks in any order has a color of its own, however slightly. That no stack was left off the list is only tested, and so are the pixels of the drying line, its close-ups and the target.
- **Losses** are proved to count each lost spot once. A lost ink isn't on the paper and never arrives, and any other is there or can still come. A stroke's loss, a pull's mistakes, what a touch-up can save and which grooves were cut too soon are proved to follow their rules, and no sheet is counted as losing more than it has. Which of them a hint says, the painting of red, and that each tab knows whether a print is out are only tested.
- **Advice** is proved safe. Cutting what's due never costs a sheet an ink that it needs and could have had, and all other standing lino needs this round's ink. When to finish an ink and when a round is empty follow their rule. That the chalk marks what's due, and that the maestra cuts just that, are only tested.
- **The debrief's** culprits, patches and scores are proved to follow their rules for a sheet that has had every ink, which is checked on every call. Each wrong spot is in one patch, whose cause fits what the paper met there, and an early cut names the stroke that first removed the spot. A sheet that was printed in the plan's order never has that order blamed. Its advice, table and pictures are only tested.
- **The plan** is proved, for any picture, to print the target on every sheet, and to mark a spot for cutting once at most and never while it needs an ink. What's gone is just what earlier pages cut, and what stands is just what needs that round's ink. Each page's area and each spot's gray are proved too. The key, the words, the small sheet and that each block is on the right page are only tested.
- **A block** is proved to be opened only by restoring a save or choosing a picture, which looks at the save and goes on only if you say yes or it finds no started block. That it always finds one, that your yes was about the block that goes, and that studio.stet never swaps in another are only tested.
- **Your picture** is proved to have two to four inks from light to dark, whose levels are set and reset as their rule says. Which inks one spot's lightness needs, and which are needed nowhere, are proved too. A saved picture reads back the same, and its rehearsal uses that target. Reading the file, making the whole target, clearing small areas, and the page's previewing, refusing and restoring are only tested.

All else is only tested. That includes which spots a drag cuts or inks, that a whole roll leaves nothing dry, our pictures' targets, and what old saves play back to. Page tests read back pixels and figures, follow the example above, and compare each pixel of two editions' saved prints, apart from the caption.

The scripts in test/ drive the built site in Chromium. Those named slow_ send a pinch, taps and curves to a slowed or stalled page, and pen.mjs rests fingers beside a pen. second_tab.mjs allows a tab half a second of processor time to take in a stroke or a touch-up. maestra.mjs times her on 5,000 small areas, on long thin ones and on a made-up photo. printed_plan.mjs measures the plan as a PDF on Letter and A4.

## The code

The code is in site/src. These files have the rules, and no state:

| Files | What they have |
|-|-|
| grid, shapes, ink, tools, block, sheet, edition | The materials, and the moves that change them |
| design, picture, pictures/ | The targets |
| photo, separation, areas, tidying | Turning a file into a target |
| rehearsal, merging | The journal that's saved, and joining two tabs' journals |
| advice, demonstration | What to do next, and the maestra's strokes |
| plan | The plan that the Plan button shows |
| losses, hints, faults, findings, words | What went wrong, and how it's said at the bench and in the debrief |
| promises, stacks | Only proofs |

These have the page's state:

| File | What it has |
|-|-|
| studio | The rehearsal that's under way |
| screens | Which screen shows |
| hand | Which tool is held |
| gesture | What the pointer or the keyboard is doing with it, including the pinch rule |
| maestra | The pace of her strokes |
| fresh_print | Pulling a sheet, and the print that's out in this tab |
| open_miss | Whether any tab can still touch up the last miss |
| keeping | Saving, and taking in other tabs' saves |
| drafting, new_block | Your own picture before it's started, and the question before a block is thrown away |

paint/ makes pixels, and views/ has the screens. views/double_press.stet drops the rest of a double click, and lists the three guards that catch what it can't. Tests lie beside the code that they test. Their helpers are in site/src/support, and the scripts' are in test/support.

The page uses Stet's look, icons, tabs, dialog, uploads, data_table and zoomable. It leaves these parts:

- extra/undo, since nothing can be put back.
- extra/zoomable for the block itself, where a drag has to cut and not pan.
- extra/zoomable's cropper, since your picture is kept whole.
- widgets/range_slider, since it has two thumbs and there may be four levels.
- widgets/toasts, since a hint should stay beside the block until the next move.
- widgets/tooltips, since each tool's purpose is written on it.
- widgets/shortcuts, since the only keys steer a tool while the block has the focus.
