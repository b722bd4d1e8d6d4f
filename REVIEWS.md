# Reviews

## 2027-01-09, of 0fde867

Three bugs were found. Sites are (column, row), from 0.

### 1. After a failed save and a save by another tab, a tab never saves again

**Input.** Open a new tank in tab A, and let the eels eat. Fill the site's storage, and let night fall. The page says "Your changes couldn't be saved on this device." Press Dismiss, and free the storage. Open tab B, turn its current a step, and close it. Back in A, press Lazy, pass three nights, and reload.

**Right answer.** Those three nights are kept, since there's room for them. README.md says that a tab that has missed another's saves takes them on, and that a page with no room to save "says so, and tries again at the next change".

**What it did.** A neither took on B's colony nor wrote to the storage again, and gave no new notice. It played on to Day 5, and the reload opened Day 1, so all of that play was lost. Without tab B, saving starts again as it should.

In a page test: `set_storage_full(true)`, Brisk, `set_storage_full(false)`, Lazy in a second tab, and three nights in the first. That shows Day 4, and reloads as Day 1. There the first notice wasn't dismissed, and stayed up.

### 2. On a narrow phone the tank jumps under a resting finger, and the eels bolt

**Input.** A touch screen 344 by 740. The saved colony is on day 12, with level sand and a Gentle current to the back. It has 11 single eels with 20% trust, at (0, 2), (2, 2) and so on to (20, 2). With Visit, rest a finger on (10, 6), wobbling by one pixel.

**Right answer.** Once the water has settled, nobody bolts and no trust is lost, since the finger is still and four sites from the nearest eel. That's what happens at widths of 360 and 390.

**What it did.** After 8 seconds, as the header reached "10 fed", the header took a second line and the tank dropped by 25 pixels. Within half a second it had jumped back, and the header had gone from "11 of 11 out" and 29% trust to "0 of 11 out" and 27%. The tank jumped again as they came up. At a width of 336, they all bolted as the tenth eel came out.

Which widths it happens at depends on the figures and on the font. At 360 the tank also drops, if those eels have 100% trust.

### 3. A dune near the front has a hole in it, where the water shows through

**Input.** In a new tank, in a window 1280 by 800, choose Heap and hold it on (10, 1) for two seconds.

**Right answer.** The dune is sand down to the bottom of the picture, as the rest of the bed is.

**What it did.** Its foot is an arch of flat blue, about 350 pixels wide and 90 high, with the sand's ripples of light drawn across it. It's still there after a reload. Dunes on (3, 3) and (17, 0) have one too, and it shows on a phone as well.

### For the owner to decide

- **Mates that can't see each other don't duck together.** That's the open question in README.md. A mate with 100% trust at (10, 5) stayed up when its own at (4, 5) bolted. Ordinary play gets there: new tanks were fed for six nights in each of the 16 currents, and then had it turned by a quarter. The next morning, five of them had a pair too far apart to see each other.
- **A mouse that comes into the tank by night and keeps still isn't a hand in the morning.** Twenty seconds later it had won no trust, and the hint still said to reach in.
- **The forecast waits for as long as its worker's script does.** With that request left hanging, Show Tonight had no forecast after 20 seconds, and didn't say why.
- **Tags shrink in a window under 320 pixels wide,** so at 280 their lettering is below the 10 pixels that README.md promised. It now says so.

### What else was tried

Nothing was found by these. Except where a model is named, they were on the built page in headless Chromium, with its real clock and storage.

- Cases 1 to 7 of the ticket on mates, reading back the header, the lines of warning and the saved trust.
- 104 nights of random tanks, with dunes, random currents and 2 to 36 eels, against a separate model of the rules. Every burrow and pair at dawn agreed, as did the forecast's counts and 208 cards.
- In that model, how far a dune can rise through a line of sight unnoticed. The worst was 5 units, where an eel is 250 tall.
- An eel in another's wake, which ate nothing in 20 seconds.
- On a phone, a tap on each of the 14 tags of a tank of 36. A solid block of 36 eels, and three burrows that a dune puts close together, which are as README.md says.
- A full bank at the back, and the front scooped to the bottom, with eels in the corners.
- Twelve nights with 36 eels and two windows showing at once. Going Back to a page after another tab had passed two nights. Reloading at dusk, and after midnight.
- Storage that fills and is freed, with one tab. Two unreadable saves in a row. Going offline.
- N with each dialog open, and choosing an eel from a sorted roll call.

## 2027-01-09, a second review, of 71ca22c

The code is the same as in the review above, so bugs 1 to 3 stand. Four more were found, and none of them loses a colony.

### 4. When the browser restarts its graphics, the sand vanishes and the picture no longer matches the pointer

**Input.** Open a new tank, in a window 1280 by 800 with two pixels to a point. Have Chromium restart its graphics process, as it does by itself when that crashes. Here that was done with `Browser.crashGpuProcess`, from the DevTools protocol. The canvas gets `contextlost`, and then `contextrestored`.

**Right answer.** The tank is drawn as it was, since the browser has given the canvas back and the page is still running.

**What it did.** The sand was gone, and the eels stood in blue water. The picture shrank to about half its width, in the top left corner, with white smears along its edges. The pointer still worked on the full-sized tank, so a press on Wicket chose nobody, and the glove was far from the mouse. A night didn't mend it, and digging brought back only the sand. Resizing the window mended it.

On a phone 390 by 844 the picture grew instead, and its front and right were cut off. With one pixel to a point the sand vanished too. It happened both with and without an accelerated canvas.

### 5. On a phone, touching the sand after reading a card makes the tank jump, and the eels bolt

**Input.** A touch screen 390 by 844. The saved colony is on day 3, with level sand and a Gentle current to the back. It has 9 single eels at (2, 4), (4, 4) and so on to (18, 4). Each has eaten, and has 30% trust from earlier days and 15% from today. Choose Noodle in the roll call, and scroll to the end of the page to read its card. All the eels are still in view. With Visit, rest a finger on (11, 0), wobbling by one pixel.

**Right answer.** Nobody bolts and no trust is lost, since the finger is still and four sites from the nearest eel. That's what happens if the page is scrolled back to the top first.

**What it did.** The card closed, and the tank dropped by 119 pixels under the finger. Within a second the header had gone from "9 of 9 out" and 45% trust to "0 of 9 out" and 43%. It did the same at 412 by 780.

This ends as bug 2 does, but on phones of ordinary width, and the header doesn't wrap.

### 6. The roll call cuts off the mates' names, even in a large window

**Input.** Save site/src/rules/overcrowded.json as the colony, and open Roll call in a window 1280 by 800.

**Right answer.** Family can be read, since the window has over 500 pixels to spare.

**What it did.** The table is wider than its dialog, so the rows end "Settled beside Siph", "Settled beside Chiv" and "Courting Clementin". The bar that scrolls it sideways is out of sight, below all 36 rows. With 7 eels at 1920 by 1080 it still scrolls sideways, and "Settled beside Clementine" is too long for its column as well. How much is cut depends on the font.

### 7. An eel can catch more than 25 points less than it expects

**Input.** Heap three strokes on (11, 8). The eels are at (11, 4), (10, 6), (14, 7) and (12, 7), oldest first, and all are out. The current is one step clockwise from straight to the front, which is heading 11.

**Right answer.** README.md says that the share of the passing specks that an eel expects is within 25 points of what it really catches.

**What it did.** Noodle expects 40%, so its card has "Food 80%" in a Gentle current and "Food enough" in a Brisk one. In 500 seconds of Brisk it caught about 46 specks, where alone on level sand it caught 368. That's about 13%, or a third of what's called enough. `percents_caught`, in needs.tests, gives it 9.

This is rare, and Noodle does get its three meals. In a separate model, a few of 30,000 random tanks of 30 eels passed the limit, by about a point at most.

### For the owner to decide

- **A trembling mouse puts a dune five rows from where it was pressed.** In a new tank, Heap held on (10, 9) for two seconds makes a dune there. With a sideways wobble of one pixel, its top is on (10, 4) and it reaches the front glass. The sand does stay under the pointer, but a bank that's meant for the back ends up in the middle of the colony.
- **Heap goes on digging outside the tank.** With the button held and the mouse dragged off over the panel, it raised (20, 0) to the full height in just over a second.
- **An eel with Food 0% can go on eating while nobody hides.** Guide and README.md explain such meals only by an eel that's in its burrow. With level sand and heading 7, an eel at (5, 7) has Food 0% behind one at (19, 1). Both stayed out, and it caught 22 specks in five minutes, to the other's 163. In the model, about one in eight of the eels with Food 0% could eat like this, in tanks of 20 with dunes.

### What else was tried

Nothing was found by these. They were on the built page in headless Chromium, with emulated touch and pen. The random play and the counts of specks ran on a faster clock.

- About 3,500 random presses, drags, keys, buttons and resizes in two windows, through some 50 nights and four fresh starts, mostly from a tank of 36. There was no error, and the windows ended with the same header.
- Storage that the browser blocks altogether, which plays on and says that it can't save. An unreadable save with storage full, and one that arrives while a tank is open. Neither lost the old text.
- Digging with a pen, and pressing the right button in the middle of a stroke.
- The keys during and after a night that was begun with its button.
- Widths from 320 to 2,560, at two heights, with a card and the forecast showing. None scrolls sideways.
- Guide and the roll call on a phone, and the page in forced colors.
