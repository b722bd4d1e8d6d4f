# Reviews

## 2027-01-09, of 0fde867

Three bugs were found. Sites are (column, row), from 0.

### 1. After a failed save and a save by another tab, a tab never saves again

**Input.** Open a new tank in tab A, and let the eels eat. Fill the site's storage, and let night fall. The page says "Your changes couldn't be saved on this device." Press Dismiss, and free the storage. Open tab B, turn its current a step, and close it. Back in A, press Lazy, pass three nights, and reload.

**Right answer.** Those three nights are kept, since there's room for them. README.md says that a tab that has missed another's saves takes them on, and that a page with no room to save "says so, and tries again at the next change".

**What it did.** A neither took on B's colony nor wrote to the storage again, and gave no new notice. It played on to Day 5, and the reload opened Day 1, so all of that play was lost. Without tab B, saving starts again as it should.

In a page test: `set_storage_full(true)`, Brisk, `set_storage_full(false)`, Lazy in a second tab, and three nights in the first. That shows Day 4, and reloads as Day 1. There the first notice wasn't dismissed, and stayed up.

### 2. On a narrow phone the tank jumps under a resting finger, and the eels bolt

**Input.** A touch screen 344 by 740. The saved colony is on day 12, with level sand and a Gentle current to the back. It has 11 single eels with 20% trust, at (0, 2), (2, 2) and so on to (20, 2). With Visit, rest a finger on (10, 6), wobbling by one pixel.

**Right answer.** Once the water has settled, nobody bolts and no trust is lost, since the finger is still and four sites from the nearest eel. That's what happens at widths of 360 and 390.

**What it did.** After 8 seconds, as the header reached "10 fed", the header took a second line and the tank dropped by 25 pixels. Within half a second it had jumped back, and the header had gone from "11 of 11 out" and 29% trust to "0 of 11 out" and 27%. The tank jumped again as they came up. At a width of 336, they all bolted as the tenth eel came out.

Which widths it happens at depends on the figures and on the font. At 360 the tank also drops, if those eels have 100% trust.

### 3. A dune near the front has a hole in it, where the water shows through

**Input.** In a new tank, in a window 1280 by 800, choose Heap and hold it on (10, 1) for two seconds.

**Right answer.** The dune is sand down to the bottom of the picture, as the rest of the bed is.

**What it did.** Its foot is an arch of flat blue, about 350 pixels wide and 90 high, with the sand's ripples of light drawn across it. It's still there after a reload. Dunes on (3, 3) and (17, 0) have one too, and it shows on a phone as well.

### For the owner to decide

- **Mates that can't see each other don't duck together.** That's the open question in README.md. A mate with 100% trust at (10, 5) stayed up when its own at (4, 5) bolted. Ordinary play gets there: new tanks were fed for six nights in each of the 16 currents, and then had it turned by a quarter. The next morning, five of them had a pair too far apart to see each other.
- **A mouse that comes into the tank by night and keeps still isn't a hand in the morning.** Twenty seconds later it had won no trust, and the hint still said to reach in.
- **The forecast waits for as long as its worker's script does.** With that request left hanging, Show Tonight had no forecast after 20 seconds, and didn't say why.
- **Tags shrink in a window under 320 pixels wide,** so at 280 their lettering is below the 10 pixels that README.md promised. It now says so.

### What else was tried

Nothing was found by these. Except where a model is named, they were on the built page in headless Chromium, with its real clock and storage.

- Cases 1 to 7 of the ticket on mates, reading back the header, the lines of warning and the saved trust.
- 104 nights of random tanks, with dunes, random currents and 2 to 36 eels, against a separate model of the rules. Every burrow and pair at dawn agreed, as did the forecast's counts and 208 cards.
- In that model, how far a dune can rise through a line of sight unnoticed. The worst was 5 units, where an eel is 250 tall.
- An eel in another's wake, which ate nothing in 20 seconds.
- On a phone, a tap on each of the 14 tags of a tank of 36. A solid block of 36 eels, and three burrows that a dune puts close together, which are as README.md says.
- A full bank at the back, and the front scooped to the bottom, with eels in the corners.
- Twelve nights with 36 eels and two windows showing at once. Going Back to a page after another tab had passed two nights. Reloading at dusk, and after midnight.
- Storage that fills and is freed, with one tab. Two unreadable saves in a row. Going offline.
- N with each dialog open, and choosing an eel from a sorted roll call.
