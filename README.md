# A Lawn of Eels

A tank of shy garden eels, drawn on a canvas. On the first day they vanish at your first movement. Visit them patiently, shape their sand and aim their current, and in about two weeks of the tank's days they become a waving meadow that leans in to meet your hand.

    stet run --watch    # serves it at http://127.0.0.1:8080
    stet test           # the page tests need Chromium, and --scripts needs Python too
    stet prove

It's written in Stet, whose pages are experimental. It has only been tried in Chromium.

## How to play

- **Visit.** Put the pointer, or a finger, in the tank and keep it still. A gold ring fills round each eel nearby as it gets used to you, by up to 15% a day. Press on an eel, or on its tag, to see how it's doing.
- **Shape.** Hold Heap or Scoop on the sand, and drag with Aim to point the current. Each eel needs room, food and a neighbor in sight. Left as it is, a new tank has room for 9. A current to the back makes that 16, and a bank of sand downstream makes it more. Show Food and Show Sight map the wakes and the lines of sight.
- **Look ahead.** Show Tonight forecasts the night as if it fell now: who will move, where there's a vacancy, and where a new eel will settle. An eel's card says what it will do, or who refuses its move.
- **Let night fall.** Unhappy eels move, pairs court and edge closer, and a thriving colony gains young and newcomers, up to 36, wherever there's a vacancy.

Guide has more, and lists the keys. The colony is kept in the browser, and time passes only while the page is showing.

## The rules, and how they're kept

The tank runs in beats, ten to a second. Three gaps are shared by all the rules below:

- What the page draws and says, and how it reads the pointer and the keys, are only tested.
- How much room, food and lookout a site gives is only tested. The proofs take those three figures as the cards show them.
- The proofs don't rule out a crash, except in laying out the tags.

### Food caught upstream never reaches an eel downstream

Every speck on the screen is a real one, and an eel's meals are the specks that it catches.

- **Proved:** in each beat, a speck that drifts within reach of any eels that are out is caught by the one that's furthest upstream. Away from the glass, each mouth is over its own eel's burrow, whichever way the water flows. An eel that's hiding catches nothing. A speck that's caught feeds one eel, and isn't caught again in that beat or any later one, even after a night. New specks enter upstream of every mouth. An eel's meals rise by just its own catches, until it's full, and it feeds without leaving its burrow.
- **Proved, of fresh water:** no speck starts in the wake of an eel or a dune. The water isn't saved, so it's fresh on opening or reloading, on starting over, and on taking on another tab's colony that has other burrows or another day.
- **Where that stops:** a speck that drifts past an eel in its burrow is anybody's, so an eel with Food 0% can have eaten. That includes the second or two after opening, before the eels have come out. Each tab has its own water, and takes on the meals that another tab has saved.
- **Only tested:** the mouths of eels at the glass, that the picture and the rules agree on which way is downstream, how many specks there are, that fresh water is full everywhere else, where a dune is in a speck's way, and that it stops the speck. It's also only tested that an eel right behind another has Food 0%, and that the share of the passing specks that an eel expects is within 25 points of what it really catches. A rare tank misses that by a few points, as REVIEWS.md shows.

### An eel relocates only to a free site that it expects to be better, and keeps exactly one burrow

An unhappy eel's range is six sites, and a content one's is two and a quarter. Comfort is its three needs added up, with the worst counted three times.

- **Proved, of any colony:** each eel has one burrow, and no two share one.
- **Proved, of a whole night:** no eel is lost, and each has a turn, oldest first. It moves at most once, to a site that's free at that moment and that it expects to be better than its own. It takes the best such site that's within its range and leaves every other eel, a mate included, with as much room, as much food and as much lookout as just before that move. It stays only if there's none. The night's records have just the moves that were made, and each new eel.
- **Proved, of what's better:** of two sites, the more comfortable is better, and nearness to a mate decides only between those that are equally comfortable. So no eel moves to where it expects less comfort. A gain in one need with no loss in another is always better. A site with no gain is better only if it's nearer to a mate. A content eel moves only if it has a mate, and only to where it expects to stay content.
- **Proved, of the page:** playing changes burrows only at midnight, by one such night, and night falls only when it's asked for. The only other ways are to start over, which takes a yes, and to take on the saved colony, as when another tab changes it.
- **Checked on loading:** a saved colony is refused if two eels share a burrow, or an eel's mate isn't another whose mate it is. Nothing checks that it was reached by fair play. If it's refused, the page says so and starts a new tank, and the old text stays in the browser's storage as `colony.unread`.
- **Only tested:** how comfort weighs a gain in one need against a loss in another, that an eel finds at its new burrow what it expected, which of two equal sites it takes, that mates edge closer, who courts, saving, and two tabs acting at once.

### Every new eel is content at dawn, and its coming lowers no other eel's room, food or lookout

A vacancy is a free site where a new, single eel would be content, and where it would cost no eel, its parents included, any room, food or lookout, as the cards show them. A tank of 36 has none.

After the moves, the young that are due settle, those of the oldest parent first, and then a newcomer. Each takes only a vacancy, and counts those who have just settled. A hatchling takes the one that's nearest its elder parent, then the frontmost, then the leftmost. A newcomer goes by a whim that changes from day to day. With no vacancy the eel doesn't come, and its parents needn't wait to try again. The diary says so, unless the tank holds 36. So does the hint at the end of a good day, if tonight has no vacancy. A colony that was saved overcrowded opens as it was, and no eel leaves.

- **Proved, of every night:** each new eel takes a site that's a vacancy when it comes, and is content at dawn. At dawn every eel has all the room, food and lookout that it had just before any younger one came that night. The night records an eel as turned away only if the tank ends with under 36 eels and no vacancy. The list of vacancies has every one, and no other site.
- **Only tested:** who is due and in what order, which vacancy each takes, that each one who's turned away is recorded, that its parents needn't wait, and the words of the diary and the hint.

### If the sand, the current and the meals don't change before midnight, the night does exactly what was forecast

The forecast is of the night as if it fell now, that night's courtship included, and looking at it changes nothing in the colony. It follows the sand, the current, meals and another tab's saves. It may lag while you dig or aim, but is right within a second of your stopping. From dusk until morning it's hidden.

An eel that stays only because neighbors refuse has a wish: the site that it would have taken at its turn if they had no say. The objector is the oldest eel who would lose by that move, and its loss is the first of room, food and lookout that would fall.

Show Tonight draws an arrow for each move, the vacancies as they'll be after the moves, and a stronger mark wherever a new eel will settle. For the chosen eel alone, it draws the wish and marks the objector. It says in words how many eels will move, settle and be turned away. Whatever Show is on, the card says that its eel will move and why, or would move but for its objector, or is unhappy at its turn and can find no better site, or will stay.

The marks differ in shape: a ring for a vacancy, an arrow for a move, a star for a new eel, a dashed line to a cross for a wish, and a stop sign on the objector's burrow. The words and a legend are under Let night fall.

- **Proved:** the forecast puts every eel, old and new, just where they end up in a trial night, which it passes in a copy of the colony. It can't change the colony itself.
- **Proved, of a wish:** in the tank that it's worked out for, no free site in range is better, the objector is the oldest eel who would lose by the move, and the loss is its first. An eel that has a better site in range either has a wish or is free to move.
- **Only tested:** that the real night comes out as the trial did. Both run the same code, but the trial leaves out trust. So are the reasons for the moves, the count of those turned away, that wishes and vacancies are worked out at the right point of the night, which of two equal sites is wished for, and that the page keeps the forecast up to date and hides it at night.
- **Measured by hand:** the forecast is worked out in a worker, where 36 eels take about a tenth of a second in Chromium, or up to three tenths on a busy machine. Digging has the frame rate that it had without it. If the worker can't be loaded, the page does that work itself.
- **Where that stops:** a star may be on a site that has no ring, if it's an eel who has just settled that makes it a vacancy. A dune can put two sites on one point of the picture, and then their marks overlap.

### Alarm spreads only between eels that can see each other

Mates duck together. An eel that sees its mate bolt follows it a tenth of a second later, however much it trusts you, from the morning after they begin courting. It doesn't follow a mate that it can't see, so it stays up if its mate is behind a dune, or more than five and a half sites away. Following a mate counts as following a neighbor: it gets the same line, costs the same 2% of the day's trust, and passes the panic on, faded by a step. The follower hides for its usual time, and then stays up until there's a fresh fright. An eel that's already down isn't affected, and one that would bolt anyway, for the hand or a neighbor, gets no extra line or cost.

- **Proved, of each beat:** an eel that's out bolts just when the hand frightens it, or it can see a neighbor bolting whose panic is greater than its own trust, or it can see its mate bolting. A single eel bolts for just the first two, and an eel that's down doesn't bolt. Unless the hand frightened it, one that bolts gets one line of warning: from such a neighbor if there is one, and otherwise from its mate. There are no other lines.
- **Proved, of the cost:** a bolt costs its eel 2 points of the trust that it has won that day, once, or all of that if it has less. No other trust is lost during a visit, and no bolt touches the trust that the eel has kept from earlier days.
- **Proved, of the hand:** once the water has settled, a hand frightens only an eel that's within three sites and has under 75% trust. No hand frightens from twelve sites or further. An eel with no trust is frightened by any hand within three sites, and by water that's stirred as hard as digging does within ten.
- **Proved, of sight:** it's mutual. Two eels see each other just when they're within five and a half sites, and the line between their eyes clears the sand at 11 even points. So none sees through a ridge that crosses the bed, straight back or from side to side, if it's two sites thick and above the eyes of both. Of the burrows that it's given, the map for Show Sight joins just those that see each other.
- **Only tested:** that those 11 points miss no other dune by more than a graze, how a hand stirs the water as it comes in or moves, that the water settles round a still one, how great a panic is and how it fades, which of several neighbors gives the warning, how long an eel hides, that a new pair ducks together from its first morning, and that a night adds the day's trust to what's kept.

### The diary credits a move only with what the eel expected to gain

It compares the old burrow with the new one at the moment of the move. Of the needs that the eel expected more of, even a little, it names the one that was lowest. Of equals, room comes first, then food, then lookout. If there's none, the eel "edged closer to its mate", content or not.

- **Proved:** a night records each move with just that reason. A move that gained no need does end nearer to the eel's mate, and the eel expected to lose no need by it. For as long as the page keeps those records, each eel that moved is where its move ended. They're dropped if another tab saves a colony with other burrows.
- **Only tested:** that the diary lists those records, in the right words and under the right names.

### With Show on Moods, every complaint can be read, and it's plain whose it is

An unhappy eel is outlined in the color of its worst complaint, even through a dune, and a tag points to its burrow. The tag has a sign, which Guide explains. It has the word too if there's open sand for it, and the tank is at least 600 pixels wide. A chosen eel's name gets a tag of its own, which moves no other. Lettering is at least 10 pixels high.

The pixels here are for a tank from 320 to 1,000 pixels wide. Outside that, the tags and their distances shrink or grow with the picture.

- **Proved:** the layout always finds room, for up to 36 complaints and a name, at any width. It has a tag for each complaint that it's given and for the chosen name, with the right word if it has one, and no other tag, even when the painter reuses it. Each is wholly in the picture, and no two touch.
- **Proved, of whose it is:** a complaint comes within 50 pixels of its burrow, across and down, unless the tags before it leave no room there. The top left corner doesn't count as room, since it's kept for a name. Every pointer ends in the middle of its own eel's burrow, or close by and nearer to that burrow than to any other.
- **Where that stops:** a name has no such limit. It goes where it hides the least, which in a full tank on a phone can be 160 pixels from its eel. A dune can also put two burrows on one point of the picture. A pointer can't tell them apart then, but a press on a tag or the roll call can choose either eel.
- **Only tested:** that the layout is given the right complaints and the right places for the burrows, that a pointer starts at its tag, and that the tags are painted where it says, large enough and over everything else. So is keeping tags off the eels and off each other's pointers, which is tried on grown colonies. If a saved colony is packed into a solid block, the inner eels' tags lie over their neighbors.

### A press on a tag chooses that tag's eel

With Visit, that goes for a complaint or a name, by a mouse, a finger or Space, whatever lies under the tag. A pointer isn't part of its tag.

- **Proved:** of the tags that the choosing is given, a press that falls on one chooses its eel.
- **Only tested:** that it's given just the tags that are showing, which points count as on a tag, that the mouse, a finger and Space all lead to it, and which eel any other press chooses.

### After any change that's made with room to save, a reload opens the colony that was showing

That holds whatever failed earlier. If the browser has no room to save, the page says so, and tries again at the next change. If another tab saves first, this one takes that on, drops what it couldn't save, and then saves as usual. If the storage is erased or damaged instead, it keeps its own colony.

- **Only tested:** all of this, on long random runs of changes, full storage and other tabs' saves.
- **Where that stops:** a browser that's killed can lose the last minute.

### Sand goes where you put it

From press to release, Heap and Scoop dig where the pointer falls on the sand as it was at the press. The next press goes by the sand as it then is, so pressing on a dune digs that dune. That goes for a mouse, a finger and the keys.

- **Proved:** a stroke keeps the sand as it was at its press, and nothing changes that copy while the stroke lasts, short of starting over or taking on another tab's colony.
- **Only tested:** that the hand is placed by that copy, and that the sand moves where the hand is.

### Only your own movement moves your hand

The tank keeps its place on the screen, whatever the header, the hint or the panel shows, in any window from 320 pixels wide. The header's figures stay on one line, and are smaller on a narrow phone. If the panel gets shorter while the page is scrolled to its end, the space stays blank until you scroll back.

Scrolling or resizing the window doesn't move the hand either. A finger, or a mouse whose button is held, goes on from where it was in the tank. Any other mouse takes the hand to what's now under it when it next moves, and stirs the water only by that move.

- **Only tested:** all of this.

### The picture is whole

However the bed is shaped, it's sand right down to the bottom of the picture. If the browser restarts its graphics, the picture is back at its proper size within a second of the canvas being returned, and the colony is unchanged.

- **Only tested:** both. test/graphics_restart.py has Chromium really restart its graphics.

### The rest

It's also proved that trust, once a night has kept it, is never taken away from an eel. Everything else is only tested: the page tests play it in Chromium, and read back its figures and some of its pixels. One test plays two weeks, to check that a meadow can be reached, and that patience alone isn't enough.

## Choices where the brief is silent

- An eel may trade one of its own needs for another, if that leaves it more comfortable.
- Neighbors refuse a move that would cost them any room, food or lookout, as their cards show them, whatever else they'd gain. Without that, hungry eels leapfrog upstream until all are jammed against the glass.
- A chosen eel's name goes where it hides the least, even if that's far from the eel. It would rather hide an eel than one of the forecast's marks.
- Sight is checked at 11 points, so it can miss a dune that just grazes the line.
- Eels never die or leave. A neglected colony just stops growing.
- At dusk all the eels go to bed, which isn't an alarm.
- The diary has only the last night, and isn't saved. Its line for the unhappy eels who stayed comes last, whether or not they had a wish.
- A tab that has missed another's saves takes them on, and drops its own last step.

## The code

| In site/src | What's there |
|-|-|
| rules/ | The tank itself, in whole numbers, with no vars or views. Start with colony.stet, plankton.stet and visit.stet, and then night.stet and forecast.stet. aquarium.stet has all that's being played, in one record |
| picture/ | The drawing, from painter.stet down, with the tags' layout in placement.stet. Nothing in it changes the tank |
| tank.stet, controls.stet, lenses.stet, tonight.stet | The vars, the frames' clock, what the pointer and the keys do, and the worker that forecasts |
| app.stet and the rest | The views and their words |

It uses Stet's look, icons, dialog, toasts, shortcuts and data_table. It leaves extra/gestures, since nothing pans or zooms and a press has to act at once, and widgets/tabs, since the tool and map buttons switch no panel. It leaves widgets/tooltips too, since the line of hints explains each tool and works on a touch screen. The signs on the tags and the forecast's marks aren't from icons, since the canvas has to paint them too, solid enough to read at 13 pixels.
