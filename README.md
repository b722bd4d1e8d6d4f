# A Lawn of Eels

This is a game in a web page, about settling a colony of shy garden eels. On the first day they vanish at your first movement. If you visit them patiently, shape their sand and aim their current, then in about two weeks of the tank's days they become a waving meadow that leans in to meet your hand.

It's built on [three rules](#the-three-rules), about food, moving and alarm, and the core of each is proved.

## Running it

    stet run --watch    # serves the page at http://127.0.0.1:8080
    stet test           # the page tests need Chromium, and --scripts needs Python too
    stet prove          # proves the rules

It's written in Stet, whose pages are experimental, and has only been tried in Chromium. The colony is kept in the browser, and time passes only while the page is showing.

## A first day

A test in site/src/app.tests plays these steps.

1. Open the page on a new tank, and keep the pointer out of the water for 20 seconds. The eels come up and eat, but for two that are right behind others. The header shows:

       Day 1 · 7 of 7 out · 5 fed · 4 content · 0% trust

2. Bring the pointer down from the top, and rest it on the sand just inside the back edge, a little left of the middle. The eels all duck, and the header shows `0 of 7 out`.

3. Keep still for 25 seconds. They come back up, and a gold ring fills round each one nearby as it gets used to you, by up to 15% a day. If any are too far off, the hint under the tank tells you to drift over to them. In the end it begins "Many are underfed", and the header shows:

       Day 1 · 7 of 7 out · 5 fed · 4 content · 15% trust

4. Press 5, the key for Show Tonight, since reaching for the button could startle them. The panel says "4 will move, 1 will settle and 0 will be turned away."

5. Press N to let night fall, and move the pointer out of the tank while it's dark. The page announces "Your tank has become a few wary heads", and the diary, headed Last night, shows:

       Noodle and Spigot began courting.
       Noodle edged closer to its mate.
       Wicket moved to have more room.
       Pickle moved to find more food.
       Fennel moved to find more food.
       Udon drifted in and dug a burrow.

6. Wait 20 seconds more. Now everyone can eat, and the header shows:

       Day 2 · 8 of 8 out · 8 fed · 8 content · 14% trust

Each eel needs room, food and a lookout, which is a neighbor in sight. Press on one to see its card, which shows how well each need is met. Left as it is, the tank has space for 9 eels. A current to the back makes that 16, and a bank of sand downstream makes it more. Drag with Aim to point the current, and hold Heap or Scoop to shape the sand. Show Food and Show Sight map the wakes and the lines of sight, and Guide explains the rest and lists the keys.

## The three rules

The tank runs in beats, ten to a second. What's called proved here holds for every input, with three gaps. What the page draws and says, and how it reads the pointer and the keys, are only tested. So is how much room, food and lookout a site gives, which the proofs take as the cards show them. And the proofs don't rule out a crash, except in laying out the tags.

### 1. Food caught upstream never reaches an eel downstream

Every speck on the screen is a real one, and an eel's meals are the specks that it catches.

**It's proved** that a speck that drifts within reach of any eels that are out goes to the one that's furthest upstream. It feeds that eel alone, and is never caught again, even after a night. An eel's meals rise by just its own catches until it's full. It feeds without leaving its burrow, and catches nothing while it hides. Away from the glass, its mouth is over its burrow in any current. New specks enter upstream of every mouth, and fresh water has no speck in the wake of an eel or a dune.

**It's only tested** where the mouths of eels at the glass are, how many specks there are, that fresh water is full outside the wakes, that a dune stops the specks in its way, and that the picture and the rules agree on which way is downstream. It's also only tested that an eel right behind another has Food 0%, and that the share of the specks that an eel expects is usually within 25 points of what it catches.

A speck that drifts past a hiding eel is anybody's, as in the second or two after the page opens. The water isn't saved, so it's fresh on opening, on starting over, and on taking on another tab's colony that has other burrows or another day. Each tab has its own water, and takes on the meals that another has saved.

### 2. An eel relocates only to a free site that it expects to be better, and keeps exactly one burrow

An unhappy eel can move six sites in a night, and a content one two and a quarter. Its comfort is its three needs added up, with the worst counted three times, so it may trade one need for another. Neighbors refuse a move that would lower any of their own needs, whatever else they'd gain. Otherwise the hungry would leapfrog upstream until all were jammed against the glass.

**It's proved** that each eel has one burrow, that no two share one, and that no eel is ever lost, so a neglected colony just stops growing. In a night each eel has one turn, oldest first. It takes the best site in range that's free at that moment, is better than its own, and leaves every other eel, even its mate, with as much room, food and lookout. It stays only if there's none. The more comfortable of two sites is the better, and nearness to a mate only breaks a tie. So a gain with no loss is always better, and no eel moves to where it expects less comfort. A content eel moves only if it has a mate, and only to where it expects to stay content.

It's proved too that play changes burrows only at midnight, and that night falls only when you ask. The only other ways are to start over, which takes a yes, and to take on the saved colony.

**It's only tested** how comfort weighs a gain against a loss, that an eel finds what it expected, which of two equal sites it takes, that mates edge closer, and who courts.

### 3. Alarm spreads only between eels that can see each other

**It's proved** that an eel that's out bolts just when the hand frightens it, or it sees a neighbor bolting whose panic is greater than its own trust, or it sees its mate bolting. An eel that's down doesn't bolt. Unless the hand frightened it, one that bolts gets one line of warning, from such a neighbor if there is one and otherwise from its mate, and there are no other lines. A bolt costs 2 points of the trust that was won that day, or all of it if there's less. Nothing else in a visit costs trust, and what a night has kept is never lost.

It's proved that in settled water a hand frightens only an eel that's within three sites and has under 75% trust, and that no hand frightens from twelve sites or further. An eel with no trust is frightened by any hand within three sites, and by water that's stirred as hard as digging stirs it within ten.

It's proved that sight is mutual. Two eels see each other just when they're within five and a half sites, and the line between their eyes clears the sand at 11 even points. So none sees through a ridge that runs straight across the bed or straight back, if it's two sites thick and above the eyes of both. Of the burrows that it's given, Show Sight joins just those that see each other.

**It's only tested** that the 11 points miss no other dune by more than a graze, how a hand stirs the water and how that settles, how great a panic is, which of several neighbors gives the warning, and that a night keeps the day's trust. So is the rest of how mates duck together. They do it from the morning after they begin courting, and the follower goes a beat later. As after any warning, it passes the panic on, faded by a step, hides for its usual time, and then stays up until a fresh fright. Going to bed at dusk isn't an alarm.

## The other rules

### A new eel is content at dawn, and costs no other eel anything

A vacancy is a free site where a new, single eel would be content, and would lower no eel's room, food or lookout, even its parents'. A tank of 36 is full, and has none. After the moves, the young that are due settle, those of the oldest parent first, and then a newcomer if the colony is thriving. A hatchling takes the vacancy nearest its elder parent, then the frontmost, then the leftmost, and a newcomer goes by a whim that changes daily.

With no vacancy the eel doesn't come, and its parents needn't wait to try again. Unless the tank is full, the diary says so, and the hint warns of it at the end of a good day. A colony that was saved overcrowded opens as it was.

**It's proved** that each new eel takes a site that's a vacancy when it comes, and is content at dawn, when every eel still has all that it had just before any younger one came. The list of vacancies is exact, and an eel is recorded as turned away only if the night ends with under 36 eels and no vacancy. **The rest is only tested,** including who is due and that each one who's turned away is recorded.

### The night does what was forecast, if the sand, the current and the meals don't change

The forecast is of the night as if it fell now, courtship included. It follows the sand, the current, meals and other tabs, is right within a second of your stopping digging or aiming, and is hidden from dusk until morning. An eel that stays only because neighbors refuse has a wish, which is the site that it would have taken at its turn. The objector is the oldest eel who would lose by that, and its loss is the first of room, food and lookout to fall.

Show Tonight draws an arrow for each move, a ring for each vacancy after the moves, and a star for each new eel, with a legend under Let night fall. There it also says how many will move, settle and be turned away. For the chosen eel alone, it draws a dashed line to a cross for the wish, and a stop sign on the objector. Whatever Show is on, a card says that its eel will move and why, or who refuses, or that it's unhappy and can find no better site, or that it will stay.

**It's proved** that the forecast can't change the colony, and puts every eel just where it ends up in a trial night. In the tank that a wish is worked out for, no free site in range is better, and the objector and its loss are right. An eel with a better site in range either has a wish or is free to move. **It's only tested** that the real night comes out as the trial did, which runs the same code without trust. So is the rest, including the reasons and counts, and that wishes and vacancies are worked out at the right point of the night.

A worker makes the forecast, or the page does if the worker can't be loaded. Measured by hand, 36 eels take one to three tenths of a second, and digging keeps its frame rate.

### The diary credits a move only with what the eel expected to gain

Of the needs that the eel expected more of at the moment of its move, the diary names the one that was lowest, with ties going to room and then to food. If there's none, the eel "edged closer to its mate". The unhappy eels who stayed come last, with a wish or without. The diary has only the last night, isn't saved, and is dropped if another tab saves other burrows.

**It's proved** that a night records just its moves, each with that reason, and each new eel. A move that gained no need ends nearer to the mate and was expected to lose none. While the records are kept, each mover is where its move ended. **It's only tested** that the diary lists them in the right words and order.

### With Show on Moods, every complaint can be read, and it's plain whose it is

An unhappy eel is outlined in the color of its worst complaint, even through a dune, and a tag with a sign points to its burrow. The tag has the word too, if there's open sand and the tank is at least 600 pixels wide. A chosen eel's name gets a tag that moves no other. It goes where it hides the least, and would rather hide an eel than a forecast's mark. Lettering is at least 10 pixels high. These sizes are for a tank from 320 to 1,000 pixels wide, and outside that they scale with the picture. With Visit, a press on a tag chooses its eel, by a mouse, a finger or Space, whatever lies beneath. A tag's pointer isn't part of it.

**It's proved** that the layout always finds room for up to 36 complaints and a name, and has just the tags that it's asked for, even when it's reused. Each has the right word if any, is wholly in the picture, and touches no other. A complaint comes within 50 pixels of its burrow, across and down, unless earlier tags or the top left corner, which is kept for a name, leave no room. A pointer ends in the middle of its burrow, or close by and nearer to it than to any other. Of the tags that the choosing is given, a press on one chooses its eel.

**The rest is only tested,** including that the layout and the choosing are given the right things, which points count as on a tag, that tags are painted in their places over everything else, and that they keep off the eels and each other's pointers.

### After any change that's made with room to save, a reload opens the colony that was showing

That holds whatever failed earlier. If there's no room, the page says so, and tries again at the next change. If another tab saves first, this one takes that on and drops what it hadn't saved. A tab keeps its colony if the storage is damaged. If the storage is erased it starts a new tank, unless it has a colony that it couldn't save.

A saved colony is refused on loading if two eels share a burrow, or an eel's mate isn't another whose mate it is, but nothing checks that it was reached by fair play. The page then says so and starts a new tank, and keeps the old text in the storage as `colony.unread`. **Saving is only tested,** with two tabs at once and on long random runs of mishaps.

### Sand goes where you put it

From a press to its release, Heap and Scoop dig where the mouse, the finger or the keys put the hand on the sand as it was at the press. The next press goes by the sand as it then is. **It's proved** that nothing changes a stroke's copy of the sand, short of starting over or taking on another tab's colony. **It's only tested** that the digging goes by that copy.

### Only your own movement moves your hand

The tank keeps its place in any window from 320 pixels wide, whatever the header, the hint or the panel shows. So the header's figures shrink to stay on one line, and a panel that gets shorter while you're scrolled to its end leaves a blank until you scroll back. If you scroll or resize, a finger or a held mouse goes on from where it was in the tank. Any other mouse takes the hand to what's under it when it next moves, and stirs the water only by that move. **This is only tested.**

### The picture is whole

However the bed is shaped, it's sand down to the bottom of the picture. If the browser restarts its graphics, the picture is back within a second of the canvas being returned, and the colony is unchanged. **This is only tested,** as is everything not named above. One test plays two weeks, to check that a meadow can be reached and that patience alone isn't enough.

## Known limits

- In a rare tank, an eel catches over 25 points less than it expects, such as 9% for 40%. An eel with Food 0% can also eat while nobody hides.
- The roll call cuts off long mates' names, even in a wide window.
- Heap that's dragged out of the tank digs at the nearest edge.
- A mouse that comes in by night is no hand until it moves.
- The forecast waits for as long as its worker's script does.
- In a very low window, the front of the bed shows only by scrolling.
- A browser that's killed can lose the last minute.
- A dune can put two sites on one point of the picture. Their marks then overlap and a pointer can't tell them apart, but a tag or the roll call can still choose either eel.
- A star may have no ring, if it's an eel who has just settled that makes its site a vacancy.
- In a full tank on a phone, a name can be 160 pixels from its eel. In a solid block of eels, the inner ones' tags lie over their neighbors.

## The code

| In site/src | What's there |
|-|-|
| rules/ | This is the tank itself, in whole numbers, with no vars or views. Start with colony.stet, whose parts in colony/ have outlooks, losses, moves, wishes and vacancies. Then read plankton.stet, visit.stet, night.stet and forecast.stet. aquarium.stet holds all that's being played. |
| picture/ | This draws the tank, from painter.stet down, and changes nothing in it. placement.stet has the proved layout of the tags, costs.stet weighs their places, and zoom.stet scales them to the screen. |
| game.stet, saving.stet | The first has the game's state and its clock, and the second keeps the colony in the browser. |
| controls.stet, fingertip.stet | The first has what the pointer and the keys do, and the second has where the hand is. |
| lenses.stet, tonight.stet | The first has what Show is on, and the second runs the forecast's worker. |
| app.stet and the rest | These are the views and their words. |

A file's tests are beside it. The page tests that span several files are in hints.tests, layout.tests, moods.tests, scenery.tests and visiting.tests. Tests share the colonies in rules/samples.tests and the steps in screens.tests. test/graphics_restart.py has Chromium really restart its graphics.

The page uses Stet's look, icons, dialog, toasts, shortcuts and data_table. It leaves extra/gestures, since nothing pans or zooms and a press has to act at once, and widgets/tabs, since no button switches a panel. It leaves widgets/tooltips, since the hint explains each tool and works on a touch screen. The signs and the forecast's marks aren't from icons, since the canvas has to paint them too, solid enough to read at 13 pixels.
