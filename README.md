# A Lawn of Eels

A tank of shy garden eels, drawn on a canvas. On the first day they vanish at your first movement. Visit them patiently, shape their sand and aim their current, and in about two weeks of the tank's days they become a waving meadow that leans in to meet your hand.

    stet run --watch    # serves it at http://127.0.0.1:8080
    stet test           # the page tests need Chromium
    stet prove

It's written in Stet, whose pages are experimental. It has only been tried in Chromium.

## How to play

- **Visit.** Put the pointer, or a finger, in the tank and keep it still. A gold ring fills round each eel nearby as it gets used to you, by up to 15% a day. Press on an eel to see how it's doing.
- **Shape.** Hold Heap or Scoop on the sand, and drag with Aim to point the current. Each eel needs room, food and a neighbor in sight. A level bed feeds only about a dozen, so bank the sand up downstream. Show Food and Show Sight map the wakes and the lines of sight.
- **Let night fall.** Unhappy eels move, pairs court and edge closer, and a thriving colony gains young and newcomers, up to 36.

Guide has more, and lists the keys. The colony is kept in the browser, and time passes only while the page is showing.

## The rules, and how they're kept

### Food caught upstream never reaches an eel downstream

Every speck on the screen is a real one, and an eel's meals are the specks that it catches.

- **Proved:** in each beat, a speck that meets any mouths is caught by the one that's furthest upstream. It's caught once, it's gone from the water, and no speck that enters later is the same one. An eel that's hiding catches nothing, and feeding moves no burrow. An eel expects no food if another is directly upstream at the same height.
- **Only tested:** where the mouths are and how far they reach, that a catch is counted as that eel's meal, that dunes stop specks, and that the forecast of an eel's share is within 25 points of what it really catches.

### An eel relocates only to a free site that it expects to be better, and keeps exactly one burrow

- **Proved:** each eel has one burrow, and no two share one. The one function that moves an eel takes it only to a free site that it scores higher than its own, and changes nothing else. That move lowers no neighbor's comfort. A content eel moves only if it has a mate, and only to where it expects to stay content. A night loses no eel.
- **Checked on loading:** a saved colony with two eels in one burrow is refused.
- **Only tested:** how room, food and lookout add up to those scores, that unhappy eels do find the better sites, that mates edge closer, that an eel moves at most once a night, and all of courtship, hatching and arrival.

### Alarm spreads only between eels that can see each other

- **Proved:** in each beat, an eel that's out ducks only if the hand frightens it, or if it can see a neighbor bolting. The function that decides this does make it duck if that neighbor's panic is greater than its own trust. Sight is mutual, and has a limited range.
- **Only tested:** which dunes block a line of sight, which is checked at 11 points along it, and what the hand has to do to frighten an eel.

### The diary credits a move only with what the eel expected to gain

It compares the old burrow with the new one at the moment of the move. Of the needs that the eel expected more of, even a little, it names the one that was lowest. Of equals, room comes first, then food, then lookout. If there's none, the eel "edged closer to its mate", content or not.

- **Proved:** an eel's turn records its move with just that reason. A move that gained no need does end nearer to the eel's mate.
- **Only tested:** that the diary lists those records, in the right words and under the right names.

### With Show on Moods, every complaint can be read, and it's plain whose it is

An unhappy eel is outlined in the color of its worst complaint, even through a dune, and a tag points to its burrow. The tag has a sign, which Guide explains. It has the word too if there's open sand for it, and the tank is at least 600 pixels wide. A chosen eel's name gets a tag of its own, which moves no other. Lettering is at least 10 pixels high.

- **Proved:** any layout of the tags has one for each complaint that it's given and for the chosen name, and none that says anything else. Each is wholly in the picture, and no two touch.
- **Only tested:** that the layout always finds room, that it's given the right complaints, and that the tags are painted where it says, large enough and over everything else. So is keeping each tag close to its eel and off the others, which is tried on grown colonies. If a saved colony is packed into a solid block, its tags are still whole, but the pointers to the inner eels are hard to follow.

### The rest

It's also proved that a fright never takes away trust from an earlier day. Everything else that the page draws and says is only tested: the page tests play it in Chromium, and read back its figures and some of its pixels. One test plays two weeks, to check that a meadow can be reached, and that patience alone isn't enough.

## Choices where the brief is silent

- Neighbors refuse a move that would cost them anything. Without that, hungry eels leapfrog upstream until all are jammed against the glass. Newcomers and hatchlings don't ask, so they're what keeps the colony shuffling.
- Eels never die or leave. A neglected colony just stops growing.
- At dusk all the eels go to bed, which isn't an alarm.
- The diary has only the last night, and isn't saved.

## The code

| In site/src | What's there |
|-|-|
| rules/ | The tank itself, in whole numbers, with no vars or views. Start with colony.stet, plankton.stet and visit.stet |
| picture/ | The drawing, from painter.stet down, with the tags' layout in placement.stet. Nothing in it changes the tank |
| tank.stet, controls.stet, lenses.stet | The state, the clock, and what the pointer and the keys do |
| app.stet and the rest | The views and their words |

It uses Stet's look, icons, dialog, toasts, shortcuts and data_table. It leaves extra/gestures, since nothing pans or zooms and a press has to act at once, and widgets/tabs, since the tool and map buttons switch no panel. It leaves widgets/tooltips too, since the line of hints explains each tool and works on a touch screen. The signs on the tags aren't from icons, since the canvas has to paint them too, solid enough to read at 13 pixels.
