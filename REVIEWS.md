# Reviews

## 2027-01-08, at fa3d5fa
Two bugs, both seen on the page, and two questions for the owner.

### Tried
- On the page: 300 random steps; a try that breaks most joins, pressed twice, undone and tried again; a try on a picked crystal of 1,076 tiles; two tabs that replace and undo one design, and a reload; full storage, which does bring a message; taps at the closest zoom; windows of 320 × 600, 844 × 390 and 1000 × 450. The shelf's figures added up to 2,400 wherever I checked.
- In a native build: 30 random full pours, each stirred and changed by three tries. No tile moved in a try or left the dish, and no assembly overlapped itself.
- README.md's gaps: rings of 12 to 36 tiles that are open by a narrow gap, and 4,000 small designs against the slow model of what's endless, with strings of up to ten tiles.
- Not tried: a real GPU, a screen reader, or any browser but Chromium.

### Bug 1: "Try in this bath" can freeze the page for nearly a minute, and then again
**Input.** In Free play, at 45 °C and with every glue strong, pour the middle column. Fast forward for 40 seconds, and pause. There should be a ring of 35 tiles that lacks one of tile 3. Add the last column's patches, which are all green, and press "Try in this bath".

| Tile | Poured | Added in green |
|-|-|-|
| 1, hexagon, 12 parts | red key on edge 1, blue lock on 3 | locks on 4, 5 and 6 |
| 2, square, 12 parts | blue key on 1, yellow lock on 4 | |
| 3, square, 11 parts | yellow key on 1, red lock on 3 | lock on 4 |
| 4, diamond, 1 part | bare | locks on 1 and 2, keys on 3 and 4 |
| 5, hexagon, 1 part | bare | locks on 1 and 2, keys on 3 to 6 |

Whether that ring forms depends on the pour's seed. It does if the design is already in the save when the page opens and Free play is chosen first, as by `open_with_design` in app.tests. It's then there from two minutes of the bath's time until at least five.

**Right answer.** The ticket says that the shelf follows "at once". README.md allows that such a ring can stop the page "for a few seconds", and no more.

**What it did.** The page stopped for about 53 seconds: the steps took 10.6 s without the press, and 63.5 s with it. Unpausing for 30 seconds brought that to 121 s, so about as much was lost again. Reloading to get out would throw away the bath. With a triangle as tile 5 (lock on 1, keys on 2 and 3), the diamond's locks on 1 and 4 and keys on 2 and 3, and no lock on tile 1's edge 6, it stopped for 20 seconds. I had to search for these designs, and no report took over 10 ms in the random pours.

### Bug 2: a tap on a tile can pick its neighbor's shape
**Input.** Open the Ring at 1280 × 720 and 20 frames a second, and pause after 1.5 seconds. Pick the loose triangles' card, press "Light everything", wait three seconds, and zoom all the way in. A triangle is in the middle, with a hexagon to its left. Click at (276, 317) in the canvas. That's on the hexagon, about 10 pixels inside its edge and 35 from the triangle, and the pixel there is the hexagon's teal.

**Right answer.** The hexagons' card, "1,920 copies of 1 tile". README.md says that tapping a shape in the bath picks it.

**What it did.** It picked the triangles, "160 copies of 1 tile", showed their closer look, and dimmed the hexagon that was clicked.

### For the owner to decide
Both are as README.md describes.

1. **Should the shelf say "0 endless" when it has only failed to find any?** In Free play, pour equal parts of a triangle (red key on edge 1, red lock on 2, yellow key on 3) and a square (yellow lock on 2, red key on 3). A lone triangle is endless: the tests' slow model finds a string of nine tiles that can be repeated. But no card that shows has ∞, and after 15 seconds the shelf reads "Clumps 1,642 tiles · 0 endless". Nothing on the page says that the figure may be too low, so she could take the design for one that stops. Of the 4,000 small designs, 11 had a first tile that was missed like this.
2. **Should a first try's targets earn stars after a change that does nothing?** Run the Ring's first try at 58 °C for four minutes of the bath's time. It yields 47%, and no star. Pause, make the violet glue strong, which no tile has, and try that. She has a star of her own at once, for rings that the given design made.

## 2027-01-08, at be548f7
Two more bugs, both seen on the page, and three questions for the owner. The code hasn't changed since the review above, so its bugs are still open.

### Tried
- The built site in Chromium, in real time: a touch screen, fingers that cross in a pinch, a tool that's let go outside the bath, blocked storage, a 1 MB save with every history full, 61 surprises in a row, pouring fewer kinds under an open closer look, 119 builds on one card, and 156 cards showing. Nothing went wrong there.
- In a test's tab: taps and pinches with the flame, and 100 pours, over which the page's memory leveled off.
- README.md's gaps, in a native build. Every solution reached three stars with each of eight seeds, and only one Snowflake needed over five minutes. Twelve designs grew for six minutes with a hard stir, to as many as 2,039 tiles in one assembly. At each minute, no assembly overlapped itself, no tile was outside the dish, and at most one pair of tiles overlapped by half an edge.
- Designs that use the five colors in layers or in a cycle, and a search from those for slower ones, which found none much slower.
- Not tried: a real GPU, a screen reader, or any browser but Chromium.

### Bug 1: a design whose colors run in a cycle keeps the page frozen for half of the time
**Input.** In Free play, pour one part of each of these five hexagons, with firm glue at 45 °C. Touch nothing else.

| Tile | Key on edge 1 | Locks on edges 2 to 6 |
|-|-|-|
| 1 | red | yellow |
| 2 | yellow | green |
| 3 | green | blue |
| 4 | blue | violet |
| 5 | violet | red |

**Right answer.** The bath runs smoothly and the controls answer, as they do for other designs. README.md allows a stop only for a large, nearly closed ring, once each time that it appears. This design took no search to find, and the Snowflake's hint teaches her to count with colors in this way.

**What it did.** The whole page froze about three times every two seconds, typically for 0.3 s and at worst for 0.6 s. In each of six spans of 20 seconds, the freezes added up to between 8.5 and 10.1 s, and they hadn't eased after two minutes. Pausing ended them. With every patch of the same five hexagons red, no frame took over 0.1 s in 40 seconds, and none did for Mosaic. All of these were timed with no GPU, so drawing is no part of it.

### Bug 2: with the flame chosen, picking a shape or pinching to zoom melts finished targets
**Input.** Both are in a test's tab, at 60 frames a second.
- **A tap.** At 1280 × 720, show the Sun's solution, fast forward for 15 seconds, and go back to the usual speed. Pause, pick the finished card, press "Light everything", and wait three seconds, which leaves a sun in the middle. Choose "Melt a spot", unpause, and click the middle of the bath for 120 ms.
- **A pinch.** At 390 × 800, show the Snowflake's solution, fast forward for 30 seconds, and go back to the usual speed. Press "Show all", wait three seconds, and choose "Melt a spot". Put a finger near the middle of the bath, put a second beside it 50 ms later, spread them, and lift both.

**Right answer.** A press either uses the tool or picks a shape. README.md says "Using a tool picks no shape", and a test is named "a press in the bath changes what's picked only if it does nothing else". A pinch only zooms, though two fingers seldom land at the same instant.

**What it did.** The tap did both: it picked the suns, and took them from 256 to 253. The pinch took the snowflakes from 50 to 44, and the yield from 39% to 34%. Ten seconds later there were 43. With "Move the view" chosen, neither lost any, and ten seconds after the pinch there were 52. Nothing melted either when both fingers landed in the same frame.

### For the owner to decide
1. **Should a look at another puzzle throw away the bath?** With the Snowflake's solution at a yield of 26%, click its tab, and press Right and then Left. The bath is poured afresh, at 0%, with no warning and no way back. Arrows are how the keyboard moves along that row, and README.md doesn't say that leaving a puzzle loses its bath. The ticket was written to spare her such a loss.
2. **Should she be able to pick a growing crystal without pausing?** After 45 seconds of Mosaic, I picked the first card among the clumps 20 times. Each time, the pick and its closer look had gone within a second, since one tile more or less makes another shape. That's the rule as written, but nothing tells her to pause first.
3. **Should one press of Undo lose a design for good?** README.md says that there's no Redo. Press "Surprise me" and then Undo, and that design is nowhere in the save. She can't ask for the same surprise again. Likewise, undoing back to an older design of her own drops all of the later ones.
