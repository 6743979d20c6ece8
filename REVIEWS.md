# Reviews

## 2027-01-08, at fa3d5fa
Two bugs, both seen on the page, and two questions for the owner.

### Tried
- On the page: 300 random steps; a try that breaks most joins, pressed twice, undone and tried again; a try on a picked crystal of 1,076 tiles; two tabs that replace and undo one design, and a reload; full storage, which does bring a message; taps at the closest zoom; windows of 320 × 600, 844 × 390 and 1000 × 450. The shelf's figures added up to 2,400 wherever I checked.
- In a native build: 30 random full pours, each stirred and changed by three tries. No tile moved in a try or left the dish, and no assembly overlapped itself.
- README.md's gaps: rings of 12 to 36 tiles that are open by a narrow gap, and 4,000 small designs against the slow model of what's endless, with strings of up to ten tiles.
- Not tried: a real GPU, a screen reader, or any browser but Chromium.

### Bug 1: "Try in this bath" can freeze the page for nearly a minute, and then again
**Input.** In Free play, at 45 °C and with every glue strong, pour the middle column. Fast forward for 40 seconds, and pause. There should be a ring of 35 tiles that lacks one of tile 3. Add the last column's patches, which are all green, and press "Try in this bath".

| Tile | Poured | Added in green |
|-|-|-|
| 1, hexagon, 12 parts | red key on edge 1, blue lock on 3 | locks on 4, 5 and 6 |
| 2, square, 12 parts | blue key on 1, yellow lock on 4 | |
| 3, square, 11 parts | yellow key on 1, red lock on 3 | lock on 4 |
| 4, diamond, 1 part | bare | locks on 1 and 2, keys on 3 and 4 |
| 5, hexagon, 1 part | bare | locks on 1 and 2, keys on 3 to 6 |

Whether that ring forms depends on the pour's seed. It does if the design is already in the save when the page opens and Free play is chosen first, as by `open_with_design` in app.tests. It's then there from two minutes of the bath's time until at least five.

**Right answer.** The ticket says that the shelf follows "at once". README.md allows that such a ring can stop the page "for a few seconds", and no more.

**What it did.** The page stopped for about 53 seconds: the steps took 10.6 s without the press, and 63.5 s with it. Unpausing for 30 seconds brought that to 121 s, so about as much was lost again. Reloading to get out would throw away the bath. With a triangle as tile 5 (lock on 1, keys on 2 and 3), the diamond's locks on 1 and 4 and keys on 2 and 3, and no lock on tile 1's edge 6, it stopped for 20 seconds. I had to search for these designs, and no report took over 10 ms in the random pours.

### Bug 2: a tap on a tile can pick its neighbor's shape
**Input.** Open the Ring at 1280 × 720 and 20 frames a second, and pause after 1.5 seconds. Pick the loose triangles' card, press "Light everything", wait three seconds, and zoom all the way in. A triangle is in the middle, with a hexagon to its left. Click at (276, 317) in the canvas. That's on the hexagon, about 10 pixels inside its edge and 35 from the triangle, and the pixel there is the hexagon's teal.

**Right answer.** The hexagons' card, "1,920 copies of 1 tile". README.md says that tapping a shape in the bath picks it.

**What it did.** It picked the triangles, "160 copies of 1 tile", showed their closer look, and dimmed the hexagon that was clicked.

### For the owner to decide
Both are as README.md describes.

1. **Should the shelf say "0 endless" when it has only failed to find any?** In Free play, pour equal parts of a triangle (red key on edge 1, red lock on 2, yellow key on 3) and a square (yellow lock on 2, red key on 3). A lone triangle is endless: the tests' slow model finds a string of nine tiles that can be repeated. But no card that shows has ∞, and after 15 seconds the shelf reads "Clumps 1,642 tiles · 0 endless". Nothing on the page says that the figure may be too low, so she could take the design for one that stops. Of the 4,000 small designs, 11 had a first tile that was missed like this.
2. **Should a first try's targets earn stars after a change that does nothing?** Run the Ring's first try at 58 °C for four minutes of the bath's time. It yields 47%, and no star. Pause, make the violet glue strong, which no tile has, and try that. She has a star of her own at once, for rings that the given design made.
