# Keys Looking for Locks

A puzzle about things that build themselves. Put keys and locks on the edges of a few tiles, pour 2,400 copies into a warm bath, and see whether they snap together into the target. It runs in a browser that has WebGPU.

    stet run      # serves it at http://127.0.0.1:8080
    stet test
    stet prove

## What you can do
- **Design** up to five kinds of triangle, square, diamond and hexagon. Press an edge for a key, again for a lock, and again to clear it. Set each kind's share of the pour, and make each of the five glues weak, firm or strong. Each kind shows its number, which is the one that a closer look uses.
- **Try a change** of patches or glue in the bath that you already have, or pour afresh.
- **Solve eight targets,** from a ring to a ladder. Each starts with a design that goes wrong, and has a hint and a solution. Finished targets turn to gold, and each third of the goal earns a star once you've changed that design. The browser keeps your designs and stars, but not the bath: **going to another puzzle, also by an arrow key, throws the bath away.**
- **Work the bath.** Set its heat, stir it, or hold a flame or ice to one spot. Pause it, hurry it, or zoom with the wheel or a pinch. While the bath has the focus, the arrow keys move the view, and Space holds the tool in its middle.
- **Read the shelf,** where "12 × 6" means twelve copies of a shape that has six tiles. Pick a shape there, or tap one in the bath, to light up all of its copies and take a closer look at its builds.
- **Play freely,** with recipes for crystals, lace and vines, or a random design.

## The rules
Patches that face each other are drawn together, and snap if the two assemblies wouldn't overlap. Assemblies are rigid, and never flip over. Heat breaks joins one at a time, so a closed loop usually mends where a chain would fall apart.

A shape is its tiles' outlines, whatever their patches are. A mirror image is a different shape.

### A press in the bath
A press picks a shape, or pinches, or uses the tool, and never two of those.

- **A tool starts once a lone press has lasted 0.35 seconds, or moved 20 pixels** from where it began. A press that's lifted sooner, and has hardly moved, is a tap. With "Move the view" a tap may last any time.
- A tap inside a tile's outline, as it's drawn with its keys and locks, picks the shape that the tile is part of now. Where tiles overlap, it's the one on top. In open water it's the tile whose center is nearest, if that's within 1.2 edges, and otherwise nothing stays picked.
- After a second finger has landed, no tool acts and nothing is picked until all have lifted. If the tool had already started, that finger only puts it away, and doesn't zoom.
- Holding Space does what holding the mouse does, after the same wait. It counts as a finger, but picks nothing.

### Trying a change
An edit changes nothing in the bath until it's poured or tried, and neither does Undo. "Try in this bath" gives the tiles that are there the workbench's patches and glue strengths. It works when the two designs differ, but have the same forms with the same shares, in the same order. If a form or a share is what differs, a line says that the change needs a new pour.

- No tile comes, goes, moves, or changes its kind or form. The heat, the view, the chart, pause and fast forward stay as they are.
- A join holds if its two edges still have a key and a lock of one color, even if that's a new color or they've changed sides. Any other join lets go at once, with no spark, and what it held together is then separate assemblies.
- Trying makes no join. New patches that already lie against each other can join once the bath moves on.
- **From then on, that design is the poured one,** wherever these rules speak of it. The picture, the shelf, the closer look and stars follow at once, also while paused. So targets that formed earlier, and still hold together, count toward its yield.
- **Targets that a first try made count once you try any change,** since pouring that change would earn you the same.
- A picked shape stays picked for as long as it has a copy, and a chosen build is let go.
- In a narrow window the page scrolls to the bath, as it does for a pour. The button keeps the focus while it's disabled, so that a second press can't pour the bath away.

### Verdicts
A shape has one card, so its copies are judged together, and it gets the first verdict that fits.

| Verdict | When |
|-|-|
| Finished | It's the target, even if it could still grow |
| Loose tiles | It's one tile |
| Dead ends | None of its copies can grow |
| On the way | It can be laid on some of the target's tiles, without flipping it, and some copy can be finished. If only some can, the card says how many |
| False starts | It can be laid there, but no copy can be finished |
| Clumps | In some copy, a tile has three or more joins |
| Chains | Anything else, which is a string or a loop |

A copy can grow if some kind in the design matches one of its free patches, and could lie there without overlapping it. That doesn't ask whether such a tile is left, since heat can free more, or whether it can get there or would lead toward the target.

### What can be finished, and what's endless
Both go by the design that was poured, and suppose tiles enough of every kind, that each can get to its place, and that no join breaks.

A copy **can be finished** if adding tiles one at a time, each by a matching free patch, can make it exactly the target. If no single tile of any kind can be, a line at the top of the shelf says that the design can never make the target. Free play has no such line.

A copy is **endless** if tiles could be added to it for ever with no overlap. A card that has such a copy is marked ∞, whatever its verdict, and each section says how many of its tiles have been "found endless".

The page finds a copy to be endless if a string of up to six tiles can be added at a free patch, and its last tile or last several can then be repeated in a straight line for ever, clear of the string and of the copy's own tiles. It also finds some that need a seventh. **It misses any other,** such as one that takes longer to get clear or to repeat, so a card without ∞ may still be endless, and a section's figure may be too low. A line on the shelf says so.

So that no design can hold up the page, the search has one limit: **it gives up on a build once it has tried to lay fifty tiles for each tile in that build,** counting the repeats. That build then has no ∞. A loose tile is always searched in full, and no mark comes late.

### A closer look
Picking a shape shows its builds below the shelf. In a narrow window they're below the bath, and picking a card scrolls there. Either way, Tab reaches them after the shelf. Two copies are the same build if one can be turned and shifted until each tile lies on one of the same kind, with the same patches in the same places. Two kinds are different even if they look alike, and a join that's mending counts as made.

**A growing crystal soon becomes another shape, so pause to keep it picked.**

- Each build is drawn with its keys and locks, and up to twenty tiles, with each one's number in the poured design. One that's too large for the panel scrolls.
- It gives its number of copies, and says whether it's finished, can be finished, is endless or can't grow. One that can only grow into something else says "Can't be finished", or in Free play, "Can grow". A screen reader is also told its kinds and free patches.
- The commonest comes first, and ties keep a fixed order, which for loose tiles is by number.
- Choosing one lights only its copies, until it's chosen again, its last copy goes or a change is tried. Then the whole shape is lit.
- A loose card's closer look names each kind of that form that has no loose tile left.

### Holding the shelf
In each section, the cards with the most tiles come first. While the pointer or the keyboard's focus is on the shelf, they keep their order and their figures go on changing. The focus that a click leaves behind doesn't count, until a key is pressed there.

The card that the keyboard is on is never folded into "more". If that card or button has to go, the focus passes to the card that takes its place, or else to its section's last. If the whole section has gone, it passes to the next card on the shelf, or else to the last.

Builds are held in the same way while the pointer or the keyboard's focus is on the closer look. If the build that the keyboard is on goes, the focus passes to the one that takes its place, or else to the last. If the closer look closes, it passes to the card that's now where the picked one was.

### Stars and saving
The yield is the percentage of the tiles that are in finished targets, rounded down, and a puzzle's stars go by its best yield so far.

A pour of a puzzle's first try, exactly as given, earns no star and sets no best yield. Its yield and its gold still show, with a line that says to change the design. That goes by the design that was poured, however you came back to it. **Any difference at all makes a design yours,** even one that the bath can't feel, such as the strength of a glue that no tile has. Stars that a first try earned in an older save stay.

Pressing "Show me a solution" marks that puzzle as seen, for good and in every tab. The stars that you had stay your own (★), and each further one there is helped (✦), whatever the design. Reading a hint costs nothing, and neither does finding the same design yourself. All stars in an older save are your own. The mark is part of the save, so it's only as safe as that is: it can be lost if the browser can't save, if another tab saves within a few milliseconds, or if an older version of the page saves over it.

Each puzzle's last hundred designs are saved for Undo, so one that a solution or a recipe has replaced can be had back after a reload, or from another tab. **There's no Redo,** so a design that Undo takes back is gone.

A saved design, history, yield or mark that's damaged, or a yield of over 100%, counts as none, and the rest of the save is kept. If that drops an entry, the next save sets the old text aside under "progress.replaced". A save that isn't a JSON object starts the game afresh, and is set aside under "progress.unread". A tab that's already open keeps what it had.

A damaged mark leaves its puzzle's stars as your own. If a seen puzzle's yield is damaged, the stars that you earn again are all helped.

If any of a save is lost or counts as none, a message says whether the rest was kept or the game starts afresh, and stays until it's dismissed. That includes a table or a field whose name the page doesn't know, but not an entry for an unknown puzzle, which stays in the save. The message comes at each visit until the damage has been saved over. For a yield of 101 to 255, that's when its puzzle gets a real one.

### Proved
The bath:
- **Each patch holds at most one partner, and only a matching one:** a key and a lock of the same color, on different tiles. Asking to join two such free patches always works, and making or releasing a join disturbs no other (rules/joins.stet).
- **No tile comes, goes or changes its kind.** A pour has as many tiles as were asked for, and each has just its kind's patches. That each has its kind's form, and that the kinds are dealt by their shares, is only tested (bath/bath.stet, lab.stet).
- **Joined edges meet exactly,** and joined tiles belong to one rigid body, after every snap, break and tried change. That an assembly never overlaps itself is only tested (bath/bath.stet, rules/piece_proofs.stet).
- **Trying a change keeps every tile,** with its kind, its form and its place within its assembly, and gives it its kind's new patches. The joins that still match stay, the others go, and none is made. That the tiles stay where they are in the bath is only tested (bath/bath.stet, rules/design.stet).

The shelf:
- **The shelf accounts for every tile exactly once,** and lists nothing else. Each assembly on it is held together by joins, and no join leads out of one (rules/assemblies.stet, rules/shelf.stet).
- **Assemblies that differ only by rotation or position have the same shape,** even if a tile has been turned on the spot so that it looks as it did (rules/shape_proofs.stet, rules/likeness_proofs.stet).
- **Unlike assemblies never share a shape.** If two share one, they can be turned and shifted to match, tile for tile. A card's sketch is drawn from tiles that match its copies in the same way (rules/likeness_proofs.stet).
- **Each shape in the bath has just one card,** which holds all of its copies and nothing else. No card is empty. The numbers of tiles on a card, in a section and on the whole shelf are right, and so is the yield. Holding the cards still changes only their order (lab.stet, rules/report.stet, rules/report_proofs.stet).
- **A card's builds hold each of its copies exactly once,** and nothing else. No build is empty or listed twice, also while they're held still (rules/builds_proofs.stet, lab.stet).
- **Copies that differ only by rotation or position are the same build.** That unlike copies never share a build is only tested. So is the case of a tile that's turned on the spot and has the same patches in the same places (rules/layout_proofs.stet).
- **The shelf is judged by the design that's now in the bath,** however many have been tried, and never by an answer that's out of date (lab.stet, rules/builds.stet).
- **Verdicts follow the table above,** from what the page finds out about each copy, and so do a card's counts of the copies that can be finished and that are endless. **The findings themselves are only tested:** whether a copy can grow, can be finished, is endless, branches or is part of the target. So are a section's number of endless tiles, and the line about a design that can never work (rules/report_proofs.stet).

A press:
- **What a press is for is settled once, until all of its fingers have lifted.** Only a lone finger uses the tool, and a press may pick only if it has neither started the tool nor had a second finger. When the tool starts, and that the page obeys the press, are only tested (rules/press.stet).

Stars and Undo:
- **Each third of the goal earns a star.** Recording a yield never takes a star away, or changes another puzzle's (rules/puzzles.stet, rules/yields.stet).
- **No yield counts while the design in the bath is the unchanged first try,** and any other design's does. Targets that the first try made can still earn stars, once a change is tried in that bath (rules/progress.stet).
- **Stars are your own until a solution is marked as seen, and each later one is helped.** None of your own turns into a helped one, and no yield, new design or Undo clears the mark (rules/progress.stet).
- **Replacing a design keeps the old one, and Undo brings it back.** Only the oldest of a hundred is forgotten, and neither step changes a yield, a mark or another puzzle's designs (rules/progress.stet).

### Where the proofs stop
- They don't cover the page itself, which is only tested: what its buttons do, what a tap picks, what it prints or draws and how soon, and which puzzle and design it credits with a yield.
- Saving designs, yields and marks, and reading them back, is only tested.
- They don't rule out a crash or a long wait.
- They're about tiles' exact places within an assembly, which are whole numbers and turns of 30°. For shapes and builds, those numbers go up to a trillion. Nothing is proved about where an assembly floats in the bath.
- They take each form's corners and edges as given.
- A bath in which nothing ever snapped or melted would satisfy them.

### Checked as it runs
A design has one to five kinds, shares from 1 to 12, an item for each edge and a strength for each glue. That's checked when one is loaded. A bath checks that a design that's tried has its own forms and shares.

### Only tested
- The shelf's shapes, builds and verdicts agree with a slow model that goes by the corners floating in the bath, on full pours and on small ones of generated designs. Mirror images are told apart.
- Whether a copy can be finished agrees with a slow model that adds tiles in every order, for designs near each solution and for small generated targets.
- On 1,200 generated designs, every copy is found to be endless that a slow model finds with six tiles, and none that it can't find with seven. The model lays fifty repeats to see that they're clear. Generated builds of the first tries and recipes get their marks with a fifth of the search's limit.
- For generated designs and open rings, the work of judging a build stays in proportion to its tiles. The search of loose tiles has no limit, and runs once for each pour or try. It took about a tenth of a second in Chromium for the slowest design that a search among designs found.
- The line about a design that can never work, the ∞ marks, each section's endless tiles, and what a closer look draws, says and lights are read back from the page. Builds keep their places as cards do, and the closer look covers nothing at two sizes of window.
- The exact geometry agrees with trigonometry. In the bath, joined edges float together, a body is just one assembly and never overlaps itself, each tile has its kind's form, and nothing leaves the dish. That includes pours of 2,400 that are stirred and boiled.
- Heat breaks weak glue before strong, and the spoon, the flame and the ice do what they say.
- On the page, with all 2,400 tiles, every solution earns three helped stars within five minutes of the bath's time, and no first try yields enough for one in its first half minute. Each of those pours is tried with one seed.
- The page credits a yield to the design that was poured or tried, and not to the one on the workbench.
- After generated changes of patches, the bath is still sound, no tile has moved, and the shelf agrees with the slow model. That model is too slow to do so for the Snowflake, so it uses the five smallest targets and Free play.
- An edit that isn't tried leaves the bath on its course. When the button works, what it changes and leaves alone, the focus and the workbench's numbers are read back from the page.
- Helped stars differ from your own in the row of puzzles, on the track, in the message and for a screen reader, also after a reload and in another tab.
- Leaving a puzzle earns the next one nothing, tabs keep each other's stars, and damaged saves are treated and reported as above.
- The figures that the page prints add up to the pour, cards keep their places under the pointer and the keyboard, the focus passes on as above, and the editor, Undo and saving work.
- Generated taps and pinches leave the bath on its course with each tool. A tap picks the tile whose color the picture has there, and agrees with the corners of generated tiles that overlap.
- Using a tool picks no shape, the keyboard works the bath as a mouse does, and no panel covers a control at four sizes of window.
- The picture has the dish, each form, keys and locks, gold, sparks and the tools' lights. It has only been run on a software GPU.

Separate assemblies push each other apart softly, so they can overlap a little in a crush.

## The code
It's all in site/src.

| | |
|-|-|
| rules/ | Geometry, joins, shapes, builds, what can be finished or is endless, the shelf, designs, puzzles, yields and presses |
| bath/ | Jostling, collisions, snapping and melting |
| lab.stet | One pour, which the page runs as Wasm |
| picture/ | The camera and the shaders |
| state/, views/ | The page's vars and its markup |

The page uses Stet's look, icons, tabs, dialog, toasts, tooltips, gestures and zoom buttons. It leaves these parts:
- data_table, since the shelf is a gallery of pictures and has no columns.
- The Zoomable frame, which scales markup. The bath is redrawn through a camera, so it uses extra/gestures. A build's drawing is inside a button, which can't hold the frame's own, so a large one scrolls.
- undo, since the history is part of the save, which tabs share.
- panes, since the panels have fixed sizes and stack on a phone.
- shortcuts and menus, since there are few commands, and each has its own button.
