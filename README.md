# Keys Looking for Locks

This is a puzzle about things that build themselves. You are shown a target, such as a ring, a star or a ladder, but you never get to put it together. Instead you design a few tiles, with sticky keys and locks on their edges, and pour 2,400 of them into a warm bath. Matching keys and locks snap together, and heat pulls them apart. If your design is good, the target forms by itself, hundreds of times over. If it isn't, the game shows you what formed in its place.

## Start it

Run this in the project's folder, and open http://127.0.0.1:8080 in a browser that has WebGPU.

    stet run

On a wide screen the page has three parts. The **workbench**, on the left, shows the target and is where you edit your design. The **bath**, in the middle, has the tiles that you poured. The **shelf**, on the right, sorts everything in the bath by its shape. Each shape has a card there, on which "12 × 6" means twelve copies of a shape that has six tiles.

## Solve your first puzzle

The page opens at the Ring, whose target is six hexagons around a hole. Like every puzzle, it comes with a **starting design** that goes wrong. Here the hexagons are right, but the squares and triangles get in between them.

1. On the workbench, press the × on tile 3, and then the × on tile 2.
2. Press "Pour this design". The shelf now has one card, "2400 × 1", since every tile is still loose.
3. Leave the heat at 45 °C, and press the fast-forward button at the bottom of the bath.
4. Watch the finished rings turn to gold. The percentage under the target is the **yield**, which is the share of the tiles that are in finished targets.
5. The Ring's tab shows ★☆☆ once the yield reaches 25%, which takes a few seconds. It shows ★★★ at 75%, which takes about a minute.

There are seven more targets, and each has a hint and a solution. Free play has no target, but it has recipes for crystals, lace and vines, and can make up a random design.

When a design goes wrong, three things help you to see why.

- The shelf files each shape under a **verdict**, such as "On the way" or "Dead ends". It marks a shape with ∞ if it finds that a copy is **endless**, which means that it could grow for ever.
- Picking a card lights up its copies, and opens a **closer look** at their **builds**. Copies of one shape can be made of different tiles, or have their keys and locks in different places, and each such arrangement is a build.
- "Try in this bath" gives your new keys and locks to the tiles that are already there, so that you needn't pour again. That is all that **trying** a change means below.

## What is proved, and what is only tested

The game is written in Stet, whose compiler proves that a claim holds for every input. A test only checks the inputs that it's given. `stet prove` runs the proofs, and `stet test` runs the tests, which take several minutes.

In what follows, a **patch** is a key or a lock, a **kind** is one of the tiles in your design, and a tile's **form** is its outline. An **assembly** is some tiles that are joined together, or one loose tile.

### Proved

In the bath:

- **Each patch holds at most one partner, and only a matching one,** on another tile. Asking to join two such free patches always works, and making or releasing a join disturbs no other.
- **No tile comes, goes or changes its kind.** A pour has as many tiles as were asked for, and each has just its kind's patches. That it has its kind's form, and that the kinds are dealt by their shares, is only tested.
- **Joined edges meet exactly,** and joined tiles belong to one rigid body. That an assembly never overlaps itself is only tested.
- **Trying a change keeps every tile,** with its kind, its form and its place within its assembly. Just the joins that still match are left, and none is made. That the tiles stay where they are in the bath is only tested.

On the shelf:

- **The shelf accounts for every tile exactly once,** and lists nothing else. Each assembly on it is held together by joins, and no join leads out of one.
- **Assemblies that differ only by rotation or position have the same shape,** even if a tile has been turned on the spot so that it looks as it did.
- **Unlike assemblies never share a shape.** If two share one, they can be turned and shifted to match, tile for tile. So can the tiles that a card's sketch is drawn from.
- **Each shape in the bath has just one card,** which holds all of its copies and nothing else, and no card is empty. The numbers of tiles on a card, in a section and on the whole shelf are right, and so is the yield.
- **A card's builds hold each of its copies exactly once,** and nothing else. No build is empty or listed twice. Holding cards or builds still changes only their order.
- **Copies that differ only by rotation or position are the same build.** That unlike copies never share a build is only tested, and so is the case of a tile that has been turned on the spot.
- **The shelf is judged by the design that's now in the bath,** and never by an answer that's out of date.
- **Verdicts follow their table,** given what the page finds out about each copy, and so do a card's counts of the copies that can be finished and that are endless. The findings themselves are only tested: whether a copy can grow, can be finished, is endless, branches or is part of the target. So are a section's number of endless tiles, and the line about a design that can never work.

For presses, stars and Undo:

- **What a press is for is settled once,** until all of its fingers have lifted. Only a lone finger uses a tool, and a press picks a shape only if it has neither started the tool nor had a second finger. The time and the distances that tell a tap from a drag are only tested.
- **Each third of a puzzle's goal earns a star.** Recording a yield never takes a star away, or changes another puzzle's.
- **No yield counts while the unchanged starting design is in the bath,** and any other design's does.
- **Stars are your own until a solution is marked as seen, and each later one counts as helped.** None of your own turns into a helped one, and no yield, new design or Undo clears the mark.
- **Replacing a design keeps the old one, and Undo brings it back.** Only the oldest of a hundred is forgotten, and neither step changes a yield, a mark or another puzzle's designs.

The proofs don't rule out a crash or a long wait, and a bath in which nothing ever snapped or melted would satisfy them. They take each form's corners and edges as given. They're about tiles' exact places within an assembly, in whole numbers up to a trillion and turns of 30°, and say nothing of where an assembly floats.

Two things are checked as the game runs. A design that's loaded has to keep the limits under "Designing", with an item for each edge and a strength for each glue. A design that's tried has to have the bath's own forms and shares.

### Only tested

- **The page itself** is only tested, by working it in a browser and reading back what it shows. That covers its buttons, its figures, its marks and messages, what a tap picks, whether it obeys a press, the keyboard's focus, and which puzzle and design it credits with a yield. It's laid out at several sizes of window, to see that nothing covers a control.
- **Saving** is only tested, with sound, older and damaged saves, and with several tabs at once.
- **Shapes, builds and verdicts** agree with a slow model that goes by the corners floating in the bath, and tells mirror images apart. It's run on full pours, and on small ones of generated designs. After generated changes it's run on the five smallest targets and Free play, since it's too slow for the Snowflake.
- **Whether a copy can be finished** agrees with a slow model that adds tiles in every order, for designs near each solution and for small generated targets.
- **Whether a copy is endless** is compared with a slow model on 1,200 generated designs. The page finds all that the model finds with six tiles, and none that it can't find with seven. Generated builds of the starting designs and recipes get their marks with a fifth of the search's limit, and the work of judging a build stays in proportion to its tiles.
- **The water** does what it should. Heat breaks weak glue before strong, the tools do what they say, and nothing leaves the dish, even when a full pour is stirred and boiled. The exact geometry agrees with trigonometry.
- **The puzzles** can be solved. In a full pour, every solution earns three stars within five minutes of the bath's time, and no starting design yields enough for one in its first half minute. Each of those pours uses just one seed.
- **The picture** has the dish, each form, keys and locks, gold, sparks and the tools' lights. It has only been run on a software GPU.

## The exact rules

### Designing

A design has one to five kinds of tile, and each kind is a triangle, a square, a diamond or a hexagon. Press an edge for a key, again for a lock, and again to clear it. The patch has the color of the glue in hand, which starts as the first that the puzzle's design uses. Each of the five glues is weak, firm or strong. Each kind has a number, and a share of the pour from 1 to 12 parts.

An edit changes nothing in the bath until it's poured or tried, and neither does Undo. **The design in the bath** is the one that was last poured or tried. The picture, the shelf, the closer look, the stars and the dots on the heat's scale all go by that design, and never by the workbench.

Each puzzle keeps its last hundred designs for Undo, including any that a solution or a recipe has replaced. There's no Redo, so a design that Undo takes back is gone.

### The bath

A key and a lock match if they have the same color. Matching patches that face each other are drawn together, and snap if the two assemblies wouldn't overlap. Assemblies are rigid, and never flip over. Separate ones push each other apart softly, so they can overlap a little in a crush. Heat breaks joins one at a time, so a closed loop usually mends where a chain would fall apart.

You can set the heat, pause, fast forward, and zoom with the wheel or a pinch. The tools let you stir the bath, or hold a flame or ice to one spot. While the bath has the focus, the arrow keys move the view.

Pouring starts the bath and its chart afresh, unpauses, and leaves nothing picked. **Going to another puzzle throws the bath away,** even if you go by an arrow key. It also sets the heat to 45 °C, or to a recipe's own heat if the design there is that recipe.

### A press in the bath

A press picks a shape, or pinches, or uses the tool, and never does two of those.

- A tool starts once a lone press has lasted 0.35 seconds, or has moved 20 pixels from where it began. A press that's lifted sooner, and has hardly moved, is a tap. With "Move the view", a tap may last any time.
- A tap inside a tile's outline, as it's drawn with its keys and locks, picks the shape that the tile is part of now. Where tiles overlap, it goes to the one on top. In open water it goes to the tile whose center is nearest, if that's within 1.2 edges, and otherwise nothing stays picked.
- Once a second finger has landed, no tool acts and nothing is picked until all have lifted. **If the tool had already started, the second finger only puts it away,** and doesn't zoom.
- Holding Space does what holding the mouse in the middle of the view does. It counts as a finger, but picks nothing.

### Trying a change

"Try in this bath" works when the workbench's design differs from the one in the bath, but has the same forms with the same shares, in the same order. If a form or a share differs, a line says that the change needs a new pour.

- The tiles get the new patches and strengths at once, even while the bath is paused. No tile moves, and the heat, the view, the chart, pause and fast forward stay as they are.
- A join holds if its two edges still have a key and a lock of one color, even if that's a new color or they've changed sides. Any other join lets go at once, with no spark, and what it held together is then separate assemblies.
- New patches that already lie against each other can join once the bath moves on.
- In a narrow window the page scrolls to the bath, as it does for a pour. The button keeps the focus while it's disabled, so that a second press can't pour the bath away.

### Shapes and verdicts

A shape is its tiles' outlines, whatever their patches are, and a mirror image is a different shape. A shape's copies are judged together, and it gets the first verdict that fits.

| Verdict | When |
|-|-|
| Finished | It's the target, even if it could still grow. |
| Loose tiles | It's one tile. |
| Dead ends | None of its copies can grow. |
| On the way | It can be laid on some of the target's tiles, without flipping it, and some copy can be finished. If only some can, the card says how many. |
| False starts | It can be laid there, but no copy can be finished. |
| Clumps | In some copy, a tile has three or more joins. |
| Chains | It's anything else, which is a string or a loop. |

The next three terms all suppose that there are tiles enough of every kind, since heat can free more, that each can get to its place, and that no join breaks.

- A copy **can grow** if some kind matches one of its free patches, and could lie there without overlapping it. That needn't lead toward the target.
- A copy **can be finished** if adding tiles one at a time, each by a matching free patch, can make it exactly the target. If no single tile of any kind can be finished, a line at the top of the shelf says that the design can never make the target. Free play has no such line.
- A copy is **endless** if tiles could be added to it for ever with no overlap. A card on which one is found is marked ∞, whatever its verdict, and each section says how many of its tiles have been "found endless".

The page finds an endless copy by adding a string of up to six tiles at a free patch. It then sees whether the last tile or the last several can be repeated in a straight line for ever, clear of the string and of the copy. It also finds some that need a seventh tile, but **it misses any other.** So a card without ∞ may still be endless, as a line on the shelf says, and a section's figure may be too low.

So that no design can hold up the page, the search gives up on a build after fifty attempts to lay a tile for each tile in that build, counting the repeats. That build then has no ∞. A loose tile is always searched in full, and no mark comes late.

### Picking, and the closer look

Pick a shape by its card or by a tap in the bath. It stays picked for as long as it has a copy, even if you try a change. A growing crystal soon becomes another shape, so pause to keep it picked.

The closer look is below the shelf. In a narrow window it's below the bath, and picking a card scrolls there. Either way, Tab reaches it after the shelf.

- Two copies are the same build if one can be turned and shifted until each tile lies on one of the same kind, with the same patches in the same places. Two kinds are different even if they look alike, and a join that's mending counts as made.
- Each build is drawn with its keys and locks. If it has up to twenty tiles, each shows its kind's number. A drawing that's too large for the panel scrolls.
- Each build gives its number of copies, and says whether it's finished, can be finished, is endless or can't grow. One that can only grow into something else says "Can't be finished", or in Free play, "Can grow". A screen reader is also told its kinds and free patches.
- The commonest build comes first. Ties keep a fixed order, which for loose tiles is by number.
- Choosing a build lights only its copies, until it's chosen again, its last copy goes or a change is tried. Then the whole shape is lit.
- The closer look at a loose card names each kind of that form that has no loose tile left.

### Holding cards and builds still

In each section of the shelf, the cards with the most tiles come first. While the pointer or the keyboard's focus is on the shelf, the cards keep their order, and their figures go on changing. Builds are held in the same way in the closer look. The focus that a click leaves behind doesn't count, until a key is pressed there.

The card that the keyboard is on is never folded into "more". If the card, button or build that it's on has to go, the focus passes to the card or build that takes its place, or else to the last in that section or closer look. If a whole section has gone, it passes to the next card on the shelf, or else to the last. If the closer look closes, it passes to the card that's now where the picked one was.

### Stars

The yield is rounded down to a whole percentage. Each third of a puzzle's goal earns a star, going by its best yield so far.

The starting design, exactly as given, earns no star and sets no best yield, however you came back to it. Its yield and its gold still show, with a line that says to change the design. **Any difference at all makes a design yours,** even one that the bath can't feel, such as the strength of a glue that no tile has. Once you try a change, the targets that still hold together count toward it, even if the starting design made them, since pouring that change would earn you the same.

Pressing "Show me a solution" marks that puzzle as seen, for good and in every tab. The stars that you had stay your own (★), and each further one there is helped (✦), whatever the design. Reading a hint costs nothing, and neither does finding the same design yourself.

### Saving

The browser keeps your designs, their histories for Undo, your best yields and the marks of seen solutions, and all of its tabs share them. It doesn't keep the bath. Every star in an older save stays and is your own, even one that a starting design earned. A mark is only as safe as the save, so it can be lost if the browser can't save, if another tab saves within a few milliseconds, or if an older version of the page saves over it.

- A design, history, yield or mark that's damaged counts as none, and so does a yield of over 100%. The rest of the save is kept. If that drops an entry, the next save sets the old text aside under "progress.replaced".
- A damaged mark leaves its puzzle's stars as your own. If a seen puzzle's yield is damaged, the stars that you earn again are all helped.
- A save that isn't a JSON object starts the game afresh, and is set aside under "progress.unread". A tab that's already open keeps what it had.
- If any of a save is lost or counts as none, a message says whether the rest was kept or the game starts afresh, and stays until it's dismissed. That includes a table or a field whose name the page doesn't know, but not an entry for an unknown puzzle, which stays in the save.
- The message comes at each visit until the damage has been saved over. For a yield of 101 to 255, that's when its puzzle gets a real one.

### Two short pauses

Pouring or trying a design searches its loose tiles in full. For the slowest design that has been found, that stops the page once, for about 0.13 seconds in Chromium. Picking a huge crystal also stops it once, for about 0.15 seconds if it has 1,750 tiles.

## The code

It's all in site/src. A module's tests are beside it, and its claims are in it or in a file whose name ends in `_proofs` or `_specs`. The code calls a starting design a `first_try`.

| Where | What it's for |
|-|-|
| rules/point, form, piece | Exact geometry |
| rules/patch, joins, assemblies | Which patch holds which, and which tiles hold together |
| rules/outlines, shape, layout | When two assemblies are alike, as shapes and as builds |
| rules/finishing, obstacles, endless/ | What can become of a build. The top of endless.stet explains its folder |
| rules/shelf, builds, report, order | Cards, builds, verdicts and their order |
| rules/design, puzzles, recipes, progress, yields | Designs, targets, stars, Undo and the save |
| rules/press | What a press in the bath does |
| bath/ | Pacing, jostling, collisions, snapping and melting |
| lab.stet | One pour, which the page runs as Wasm |
| picture/ | The camera and the shaders |
| state/session, inbox | Running the pour, and the frames, changes and taps that wait for it |
| state/reports, picked, chart, holding | The latest report, what's picked, the chart, and what's held still |
| state/workbench, controls, hand, screen | Saved progress, the toolbar, the press that's under way, and the canvas |
| app.stet, views/ | The markup |
| page_tests/ | Tests of the whole page, by subject. They share driving.tests and reading.tests |

The page uses Stet's look, icons, tabs, dialog, toasts, tooltips, gestures and zoom buttons. It leaves these parts:

- It has no data_table, since the shelf is a gallery of pictures and has no columns.
- It has no Zoomable frame, which scales markup. The bath is redrawn through a camera, so it uses extra/gestures. A build's drawing is inside a button, which can't hold the frame's own, so a large one scrolls.
- It doesn't use undo, since the history is part of the save, which tabs share.
- It has no panes, since the panels have fixed sizes and stack on a phone.
- It has no shortcuts or menus, since there are few commands, and each has its own button.
