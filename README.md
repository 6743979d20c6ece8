# Keys Looking for Locks

A puzzle about things that build themselves. Put keys and locks on the edges of a few tiles, pour 2,400 copies into a warm bath, and see whether they snap together into the target. It runs in a browser that has WebGPU.

    stet run      # serves it at http://127.0.0.1:8080
    stet test
    stet prove

## What you can do
- **Design** up to five kinds of triangle, square, diamond and hexagon. Press an edge for a key, again for a lock, and again to clear it. Set each kind's share of the pour, and make each of the five glues weak, firm or strong.
- **Solve eight targets,** from a ring to a ladder. Each starts with a design that goes wrong, and has a hint and a solution. Finished targets turn to gold, and each third of the goal earns a star. The browser keeps your designs and stars.
- **Work the bath.** Set its heat, stir it, or hold a flame or ice to one spot. Pause it, hurry it, or zoom with the wheel or a pinch.
- **Read the shelf,** where "12 × 6" means twelve copies of a shape that has six tiles. Pick a shape there, or tap one in the bath, to light up all of its copies.
- **Play freely,** with recipes for crystals, lace and vines, or a random design.

## The rules
Patches that face each other are drawn together, and snap if the two assemblies wouldn't overlap. Assemblies are rigid, and never flip over. Heat breaks joins one at a time, so a closed loop usually mends where a chain would fall apart.

A shape is its tiles' outlines, whatever their patches are. A mirror image is a different shape.

### Verdicts
A shape has one card, so its copies are judged together, and it gets the first verdict that fits.

| Verdict | When |
|-|-|
| Finished | It's the target, even if it could still grow |
| Loose tiles | It's one tile |
| Dead ends | None of its copies can grow |
| On the way | It can be laid on some of the target's tiles, without flipping it |
| Clumps | In some copy, a tile has three or more joins |
| Chains | Anything else, which is a string or a loop |

A copy can grow if it has a free patch that some kind in the design matches, on an edge that doesn't lie against another of its own. That doesn't ask whether such a tile is left or has room, or whether it would lead toward the target.

### Proved
- **Each patch holds at most one partner, and only a matching one:** a key and a lock of the same color, on different tiles. Asking to join two such free patches always works, and neither joining nor releasing disturbs any other join (rules/joins.stet).
- **The shelf accounts for every tile exactly once,** and lists nothing else. That still holds once its shapes have been put on cards and into sections (rules/shelf.stet, rules/report.stet).
- **Assemblies that differ only by rotation or position have the same shape,** in whatever order their tiles are listed. A shape is always its assembly's own outlines, turned and shifted, and the shelf files each assembly under its shape (rules/shape_proofs.stet, rules/shelf.stet).

The last rule is about tiles' exact places within an assembly, which are whole numbers and turns of 30°. Where an assembly is floating, and at what angle, never reaches the shelf. The proofs are about calls that return, and don't rule out a panic.

### Only tested
- The shelf groups two tiles just when joins lead from one to the other. Mirror images are told apart, and each shape gets the right verdict, such as "dead end".
- The exact geometry agrees with trigonometry. In the bath, joined edges meet, an assembly moves as one and never overlaps itself, and nothing leaves the dish.
- Heat breaks weak glue before strong, and the spoon, the flame and the ice do what they say.
- In a small pour, every solution earns three stars, and no first try earns one in its first half minute.
- The figures that the page prints add up to the pour, and the editor, Undo and saving work.
- The picture has the dish, each form, keys and locks, gold, sparks and the tools' lights. It has only been run on a software GPU.

Separate assemblies push each other apart softly, so they can overlap a little in a crush.

## The code
It's all in site/src.

| | |
|-|-|
| rules/ | Geometry, joins, shapes, the shelf, designs and puzzles |
| bath/ | Jostling, collisions, snapping and melting |
| lab.stet | One pour, which the page runs as Wasm |
| picture/ | The camera and the shaders |
| state/, views/ | The page's vars and its markup |

The page uses Stet's look, icons, tabs, dialog, toasts, tooltips, gestures, undo and zoom buttons. It leaves these parts:
- data_table, since the shelf is a gallery of pictures and has no columns.
- The Zoomable frame, which scales markup. The bath is redrawn through a camera, so it uses extra/gestures.
- panes, since the panels have fixed widths and stack on a phone.
- shortcuts and menus, since there are few commands, and each has its own button.
