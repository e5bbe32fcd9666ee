# Raising the Tree Line

A game for the terminal. Coax a forest up a windy mountain, using each generation of stunted trees to catch the snow that shelters the next, until a tree 2 m tall stands on the summit. With care, that takes a little over two centuries.

    stet build
    tmp/main             # a random mountain
    tmp/main --seed 7    # the same mountain every time

It needs a terminal of at least 80 by 22, and looks best in full color. Nothing is saved.

## Playing
The map shows the whole mountain from above, with the snow of a usual winter. The picture over it shows the cursor's lane from the side. The wind blows uphill, from the left.

| Key | What it does |
|-|-|
| Arrows or `hjkl` | Walk. `H` and `L`, or Page Down and Page Up, go eight steps |
| `p` | Plant a seed, three times a year |
| `m` | Lift a rock or set it down, twice a year. Esc leaves it where it was |
| Space, `d`, `r` | Pass a year, pass a decade, or let the years run |
| Enter | Read the rings of the trunk under the cursor |
| `s` | Look at winter or summer |
| `?`, `q` | Help, quit |

- Plant where the map is green. On brown soil the wind kills a seedling, and under a white drift it gets no summer.
- A rock catches snow just uphill of it, and brings the thaw ten days earlier on the spots around it.
- Seeds need soil. A tree makes some uphill of itself when it's 30 years old, and more when it's 70.
- In the open, trees stay mats and flags. A ribbon of them across the slope calms the wind for those above, but its drift buries the nearest ground.

## What's proved
- Every living tree has exactly one ring for each year from its first until now, whether or not it grew. Each year adds one ring to every tree that began it alive, and changes none of its earlier rings.
- Winter leaves every branch under the snow as it was, and shortens every branch that sticks out. Each loses what the wind can take at its own height, or all of its length if the trunk is cut back below it. That cut is never smaller for sticking out farther, or for thinner snow.
- No branch grows by more than a millimeter for each day that it was uncovered. Deeper snow never adds growing days, and a tree that's left with none has an empty ring. In a summer with any, a leader below full height grows, and so does a short branch.
- You get three seeds and two rock moves a year. A seed is accepted whenever you have one and the spot is free soil, and a move whenever you have one, a rock and a free spot. Either uses up exactly one, and a refusal changes nothing.
- Once the mountain is made, no rock appears or vanishes. Planting and moving rocks never harm a living tree directly, though they can change its snow.

## What's only tested
Where the drifts form and how far the wind is calmed, that each tree is put through its own spot's winter and summer, how wide a ring is, when trees die, how they spread and make soil, and the shapes that they take. So are the keys and all that's drawn, including the rings. Whole games on a few mountains test that careful play reaches the summit and that waiting doesn't. The ranges of lengths, winds and days are checked as the game runs.
