# Raising the Tree Line

This is a game for the terminal, in which you coax a forest up a windy mountain. The wind scours any shoot that sticks out of the winter snow. A drift protects a seedling, but one that lasts too long leaves it no summer. Each year you plant a few seeds and move a few rocks, so that each generation of stunted trees catches the snow that shelters the next.

You win when a tree 2 m tall stands on the summit. With care, that takes a little over two centuries.

## A first game
You need a terminal of at least 80 columns by 22 rows, and the game looks best in full color. Build it and start it from this folder:

    stet build
    tmp/main --seed 1 --game tmp/first

1. The game opens on its help. Press Enter to go to the mountain, where the cursor is on a good spot at 3,140 m.
2. Press `p`. The screen says "You plant a seed."
3. Press `d` twice, to pass two decades. The top line now begins "Year 2020".
4. Press Enter to read your tree's rings. Above and below the pictures of its wood, the screen says:

       Mat, 0.86 m, 20 rings, growing since 2000

       2019, ring 20: 1.38 mm, a fair year.
       Snow 0.31 m. Wind took 5% of its branches. Its tip had 99 days uncovered.

5. Press the left arrow for the year before, which is "2018, ring 19: 1.62 mm, a good year."
6. Press Enter to go back, and then `q` and `y` to quit. The game prints "Saved the year 2020 in tmp/first."

The same command now brings you back to 2020. There are other ways to start, too:

    tmp/main             # a random mountain, or the forest that you left on it
    tmp/main --seed 7    # mountain 7, which has a kept game of its own
    tmp/main --game a    # the game that's kept in the file a
    tmp/main --new       # begin again

## Playing
The map shows the whole mountain from above, with the snow of a usual winter. The picture over it shows the cursor's lane from the side. The wind blows uphill, from the left.

| Key | What it does |
|-|-|
| Arrows or `hjkl` | Walk. `H` and `L`, or Page Down and Page Up, go eight steps |
| `p` | Plant a seed, three times a year |
| `m` | Lift a rock or set it down, for one of the year's two moves. Esc leaves it where it was |
| `x` | Fell a living tree, for one of the same two moves. It asks first: `y` fells it, and `n` or Esc leaves it |
| `u` | Take back the year's latest planting, move of a rock or felling. Press it again for the one before |
| Space, `d`, `r` | Pass a year, pass a decade, or let the years run |
| Enter | Read the rings of the trunk under the cursor |
| `s` | Look at winter or summer |
| `?`, `q` | Help, quit |

- Plant where the map is green (`·`). On brown soil (`_`) the wind usually kills a seedling, and under a white drift (`≈`) it seldom gets any summer. On a dead tree or a stump, the line of advice says how a seed would fare.
- A rock catches snow just uphill of it, and brings the thaw ten days earlier on the spots around it.
- Seeds need soil. A tree makes some uphill of itself when it's 30 years old, and more when it's 70.
- In the open, trees stay mats and flags. A ribbon of them across the slope calms the wind for those above, but its drift buries the nearest ground.
- If a tree buries ground that you need, fell it. Its stump (`┴`) catches no snow and calms no wind, and keeps its rings until it rots.
- Work that you take back leaves no trace, and you have its seed or its move again. It's final once its year has passed, and there's no redo. A felling stops the years if they're running, and `u` doesn't start them again. While a rock is lifted, `u` only leaves it where it was.

## Keeping your forest
The game saves itself, and the same command brings you back to it.

**Where.** Each game is one file, which `--game FILE` names. Otherwise it's in the folder `treeline` under `XDG_STATE_HOME`, or under `~/.local/state` if that isn't set, and missing folders there are made. It's called `game`, or `seed-N` with `--seed N`. With no such file, a new game begins. If the name is a link, the game is kept where that leads, but a link in the `treeline` folder can't lead out of it. A copy of the file continues anywhere, and in later versions. The help gives the mountain's seed, even a random one.

**Saving.** The game is saved within two seconds of any change, even while the years run, and when it ends by `q`, Ctrl-C, SIGTERM or a closed terminal. `q` says whether the forest is saved, and quitting prints the year and the file. A kill in the middle of a save leaves a whole game, and perhaps a hidden draft beside it, which the next save removes.

If a save fails, play goes on and it keeps trying. The top line of the screen says why, until a save works. Quitting unsaved gives the reason on standard error and exits 1. Ctrl-C and signals keep their own exit codes.

**Suspending.** Ctrl-Z saves the game before the shell's prompt returns. If that fails, it still suspends, and has the warning after `fg`. A suspended game keeps other copies out, and `fg` brings back any lifted rock or open question.

**Continuing.** Everything is as you left it, down to the cursor, the season, the weather to come and the work that you can take back. The years are stopped, a lifted rock is in its old place, and an unanswered question counts as no. Neither costs a move.

**Beginning again.** If a game is kept, `--new` asks whether to give it up, and names its year. `y` replaces it. `n` or Esc exits 0, and leaves the file untouched.

**Refusals.** Each of these prints one line with the file and the reason, exits 1 and leaves the file untouched. The first that applies is given.
1. Another running copy is playing that game. One that was killed doesn't count, and different games can run at once.
2. The file can't be read, isn't a saved game, or is damaged. `--new` doesn't override that, so move the file away or name another.
3. `--seed` differs from the kept game's, without `--new`. The line gives the kept seed.

## Known limits
- A link that leads out of the `treeline` folder prints an extra, technical line before its refusal. Quitting on a full disk can print such a line too.
- A link in that folder doesn't work if it leads into a missing folder, or ends in a slash. It may be reported as "another file has taken its place".
- If another file does take the game's place during play, the game leaves that file alone, and isn't saved. Moving the file away lets the forest be saved.

## What's proved, and what's only tested
A rule that's proved has been checked by the compiler for every possible game. One that's tested has only been tried on some.

In short, these rules are **proved**:
- Every living tree has exactly one ring for each year that it has lived, even a year with no growth, and later years never change a ring.
- Winter shortens every branch that sticks out of the snow, and no other. A branch's summer growth follows from the days that it was uncovered.
- You have three seeds and two moves a year. No rock appears or vanishes, and work that you take back straight away leaves no trace.
- A kept game with any one byte changed is refused.

The keys, all that's drawn, the map's advice, the exact snow and wind, the game's balance, and getting a game safely to the disk and back are **only tested**.

The rest of this page has the details, which you don't need in order to play. To check them, run `stet prove --thorough`, and then `stet test --thorough --scripts`.

### What's proved
**Rings**
- Every living tree has exactly one ring for each year from its first until now, whether or not it grew. Each year adds one ring to every tree that began it alive, and changes none of its earlier rings. A stump has exactly the rings that its tree had, one for each year before the felling. A dead tree or a stump stays as it was until it's due to rot, unless you replace it or take back its felling.
- Each new ring is true: it has that year's snow, the days that the tip was uncovered, the share of the branches that the wind took, and the width that follows from those branches' days and losses. It shows damage exactly when a branch stuck out, and it's empty if the tip had no growing day.

**A tree's year**
- Each year, new weather is drawn once. Every living tree goes through the winter that this brings to its own spot, and then, unless it dies, the summer.
- Winter leaves every branch under the snow as it was, and shortens every branch that sticks out. Each loses what the wind can take at its own height, or all of its length if the trunk is cut back below it. That cut is never smaller for sticking out farther, for thinner snow or for a stronger wind.
- A shoot's growing days are those that end with it uncovered, less the first 30. The leader gains 4 mm for every 5 of its own, and a branch 1 mm for every 2, rounded up, until each is at its full size. Deeper snow never adds growth in a summer, or damage in a winter.
- Unless you fell it, a tree dies exactly when it has lost every branch, has had too many empty rings in a row, or has reached its lifespan, and it's given a cause that fits. Empty rings are put down to the wind whenever it took something in each, however little.

**The mountain**
- Each spot's summer is exactly the year's, less a day for every three steps up, plus ten days beside a rock.
- A spot's snow is at least that of its own hollow plus the drift from whatever is one step downhill, scaled by the year's snowfall. Its wind is between 15% and all of that year's open wind.
- Soil is never lost. Trees that are planted or that spread begin as sprouts on soil, with a lifespan of 300 to 500 years.
- The tree line is the highest living tree of 2 m or more. If the years that you pass end with one on the summit, the game is won, and it stays won, even if you fell that tree. Passing one year never wins without one.

**Your work**
- You get three seeds and two moves a year, and rocks and fellings share the moves. A seed is accepted whenever you have one and the spot is free soil. With a move left, a rock can go to any free spot, and any living tree can be felled. Each uses up exactly one seed or move and changes no other spot's tree, rock or soil, and a refusal changes nothing on the mountain. Nor does looking around, lifting a rock and putting it back, or calling off a felling.
- Once the mountain is made, no rock appears or vanishes. Your work can change a living tree's snow, but only a felling that you confirm harms it directly. That takes the tree at the cursor, and leaves a stump, or open ground if it had no ring.
- A felling leaves the years stopped, and no other work, taking back or looking around starts them again. That `r` is the only key that does, and that no year passes by itself while they're stopped, are only tested.
- Taking back a planting, a move of a rock or a felling leaves the whole mountain exactly as it was before, with the same seeds, moves, weather to come and earlier work to take back. That's proved for `u` straight after the work. It's only tested if you first walk away, take back later work, or leave and come back.
- With no work to take back, or with a rock lifted, `u` changes nothing on the mountain. The only living tree that it can ever remove is the seed that it takes back.
- Once a year has passed, none of its work is left to take back. Taking back never changes the year or a ring, the season that you're looking at, or whether the years are running.

**Saved games**
- If a file opens, then with any one byte changed it's refused.
- Whatever file opens, every living tree has one ring for each year, and you have at most three seeds and two moves. That's checked as each file is read, and play is proved to keep it so, whatever you take back.
- A game continues with the same mountain, weather to come, work to take back, cursor, season and year of a win, with the years stopped and no rock or question in hand. Writing those to the file and reading them back is only tested.
- Once `--new` asks whether to give up a kept game, nothing is saved unless you say yes. Finding that game, leaving it untouched until the question is asked, and which keys mean yes are only tested.
- A game is only ever saved inside the library's call that takes over the terminal. That this goes no further when the terminal can't be used is only tested.

**Crashes.** In the modules for the seasons, crowns, trees, drifts, weather and mountain, no index, division or sum can fail, and no length, wind or count of days can leave its range. That leaves out the count of years, and the check that the mountain has some soil. In all other code, which includes moving between spots and drawing, the indexes and sums that the compiler can't prove are checked as the game runs.

### What's only tested
- The claims share constants with the code, such as three seeds, 30 days or the rate of the thaw, so only tests check their values.
- Tests check how many millimeters the wind takes at a given height, how long a full branch is (it's proved to be at least 15 cm), and how much snow a given crown stops.
- Tests check each spot's exact snow and wind within the proved bounds, and so how far a drift or a calm reaches.
- Tests check how the weather varies, how the mountain is first made, when trees spread and make soil, and the shapes that they take.
- Tests check that a stump catches no snow, calms no wind and makes no soil or seedlings.
- Tests check that the cursor and the years wait while the question of felling is open.
- Tests check where `u` takes the cursor, that it does nothing on the other screens, and that a file whose record of work doesn't match its mountain is refused as damaged. Generated games with take-backs, some over several sittings, are compared with games that never had that work.
- Tests check that a win in the middle of a decade is dated to its own year. It's only proved to be dated within that decade.
- To check what a bad ring blames, tests work the year out again without each of the wind, the snow and the cold.
- To check the map's advice, tests compare each free spot's color, and its mark or its line of advice, with what a seed gets when it's really planted there.
- The keys, the news and all that's drawn are only tested. Tests compare the map's cells and the rings' figures with the mountain, the chart's dates with its bars, the lines on a trunk's cut face with its caption, and the side view's rock, snow and soil with the cursor's spot. The side view's trees have only a few examples. Each mark is tried on each ground in full color, 256 colors and 16, to see that it shows.
- Tests check when and where the game is saved, the warnings, the refusals, and that only one copy plays a game. They run several copies on a simulated machine, with kills, power cuts and a failing disk, and check that the file is a game that was really had. They reach a game by generated chains of links, suspend it between generated keys, and try each way of leaving on a slow or a full disk. A script closes, suspends and kills the built program. A file from the first version, and one with work to take back, are kept for later versions to open.
- Whole games on generated mountains test that careful play reaches the summit within three centuries, and that five centuries of waiting don't. Thousands of years of waiting sometimes do. One game tests that felling can rescue a summit that a ribbon has buried.
