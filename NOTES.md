# Notes

## Open questions
- Has a game opened if the terminal is too small, so that it only asks for a larger one? For now it has, and is kept, since it plays as soon as the terminal grows.

## Rules that must always hold
1. Every tree, felled or not, has exactly one ring for each year that it has lived, even a year with no growth, and a ring never changes afterward.
2. Winter never harms what's under the snow. Whatever sticks out is scoured, and sticking out farther never hurts less.
3. A branch grows only for the days that it was uncovered. Deeper snow never gives it more, and a drift that lasts all summer gives it nothing.
4. I get three seeds and two moves each year, and no more. Fellings and rocks share the moves. One that's refused, called off or taken back costs me nothing.
5. No rock ever appears or vanishes, and nothing that I do destroys a living tree, except a felling that I confirm. That changes no other spot's tree, rock or soil. A seed that's taken back was never planted.
6. Careful play can raise the forest to the summit in a few centuries. Waiting that long doesn't come close.
7. Leaving and coming back changes nothing. With the years stopped and no rock or question in hand, whatever I do next has the same result as if I had never left.
8. However the program ends, even killed in the middle of a save, the file is a whole game that I really had. A kept game is never given up without my yes.
9. Whatever file I open, every living tree has one ring for each year, and I have at most three seeds and two moves, however much I take back.
10. Later versions still open a kept game, or a copy of it.
11. Work that I take back leaves no trace. The years that follow are the same as if I had never done it.
12. `u` never changes a year that has passed, and never gives back more than I spent.
13. When I quit or suspend, what I played is in the game's file, however I reached it, unless the game tells me why not.
14. A felling only becomes final when I pass a year, or start the years, after it.
15. A game that never opened is never kept.

## Other rules
- A year is a winter and then a summer. Play begins in 2000, with a forest at the foot that has really been grown since 1910.
- The goal is a tree 2 m tall on the summit. A win is dated to the first year that begins with one, even in the middle of a decade. It stays won if that tree dies or is felled, and play can go on.
- Waiting alone may win, after thousands of years.
- Seeds and moves that aren't used in a year are lost. A rock can be carried any distance.
- The tree line is the highest living tree of 2 m or more, so it can fall as well as rise. The summit is the last three steps.
- A shoot needs 30 days uncovered before it begins to grow. Summers are shorter, and the wind stronger, higher up.
- A ring measures the trunk, which mends the winter's damage first. So it can be empty in a year when the tip grew.
- A ring under 0.6 mm is a bad year. It blames whichever of the wind, the snow and the cold the tree would have done best without, where a summer is cold if that spot has under 100 days of it.
- A tree dies if a winter takes all of its branches, if it has too many empty rings in a row (two for a seedling, and up to eight), or of old age, at 300 to 500 years. Empty rings are put down to the wind if it took something in each of those years, and otherwise to a lack of summer.
- The year in which a tree dies has a ring, which records that summer, though the tree doesn't grow in it. A seed that was only just planted has lived no year, and has none.
- A felled tree hasn't lived the year of its felling, so a stump that was felled in 2000 has rings up to 1999.
- A dead tree or a stump stands, with its rings, for about as long as it lived, up to 40 years. A seed or a rock can replace it sooner.
- A stump catches no snow, calms no wind, and makes no soil or seedlings. A felled seedling with no ring leaves open soil, and its seed isn't given back.
- With no living tree at the cursor, or no move left, `x` says which, the tree first, and asks nothing.
- Taking back a seed or a rock brings back the dead tree or the stump that it replaced.
- The year's work is kept with the game, so `u` still takes it back in a later sitting. Work that was saved by a version without `u` is final.
- A file whose record of the year's work doesn't match its mountain is refused as damaged.
- Trees spread a little by themselves: tall ones by cones after a long summer, and low ones by rooting a branch.
- Soil is never lost.
- The map and the picture show a usual year with everything standing as it does now. Real years vary around that.
- A free spot's color is for a seed planted there now, so it leaves out the snow that a dead tree holds at its own foot.
- No mark on the map or in its key has its cell's color, in full color, 256 colors or 16. So trees and rocks aren't bold in 16, where that would brighten them.
- An open summit spot is marked `^` only while it has no soil. On a dead tree or a stump, the line of advice says how a seed would fare.
- After years pass, the news is the first of these that happened: a win, soil at a new height, a tree line that rose, fell or was lost, or else the last year's weather. A felling that lowers or loses the tree line says so too.
- Trying to plant or to fell puts a lifted rock back. Years that you pass while one is lifted have it in its old place.
- Running years wait while a rock is lifted, a question is asked or another screen is open, and stop when a tree is felled, the soil reaches a new height or the summit is won.
- A new game is kept from the moment that it opens, which is when it has taken over the terminal. A start that can't do that exits 1, and makes no file or folder.
- A move of the cursor or a change of season is saved like any other change.
- Until a save that's under way has ended, the question at `q` says that it's saving, and not that the forest is saved.
- Ctrl-Z waits for its save, however slow the disk is. A stop that's sent by `kill` doesn't wait for one.
- Only `q` prints where the game was saved. Ctrl-C and signals give the reason on standard error if the last save failed, and keep their exit codes.
- If the file is removed during play, the next save makes it again. If something else is put in its place, that's left alone, and the forest isn't saved until it's moved away.
- A game whose file couldn't be made yet doesn't keep a second copy from starting. Whichever saves first has the file.
- Ctrl-C or a signal at the question of `--new` counts as no, with its own exit code. With no kept game, `--new` asks nothing.
- An empty `XDG_STATE_HOME` counts as not set. With no home either, and no `--game`, the program says so and exits 1.
- If the file is a link, or a chain of them, the game is kept where that ends, and the links stay. With no file there yet, a new game begins. A link in the `treeline` folder is refused if it ends outside that folder.
