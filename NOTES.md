# Notes

## Rules that must always hold
1. Every tree, felled or not, has exactly one ring for each year that it has lived, even a year with no growth, and a ring never changes afterward.
2. Winter never harms what's under the snow. Whatever sticks out is scoured, and sticking out farther never hurts less.
3. A branch grows only for the days that it was uncovered. Deeper snow never gives it more, and a drift that lasts all summer gives it nothing.
4. I get three seeds and two moves each year, and no more. Fellings and rocks share the moves. One that's refused, called off or taken back costs me nothing.
5. No rock ever appears or vanishes, and nothing that I do destroys a living tree, except a felling that I confirm. That changes no other spot's tree, rock or soil. A seed that's taken back was never planted.
6. A felling only becomes final when I pass a year, or start the years, after it.
7. Work that I take back leaves no trace, so the years that follow are the same as if I had never done it. `u` never changes a year that has passed, and never gives back more than I spent.
8. Careful play can raise the forest to the summit in a few centuries. Waiting that long doesn't come close.
9. A game is kept once it has opened, and never before. It has opened once it has taken over the terminal, even one that's too small or can't be written to.
10. When I quit or suspend, what I played is in the game's file, however I reached it, unless the game tells me why not.
11. However the program ends, even killed in the middle of a save, the file is a whole game that I really had. A kept game is never given up without my yes.
12. Leaving and coming back changes nothing. With the years stopped and no rock or question in hand, whatever I do next has the same result as if I had never left.
13. Whatever file I open, every living tree has one ring for each year, and I have at most three seeds and two moves, however much I take back.
14. Later versions still open a kept game, or a copy of it.

## Other rules
These are the ones that neither SPEC.md nor README.md gives.

**The years**
- A year is a winter and then a summer. Play begins in 2000, with a forest at the foot that has really been grown since 1910.
- The wind is stronger higher up.
- The summit is the last three steps. A win is dated to the first year that begins with a 2 m tree there, and play can go on after it.
- After years pass, the news is the first of these that happened: a win, soil at a new height, a tree line that rose, fell or was lost, or else the last year's weather. A felling or a take-back that changes the tree line says so too.
- Running years wait while a rock is lifted, a question is asked or another screen is open. They stop when the soil reaches a new height or the summit is won.

**Trees**
- A ring measures the trunk, which mends the winter's damage first. So it can be empty in a year when the tip grew.
- A ring under 0.6 mm is a bad year. It blames whichever of the wind, the snow and the cold the tree would have done best without, where a summer is cold if that spot has under 100 days of it.
- Two empty rings in a row kill a seedling. It takes more to kill an older tree, up to eight.
- The year in which a tree dies has a ring, which records that summer, though the tree doesn't grow in it. A seed that was only just planted has none, so felling it leaves open soil, and the seed isn't given back.
- A dead tree or a stump stands, with its rings, for about as long as it lived, up to 40 years. A seed or a rock can replace it sooner, and taking that back restores it.
- Trees spread a little by themselves: tall ones by cones after a long summer, and low ones by rooting a branch.

**Work**
- Seeds and moves that aren't used in a year are lost.
- A lifted rock can be carried any distance, and counts as in its old place until it's set down, even in years that you pass meanwhile. Trying to plant or to fell puts it back.
- With no living tree at the cursor, or no move left, `x` says which, the tree first, and asks nothing.
- Work that was saved by a version without `u` is final.

**The map**
- The map and the picture show a usual year with everything standing as it does now, and real years vary around that. A free spot's color is for a seed planted there now, so it leaves out the snow that a dead tree holds at its own foot.
- An open summit spot is marked `^` only while it has no soil.
- No mark on the map or in its key has its cell's color, in full color, 256 colors or 16. So trees and rocks aren't bold in 16, where that would brighten them.

**Kept games**
- A start that can't take over the terminal exits 1, and makes no file or folder.
- An empty `XDG_STATE_HOME` counts as not set. With no home either, and no `--game`, the program says so and exits 1.
- A chain of links is followed to its end, and the links stay. With no file there yet, a new game begins.
- With no kept game, `--new` asks nothing. Ctrl-C or a signal at its question counts as no, with its own exit code.
- A save makes the file if it's missing, even one that was removed during play. Until there's a file, a second copy can start, and whichever saves first has it.
- On a slow disk, the question at `q` says that it's saving until the save has ended, and Ctrl-Z waits however long that takes. A stop that's sent by `kill` doesn't wait.
- Only `q` prints where the game was saved. Ctrl-C and signals just give the reason on standard error if the last save failed.
