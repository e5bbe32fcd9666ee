# Notes

## Open questions
- **Should waiting ever win?** SPEC.md doesn't say. Here the forest creeps uphill by itself, and in the end it can. With no work at all, 2 of 1,500 mountains were won within 3,000 years (`--seed 1101` in 4921), and 11 of 24 within 50,000. The alternative is that wild trees can't take root near the summit.
- **Should a living tree be removable?** Here it isn't, so a ribbon just below the summit can bury it for many lifetimes. After one was planted on steps 52 to 56, planting only the green spots of the last four steps hadn't won by the year 6000 in 37 of 80 games. The help warns of it. The alternative is a key that fells a tree.
- **Should a tree grow in its last summer?** Here it doesn't, though its last ring records that summer, and has width if it died of old age. So the dead tree is a few centimeters shorter than it would have been.
- **Is there an ending?** SPEC.md gives none. The goal here is a tree 2 m tall at the summit, and play can go on afterward.
- **Should a game be saved?** SPEC.md doesn't ask for it, so nothing is written to disk.
- **Is the year of a tree's death a year that it lived?** Here it is, so it has a ring. A seed that was only just planted has lived no year, and has none.

## Rules that must always hold
1. Every tree has exactly one ring for each year that it has lived, even a year with no growth, and a ring never changes afterward.
2. Winter never harms what's under the snow. Whatever sticks out is scoured, and sticking out farther never hurts less.
3. A branch grows only for the days that it was uncovered. Deeper snow never gives it more, and a drift that lasts all summer gives it nothing.
4. I get a few seeds and a few rock moves each year, and no more. One that's refused costs me nothing.
5. No rock ever appears or vanishes, and nothing that I do destroys a living tree.
6. Careful play can raise the forest to the summit in a few centuries. Waiting that long doesn't come close.

## Other rules
- A year is a winter and then a summer. Play begins in 2000, with a forest at the foot that has really been grown since 1910.
- Seeds and rock moves that aren't used in a year are lost. A rock can be carried any distance.
- The tree line is the highest living tree of 2 m or more, so it can fall as well as rise. The summit is the last three steps.
- A shoot needs 30 days uncovered before it begins to grow. Summers are shorter, and the wind stronger, higher up.
- A ring measures the trunk, which mends the winter's damage first. So it can be empty in a year when the tip grew.
- A ring under 0.6 mm is a bad year. It blames whichever of the wind, the snow and the cold the tree would have done best without, where a summer is cold if that spot has under 100 days of it.
- A tree dies if a winter takes all of its branches, if it has too many empty rings in a row (two for a seedling, and up to eight), or of old age, at 300 to 500 years. Empty rings are put down to the wind if it took something in each of those years, and otherwise to a lack of summer.
- A dead tree stands, with its rings, for about as long as it lived, up to 40 years. A seed or a rock can replace it sooner.
- Trees spread a little by themselves: tall ones by cones after a long summer, and low ones by rooting a branch.
- Soil is never lost. A living tree can't be removed, so ground that its drift buries stays buried while it stands, even on the summit.
- The map and the picture show a usual year with everything standing as it does now. Real years vary around that.
- A free spot's color is for a seed planted there now, so it leaves out the snow that a dead tree holds at its own foot.
- Trying to plant puts a lifted rock back. Years that you pass while one is lifted have it in its old place.
- Running years wait while a rock is lifted or another screen is open, and stop when the soil reaches a new height or the summit is won.
