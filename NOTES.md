# Notes

## Open questions
- **Is there an ending?** SPEC.md gives none. The goal here is a tree 2 m tall at the summit, and play can go on afterward.
- **Should a game be saved?** SPEC.md doesn't ask for it, so nothing is written to disk.
- **Is the year of a tree's death a year that it lived?** Here it is, so it has a ring. A seed that was only just planted has lived no year, and has none.

## Rules that must always hold
1. Every tree has exactly one ring for each year that it has lived, even a year with no growth, and a ring never changes afterward.
2. Winter never harms what's under the snow. Whatever sticks out is scoured, and sticking out farther never hurts less.
3. A branch grows only for the days that it was uncovered. Deeper snow never gives it more, and a drift that lasts all summer gives it nothing.
4. I get a few seeds and a few rock moves each year, and no more. One that's refused costs me nothing.
5. No rock ever appears or vanishes, and nothing that I do destroys a living tree.
6. Careful play can raise the forest to the summit in a few centuries. Waiting can't.
