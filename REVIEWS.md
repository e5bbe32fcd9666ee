# Reviews

## 2027-01-07: taking back, and kept games
I found no bug in `u` or in the mountain's rules, and three in how the game's file is handled.

### Bugs, worst first
1. **A game that's reached by a link inside the `treeline` folder opens, but is never saved.**
   - Input: with no kept games, run `tmp/main --seed 1`, press Enter and `d` three times, and quit. In `~/.local/state/treeline`, run `ln -s seed-1 game`, to make that the usual game. Run `tmp/main`, press `d`, and quit.
   - Right: it saves 2040 in `seed-1`, and exits 0. NOTES.md says "If the file is a link, the game is kept where it leads", and rules out only a link that leaves the folder.
   - Seen: "Welcome back to 2030.", and after `d`, "The forest isn't saved: access is denied." Quitting exits 1, and the next run is back in 2030. It's the same under `XDG_STATE_HOME`, and with a link that has the whole path. Naming the same link with `--game` does save.
2. **A start that can't use the terminal still makes a kept game.**
   - Input: on a terminal, with no file `a`, run `tmp/main --game a </dev/null`, or `echo d | tmp/main --game a`.
   - Right: it exits 1 and makes no file. NOTES.md says "A new game is kept from the moment that it opens. With no terminal, no file is made."
   - Seen: it says "can't use the terminal" and exits 1, but `a` now holds a game that never opened. `--game a --seed 7` is then refused with "the kept game has seed 834564", or another random one. `--game a` skips the opening help, and says "Welcome back to 2000."
3. **A link that leads out of the `treeline` folder is refused with advice for a programmer.**
   - Input: make `~/.local/state/treeline/game` a link to a saved game in another folder, and run `tmp/main`.
   - Right: one line with the file and the reason, as README.md says of every refusal.
   - Seen: two lines. Before "access is denied" comes a long one that tells the player to "list the folder in package.stet" or "use Path.any_links". The exit code is rightly 1.

### For the owner to decide
These follow the rules as they're written, and I saw each happen.
- **While the years run, a wrong `y` is final in a quarter of a second.** With `--seed 1`, go to row 1 at 3,020 m, and press `r`, `x` and `y`. The years wait for the answer and then run on, so `u` 0.4 s later says "There's no work to take back this year." Should a felling stop the years?
- **A forest that can't be saved can't be put anywhere else.** Copy a backup over the file during play, and the screen warns that "another file has taken its place". Quitting then loses the forest in play. Removing that file saves it, but neither the screen nor README.md says so. Should the game say that, or save under another name?

### What I tried
All of it was on the built program, in a terminal.
- The ticket's seven cases. `u` while the years run, held down, with a rock lifted, after a restart, and on both files in test/games. The help, the rings and both questions of play at 80 by 22 with a warning.
- On 30 mountains, after up to 3,000 years: random work on dead trees, stumps, rocks and seedlings, taken back in a later sitting, for four rounds each. Every file had the same bytes as a game that never had that work.
- 48,000 random keys, with screens from 1 by 1 to 300 columns or 120 rows. Every game ended cleanly and opened again.
- A game in the year 32000, killed 40 times during play, which always opened again. Five centuries of waiting on 150 mountains, whose tree lines ended at 3,320 m or lower.
- Four signals, in play and at `--new`. Keys typed ahead or pasted at that question. Two copies at once.
- A file that's emptied, replaced, moved or removed during play. Chains of links, a dangling one and a loop. Pipes, devices, odd and long names, and the largest and smallest seeds.

I didn't try a full disk, or a file that its owner may not write.
