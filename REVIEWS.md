# Reviews

## 2027-01-07: taking back, and kept games
I found no bug in `u` or in the mountain's rules, and three in how the game's file is handled.

### Bugs, worst first
1. **A game that's reached by a link inside the `treeline` folder opens, but is never saved.**
   - Input: with no kept games, run `tmp/main --seed 1`, press Enter and `d` three times, and quit. In `~/.local/state/treeline`, run `ln -s seed-1 game`, to make that the usual game. Run `tmp/main`, press `d`, and quit.
   - Right: it saves 2040 in `seed-1`, and exits 0. NOTES.md says "If the file is a link, the game is kept where it leads", and rules out only a link that leaves the folder.
   - Seen: "Welcome back to 2030.", and after `d`, "The forest isn't saved: access is denied." Quitting exits 1, and the next run is back in 2030. It's the same under `XDG_STATE_HOME`, and with a link that has the whole path. Naming the same link with `--game` does save.
2. **A start that can't use the terminal still makes a kept game.**
   - Input: on a terminal, with no file `a`, run `tmp/main --game a </dev/null`, or `echo d | tmp/main --game a`.
   - Right: it exits 1 and makes no file. NOTES.md says "A new game is kept from the moment that it opens. With no terminal, no file is made."
   - Seen: it says "can't use the terminal" and exits 1, but `a` now holds a game that never opened. `--game a --seed 7` is then refused with "the kept game has seed 834564", or another random one. `--game a` skips the opening help, and says "Welcome back to 2000."
3. **A link that leads out of the `treeline` folder is refused with advice for a programmer.**
   - Input: make `~/.local/state/treeline/game` a link to a saved game in another folder, and run `tmp/main`.
   - Right: one line with the file and the reason, as README.md says of every refusal.
   - Seen: two lines. Before "access is denied" comes a long one that tells the player to "list the folder in package.stet" or "use Path.any_links". The exit code is rightly 1.

### For the owner to decide
These follow the rules as they're written, and I saw each happen.
- **While the years run, a wrong `y` is final in a quarter of a second.** With `--seed 1`, go to row 1 at 3,020 m, and press `r`, `x` and `y`. The years wait for the answer and then run on, so `u` 0.4 s later says "There's no work to take back this year." Should a felling stop the years?
- **A forest that can't be saved can't be put anywhere else.** Copy a backup over the file during play, and the screen warns that "another file has taken its place". Quitting then loses the forest in play. Removing that file saves it, but neither the screen nor README.md says so. Should the game say that, or save under another name?

### What I tried
All of it was on the built program, in a terminal.
- The ticket's seven cases. `u` while the years run, held down, with a rock lifted, after a restart, and on both files in test/games. The help, the rings and both questions of play at 80 by 22 with a warning.
- On 30 mountains, after up to 3,000 years: random work on dead trees, stumps, rocks and seedlings, taken back in a later sitting, for four rounds each. Every file had the same bytes as a game that never had that work.
- 48,000 random keys, with screens from 1 by 1 to 300 columns or 120 rows. Every game ended cleanly and opened again.
- A game in the year 32000, killed 40 times during play, which always opened again. Five centuries of waiting on 150 mountains, whose tree lines ended at 3,320 m or lower.
- Four signals, in play and at `--new`. Keys typed ahead or pasted at that question. Two copies at once.
- A file that's emptied, replaced, moved or removed during play. Chains of links, a dangling one and a loop. Pipes, devices, odd and long names, and the largest and smallest seeds.

I didn't try a full disk, or a file that its owner may not write.

## 2027-01-07, again: terminals, failing disks and whole games
This looks where the review above didn't. I found three small bugs, and none in the mountain's rules. The code hasn't changed, so the three above are still open.

### Bugs, worst first
1. **What was done just before Ctrl-Z isn't saved while the game is suspended.**
   - Input: from a shell, run `tmp/main --game a --seed 1`, and press Enter. After a second, press `d`, `d` and Ctrl-Z, about 0.15 s apart. Wait ten seconds, run `kill -9 %1`, and open `a` again.
   - Right: "Welcome back to 2020.", the year that was on the screen. README.md says that the game "is saved within two seconds of any change".
   - Seen: "Welcome back to 2010.", with no warning. A copy of the file that's made while it's suspended has 2010 too. Only about the last half second of play is at risk, and `fg`, a plain `kill` or closing the terminal does save it.
2. **Without full color, the mark of bare soil can't be seen.**
   - Input: run `env -u COLORTERM TERM=xterm-256color tmp/main --game b --seed 1`, press Enter, and look at row 2 at 3,150 m, just right of the cursor.
   - Right: a `_` that shows. README.md tells the player to know "brown soil (`_`)" by it, and it does show in full color and with `NO_COLOR`.
   - Seen: a blank cell, since the `_` is drawn in color 95 on color 95. So is all other bare soil, and its entry in the map's key. With `TERM=xterm` it's yellow on yellow. The cell's color still sets it apart from scree.
3. **After a full disk, quitting prints advice for a programmer.** This is like bug 3 above, by another route.
   - Input: make the disk say that it's full when a file is synced, as a network disk can. With a kept game `a`, run `strace -f -o /dev/null -e inject=fsync,fdatasync:error=ENOSPC tmp/main --game a`, press `d`, and quit.
   - Right: just the reason, "the forest isn't saved in a: the disk is full", as README.md says of quitting unsaved.
   - Seen: before that comes "A file failed to close as it was dropped, so its last writes may be lost. To handle that, call Disk.close. (said once an hour)". The exit code is rightly 1, and the kept game is whole.

### For the owner to decide
- **The question at `x` can hide the tree that it asks about.** At 80 by 22, it covers the foot of the picture, and row 1 of the map from 3,120 m up. For a tree there, the cursor can't be seen, and the line under the map doesn't give the row. Should the question keep clear of the map?

### What I tried
On the built program, in a terminal:
- A file that can't be written or read, and a folder that can't be written, listed or entered. A limit on file size, and errors from writing, syncing, locking and renaming, for both new and kept games. Each failure was reported, and no kept game was harmed. The full disk was injected, and not a real one.
- The game's folder removed, moved, swapped or turned into a link during play, and a link that's removed or pointed elsewhere. A link at each level of `~/.local/state/treeline`, odd values of `HOME` and `XDG_STATE_HOME`, and two games at once with 255-byte names.
- Ctrl-Z followed by `fg`, `bg`, `kill`, `exit` or a closed terminal. A closed terminal with SIGHUP ignored. A terminal that stops taking output, where SIGTERM takes 12 s to end the game, which is whole.
- Full color, 256 colors, 16 and none. Pastes, the mouse wheel, keypad and control keys, and keys that are pressed while the terminal is too small.
- Seeds 1 to 3, played to the summit from the screen alone, in 217 to 220 years. On a forest that had won, 600 presses of `d` took under a second and 27 MB.

In tests that I didn't commit:
- The first screen of 3,000 mountains has a tree line, and a cursor on free soil. The tests' careful forester won all of 300 mountains within three centuries.
- Seeds were really planted where the map gives advice, on 12 mountains at five dates. From 3,200 m up, 98% of those on green lived ten years, as did 47% on late snow, 18% on bare soil and 3% under a drift.
- In 550,000 rings, none blamed a wind, a snow or a cold that its own figures rule out. No tree was said to die of the wind when its last rings all blamed the snow, or the other way around.
