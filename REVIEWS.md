# Reviews

## 2027-01-09, after the undo key (ff80a29)
**No bug found.** Everything was tried in the built program, on a terminal.

- Twelve whole games (seeds 1 to 12, about 17,000 random moves and other keys, typed singly and in bursts), beside a separate model that read the people from the table. The counts, stars, undos, bookmarks, signs, marks, slices tried and titles all agreed.
- u after a clear, after dropping a claim, back past an opinion, with nothing left to undo, on other screens, in a new round and in a new game.
- A million moves in one round, and then finishing it. Keys took 0.2 ms each, and the game used 336 MB.
- Pasting, Ctrl-U, Ctrl-Z, bytes that aren't text, and shrinking the window to 79 by 24 and to 1 by 1.
- Three claims on six traits each, with groups of one person and of nobody, through to the recap.
- The largest and smallest seeds, seeds that aren't numbers, and running with no terminal.

### For the owner to decide
README.md or NOTES.md names each of these, so none is counted as a bug.

1. **In a window that's too small, q ends the game without asking, and prints no seed.** That's so even while "Quit this game?" is open, where q otherwise means go back. Press q, shrink the window to 60 by 24, and press q: the game is lost, and a random one can't be played again. Ctrl-C prints no seed either.
2. **A slice that you take back still counts as tried.** On `--seed 5`, Enter, → and u show "2 slices tried", though the ticket says "as if I had never made that move". An opinion stays spent too. This is the open question in NOTES.md. It costs no marks, and the alternative would let a player hide slices from the recap.
3. **In about one game in 20, the fifth round can be worked out before it's opened.** On `--seed 11` the first four rounds all have an effect, so saying that nothing works in the fifth is a sure 100 marks. On `--seed 17` the first four are all luck.
4. **Bad luck can hide a real effect, and saying that nothing works then earns 0.** In round 2 of `--seed 8`, the true slice shows 49% (105/214) v 41% (85/207), with no star. That happened in 2 of the 259 real rounds on seeds 0 to 99.
