# Reviews

The ticket in c94ccc9 settled every point below that was left for the owner. It changed the game for the three in the second look, and kept the rest as they were.

## 2027-01-09, a second look (92c7a07)
**No bug found.** This looked where the review below didn't.

In the built program, on a terminal:
- Six whole games of random keys, without u, beside the build from before undo (315e3a5). The screens matched, apart from the browsing screen's hints and refusals, which weren't compared.
- Thirty games beside the build from before opinions (b1a0641). Their recaps, marks and titles matched.
- Playing again with p and then quitting. The seed that's printed deals the second game.
- The table at its last row, reopened on a smaller slice, with nobody in it, and after the window had shrunk and grown.
- The fullest screens: three long claims with leads of 100 asked about and dropped, and three others sent. Only the bookmarks' names were cut short, while browsing. Also the recap at 250 by 70, and typing while the window is too small.
- Ctrl-Z and `fg` with a resize between them, SIGTERM, SIGINT, SIGHUP and SIGQUIT, closing the terminal, pipes in and out, and starting with `TERM=dumb` or with no window size.
- Other terminals' codes for arrows, Enter and function keys, and a resize or a terminal's reply while "Quit this game?" is open.

By a separate count:
- In the 5,000 rounds of seeds 0 to 999, no year's people came twice, and neither a round's number nor its charity gave away whether it had an effect. Claiming just the planted effect held 97% of the time, and was backed up 97% of the time. In rounds of luck, the sister charity's stars said nothing about next year's.
- By the stars' formula, luck earns one, two and three stars at most 4.2%, 0.84% and 0.083% of the time, which is within what the help says. That's for every pair of groups of up to 45 people, and some of up to 230.

### For the owner to decide
None of these breaks a rule, so none is counted as a bug.

1. **A title can praise what the player got wrong.** On `--seed 14`, send "Got a job: 65+, No pet" in round 1, which the recap calls "Lucky twice". Say that nothing works in the other four, which misses the only real effect. That's 400 marks, and "You can usually tell a finding from a fluke." It follows the rule for titles, but you objected to those words for a player who sent nothing.
2. **Holding Enter skips the recap, and there's no way back to it.** On `--seed 5`, Enter, ↓, → three times, b, s and five Enters end on round 2's results. The marks are kept, but the truth and the tally of slices only flash by. An opinion is guarded against this, since only Esc leaves it.
3. **Alt and a letter acts as Esc and then that letter.** Some Mac terminals send Option-← as Alt-b, so a slip while narrowing bookmarks a claim or drops it. On `--seed 5`, Enter, ↓, → three times, b and Alt-b leave no bookmarks. u brings it back.

Items 3 and 4 in the review below need no decision, since the ticket in a295a5f settled them. It also settled item 1, except for when the question is already open.

## 2027-01-09, after the undo key (ff80a29)
**No bug found.** Everything was tried in the built program, on a terminal.

- Twelve whole games (seeds 1 to 12, about 17,000 random moves and other keys, typed singly and in bursts), beside a separate model that read the people from the table. The counts, stars, undos, bookmarks, signs, marks, slices tried and titles all agreed.
- u after a clear, after dropping a claim, back past an opinion, with nothing left to undo, on other screens, in a new round and in a new game.
- A million moves in one round, and then finishing it. Keys took 0.2 ms each, and the game used 336 MB.
- Pasting, Ctrl-U, Ctrl-Z, bytes that aren't text, and shrinking the window to 79 by 24 and to 1 by 1.
- Three claims on six traits each, with groups of one person and of nobody, through to the recap.
- The largest and smallest seeds, seeds that aren't numbers, and running with no terminal.

### For the owner to decide
README.md or NOTES.md names each of these, so none is counted as a bug.

1. **In a window that's too small, q ends the game without asking, and prints no seed.** That's so even while "Quit this game?" is open, where q otherwise means go back. Press q, shrink the window to 60 by 24, and press q: the game is lost, and a random one can't be played again. Ctrl-C prints no seed either.
2. **A slice that you take back still counts as tried.** On `--seed 5`, Enter, → and u show "2 slices tried", though the ticket says "as if I had never made that move". An opinion stays spent too. This is the open question in NOTES.md. It costs no marks, and the alternative would let a player hide slices from the recap.
3. **In about one game in 20, the fifth round can be worked out before it's opened.** On `--seed 11` the first four rounds all have an effect, so saying that nothing works in the fifth is a sure 100 marks. On `--seed 17` the first four are all luck.
4. **Bad luck can hide a real effect, and saying that nothing works then earns 0.** In round 2 of `--seed 8`, the true slice shows 49% (105/214) v 41% (85/207), with no star. That happened in 2 of the 259 real rounds on seeds 0 to 99.
