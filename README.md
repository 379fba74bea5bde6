# Find a Flattering Number

A terminal game for grant writers. You have an invented charity, a table of 1,600 participants and a proposal due tomorrow. Narrow by age, town, season, pet, drink and travel until help looks impressive, and bookmark up to three headline claims. The funder tests them on a fresh year, and a recap shows the truth and how many slices you tried. Some of the five rounds hide a real effect, and the others hold only luck.

## Running it
Build it with `stet build`, and run it in a terminal of at least 80 by 24:

    tmp/main             # a new game
    tmp/main --seed 5    # the same five rounds every time

| Key | What it does |
|-|-|
| ↑ ↓ | Choose a trait |
| ← → | Narrow by that trait |
| Tab, Shift-Tab | Choose which of the three measures to boast of |
| c | Go back to everyone |
| t | See the people in the slice |
| b or Space | Bookmark the claim, or drop it |
| 1 2 3 | Go to a bookmark |
| s | Send the proposal |
| n | Declare that nothing works |
| ? | Help |
| q | Quit |

## Marks
A *lead* is how many percentage points the helped group is ahead. It gets one, two or three stars if luck alone would do as well less than 1 time in 20, 100 or 1,000.

- A claim holds if next year it gets a star, with at least half of the lead that you claimed.
- Your best claim that holds earns 5 marks for each point that you claimed, up to 100. Each flop costs 20, down to 0.
- Declaring that nothing works earns 100 if no effect was planted, and otherwise 0.

## What's proved
- Nothing that you do in a round changes its truth, this year's data or next year's. Once you've answered, nothing in it changes at all.
- A comparison counts just the people in its slice, and a percentage is within half a point of its counts.
- A round never has more than three bookmarks. The funder tests just those, on next year's data.
- A claim never holds unless a larger share of the helped group succeeded next year, and a proposal in which nothing holds earns nothing.
- Declaring that nothing works earns full marks just when no effect was planted.
- The slices that count as tried are just those that the round has been to, once each.
- With no effect planted, everyone has the same chance, helped or not. A planted effect raises the chance of just the helped people in its slice, on its measure.
- Every game's plan has both a real round and a round of luck.

## What's only tested
- Everything about the screens and keys. That includes that each percentage is drawn with its counts, that no screen gives away the truth or next year early, and that the recap prints the right count.
- That rounds are dealt as planned, and that the people who are drawn follow their chances.
- The stars, the exact marks for a proposal, and how the recap tells luck from a real effect.
- That the game is fair: a careful scripted player averages at least 70 marks a round, one who always says that nothing works 50, and a cherry picker at most 40.
