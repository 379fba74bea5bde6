# Notes

## Rules that must always hold
1. The truth is fixed before I start browsing. Nothing that I do, even asking for a second opinion, changes it or anyone's results: this year's, next year's or the sister charity's.
2. No screen, even a second opinion, gives away the truth or next year's data until my answer is sent, and then I can't take it back.
3. Every percentage comes with its exact counts, and they count just the people in my slice.
4. If I say that nothing works, and no effect was planted, I get full marks.
5. I can bookmark up to three claims, and the funder tests just those, on the fresh year.
6. The recap counts every slice that I tried, once.
7. Every game has a round with a real effect and a round of pure luck, where help changes nobody's chances.
8. I learn the sister charity's results only for the claims that were bookmarked when I asked for a second opinion, and I can ask only once a round and twice a game.
9. My title is never untrue of my claims. I'm not called a Cherry Picker or a Data Torturer unless one flopped, told that I can tell a finding from a fluke unless one was real, or told that my numbers are true if one was luck.
10. A move followed by u leaves me on the same slice and measure, with the same bookmarks in the same order.
11. If I press q and change my mind, I lose nothing, and nothing has been bookmarked, tried, asked, opened or sent.
12. However often I press Enter, I never get past a recap, and looking back at the funder's reply changes nothing.
13. A key pressed with Alt never moves, bookmarks, asks, sends or quits.

## Other rules
- The view of everyone counts as the first slice tried. Passing through a slice with the arrows counts too, since its results are shown.
- A level shows the best stars that it gave, on any measure, only once that slice has been tried.
- A round has at most one effect: 20 points for people who share one trait, or (a third of the time) 40 points for people who share two.
- Beyond one round of each kind, a coin toss decides whether a round has an effect.
- A round is never dealt again because bad luck hid its effect. That happens to real charities too.
- Percentages round half up, and a lead is the gap between the two rounded percentages. An empty group has no percentage.
- A proposal with no bookmarks is refused, and isn't taken to mean that nothing works. Declaring that nothing works sends no bookmarks.
- A lead has some of the real effect only if the effect reached someone who's counted in it. The recap calls a claim luck if this year's lead had none, unless it held on a lead that had some. Any other claim is real, or partly real if it's about more kinds of people than the effect is.
- The sister charity's people come from the seed alone, and are neither this year's nor next year's.
- With no opinions left and no bookmarks, o says that none are left.
- Asking tries no slice. Only Esc leaves an opinion, so a second Enter can't skip it.
- A sign belongs to a slice and a measure, so a claim that's dropped and bookmarked again gets its sign back.
- In a window under 80 by 24, the game waits, and so does the question that q asks. Only quitting works.
- The question that q asks never shows the seed, which would let me peek and then carry on.
- Only a small y answers it with yes. A capital Y, Ctrl-Z or a paste goes back, like any other key.
- A key pressed with Alt leaves even a refusal on the screen, and Ctrl-C with Alt doesn't quit.
- Two Escs that arrive at once, with nothing else, are Alt-Esc. With any gap between them, they're two Escs.
