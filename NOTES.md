# Notes

## Open questions
- The spec only says how "nothing works" is marked when it's right. The other marks are our choice, and README.md gives them.
- A claim can hold next year by a second stroke of luck. The funder can't know that, so it earns its marks, and the recap says that it was luck. Should it earn nothing instead?

## Rules that must always hold
1. The truth is fixed before I start browsing, and nothing that I do changes it or next year's data.
2. Nothing gives away the truth or next year's data until my proposal is sent, and then I can't take it back.
3. Every percentage comes with its exact counts, and they count just the people in my slice.
4. If I say that nothing works, and no effect was planted, I get full marks.
5. I can bookmark up to three claims, and the funder tests just those, on the fresh year.
6. The recap counts every slice that I tried, once.
7. Every game has a round with a real effect and a round of pure luck, where help changes nobody's chances.
