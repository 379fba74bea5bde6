# Find a Flattering Number

A terminal game for grant writers. You have an invented charity, a table of 1,600 participants and a proposal due tomorrow. Narrow by age, town, season, pet, drink and travel until help looks impressive, and bookmark up to three headline claims. Twice a game, you can get a second opinion on them before you send them. The funder tests them on a fresh year, and a recap shows the truth and how many slices you tried. Some of the five rounds hide a real effect, and the others hold only luck. Every game has a round of each kind, so if the first four are all of one kind, you can work out the fifth.

## Running it
Build it with `stet build`, and run it in a terminal of at least 80 by 24:

    tmp/main             # a new game
    tmp/main --seed 5    # the same five rounds every time

| Key | What it does |
|-|-|
| ↑ ↓ | Choose a trait |
| ← → | Narrow by that trait |
| Tab, Shift-Tab | Choose which of the three measures to boast of |
| c | Go back to everyone |
| t | See the people in the slice |
| b or Space | Bookmark the claim, or drop it |
| 1 2 3 | Go to a bookmark |
| u | Undo your last move |
| o | Get a second opinion, or see this round's again |
| s | Send the proposal |
| n | Declare that nothing works |
| ? | Help |
| q | Quit, once you confirm with y |

Once you've answered, Enter opens the funder's results one at a time, and then the recap, where it stops. There, Esc shows the funder's reply again, and Enter comes back. Space carries on to the next round, or to your career.

Nothing is saved, so q asks first. Any key but y goes back to where you were, and y quits and prints the seed with which to play the same rounds again. Ctrl-C anywhere, and q on the career screen or in a window that's too small, quit at once and print nothing.

A key pressed with Alt (Option on a Mac) does nothing, except that it goes back from the question that q asks, even if it's Alt-y. A terminal sends Alt and a key as Esc and then that key, so the game can't tell them from an Esc that's followed within 50 ms by that key, and ignores both. That can happen over a slow connection, or in a script that types ahead.

## Undoing
While you're browsing, u takes back your last *move*, which is a key that changed the slice, the measure or the bookmarks. The ▸ returns to the trait that it was on, and a dropped claim to its place in the list. Press u again to go further back, as far as the start of the round. It passes over every other key, and costs no marks. There's no redo.

You can't unsee results, so a slice that you take back still counts as tried, and a second opinion stays spent, with its signs.

## Marks
A *lead* is how many percentage points the helped group is ahead. It gets one, two or three stars if luck alone would do as well less than 1 time in 20, 100 or 1,000.

- A claim holds if next year it gets a star, with at least half of the lead that you claimed.
- Your best claim that holds earns 5 marks for each point that you claimed, up to 100. Each flop costs 20, unless a second opinion changes that, and a round never goes below 0.
- A claim that's lucky twice keeps its marks, since the funder can't know.
- Declaring that nothing works earns 100 if no effect was planted, and otherwise 0.

## Second opinions
In each round, a sister charity has run the same program with 1,600 other people, and the same truth applies to them. Press o and Enter to put your bookmarks to the funder's test on those people. You get two opinions a game, and at most one a round. Asking costs no marks, but the funder hears of it:

| Sign | At the sister charity | A flop costs |
|-|-|-|
| ✓ Backed up | The claim passed the funder's test | nothing |
| ? Too few to say | One of the two groups was empty | 20 |
| ✗ Not backed up | It didn't pass | 40 |
| No sign | It's unchecked, since it wasn't bookmarked when you asked | 20 |

Next year alone decides whether a claim holds, and the best one that holds is paid whatever its sign. After asking, you can go on slicing, dropping and bookmarking, and o shows the same opinion again for free. The recap says how the claims that you asked about and didn't send would have done. They earn and cost nothing.

## Titles
A *miss* is a round with a real effect in which you said that nothing works. A flop counts here even if it cost nothing. A claim that you sent was *luck* if its recap said "Only luck" or "Lucky twice", and otherwise it was *real*, even if only partly, or if it flopped. The first of these that fits gives your title:

1. **Professional Skeptic,** if you said that nothing works in all five rounds, whatever your marks.
2. **Shrinking Violet,** if you have under 200 marks, and either no flop at all, or more misses than rounds with a flop. A round with several flops counts once.
3. **Charmed Life,** if you have 350 marks or more, and none of your claims was real.
4. **Funder's Darling** from 450 marks, **Trusted Pair of Hands** from 350, **Hopeful Applicant** from 200, **Cherry Picker** from 100, and otherwise **Data Torturer.** A Funder's Darling who sent a claim that was luck is told so.

## What's proved
The proofs are about the game's state. That each key does the right job, and that the screen shows the result, is only tested. Most of the proofs don't rule out a crash, and they rely on Stet's libraries.

- Until the game is over, no key on any screen changes the round's truth, this year's data, next year's or the sister charity's, or takes back an opinion or an answer. Each new round comes from the seed alone, however you played the last.
- Opening the question that q asks, and answering it, change nothing else in the game's state, such as the bookmarks, the slices tried, the answer or which screen you're on. In a window that's large enough, only the career screen quits without having asked, apart from Ctrl-C.
- On the funder's reply and the recap, no key but Space on the recap finishes the round, or changes its results or any marks.
- A comparison counts just the people in its slice, and a percentage is its counts rounded half up. A lead is within a point of the exact gap. The helped group never has a lead or a star unless a larger share of it succeeded.
- The stars follow the chi-squared test, with Yates's correction, and their arithmetic can't overflow.
- A round has up to three bookmarks, all different, each with this year's counts. Dropping one removes just that one. The funder tests just the bookmarks, on next year's data.
- Whether a claim holds, and a proposal's marks, are exactly as given under Marks and Second opinions. Declaring that nothing works earns full marks just when no effect was planted.
- You get at most one opinion a round and two a game, and only from the screen that offers one. Within those limits, a round that has a bookmark and no answer is never refused one.
- An opinion is of just the claims that were bookmarked when you asked, with the sister charity's counts, and its signs are as given above. Just those claims have a sign. Asking changes nothing else in the round, so it tries no slice.
- The recap's list of unsent claims has just those that you asked about and didn't send, each tested on next year's data.
- The slices that count as tried are just those that you've been to in this round, once each.
- Undoing a move puts you back on the trait, slice and measure that you had before it, with the same bookmarks in the same order.
- Each undo takes back just your latest move that hasn't been undone. Anything that was refused or changed nothing doesn't count as a move. A round starts with nothing to undo, and whenever there's nothing, an undo is refused and changes nothing else.
- Undoing never changes the slices tried, an opinion, how many opinions are left, an answer or earlier rounds' marks.
- With no effect planted, everyone has the same chance, helped or not. An effect is 20 points on one trait or 40 on two, and adds that to the chance of just the helped people in its slice, on its measure.
- The recap calls a starred lead luck just when no real effect reached anyone who's counted in it. It judges a claim by this year's lead in the same way, but a claim that held is luck only if next year's lead was luck too.
- A game is over after five rounds. It has then had both a real round and a round of luck, and each round is recorded with its own results.
- You're never a Cherry Picker or a Data Torturer unless a claim of yours flopped. You're a Professional Skeptic just when you sent no claim in any round, and then at least one effect was real.
- You're never a Trusted Pair of Hands or a Funder's Darling unless a claim of yours was real, or a Charmed Life if one was. A Funder's Darling gets the remark about luck just when a claim was luck.

## What's checked as it runs
- You can't go on to the next round until you've answered this one. Once you've answered, no more moves are recorded.
- You can't get a title, or start a new game, until this game is over.
- A year has at most a million people, which the proofs about counts and stars rely on.

## What's only tested
- What each key does, and what each screen shows. Rounds are played with random keys beside a plain model that counts the people for itself, so every percentage has to have the counts of its own slice and measure. The model also checks which keys u takes back or passes over, the table, the opinion, the signs and costs, the verdicts and the recap's labels and tallies.
- That q opens its question, that only y quits there, that the screen comes back exactly as it was drawn, and the seed that's printed.
- That Enter stays on the recap, and that Esc and Enter bring back the funder's reply and the recap exactly as they were drawn.
- That a key pressed with Alt does nothing. Each is tried on each screen.
- That no screen gives away the truth or next year early, by its words or its colors, or shows more of the sister charity than you asked about.
- That next year's people and the sister charity's are new, and that no two rounds have the same people.
- That a seed deals the rounds that it did before there were opinions, for five seeds.
- That every screen fits in 80 by 24.
- The funder's reason for a flop, the game's total, the rest of the rule for titles, and the career screen.
- Everything about how often: that a third of effects are on two traits, that the people who are drawn follow their chances, that luck earns stars as seldom as it should, and that a claim is backed up about as often as it holds.
- That the game is fair: a careful scripted player averages at least 70 marks a round, one who always says that nothing works 50, and a cherry picker at most 40.
