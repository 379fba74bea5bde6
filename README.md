# Find a Flattering Number

This is a terminal game for grant writers. It shows how easy it is to slice a program's results until something looks impressive, and how seldom that holds up a year later.

You write the grants for an invented charity, which has a table of 1,600 participants and a proposal due tomorrow. A coin toss decided who got help. In some of the five rounds the help really works for some people, and in the others there's only luck. Your job is to tell which. Every game has a round of each kind, so if the first four are all of one kind, you can work out the fifth.

## Running it
Build it with `stet build`, and run it in a terminal of at least 80 by 24:

    tmp/main             # a new game
    tmp/main --seed 5    # the same five rounds every time

## Playing a round
1. Narrow the participants by age, town, season, pet, drink and travel. The people who are left are a *slice*, and the screen compares those who got help with those who didn't, on three measures.
2. Bookmark up to three claims. You can claim any measure on which the helped group is at least a point ahead.
3. Send your claims to the funder, or declare that nothing works. You can't take either back. Twice a game, you can get a second opinion first.
4. The funder tests your claims on a fresh year, and gives you up to 100 marks.
5. A recap shows the truth, and how many slices you tried.

### An example
Run `tmp/main --seed 5`, and press Enter to open the results. Press ↓ to choose Town, → three times to reach Crumley, and b to bookmark the claim. Among the rest, you'll see:

```text
── This year: 397 of 1,600 people ──────────────────────────────────────────────
 ▸ Happier    helped   ██████████████··········· 55% (115/210)  +19 ★★★
              no help  █████████················ 36% (67/187)
── Your proposal ───────────────────────────────────────────────────────────────
 ▸ 1 +19 ★★★  55% (115/210) v 36% (67/187)  Happier: Crumley
```

Press s and Enter to send the proposal, and Enter again to open next year's result:

```text
 “With our help, people in Crumley are 19 points more likely to cheer up!”
   You saw    helped 55% (115/210)   no help 36% (67/187)    +19 ★★★
   Next year  helped 45% (87/195)    no help 29% (55/190)    +16 ★★
   HELD       “Remarkable. It happened again.”

 95 of 100 marks
```

Press Enter once more for the recap. This claim was real, but on the way to it you passed a star that was only luck:

```text
 Help really does make people in Crumley 20 points more likely to cheer up. It
 does nothing else.
 You tried 4 slices. On 3 measures each, that's 12 comparisons.
 ★ 1 looked impressive by pure luck. Of those, 0 would have held next year.
```

Press Space for the next round, or q and y to quit.

## Keys
| Key | What it does |
|-|-|
| ↑ ↓ | Choose a trait |
| ← → | Narrow by that trait |
| Tab, Shift-Tab | Choose which of the three measures to boast of |
| c | Go back to everyone |
| t | See the people in the slice |
| b or Space | Bookmark the claim, or drop it |
| 1 2 3 | Go to a bookmark |
| u | Undo your last move |
| o | Get a second opinion, or see this round's again |
| s | Send the proposal |
| n | Declare that nothing works |
| ? | Help |
| q | Quit, once you confirm with y |

Once you've answered, Enter opens the funder's results one at a time, and then the recap, where it stops. There, Esc shows the funder's reply again, and Enter comes back. Space carries on to the next round, or to your career.

Nothing is saved, so q asks first. Any key but y goes back to where you were, and y quits and prints the seed with which to play the same rounds again. Ctrl-C anywhere, and q on the career screen or in a window that's too small, quit at once and print nothing.

A key pressed with Alt (Option on a Mac) does nothing, except that it goes back from the question that q asks, even if it's Alt-y. A terminal sends Alt and a key as Esc and then that key, so the game can't tell them from an Esc that's followed within 50 ms by that key, and ignores both. That can happen over a slow connection, or in a script that types ahead.

## Undoing
While you're browsing, u takes back your last *move*, which is a key that changed the slice, the measure or the bookmarks. The ▸ returns to the trait that it was on, and a dropped claim to its place in the list. Press u again to go further back, as far as the start of the round. It passes over every other key, and costs no marks. There's no redo.

You can't unsee results, so a slice that you take back still counts as tried, and a second opinion stays spent, with its signs.

## Marks
A *lead* is how many percentage points the helped group is ahead. It gets one, two or three stars if luck alone would do as well less than 1 time in 20, 100 or 1,000.

- A claim holds if next year it gets a star, with at least half of the lead that you claimed.
- Your best claim that holds earns 5 marks for each point that you claimed, up to 100. Each flop costs 20, unless a second opinion changes that, and a round never goes below 0.
- A claim that's lucky twice keeps its marks, since the funder can't know.
- Declaring that nothing works earns 100 if no effect was planted, and otherwise 0.

## Second opinions
In each round, a sister charity has run the same program with 1,600 other people, and the same truth applies to them. Press o and Enter to put your bookmarks to the funder's test on those people. You get two opinions a game, and at most one a round. Asking costs no marks, but the funder hears of it:

| Sign | At the sister charity | A flop costs |
|-|-|-|
| ✓ Backed up | The claim passed the funder's test | nothing |
| ? Too few to say | One of the two groups was empty | 20 |
| ✗ Not backed up | It didn't pass | 40 |
| No sign | It's unchecked, since it wasn't bookmarked when you asked | 20 |

Next year alone decides whether a claim holds, and the best one that holds is paid whatever its sign. After asking, you can go on slicing, dropping and bookmarking, and o shows the same opinion again for free. The recap says how the claims that you asked about and didn't send would have done. They earn and cost nothing.

## Titles
A *miss* is a round with a real effect in which you said that nothing works. A flop counts here even if it cost nothing. A claim that you sent was *luck* if its recap said "Only luck" or "Lucky twice", and otherwise it was *real*, even if only partly, or if it flopped. The first of these that fits gives your title:

1. **Professional Skeptic,** if you said that nothing works in all five rounds, whatever your marks.
2. **Shrinking Violet,** if you have under 200 marks, and either no flop at all, or more misses than rounds with a flop. A round with several flops counts once.
3. **Charmed Life,** if you have 350 marks or more, and none of your claims was real.
4. **Funder's Darling** from 450 marks, **Trusted Pair of Hands** from 350, **Hopeful Applicant** from 200, **Cherry Picker** from 100, and otherwise **Data Torturer.** A Funder's Darling who sent a claim that was luck is told so.

## What's proved
The proofs are about the game's state. That each key does the right job, and that the screen shows the result, is only tested. Most of the proofs don't rule out a crash, and they rely on Stet's libraries.

- Each round comes from the seed alone. Until the game is over, no key changes the truth or anyone's results, or takes back an opinion or an answer.
- A game has five rounds, with at least one of each kind. Help changes nobody's chances except where an effect was planted.
- A comparison counts just the people in its slice. Its percentages are those counts, rounded, its lead is within a point of the exact gap, and its stars follow the chi-squared test with Yates's correction.
- The funder tests just your bookmarks, at most three, on next year's people. Whether a claim holds, and a round's marks, are as given above.
- An opinion tests just the claims that were bookmarked when you asked, on the sister charity's people. You get at most one a round and two a game.
- The recap counts just the slices that you've been to, once each. It calls a lead or a claim luck only if no real effect reached anyone who was counted in it this year.
- Undoing a move restores the trait, slice, measure and bookmarks, and hides no slice or opinion. Opening and answering the question that q asks changes nothing else. On the funder's reply and the recap, only Space on the recap finishes the round.
- You aren't a Cherry Picker or a Data Torturer without a flop, or a Trusted Pair of Hands or a Funder's Darling without a real claim. A Funder's Darling is told about luck just when a claim was luck.

Three rules are checked as the game runs instead: a round is answered before the next begins, a game is over before it gives a title or restarts, and a year has at most a million people.

## What's only tested
- The keys and screens are tested, partly by playing random keys beside a plain model that counts the people for itself. Every percentage has to have its counts, Alt has to do nothing, and every screen has to fit in 80 by 24.
- Tests check that no screen gives away the truth, next year, or more of the sister charity than you asked about.
- The rest of the rule for titles is tested, and so are the game's total and the funder's reason for a flop.
- Everything about chance is tested: each year's people are new and follow their chances, luck earns stars as seldom as it should, and a claim is backed up about as often as it holds. Five seeds are checked to deal the rounds that they always have.
- Scripted players test that the game is fair. A careful one averages at least 70 marks a round, one who always says that nothing works averages 50, and a cherry picker averages at most 40.
