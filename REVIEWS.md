# Reviews

## 2027-01-09, of 0294849
**No bug found.**

### What was tried
All of it was on the built page, in Chromium.
- **77 random games at the six parties, against a separate model.** Each danced and went back three times, with a second tab open, and with marks, the butler and reloads on the way. The counts, bubbles, refused dinners, ink, odds, outcomes and records all agreed. So did 879 hints, with their choice and their shortest reason, and 206 scores, each against a trial of every seating.
- **Going back** in seven windows from 320 to 1920 px wide, two of them a phone on its side. The tables always came into view, with the focus. Also a link that resumes or replaces a game that was gone back into, and switching among six finished parties.
- **Doing things twice:** double clicks, double taps and a held Enter. Also dragging by mouse and by finger, and 13 odd or broken links.
- **Saves** that were cut short, empty or broke a rule, and full storage. Each got a notice.
- **Long games** of one swap a dinner, up to 100 dinners at the Masquerade. A hint took at most 0.25 s, and the review 1.5 s. README.md's contrived 17-second game wasn't reproduced.

### For the owner to decide
These were all seen, and none is counted as a bug.
1. **A slow double press on To the dance can lose the game.** On a desktop or a tablet, Strike up the band comes up in the same place, and doesn't ask. At the vicarage's invitation 1, in an 800 by 1100 window, serve, and tap To the dance twice, half a second apart. The dance is lost and the couples are shown, so that deal can set no record. A quicker second tap is ignored. On a phone, the same slow double tap on Try again from here can serve the dinner.
2. **A second browser makes any record easy.** Lose a deal in one browser, open its link in another, serve once and line up the couples. That gives "Best 1 · Unaided 1" for good, and needs only a private window. README.md says that cheating is possible.
3. **The diary can be silent about a mark that can't be right.** At that invitation, serve, swap Basil with Greta, Dev with Hugo, and Felix with Leela, and serve. A heart for Basil and Iris gets no warning, though dinner 2 rules it out. Hint finds it, at the cost of the Unaided record. README.md says so, but How to play doesn't say that a mark with no warning may still be wrong.
4. **How to play says "A table with no couples is crossed out for you", but Odile's never is.** At the Riviera's invitation 7, her first table has no couples, she says Even, and its squares stay blank. That's the right play, but a player who trusts the sentence could infer that she has two couples.
5. **A link that has lost its invitation number gets no notice.** `/?party=hunt` and `/?party=hunt&amp;invitation=5` open the page as if there were no link. The other broken links get "That invitation is smudged".
6. **Two tabs that save within about 5 ms can lose one move, with no notice.** It took a script to do it, and at 50 ms nothing was lost.
