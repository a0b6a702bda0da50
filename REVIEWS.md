# Reviews

## 2027-01-09, of 0294849
**No bug found.**

### What was tried
All of it was on the built page, in Chromium.
- **77 random games at the six parties, against a separate model.** Each danced and went back three times, with a second tab open, and with marks, the butler and reloads on the way. The counts, bubbles, refused dinners, ink, odds, outcomes and records all agreed. So did 879 hints, with their choice and their shortest reason, and 206 scores, each against a trial of every seating.
- **Going back** in seven windows from 320 to 1920 px wide, two of them a phone on its side. The tables always came into view, with the focus. Also a link that resumes or replaces a game that was gone back into, and switching among six finished parties.
- **Doing things twice:** double clicks, double taps and a held Enter. Also dragging by mouse and by finger, and 13 odd or broken links.
- **Saves** that were cut short, empty or broke a rule, and full storage. Each got a notice.
- **Long games** of one swap a dinner, up to 100 dinners at the Masquerade. A hint took at most 0.25 s, and the review 1.5 s. README.md's contrived 17-second game wasn't reproduced.

### For the owner to decide
These were all seen, and none is counted as a bug.
1. **A slow double press on To the dance can lose the game.** On a desktop or a tablet, Strike up the band comes up in the same place, and doesn't ask. At the vicarage's invitation 1, in an 800 by 1100 window, serve, and tap To the dance twice, half a second apart. The dance is lost and the couples are shown, so that deal can set no record. A quicker second tap is ignored. On a phone, the same slow double tap on Try again from here can serve the dinner.
2. **A second browser makes any record easy.** Lose a deal in one browser, open its link in another, serve once and line up the couples. That gives "Best 1 · Unaided 1" for good, and needs only a private window. README.md says that cheating is possible.
3. **The diary can be silent about a mark that can't be right.** At that invitation, serve, swap Basil with Greta, Dev with Hugo, and Felix with Leela, and serve. A heart for Basil and Iris gets no warning, though dinner 2 rules it out. Hint finds it, at the cost of the Unaided record. README.md says so, but How to play doesn't say that a mark with no warning may still be wrong.
4. **How to play says "A table with no couples is crossed out for you", but Odile's never is.** At the Riviera's invitation 7, her first table has no couples, she says Even, and its squares stay blank. That's the right play, but a player who trusts the sentence could infer that she has two couples.
5. **A link that has lost its invitation number gets no notice.** `/?party=hunt` and `/?party=hunt&amp;invitation=5` open the page as if there were no link. The other broken links get "That invitation is smudged".
6. **Two tabs that save within about 5 ms can lose one move, with no notice.** It took a script to do it, and at 50 ms nothing was lost.

## 2027-01-09, of 1a483dd
**No bug found.** This review looked where the one above didn't.

### What was tried
All but the draw was on the released page, in Chromium. There was no screen reader, real phone or other browser.
- **Stale drawing.** Two tabs shared 1,425 random moves. At 369 points, the text and attributes of their game were compared with a freshly loaded tab's, apart from what belongs to one tab, such as a hint. They always agreed.
- **Upgrades.** Games and records made on four older builds, from the first that was recorded in saved/, came through unchanged. An old tab that was left open didn't wipe out Practice or a hint. Where it couldn't save, it said so.
- **Leaving and coming back:** Back and Forward, a frozen tab, a browser restart, and a link's question that was answered after another tab had moved.
- **Storage** that's blocked, or full and then freed. Play went on with a notice, and the unsaved dinner was saved once there was room. Share also copied the right link without HTTPS.
- **The draw,** for all million invitations at each party. Every pairing comes up, and the counts are as even as chance would give.
- **Handling:** a game by keyboard alone, quick presses on a square, and a drag that's interrupted by scrolling, resizing, Escape or another tab's dance.
- **Looks:** dark mode, forced colors, a 24 px default font, and dialogs in a window 320 px high.
- **A processor slowed six times,** in nine-dinner games at the three largest parties. A hint took at most 0.7 s, and the review 2 s.

### For the owner to decide
These were all seen, and none is counted as a bug.
1. **Rubbing out a cross on the floor changes the line-up, and can lose the dance.** At the vicarage's invitation 1, serve, swap Basil with Greta, Dev with Hugo, and Felix with Leela, and serve. Cross out Ada and Iris, and go to the dance, where the line-up would win. Press that square twice to blank it. It's a heart on the way, so Ada leaves Greta for Iris, and stays there though the notebook has no marks. On a phone she's off the screen at the time. Strike up the band then says "You parted Ada and Greta". README.md says that a heart brings its couple together, but a square has no other way from a cross to a blank.
2. **The butler costs the Unaided record without a warning beside his button.** Hint, just above him, has one, so he looks like the free choice. Ring before the first dinner, when he can tell nothing about anyone, dismiss him, and win. The outcome says "with the butler’s help", and there's no Unaided record. How to play does mention it.
3. **With forced colors, as in Windows' high contrast, the review's piles vanish.** A few loose numbers are left, above "The red one is what the aunts did say". A hint's mistake isn't lit, and in a light theme the aunts' names are pale yellow on white.
4. **A click that slips 6 px drops the guest who was picked.** Pick Ada, and click Kit while the mouse moves that far. Nobody is swapped, and Kit is picked in her place.
5. **The keyboard's focus is left on nothing** after Serve dinner, Erase and Play again. Chromium's Tab goes on from nearby, but a screen reader may lose its place.
