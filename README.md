# The Aunts Count Blushes

A logic puzzle for the browser. Twelve guests include several secret couples. You seat them at small tables, and after each dinner an aunt says how many couples sat at hers, but never who. Find the couples in as few dinners as you can, and pair everyone up for the one dance. There are six parties, and the last three have Aunt Odile, who only says whether her number was odd.

- **Seat the guests** by picking two, or by dragging one onto another, and serve dinner.
- **Work it out** from the diary, with crosses and hearts in the notebook, which warns if you mark more couples than the party has. If you're stuck, ask for a hint, which gives one step and its reason. If you'd rather just choose the seatings, ring for the butler, who inks in what's certain and gives the odds for the rest.
- **Call the dance.** You win if every couple dances together. The unattached may dance with one another in any way.
- **Read the review,** which scores each dinner, and shows a more even seating if there was one. From there you can go back to any dinner, and try again.

Games and records are kept in the browser, and its tabs share them. A move that's meant for a game which another tab has since changed is refused, with a notice. A save that can't be read gives way to a new season, also with a notice. Share copies a link that gives a friend the same couples.

A mouse press that never leaves the guest on whom it began is one click on them, however it wobbles. Once it leaves their face and card it's a drag, which puts down whoever was picked.

After a shuffle, **Undo shuffle** brings every guest back to their chair from before it, or from before the first of several in a row, and changes nothing else. The offer ends once it's used, or with a swap, a dinner, going to the dance or a change of game, in any tab. It outlasts marks, hints and the butler. It's only made in the tab that shuffled, so a reload or another tab's shuffle ends it too.

A dinner can't be served if it only repeats an earlier one's companies, even under other aunts, unless Odile's company is different. The prompt names the latest such dinner, until only one pairing is left. An older save that has such a repeat keeps it.

A deal is a party with its invitation number. Once a dinner has been served in a deal, any game that begins it again in this browser is **practice**. The heading and the outcome say so. It's played, judged and reviewed as usual, but changes no record in Parties. A link that only resumes a party's present game doesn't make it practice. An older save's games count as played if they've had a dinner, but it doesn't know of those that it had already dropped.

**Strike up the band** dances at once, with no question. So it's always to one side of where To the dance was, and a second press there, however late, can't end the game. Back to dinner takes that side.

Start over asks first if anything has been done in a game that isn't finished. A link asks then too, and also before it replaces a finished game. The line-up is kept while you go back to dinner, though going to the dance again brings together every couple that has a heart. On the floor, the butler only brings together those that he's certain of.

A heart that's drawn on the floor, by hand or from a hint, brings its couple together. If the very next change to the game is pressing that heart away, on either of its squares, everyone goes back to where they stood just before it. So rubbing out a cross, which is a heart on the way, leaves the line-up as it was. **That only holds in the tab that drew the heart, until a reload.** Any other change ends it, in any tab and even if it's reversed, including a game's first hint or a visit to another party. Otherwise rubbing out a heart moves nobody, and Erase and Rub it out never do.

It's written in Stet, whose pages are experimental, and it has been tried only in Chromium.

    stet run --watch    # serves it at http://127.0.0.1:8080
    stet test
    stet prove
    stet release        # writes site/dist, to be served at the top of a site

## Hints
**Hint** works from the first dinner until the band strikes up, so also on the floor, but not while the butler is present.

A pencil mark is *sound* if it's true of every pairing still possible, a *mistake* if it's true of none, and otherwise a *guess*. Marks under ink are ignored, but a cross still counts when a heart in its row has made it faint. A hint takes as *given* the ink, the sound marks and the party's rules. It never rests on a guess, and outlines any that there are. Its *reason* is the fewest reports that prove it, with what's given, or if more than three are needed, some of which none can be spared. They're shown oldest first.

The hint is the first of these that applies:
1. **A mistake,** with hearts and rings before crosses, and then in reading order. Rub it out blanks that square alone.
2. **A step,** which narrows one guest's choices further than the ink and sound marks show, or finds a heart or ring that isn't drawn yet. A sound heart shows that its guests have nobody else. It's the step that needs the fewest reports, then leaves the fewest choices, then whose guest is first in the alphabet, or any step if all need more than three. Tell me names the choices. Pencil it in draws the heart or ring if there's one choice, and otherwise crosses out the rest of the row. On the floor that heart brings its couple together, as any other does.
3. **Nothing more follows,** or with one pairing left, the notebook is complete.

A hint closes when the marks, the dinners or the game change in any tab, when the butler comes, and when the band strikes up. It stays through swaps, shuffles and going to the floor and back. It's only shown in the tab that asked, until a reload.

Hints cost no dinners or roses, but a game in which any has been shown can't set an Unaided record. Its outcome says "with hints", unless the butler was called too. Older saves have had no hints.

The butler costs the same. The notes beside Hint and Ring for the butler say so, and a screen reader hears each with its button. In a practice game, both say instead that help costs nothing.

## Going back to a dinner
After a win or a loss, every dinner in the review has **Try again from here**, which seats the guests as they were at it. A more even seating has **Try this seating**, which seats them at the tables that it shows. Neither asks first.

Either one goes back to just before that dinner was served, with the same couples. The earlier dinners stay. That dinner, the later ones, the line-up and the pencil marks are gone, and nothing is served until you serve it. In the tab where it was pressed, the tables come into view and get the keyboard's focus.

The dance has given the couples away, so the game that follows is **practice**, even from dinner 1. A record that the finished game set still stands. The butler leaves, but the help that was had isn't forgotten, since the kept dinners may owe something to it. So the next outcome still says "with the butler’s help" or "with hints".

## How a dinner is scored
A seating sorts the pairings that were still possible into piles, one for each set of reports that the aunts might give. That split is as good as `total² / Σ pile²` equal piles. The score is the number of those beyond the first, as a percentage of the same for the most even seating of all. So it doesn't depend on what the aunts then said, and a dinner that could teach nothing gets 0.

The review tries every way to divide the guests among the tables, apart from mirror images of ones that it has tried. So a score of 100 means that no seating was more even.

## The rules that it keeps
These are proved of the game's rules, in site/src/rules, except where they say otherwise. **The page itself is only tested:** that each button makes the right move in the game on screen, and that the page shows what the rules answer.

The couples and the reports:
- **Nobody has two sweethearts,** in the secret or in any possible pairing. The draw of the secret is checked for that on every call.
- **No two guests share a chair,** and a swap moves only its two guests.
- **Every report is true.** It gives the exact number of couples at that table, or from Odile, whether it's odd. An aunt has a bubble just when she has seen her present guests together at a dinner, and it's true of them.
- **The remaining possibilities include the truth.** They're just the pairings that have the party's number of couples and fit every report, and each is counted once.
- **The aunts name nobody.** Until the dance, two secrets that give the same reports give the same possibilities, bubbles and ink, and with the same marks, the same hint.

Playing:
- **No move changes the couples or an earlier report.** Only serving adds a dinner, which has the seating as planned. Nothing changes after the dance. Starting over and going back aren't moves, since they replace the game with another.
- **A dinner is refused just when one earlier dinner had the same companies,** under whichever aunts, and Odile, if she's there, had the same company as now. Such a dinner could have taught nothing, whoever the couples are.
- **Within a game, your work stays as you left it.**
  - Only marking, taking back a heart, erasing and taking a hint change the pencil marks. Marking a square loses no other mark, apart from a heart that one of its guests had.
  - Only a swap, a shuffle or Undo shuffle changes the planned seating.
  - Only a swap, bringing couples together or taking back a heart changes the line-up. Bringing a couple together parts no one but them and their partners.
- **Taking back a heart on the floor rubs out just that heart, and restores the line-up that was noted with it.** It does nothing to a game that differs from the one that the heart left. That the page notes the right line-up, and forgets it at the next change, is only tested.
- **Undo shuffle changes only the planned seating,** and never replaces one that has been changed since, or another deal's. Hints don't stop it.
- **Going back keeps the couples, and just the earlier dinners,** with their seatings and reports. The possibilities, bubbles, ink and hints then go by those dinners alone. The new game has the seating that was asked for, with no marks, line-up or butler present. It can only follow a dance, and is always practice.
- **A move, a dance, starting over or going back is refused if the saved game isn't the one that it was meant for.** But if two tabs save within a few milliseconds, one move can be lost without a notice.
- **Nothing that's done at one party changes another party's game.**

The notebook and hints:
- **The ink is never wrong,** whatever is pencilled in. Without the butler, and until the dance, two guests are crossed out in ink just when an aunt has said "No couples" of a table that they shared. Odile never says that.
- **The butler inks in all that the possibilities agree on.** His odds are exact counts of them, shown as the nearest percentage from 1 to 99.
- **A hint is never wrong, and follows from just its reports and what's given.** Those are reports that the aunts really made. It points out a mistake just when there's one that isn't under ink, and outlines just the guesses.
- **Following hint after hint always ends,** with no mistake left outside the ink, and the notebook showing all that the butler would ink. On the way, only mistakes are rubbed out, and only sound marks are drawn. That's proved of the advice. That Rub it out and Pencil it in carry it out in your notebook is only tested.

The dance, the records and the review:
- **The dance is won just when every secret couple dances together.** So if one pairing is left and you line it up, you win. A win within par gets three roses, one within two more dinners gets two, any other gets one, and a loss gets none.
- **Each win that isn't practice is recorded once, and nothing else changes a record.** A party's Best is the fewest dinners among its wins. Unaided counts just the wins with no butler and no hint. Once either is noted in a game, no move forgets it, and nor does going back.
- **A practice game never changes a record.** A deal is remembered as played just when a game that had a dinner in it is replaced, and it stays so. The first game of a deal is never practice, and every game of a played deal is, but that part is only tested.
- **Each dinner is scored on the pairings that were possible before it,** and so is the seating that it's compared with. The score owes nothing to the secret, or to what the aunts said then or later. Each pile has just the pairings that would give its reports.
- **A score follows the formula above,** rounded down, against the best seating that the review found. It's from 0 to 100, is 0 for a single pile, and is never 100 if the review shows a better seating. A more even split never scores less.

The proofs cover every call that finishes, and don't show that each one does. They also share a few small definitions with the code, which are only checked by examples:
- who is at a table, in a couple, or partners on the floor
- what a report's words allow
- what a pencil mark says, and when it's sound or a mistake
- when a hint may be had, and what a new or a finished game is
- the sums of the piles and of their squares

These are only tested:
- **That no seating is more even than the review's best.** The search is compared with a plain trial of every seating, late in each of the six parties, and with itself without its shortcut. The first dinner isn't searched, since all first seatings are alike.
- **That the right hint is chosen, and its reason is the shortest.** Hints are compared with a plain model, in games of one to ten dinners at every party. Their speed was only measured by hand: under half a second in the hardest ten-dinner games that were tried, and 17 seconds in a contrived game of 100 dinners.
- **That the page shows nothing else of the secret.** A test plays two secrets with the same reports side by side, at three parties, with the butler and without him. It compares all the text, but only some of the attributes.
- **Pencil marks:** what a press does to its own square, that the notebook shows just the marks that were made, and the diary's warnings. Marks that are right get no warning. But the diary looks at one table at a time, so marks can be wrong without one.
- **That help which would cost a record says so first.** A test presses each kind, wins, and compares the records with its note.
- **The parties and the draw:** the six parties' tables and par, that the secret is drawn fairly, and that each new game gets a freshly drawn invitation number.
- **Saves and links,** including the first version's. A save is checked as it's loaded, for a shared chair or a heart that's on only one guest.
- **The rest of the page,** such as asking before it replaces a game, that a second press on To the dance can't end one, when it offers Undo shuffle, noting a hint before showing it, closing it, telling a click from a drag, dragging, the keyboard, two tabs and fitting a phone.

The secret comes from the invitation number, which is in the saved game and in the link, so someone who wants to cheat can.

## The code
| In site/src | What it has |
|-|-|
| rules/ | The game, with no vars or views. Start with pairing, dinner and game. For hints, start with hint |
| play.stet, invitation.stet | The page's state, and the links that share it |
| views/ | The views, each with its styles |
| cast.stet, floor_plan.stet, words.stet | The faces, where things are drawn, and shared phrases |

It uses Stet's look, icons, dialogs, toasts and tooltips, and extra/sortable's `dragging`. It leaves these parts:
- **extra/data_table and its grid** show records to sort, filter and edit as text. The notebook is a fixed, mirrored square of marks, and the diary and the review are pictures in the order of the dinners.
- **extra/sortable's lists** insert a row among others. Here two guests change places round a table in an SVG.
- **extra/undo** keeps a history to go back and forth in. Undo shuffle remembers just one seating, and has no redo.
