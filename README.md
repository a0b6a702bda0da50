# The Aunts Count Blushes

A logic puzzle for the browser. Twelve guests include several secret couples. You seat them at small tables, and after each dinner an aunt says how many couples sat at hers, but never who. Find the couples in as few dinners as you can, and pair everyone up for the one dance. There are six parties, and the last three have Aunt Odile, who only says whether her number was odd.

- **Seat the guests** by picking two, or by dragging one onto another, and serve dinner.
- **Work it out** from the diary, with crosses and hearts in the notebook, which warns if you mark more couples than the party has. If you're stuck, ask for a hint, which gives one step and its reason. If you'd rather just choose the seatings, ring for the butler, who inks in what's certain and gives the odds for the rest.
- **Call the dance.** You win if every couple dances together. The unattached may dance with one another in any way.
- **Read the review,** which scores each dinner, and shows a more even seating if there was one. From there you can go back to any dinner, and try again.

Games and records are kept in the browser, and its tabs share them. A move that's meant for a game which another tab has since changed is refused, with a notice. A save that can't be read gives way to a new season, also with a notice. Share copies a link that gives a friend the same couples.

After a shuffle, **Undo shuffle** brings every guest back to their chair from before it, or from before the first of several in a row, and changes nothing else. The offer ends once it's used, or with a swap, a dinner, going to the dance or a change of game, in any tab. It outlasts marks, hints and the butler. It's only made in the tab that shuffled, so a reload or another tab's shuffle ends it too.

A dinner can't be served if it only repeats an earlier one's companies, even under other aunts, unless Odile's company is different. The prompt names the latest such dinner, until only one pairing is left. An older save that has such a repeat keeps it.

A deal is a party with its invitation number. Once a dinner has been served in a deal, any game that begins it again in this browser is **practice**. The heading and the outcome say so. It's played, judged and reviewed as usual, but changes no record in Parties. A link that only resumes a party's present game doesn't make it practice. An older save's games count as played if they've had a dinner, but it doesn't know of those that it had already dropped.

Start over asks first if anything has been done in a game that isn't finished. A link asks then too, and also before it replaces a finished game. The line-up is kept while you go back to dinner, though going to the dance again brings together every couple that has a heart. On the floor, the butler only brings together those that he's certain of.

It's written in Stet, whose pages are experimental, and it has been tried only in Chromium.

    stet run --watch    # serves it at http://127.0.0.1:8080
    stet test
    stet prove
    stet release        # writes site/dist, to be served at the top of a site

## Hints
**Hint** works from the first dinner until the band strikes up, so also on the floor, but not while the butler is present.

A pencil mark is *sound* if it's true of every pairing still possible, a *mistake* if it's true of none, and otherwise a *guess*. Marks under ink are ignored, but a cross still counts when a heart in its row has made it faint. A hint takes as *given* the ink, the sound marks and the party's rules. It never rests on a guess, and outlines any that there are. Its *reason* is the fewest reports that prove it, with what's given, or if more than three are needed, some of which none can be spared. They're shown oldest first.

The hint is the first of these that applies:
1. **A mistake,** with hearts and rings before crosses, and then in reading order. Rub it out blanks that square alone.
2. **A step,** which narrows one guest's choices further than the ink and sound marks show, or finds a heart or ring that isn't drawn yet. A sound heart shows that its guests have nobody else. It's the step that needs the fewest reports, then leaves the fewest choices, then whose guest is first in the alphabet, or any step if all need more than three. Tell me names the choices. Pencil it in draws the heart or ring if there's one choice, and otherwise crosses out the rest of the row. On the floor that heart brings its couple together, as any other does.
3. **Nothing more follows,** or with one pairing left, the notebook is complete.

A hint closes when the marks, the dinners or the game change in any tab, when the butler comes, and when the band strikes up. It stays through swaps, shuffles and going to the floor and back. It's only shown in the tab that asked, until a reload.

Hints cost no dinners or roses, but a game in which any has been shown can't set an Unaided record. Its outcome says "with hints", unless the butler was called too. Older saves have had no hints.

## Going back to a dinner
After a win or a loss, every dinner in the review has **Try again from here**, which seats the guests as they were at it. A more even seating has **Try this seating**, which seats them at the tables that it shows. Neither asks first.

Either one goes back to just before that dinner was served, with the same couples. The earlier dinners stay. That dinner, the later ones, the line-up and the pencil marks are gone, and nothing is served until you serve it. In the tab where it was pressed, the tables come into view and get the keyboard's focus.

The dance has given the couples away, so the game that follows is **practice**, even from dinner 1. A record that the finished game set still stands. The butler leaves, but the help that was had isn't forgotten, since the kept dinners may owe something to it. So the next outcome still says "with the butler’s help" or "with hints".

## How a dinner is scored
A seating sorts the pairings that were still possible into piles, one for each set of reports that the aunts might give. That split is as good as `total² / Σ pile²` equal piles. The score is the number of those beyond the first, as a percentage of the same for the most even seating of all. So it doesn't depend on what the aunts then said, and a dinner that could teach nothing gets 0.

The review tries every way to divide the guests among the tables, apart from mirror images of ones that it has tried. So a score of 100 means that no seating was more even.

## The rules that it keeps
These are proved, in site/src/rules, of every call that returns:
- **Nobody has two sweethearts,** in the secret or in any pairing that's considered. That the shuffle which draws the secret gives such a pairing is checked on every call.
- **Every report is true** of the couples among the guests at that table, and gives their exact number unless the aunt is coy. So is the one in an aunt's bubble, of the guests who are now with her, and she has one just when she has seen that company at a dinner.
- **No move changes the secret or an earlier report.** That covers every method of an `Evening`, every move that the page passes to the `Season`, and the replay that rebuilds the game. Only serving adds a dinner, which has the seating as planned, and nothing changes after the dance. Going back isn't a move: like starting over, it replaces the finished game with another.
- **Going back keeps the couples, and just the earlier dinners,** each with the seating and the reports that it had. The possibilities are then those that the kept dinners leave. The new game has the seating that was asked for, no marks, no line-up and no butler present, and keeps nothing else but whether help was had. So the rules below for bubbles, ink and hints apply to the kept dinners alone. It only happens after the dance, and the new game is always practice. That each button passes the right dinner and seating is only tested.
- **A dinner is refused just when one earlier dinner had the same companies,** under whichever aunts, and Odile, if she's there, had the same company as now. Such a dinner could have taught nothing, whoever the couples are: any two pairings that gave the same reports then would give the same reports now.
- **The player's work stays as it was left.** Only marking, erasing and taking a hint change the pencil marks, and marking a square loses no other square's mark, apart from a heart that one of its guests had. Only a swap, a shuffle or its undoing changes the planned seating. Only a swap or lining couples up changes the line-up, and lining up parts no partners unless one of them is in those couples. A game that isn't under way is finished or untouched. That the page asks before it replaces one is only tested.
- **Undo shuffle changes only the planned seating,** and so never a dinner, a mark or the line-up. It doesn't replace a seating that differs from the shuffled one, or another deal's. That the page remembers the right seating, and when it makes the offer, are only tested.
- **A move, a dance, a fresh start or going back is accepted just when the saved evening is the one that it was meant for.** That the page passes the evening which it was showing, or asking about, is only tested.
- **The remaining possibilities include the truth.** They are just the pairings, with the party's number of couples, that fit every report, and none is listed twice.
- **The notebook's ink is never wrong,** with the butler or without him, whatever is pencilled in. Without him, and until the dance, two guests are crossed out just when they've shared a table with no couples. He inks in all that the possibilities agree on, and his odds are exact counts of them, which are rounded to the nearest percentage from 1 to 99.
- **A hint is never wrong, and follows from just its reports and what's given.** Those are reports that the aunts really made, and the hint is true of every pairing that fits them, the ink, the sound marks and the party's number of couples. It points out a mistake just when there is one, and its guesses are just the marks that are guesses. That its reason is the shortest, and that the right mistake or step is chosen, are only tested.
- **Taking hint after hint always ends.** Each one that's taken rubs out a mistake or draws a new sound mark, and loses no mark that isn't a mistake. Once there's none to take, no mistake is left outside the ink, and the notebook shows all that the butler would ink. Neither having a hint nor taking one stops a shuffle from being undone.
- **The aunts name nobody.** Until the dance, two secrets that give the same reports give the same possibilities, bubbles and ink, with the butler or without him, and with the same marks they give the same hint. That the page shows nothing else of the secret is only tested.
- **The dance is won just when every secret couple dances together,** and those are the couples that the aunts reported on. So a host who lines up the last possible pairing wins. A win within par gets three roses, one within two more dinners gets two, any other gets one, and a loss gets none.
- **A win is recorded once, unless it's practice, and nothing else is.** It has the number of dinners served, and is unaided only if the butler was never called in that evening and no hint was noted in it. No move forgets either, and nor does going back. That the page notes each hint before it shows it is only tested. A party's record is the fewest dinners among its wins. Visiting a party, starting it over or going back changes no record. None of those, nor a move or a dance, changes another party's evening.
- **A practice game never changes a record, and the first game of a deal is never practice.** A new season has no spent deals. A deal is spent just when a game that had a dinner in it is replaced, and it stays spent. That a game is practice just when its deal is spent is a definition, which is tested against a model.
- **Each dinner is scored on the pairings that were possible before it,** and so is the seating that it's compared with. The score owes nothing to the secret, or to what the aunts said at that dinner or later. A pile's size is the number of those pairings that would give its reports, and the piles add up to them all.
- **A score follows the formula above,** rounded down. It's from 0 to 100, is 0 for a single pile, is never 100 if the review shows a better seating, and is never lower for a more even split of the same pairings against the same best. That no seating is more even than the review's best is only tested.
- **No two guests share a chair,** and a swap moves only its two guests.

The claims share a few small definitions with the code, which are checked by examples: which chairs a table has and who is in them, who is in a couple, what a report's words allow, what a pencil mark says and shows and when it's sound or a mistake, when a hint may be had, which places on the floor are partners, what a new or a finished evening is, and the sums of the piles and of their squares. What `stet prove` lists as assumed is that some functions which the claims call do return.

The proofs stop at the edge of rules/. That each button makes the right move, and that play.stet hands each rule the right values, is only tested. A saved game is checked as it's loaded, for a shared chair or a heart that's on only one guest.

These are only tested:
- The six parties' tables and par, that the secret is drawn fairly, that each new game gets a freshly drawn invitation number, and that the first version's saves and links keep their meaning.
- That the search finds the most even seating. It's compared with a plain trial of every seating late in each of the six parties, and its shortcut for guests who have always sat together is compared with going without. The first dinner isn't searched, since all first seatings are alike.
- That a hint is the one that the rules above choose. Hints are taken to the end in games of one to ten dinners at every party, and each is compared with a plain model. When a hint closes is tested on the page. Its speed is only measured by hand: under half a second in the hardest ten-dinner games that were tried. It grows with the cube of the reports, and a contrived game of 100 dinners took 17 seconds.
- That the page gives nothing away. play.stet doesn't hand the views the secret until the dance, though they could work it out from the evening's seed. A test plays two secrets with the same reports side by side, at three parties, with the butler and without him. It compares all the text, but only some of the attributes.
- What a press does to its own square, and the diary's warnings about pencil marks. Marks that are right get no warning. But it looks at one table at a time, so marks can be wrong without one.
- All that the page draws and does, including dragging, the keyboard and its focus, saving, two tabs, links and fitting a phone.

The secret comes from a seed that's in the saved game and in the link, so someone who wants to cheat can.

## The code
| In site/src | What it has |
|-|-|
| rules/ | The game, with no vars or views. Start with pairing, dinner and game. For hints, start with hint |
| play.stet, invitation.stet | The page's state, and the links that share it |
| views/ | The views, each with its styles |
| cast.stet, floor_plan.stet, words.stet | The faces, where things are drawn, and shared phrases |

It uses Stet's look, icons, dialogs, toasts and tooltips, and extra/sortable's `dragging`. It leaves these parts:
- **extra/data_table and its grid** show records to sort, filter and edit as text. The notebook is a fixed, mirrored square of marks, and the diary and the review are pictures in the order of the dinners.
- **extra/sortable's lists** insert a row among others. Here two guests change places round a table in an SVG.
- **extra/undo** keeps a history to go back and forth in. Undo shuffle remembers just one seating, and has no redo.
