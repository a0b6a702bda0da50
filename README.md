# The Aunts Count Blushes

This is a logic puzzle for the browser. Twelve guests include several secret couples. You seat them at small tables, and after each dinner an aunt says how many couples sat at hers, but never who. You try to find the couples in as few dinners as you can, and then pair everyone up for the one dance. There are six parties, and the last three have Aunt Odile, who only says whether her number was odd.

## Running it
It's written in Stet. Run these commands in this folder.

    stet run --watch    # serves the game at http://127.0.0.1:8080
    stet test           # runs the tests, some of them in Chromium
    stet prove          # proves the claims
    stet release        # writes site/dist, to be served at the top of a site

## A short game
Open <http://127.0.0.1:8080/?party=vicarage&invitation=1> in a browser that hasn't played it. This party has three couples, so 13,860 pairings are possible. Before each dinner, swap the guests that are listed, by picking one and then the other. Then press **Serve dinner**.

| Dinner | Swaps | Maud's table | Prudence's table | Winifred's table | Pairings left |
|-|-|-|-|-|-|
| 1 | None | Ada, Basil, Clara, Dev: **No couples** | Edith, Felix, Greta, Hugo: **No couples** | Iris, Jasper, Kit, Leela: **No couples** | 5,472 |
| 2 | Basil with Greta, Dev with Hugo, Felix with Leela | Ada, Clara, Greta, Hugo: **2 couples** | Basil, Dev, Edith, Leela: **1 couple** | Felix, Iris, Jasper, Kit: **No couples** | 10 |
| 3 | Clara with Basil, Hugo with Dev | Ada, Basil, Dev, Greta: **1 couple** | Clara, Edith, Hugo, Leela: **2 couples** | Felix, Iris, Jasper, Kit: **No couples** | 1 |

Dinners 1 and 2 show that Ada and Clara have Greta and Hugo between them. At dinner 3, everyone at Prudence's table is with their sweetheart. So Clara loves Hugo, Edith loves Leela, and Ada loves Greta.

In the notebook, press each of those couples' squares twice, to draw a heart. Press **To the dance**, and then **Strike up the band**. You get three roses, and the page says:

> **Every couple danced together!**\
> It took 3 dinners, 3 under par, without the butler.\
> You left nothing to chance.

The review then scores the three dinners 100, 68 and 54.

## What is proved
These are proved of the code in site/src/rules. [The finer rules](#the-finer-rules) explain the terms, and give the details.

The couples and the reports:
- **Nobody has two sweethearts,** in the secret or in any possible pairing. The draw of the secret is checked for that on every call.
- **No two guests share a chair,** and a swap moves only its two guests.
- **Every report is true.** It gives the exact number of couples at that table, or from Odile, whether it's odd. An aunt has a bubble just when she has seen her present guests together at a dinner, and it's true of them.
- **The remaining possibilities include the truth.** They're just the pairings that have the party's number of couples and fit every report, and each is counted once.
- **The aunts name nobody.** Until the dance, two secrets that give the same reports give the same possibilities, bubbles and ink, and with the same marks, the same hint.

Playing:
- **No move changes the couples or an earlier report.** Only serving adds a dinner, which has the seating as planned. Nothing changes after the dance. Starting over and trying again aren't moves, since they replace the game.
- **A dinner is refused just when it's a repeat,** and a repeat could have taught nothing, whoever the couples are.
- **Within a game, your work stays as you left it.**
  - Only marking, taking back a heart, erasing and taking a hint change the pencil marks. Marking a square loses no other mark, apart from a heart that one of its guests had.
  - Only a swap, a shuffle or Undo shuffle changes the planned seating.
  - Only a swap, bringing couples together or taking back a heart changes the line-up. Bringing a couple together parts no one but them and their partners.
- **Taking back a heart rubs out just that heart,** and restores the line-up that was noted with it. It does nothing to a game that differs from the one that the heart left.
- **Undo shuffle changes only the planned seating,** and never replaces one that has been changed since, or another deal's. Hints don't stop it.
- **Trying again keeps the couples, and just the earlier dinners,** with their seatings and reports. The possibilities, bubbles, ink and hints then go by those dinners alone. It only follows a dance, seats the guests as asked, clears [the rest](#trying-again), and is always practice.
- **A move, a dance, starting over or trying again is refused if the saved game isn't the one that it was meant for.**
- **Nothing that's done at one party changes another party's game.**

The notebook and hints:
- **The ink is never wrong,** whatever is pencilled in. Without the butler, and until the dance, two guests are crossed out in ink just when an aunt has said "No couples" of a table that they shared. Odile never says that.
- **The butler inks in all that the possibilities agree on.** His odds for the rest are exact counts, shown as the nearest percentage from 1 to 99.
- **A hint is never wrong, and follows from just its reports and what's given.** Those are reports that the aunts really made. It points out a mistake just when there's one that isn't under ink, and outlines just the guesses.
- **Following hint after hint always ends,** with no mistake left outside the ink, and the notebook showing all that the butler would ink. On the way, only mistakes are rubbed out, and only sound marks are drawn.

The dance, the records and the review:
- **The dance is won just when every secret couple dances together,** however the unattached are paired. So if one pairing is left and you line it up, you win.
- **Each win that isn't practice is recorded once, and nothing else changes a record.** Roses, Best and Unaided follow [their rules](#roses-and-records). Once the butler or a hint is noted in a game, no move forgets it, and nor does trying again.
- **A deal is remembered as played just when a game that had a dinner in it is replaced,** and it stays so.
- **Each dinner is scored on the pairings that were possible before it,** and so is the seating that it's compared with. The score owes nothing to the secret, or to what the aunts said then or later. Each pile has just the pairings that would give its reports.
- **A score follows [its formula](#the-review),** rounded down, against the best seating that the review found. It's from 0 to 100, is 0 for a single pile, and is never 100 if the review shows a better seating. A more even split never scores less.

The proofs cover every call that finishes, and don't show that each one does.

## What is only tested
- **The whole page is only tested.** That covers whether each button makes the right move, Rub it out and Pencil it in among them, and whether the page shows what the rules answer. It also covers the questions that the page asks, noting a hint before showing it, noting the right line-up with a heart, when a tab forgets a shuffle, a heart or a hint, clicks and drags, the keyboard, two tabs and fitting a phone.
- **The proofs share a few small definitions with the code,** and only examples check those:
  - who is at a table, in a couple, or partners on the floor
  - what a report's words allow
  - what a pencil mark says, and when it's sound or a mistake
  - when a hint may be had, and what a new or a finished game is
  - the sums of the piles and of their squares
- **No seating is more even than the review's best.** The search is compared with a plain trial of every seating, late in each of the six parties, and with itself without its shortcut.
- **The right hint is chosen, and its reason is the shortest.** Hints are compared with a plain model, in games of one to ten dinners at every party.
- **The page shows nothing else of the secret.** A test plays two secrets with the same reports side by side, at three parties, with the butler and without him. It compares all the text, but only some of the attributes.
- **A press gives its square the right mark,** the notebook shows just the marks that were made, and the diary never warns of marks that are right.
- **Help that would cost a record says so first.** A test presses each kind, wins, and compares the records with its note.
- **A deal's first game is never practice,** and every game of a played deal is.
- **The six parties have the right tables and par,** the secret is drawn fairly, and each new game gets a freshly drawn invitation number.
- **Saves and links work,** including the first version's.

## The finer rules
### Seating the guests
You swap two guests by picking both, or by dragging one onto the other. A mouse press that never leaves the guest on whom it began is one click on them, however it wobbles. Once it leaves their face and card it's a drag, which puts down whoever was picked.

A dinner is a *repeat* if one earlier dinner had the same companies, even under other aunts, unless Odile's company is different. The prompt names the latest such dinner, until only one pairing is left.

### Undo shuffle
Undo shuffle brings every guest back to their chair from before a shuffle, or from before the first of several in a row. The offer ends once it's used, or with a swap, a dinner, going to the dance or a change of game. Another tab's shuffle ends it too. It outlasts marks, hints and the butler.

### The notebook
You pencil in crosses and hearts, and a heart for one guest alone is a ring, which means unattached. The notebook warns if you mark more couples than the party has. *Ink* is what the game fills in for you. If you'd rather just choose the seatings, you can ring for the butler to do the deducing.

### Hints
Hint works from the first dinner until the band strikes up, so also on the floor, but not while the butler is present.

A pencil mark is *sound* if it's true of every pairing still possible, a *mistake* if it's true of none, and otherwise a *guess*. Marks under ink are ignored, but a cross still counts when a heart in its row has made it faint. A hint takes as *given* the ink, the sound marks and the party's rules, and never a guess. Its *reason* is the fewest reports that prove it, with what's given, or if more than three are needed, some of which none can be spared. They're shown oldest first.

The hint is the first of these that applies:
1. **It points out a mistake,** taking hearts and rings before crosses, and then going in reading order. Rub it out blanks that square alone.
2. **It gives a step,** which narrows one guest's choices further than the ink and sound marks show, or finds a heart or ring that isn't drawn yet. A sound heart shows that its guests have nobody else. It's the step that needs the fewest reports, then leaves the fewest choices, then whose guest is first in the alphabet, or any step if all need more than three. Tell me names the choices. Pencil it in draws the heart or ring if there's one choice, and otherwise crosses out the rest of the row.
3. **It says that nothing more follows,** or with one pairing left, that the notebook is complete.

A hint closes when the marks, the dinners or the game change, when the butler comes, and when the band strikes up. It stays through swaps, shuffles and going to the floor and back.

### The dance floor
To the dance brings together every couple that has a heart. Otherwise the line-up is kept while you return to dinner. On the floor, the butler only brings together those that he's certain of.

Strike up the band dances at once, with no question. So it's always to one side of where To the dance was, and a second press there, however late, can't end the game. Back to dinner takes that side.

### Hearts on the floor
A heart that's drawn on the floor, by hand or from a hint, brings its couple together. If the very next change to the game is pressing that heart away, on either of its squares, it's *taken back*, and everyone returns to where they stood just before it. So rubbing out a cross, which is a heart on the way, leaves the line-up as it was.

After any other change, including a game's first hint or a visit to another party, pressing the heart away moves nobody. Erase and Rub it out never move anybody.

### Roses and records
A win within par gets three roses, one within two more dinners gets two, any other gets one, and a loss gets none. In Parties, Best is the fewest dinners among a party's wins, and Unaided counts just the wins with no butler and no hint.

That record is all that help costs. The notes beside Hint and Ring for the butler say so, and a screen reader hears each with its button. In a practice game, both say instead that help costs nothing. The outcome says "with the butler’s help" if he was called, or else "with hints" if any was shown.

### The review
A seating sorts the pairings that were still possible into *piles*, one for each set of reports that the aunts might give. That split is as good as `total² / Σ pile²` equal piles. A dinner's score is the number of those beyond the first, as a percentage of the same for the most even seating of all.

To find that seating, the review tries every way to divide the guests among the tables, apart from mirror images of ones that it has tried. It shows the seating if it's more even than yours. The first dinner isn't searched, since all first seatings are alike.

### Trying again
After a win or a loss, every dinner in the review has Try again from here, which seats the guests as they were at it. A more even seating has Try this seating, which seats them at the tables that it shows. Neither asks first.

Either one resumes the game just before that dinner was served. The line-up and the pencil marks are gone, and the butler leaves. The dance has given the couples away, so the game is practice, even from dinner 1. A record that the finished game set still stands.

The next outcome still names any help that was had, since the kept dinners may owe something to it. In the tab where the button was pressed, the tables come into view and get the keyboard's focus.

### Practice
A *deal* is a party with its invitation number. Once a dinner has been served in a deal, any game that begins it again in this browser is *practice*, and the heading and the outcome say so. It's played, judged and reviewed as usual, but sets no record. A link that only resumes a party's present game doesn't make it practice.

### Links and starting over
Share copies a link that gives a friend the same couples. Start over asks first if anything has been done in a game that isn't finished. A link asks then too, and also before it replaces a finished game.

### Saves and tabs
Games and records are kept in the browser, and its tabs share them. You get a notice when a move is refused because another tab has changed the game.

An open hint, the offer of Undo shuffle and the chance to take back a heart aren't saved. Each is only in the tab that made it, until a reload. A change that ends one does so from any tab, and for good, even if it's reversed.

A save is checked as it's loaded, for a shared chair or a heart that's on only one guest. One that can't be read gives way to a new season, with a notice. A save from an older version keeps any repeat that it was served. Its games have had no hints, and count as played if they've had a dinner.

## Known limits
- Stet's pages are experimental, and this one has been tried only in Chromium.
- With forced colors, the review's piles vanish, a hint's mistake isn't lit, and the aunts' names can be too pale.
- The keyboard's focus is left on nothing after Serve dinner, Erase and Play again.
- A link with no invitation number is ignored, with no notice.
- A deal whose answer was seen in another browser can still set a record.
- The secret comes from the invitation number, which is in the save and in the link, so someone who wants to cheat can.
- An older save doesn't know of the games that it had already dropped, so their deals aren't practice.
- If two tabs save within a few milliseconds, one move can be lost without a notice.
- The diary looks at one table at a time, so marks can be wrong without a warning.
- A hint can be slow in a very long game. Measured by hand, it took under half a second in the hardest ten-dinner games that were tried, and 17 seconds in a contrived game of 100 dinners.

## The code
| In site/src | What it has |
|-|-|
| rules/ | The game, with no vars or views. Start with pairing, dinner and game, or for hints, with hint |
| rules/season.stet, rules/evening.stet | What's saved, and the moves. The code calls one game an *evening* |
| rules/tab_memory.stet | What one tab remembers, and when each thing lapses |
| play.stet, invitation.stet | The page's state, and the links that share it |
| views/ | The views, each with its styles |
| cast.stet, floor_plan.stet, words.stet | The faces, where things are drawn, and shared phrases |

A rule's or a view's tests are beside it. A feature that spans several views has a file of its own in site/src, such as floor_hearts.tests or cost_of_help.tests. The page tests share helpers.tests, and the saves in old_saves/.

The page uses Stet's look, icons, dialogs, toasts and tooltips, and extra/sortable's `dragging`. It leaves these parts:
- **extra/data_table and its grid** show records to sort, filter and edit as text. The notebook is a fixed, mirrored square of marks, and the diary and the review are pictures in the order of the dinners.
- **extra/sortable's lists** insert a row among others. Here two guests change places round a table in an SVG.
- **extra/undo** keeps a history to go back and forth in. Undo shuffle remembers just one seating, and has no redo.
