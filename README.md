# The Aunts Count Blushes

A logic puzzle for the browser. Twelve guests include several secret couples. You seat them at small tables, and after each dinner an aunt says how many couples sat at hers, but never who. Find the couples in as few dinners as you can, and pair everyone up for the one dance. There are six parties, and the last three have Aunt Odile, who only says whether her number was odd.

- **Seat the guests** by picking two, or by dragging one onto another, and serve dinner.
- **Work it out** from the diary, with crosses and hearts in the notebook. If you'd rather just choose the seatings, ring for the butler, who inks in what's certain and gives the odds for the rest.
- **Call the dance.** You win if every couple dances together. The unattached may dance with one another in any way.
- **Read the review,** which scores each dinner, and shows a more even seating if there was one.

Games and records are kept in the browser. Share copies a link that gives a friend the same couples.

It's written in Stet, whose pages are experimental, and it has been tried only in Chromium.

    stet run --watch    # serves it at http://127.0.0.1:8080
    stet test
    stet prove
    stet release        # writes site/dist, to be served at the top of a site

## How a dinner is scored
A seating sorts the pairings that were still possible into piles, one for each set of reports that the aunts might give. That split is as good as `total² / Σ pile²` equal piles. The score is the number of those beyond the first, as a percentage of the same for the most even seating of all. So it doesn't depend on what the aunts then said, and a dinner that could teach nothing gets 0.

The review tries every way to divide the guests among the tables, apart from mirror images of ones that it has tried. So a score of 100 means that no seating was more even.

## The rules that it keeps
These are proved, in site/src/rules:
- **Nobody has two sweethearts,** in the secret or in any pairing that's considered. That the shuffle which draws the secret gives such a pairing is checked on every call.
- **Every report is true** of the couples among the guests at that table, and gives their exact number unless the aunt is coy. Serving a dinner changes neither the secret nor an earlier report.
- **The remaining possibilities include the truth.** They are just the pairings, with the party's number of couples, that fit every report. That none is listed twice is only tested.
- **What the butler finds certain or impossible is so,** and a pair that's crossed out for sharing a table with no couples isn't a couple. Putting those facts in the notebook is only tested.
- **A pile's size is the number of pairings that would give its reports,** and the piles add up to all that were sorted. That the review sorts those which were possible before the dinner is only tested.
- **A score is from 0 to 100,** is 0 for a single pile, and is never lower for a more even split of the same pairings against the same best. The formula itself is only tested.
- **No two guests share a chair,** and a swap moves only its two guests.

The claims about reports share two small definitions with the code: which chairs a table has, and what a report's words allow. Those are checked by examples.

These are only tested:
- The six parties' tables, their par, who wins the dance, the roses and the records.
- That the search finds the most even seating. It's compared with a plain trial of every seating late in each of the six parties, and its shortcut for guests who have always sat together is compared with going without.
- The diary's warnings about pencil marks. They look at one table at a time, so marks can be wrong without a warning.
- All that the page draws and does, including dragging, the keyboard, saving, two tabs, links and fitting a phone.

The secret comes from a seed that's in the saved game and in the link, so someone who wants to cheat can.

## The code
| In site/src | What it has |
|-|-|
| rules/ | The game, with no vars or views. Start with pairing, dinner and game |
| play.stet, invitation.stet | The page's state, and the links that share it |
| views/ | The views, each with its styles |
| cast.stet, floor_plan.stet, words.stet | The faces, where things are drawn, and shared phrases |

It uses Stet's look, icons, dialogs, toasts and tooltips, and extra/sortable's `dragging`. It leaves these parts:
- **extra/data_table and its grid** show records to sort, filter and edit as text. The notebook is a fixed, mirrored square of marks, and the diary and the review are pictures in the order of the dinners.
- **extra/sortable's lists** insert a row among others. Here two guests change places round a table in an SVG.
- **extra/undo** isn't needed, since a swap is undone by swapping again, and a dinner can't be taken back.
