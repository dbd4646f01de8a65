# Cut and Stack Slips

A mail merge for school permission slips. It places the slips down through each printed pile, so
that cutting the pile and stacking the pieces leaves classroom bundles that are already in name
order, with a divider on each. It runs in the browser, keeps the lists there, and has no server.

It's written in Stet, whose pages are experimental.

    stet run --watch    # serves it at http://127.0.0.1:8080
    stet release        # writes the site to site/dist

## Using it

It opens with a sample school. Go through the tabs from left to right.

1. **Classes.** Paste each class's list, or a spreadsheet of the whole school. Drag the classes into
   order, and choose the name order. Write `#choir` after a name to put that child in a group.
2. **Trips.** Give each trip its details, its classes and the wording for both sides. A trip can be
   for everyone in those classes, for a group, or for all but a group.
3. **Paper and cutter.** Set the paper, the slip's size and how many sheets the cutter takes.
4. **Print.** Say how the printer flips and stacks paper, try a two-sheet test, and print. Use these
   buttons, since the browser's own Print command doesn't print the slips.
5. **Cut and stack.** Watch the cut, or step through it at the cutter.
6. **Reprint.** Pick spoiled sheets by number or by a child's name, and print just those.

## Its rules

| Rule | Proved, for every input | Only tested |
|-|-|-|
| Following the instructions gives the chosen class and name order. | Putting each stack on the next, and each pile under those before it, gives every slip and divider once and in order (`piles`, `run`). That order is by class, with the divider first, then by child and then by trip (`cards`). Sorting a class loses nobody, and follows its sort key (`names`). Pages are sent so that the sheets come out in order (`printer`). | That the written instructions and the animation make those moves, and that blank pieces come last. Reading names from pasted text, and making the sort key. Numbering the sheets. |
| Every child gets one slip for each trip that applies. | Each such slip is there exactly once, and there's no other (`cards`). | Deciding whether a trip applies, and merging its wording. |
| The matching back is behind each slip. | A pin through any point of a slip's front comes out in the place given to its back, for either flip and either way up. Fronts don't overlap, and stay inside the margins (`paper`). Each sheet gets its own back, in one pass or two (`printer`). | That the right words are drawn in those places, and the right way up. |
| No pile is thicker than the cutter's limit. | All of it, and that less than one sheet's worth of slips is left blank (`piles`, `run`). | That the page shows those piles. |

The names in brackets are files in site/src. The proofs take it that the printer works as it was
described, and say nothing about a call that panics. A script in test/ prints 1,800 slips to PDF,
and checks the number and size of the pages. The page has been tried in Chromium only, and never on
a real printer, so print the test first.

## Where the brief was silent

- Adding one child moves nearly every slip. So pressing the main Print button keeps a copy of the
  job, and the second pass, the cutting instructions and reprints go by that copy. The last two can
  be switched to the changed job. A page can't tell if printing was canceled, so that counts too.
- Wording shrinks from 12 to 6.5 points to fit. If it still doesn't, printing is refused. It's
  measured as Arial, with generous guesses for characters outside ASCII.
- Two children may share a name. Each gets a slip, and the Print tab points it out.
- Names sort without regard to case or accents. The last name is the last word, or starts at a word
  such as "van" or "de". A comma, as in "García Ruiz, Inés", overrides that.
- A class that has no slips gets no divider.

## Stet's parts

It uses the starter's look, icons, tabs, dialog, toasts, sortable, data_table and zoomable. It leaves
these, which might have fitted:

- **MultiSelect,** for a trip's classes. Checkboxes also show the classes that were left out, which
  is the mistake to catch.
- **uploads,** since lists are pasted, and **panes,** since no column gains from being resized.
