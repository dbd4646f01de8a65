# Cut and Stack Slips

This page is a mail merge for school permission slips. It prints several slips to a sheet, and
places them down through the pile. So when you cut the pile and stack the pieces, you have a bundle
for each class, already in name order and with a divider on top.

It runs in the browser and keeps your lists there. It has no server.

## Running it

The page is written in Stet, whose pages are experimental.

    stet run --watch    # serves it at http://127.0.0.1:8080
    stet release        # writes the site to site/dist

It opens with a sample school, and has a tab for each step of the work.

## An example

1. Press **Start with my own lists**. On **Classes**, press **Paste a spreadsheet…**, paste these
   rows and press **Use these lists**.

   ```
   Name,Class
   Ada Lee,Oak
   Ben Cole,Oak
   Cy Dunn,Oak
   Di Moss,Elm
   Ed Park,Elm
   ```

2. On **Trips**, press **Add a trip** and name it `Zoo`. Replace the wording on the front with
   `{child} may go to the {trip}.` and the wording on the back with `Signed ___`.
3. On **Paper and cutter**, press **2 up**.
4. On **Print**, say how your printer flips and stacks paper. With a new printer, press **Print a
   test** first. Then press **Print 4 sheets**, since the browser's own Print command doesn't print
   the slips. You get these sheets, and Ben's slip says "Ben Cole may go to the Zoo."

   | Sheet | Upper half (A1) | Lower half (A2) |
   |-|-|-|
   | 1 | Oak's divider | Elm's divider |
   | 2 | Ben Cole | Di Moss |
   | 3 | Cy Dunn | Ed Park |
   | 4 | Ada Lee | blank |

5. On **Cut and stack**, watch the cut, or step through it at the cutter. It tells you to take
   sheets 1–4 as pile A, trim off the margins, cut the pile into 2 stacks, put A1 on top of A2, set
   that aside and split it at the dividers.

That leaves two bundles, in order of last name. Oak's has its divider, Ben Cole, Cy Dunn and Ada
Lee. Elm's has its divider, Di Moss and Ed Park.

Afterward, **Reprint** prints spoiled sheets again, which you pick by number or by a child's name.
**Top up** prints just the slips that are new, changed or lost, and lists the ones to take back.

## What's proved, and what's only tested

The proofs are about what the page works out, and stop where it begins to draw. They assume that the
printer works as you described it, and they don't rule out a crash. The page has been tried only in
Chromium, and never on a real printer. The names in brackets are files in site/src.

### Following the instructions gives the chosen order

It's proved that:

- Every move in the instructions can be made when it comes, no cut is left out, and the moves end
  with each slip and divider once and in order. Blank pieces come only after the last slip, or after
  each class's last if it has its own piles (`instructions`, `piles`).
- The order is by class, with the divider first, then by child and then by trip (`cards`). Sorting a
  class loses nobody and goes by the chosen name, whose marks only break ties (`name_order`).
- Sheets are numbered from 1, straight through the piles, and each pile and slip is given its right
  sheets and place (`run`). The first sheet comes out on top (`printer`). Cuts run along every
  slip's edges, and through none (`paper`).

It's only tested that the written instructions, the animation, the labels and the drawn lines show
these things. So is how a name is read: telling a first name from a last, finding a surname in a
full name, finding its marks, and ignoring case, accents and notes.

### Every child gets one slip for each trip that applies

It's proved that:

- Each child who was read has each such slip exactly once, and there's no other slip (`cards`). A
  trip applies just to its classes, and within them to everyone, a group or all but that group
  (`school`).
- A child who was read from a spreadsheet goes once into their own class's list (`spreadsheet`).
  That list replaces the one of the same name or makes a new class, and no other class changes
  (`job`).

Reading the children, their classes and their groups is only tested, on generated lists and
spreadsheets, and so are the warnings. Those tests check that no name is dropped without a warning,
but [three known cases](#names-that-can-be-lost-without-a-warning) can still drop one. So check each
class's count after you paste. Merging the wording and Ctrl+Z are only tested too.

### The matching back is behind each slip

It's proved that:

- A pin through any point of a slip's front comes out in the place given to its back, for either
  flip and either way up. Fronts don't overlap, and stay inside the margins (`paper`).
- Each sheet gets its own back, in one pass or two, even if the settings change between the passes
  (`printer`).
- The copy that's kept at printing gives just the children and the slips that it kept, in their
  order, however its lists would be read now. An [early copy](#whats-saved) gives each child that's
  now read from its lists once, in the name order of its own time (`run`, `name_order`).

It's only tested that the right words are drawn in those places and the right way up, and whether a
job has backs at all. So is that each button sends the right copy, pass and settings, and names the
right paper. So are the rules for answering "Did your print come out?", that a copy is saved whole
and opens the same, that an early copy gets its warning, and that an update leaves each slip in its
place on its sheet.

### No pile is too thick, and no paper is wasted

It's proved that:

- No pile is over the limit that its job had when it was printed. A sheet has as many rows and
  columns as fit without turning a slip (`piles`, `run`, `paper`).
- Where classes share piles, all but the last are as thick as the limit, and less than a sheet's
  worth is left blank (`piles`, `run`).
- With a pile for each class, no pile has two classes. A class runs on into another pile only from a
  full one, and leaves less than a sheet's worth blank. It ends as one bundle, which is put away
  before the next class's pile is picked up (`piles`, `run`, `instructions`).

For a saved copy or a top-up, those last proofs need each class's slips to be together, which is
only tested. So is what the page shows of the piles, their classes and the blanks to recycle, that
it saves the setting, and what it says if the limit is lowered after printing.

### A top-up leaves every child just the slips that are due

It's proved that:

- Given the slips that are out and those that are due, printing and taking back what's listed leaves
  the right number of each. A slip is printed only if there are too few of it or you ticked it, and
  is taken back only if there are too many. They're printed in today's order (`needs`).
- A top-up has just the children and trips that it was asked for, with its number and today's
  wording, paper and cutter. Each of its classes has one divider, ahead of its slips, and no other
  class has any (`snapshot`). The proofs about the instructions, the backs and the cutter cover it
  too.
- No top-up is recorded while the one before is unanswered. Canceling one removes just that one,
  brings back the ticks that were saved with it, and leaves what you said of other slips (`ledger`).

Working out which slips are out, which are due and which are the same is only tested. So are saving
the right ticks, reprinting a namesake's ticked slip, starting afresh at a main print, and all that
the tab shows and sends.

### How the rest is tested

The tests have a model office (office.tests and desk.tests). It reads the printout from Chromium,
turns and stacks the paper as each kind of printer would, cuts on the printed lines and does what
each written instruction says. Other models follow generated presses and answers (prints.tests and
answers.tests), changes between two passes (passes.tests) and top-ups (ledger.tests). The scripts in
test/ print 1,800 slips to PDF, and check the number and size of the pages.

    stet prove --thorough
    stet test --thorough --scripts

## The rules

### Class lists

- A list has a child on each line. A line whose name has no letter isn't a child, and a number or a
  mark before a name is left out.
- The last name is the last word, or starts at a word such as "van" or "de". A comma overrides that,
  as in "García Ruiz, Inés".
- Write `#choir` after a name to put that child in a group. Groups are parted by `#`, commas or
  semicolons.
- A pair of round brackets in a name, with all that's inside it, is a note. It's printed as it's
  typed, but plays no part in finding the last name or in the order. A name that has no letter
  outside its brackets is read as it stands, as in "(new boy) #choir". Brackets in a group are part
  of that group, and "(1)" before a name is its number.
- Two children may share a name. Each gets a slip, and the Print tab points it out.

### Order

- Classes and trips go in the order that you drag them into. Children go by last name, by first name
  or as listed, without regard to case or accents.
- Numbers and marks after the last letter of a first or a last name are printed, but aren't taken
  for the last name. They only break ties, character by character, so "Lee 10" is before "Lee 2".

### Pasting a spreadsheet

- A row holds one child, so paste lists that are side by side one at a time. While two columns have
  the same choice of Full name, First name or Last name, the dialog names them and refuses the
  lists.
- Only the first Class column and the first Teacher column are read, but groups may have several
  columns. In comma-separated rows, a cell that has a comma needs its quotes, even in a note.
- If a row has both a first and a last name, they're used, and the dialog warns of a full name that
  says more.
- A last-name cell's words may be in the full name beside it, ignoring case, accents and any marks
  after a word. The full name's spelling is then kept, and one such as "García Ruiz, Inés" is taken
  as "Inés García Ruiz". It's parted by the surname rule:
  1. If those words end the name, they're the last name.
  2. Otherwise, if they begin it, they're the last name, and the rest is the first name.
  3. Otherwise, the last name runs from them to the end, and what's before them is the first name.
- A pasted class replaces the list of the same name, with its groups. The dialog names any group
  that would be left empty, and there's an Undo.

### Warnings about lists

These warnings don't stop you printing, and they show even if there's nothing to print.

While some trip is for a group, or for all but one, the Print tab lists each group that has a child
and that no trip goes by, in case it's misspelt. The smallest comes first, and ties are in
alphabetical order. Up to three children are named with their classes, and more are counted.

You're asked to check a line, though it's still read as it stands, when:

- it's the list's first child, and is just a heading that the paste dialog knows for a column of
  names, such as "Name" or "Surname";
- it begins with # and then a letter;
- its name has a comma with two or more words on each side;
- its name has three or more words, with a tab between two of them; or
- a pair of brackets in it holds just a group that a trip goes by, with or without its #.

Groups, brackets and a number or mark before the name don't count as its words, but one after it
does. The Classes tab marks the child with each reason, and the Print tab names a class's first
three and counts the rest.

### Trips, wording and dividers

- A trip has its details, its classes and wording for both sides. It's for everyone in those
  classes, for a group, or for all but a group.
- Wording shrinks from 12 to 6.5 points to fit. If it still doesn't, its slips can't be printed.
  It's measured as Arial, with generous guesses for characters outside ASCII. Those for Latin, Greek
  and Cyrillic are tested against what Chromium draws.
- A class that has no slips gets no divider. A small divider leaves out its trips, and then its
  teacher, if they don't fit.

### Piles

Classes share sheets and piles, unless you tick "A pile for each class", which is saved with the
paper and the cutter. With that ticked:

- Each class that has slips gets its own pile, in class order, even if two have the same name. Its
  divider and slips take as few sheets as will hold them, and the blank places come last.
- A class that's too thick for the cutter gets several piles in a row. All but the last are as thick
  as the cutter takes, and they make one bundle.
- The letters and numbers of piles, sheets and slips still run straight through the print. A pile's
  class is named in the lists of piles, on each sheet's label and in the instructions.
- The instructions finish one class's bundle, and have you recycle its blank pieces, before the next
  class's pile is picked up. There's no stack to split at the end.

### Printing and cutting

- Adding one child moves nearly every slip. So the main Print button keeps a copy of the job, with
  its paper, cutter and piles, and with the children and their slips as they were read. Backs,
  cutting instructions and reprints go by that copy, even after an edit, a reload or an update of
  the page. You can switch the last two to the changed job.
- If an update reads the same lists differently, the page says so, and treats that as a change.
- If you lower the cutter's limit below a printed pile, the instructions say to make each cut a few
  sheets at a time. They keep your place until there are new sheets, or the page reloads.
- Backs are offered only for fronts that were sent. A test and a reprint each keep a copy of their
  latest fronts for that, even if those were canceled.
- If the job changes between two passes, the backs get their own button and advice. If the printer's
  settings change, the backs still match their fronts, and the page says if the sheets will end up
  in reverse order.
- While no reprint is unfinished, Reprint also offers backs alone, for sheets that missed theirs in
  a jam.
- A sheet that's reprinted with your changes may hold other slips than the original, so you're told
  to cut out the ones that you need.

### Saying whether a print came out

- A main print starts afresh, even if it's of the same job. It replaces the copy, ends any
  unfinished reprint, and has no top-ups, ticks or slips to take back.
- A page can't tell if printing was canceled. So if a print replaces a different copy, or drops any
  of those things, the page asks whether it came out. While it's asking, every press of Print
  counts, even one that repeats the same print.
- "Yes" keeps just the latest print, and the one before can no longer be reprinted.
- "No" takes back just the latest press. It brings back all that the press replaced, and ends a
  reprint of the canceled sheets. A double-click is one answer. You're then asked about the press
  before, and can go back through as many as ten different prints.

### Topping up

- There has to be a main print first. The slips that are **out** are those of that print and of
  every top-up that has been sent since, less any that were lost or taken back. Tests and reprints
  don't count.
- A slip is **right** if today's job has one for the same class and trip, with the same child's
  name, class name and merged wording on both sides. Wording is its words, blanks, boxes and line
  breaks. Bold, headings, extra spaces and empty lines don't count. Nor do order, paper, size,
  piles, color and the numbers at a slip's foot.
- Namesakes are counted, and two spellings are two children. A class or a trip that's renamed is the
  same one, but one that's removed and made again isn't. If more copies of a slip are out than are
  due, a ticked one counts as right first, and then the newest.
- **To print** lists each of today's slips that has no right one out. It's "changed" if a wrong one
  is still out with the same class, trip and child's name, and otherwise it's "new". A right slip
  that you tick as "lost" is printed again, and the new one takes its place.
- A tick survives a reload, and stays with its slip through edits. It goes when its slip is printed,
  or once you leave the field or the tab in which you made that slip wrong. So it outlasts a name
  that's half typed, and a removal that's undone on the spot.
- **To take back** lists each slip that's out and isn't right, by class and as it was printed, and
  says which print it's from. It stays listed until an edit makes it right, or you say that you've
  taken it back. You can say that singly or all at once, and there's an Undo. A long list scrolls in
  its own box, under its count and a link that skips to "Was a slip lost?".
- A top-up is a cut-and-stack run of just the slips to print, in today's order and with today's
  paper, cutter, piles and printer. Each class in it has a divider that counts only those slips.
  Top-ups are numbered from 1, and so are their sheets. Each divider, sheet and foot names its
  top-up.
- The tab has a preview, the number of sheets and the Print tab's warnings. Wording that doesn't fit
  stops a top-up only if it's on the top-up's own slips. The Print tab says how many slips a top-up
  would have, and points there.
- The latest top-up has its own backs, cutting instructions and reprints, beside the main print's.
  They go by its own copy.
- You're asked whether each top-up came out. If it didn't, its slips aren't out, and its ticks and
  its number come back.
- A top-up can't be sent while the page is asking about another, or about the main print. If that
  print were then canceled, the top-up's slips would be forgotten, and those children would get two.

### Ctrl+Z

Ctrl+Z gives text that a field has had, or changes nothing. It goes back no further than the last
time that a paste, a button or another tab changed the field. In a number, it undoes just the entry
that you haven't finished.

### What's saved

- The browser has about 5 MB for the page. A copy of 900 children on two trips takes about 100 KB,
  and there can be 23 copies. Every top-up is kept until the next main print has come out. One of a
  few slips takes about 3 KB, and one of 1,800 about 130 KB.
- An **early copy** is one that was saved by the first versions of the page, which didn't keep its
  children. Its lists are read again by today's rules, but are put in the order of its time, when
  marks after a name counted as letters do. It may not match its sheets, so wherever it gives backs,
  reprints, cutting instructions or a top-up, you're told to compare the names.

## Limits

### Names that can be lost without a warning

- A child with the same word under Name and under Surname or First name, such as Mohamed beside
  Mohamed, gets it only once.
- "The first row is headings" can stay ticked for a second paste in the same dialog, which then
  loses its first child.
- In comma-separated rows, ditto marks on two rows running are read as quotes, which loses the
  second child and makes an odd class.

### Other limits of names and lists

- Two children on one line, with only spaces between them, as in "Ann Fox Bob Gee", get one slip and
  no warning. The warnings can also point at a good line, such as "de la Cruz, Mary Jo".
- Only Jr, JR, II, III and IV are known as suffixes, so "Tom Brown Jnr", "Al King jr" and "John
  Smith Sr." are filed by their last words.
- "JR" as a first name is taken for a suffix, even after a comma or in its own column.
- A name of several words with nothing else in its row, such as "Mary Jo" under First name, is
  parted into a first and a last name.
- A full name beside a first name that isn't in it gets both, so "Robert Young" and "Bob" make "Bob
  Robert Young", filed under R.
- A list that an older version pasted follows the surname rule only once it's pasted again.
- A class gets the first teacher that its rows name, with no warning about any other.
- A paste that only adds classes has no Undo.
- Undoing the removal of two classes, in the order that they were removed, can swap them.

### Wording and paper

- Arabic and Hebrew are laid out from left to right, so boxes and mixed sentences can be out of
  order.
- Two blanks with only spaces between them are printed as one.
- With no margin, a sheet's label can be off the paper, with no warning.

### Printing

- You aren't asked about a first print unless it ends a reprint, so its slips count as out even if
  it was canceled.
- A top-up's backs can't be printed once the next top-up is sent, and nothing warns you of that.
- A lost slip's tick doesn't come back if you make the slip wrong, leave the field, and then put it
  right.
- A reprint that an older version left unfinished across a new print stays until you press "These
  are finished" or print afresh.

## Where the code is

The rules are plain functions in site/src, and the views are in site/src/views.

- Reading lists is in `lists`, `names`, `groups`, `notes` and `name_order`, and reading spreadsheets
  is in `cells`, `spreadsheet` and `name_cells`.
- `run` lays a job out, and `snapshot` is the copy that's kept. `prints` has the rules for presses
  and answers, and `ledger` and `needs` have those for top-ups.
- `state`, `preferences`, `main_print` and `top_ups` hold what's saved and what the buttons do, and
  `press` sends sheets to the printer.
- The tests share their jobs in fixtures.tests, and their ways of working the page in
  browsing.tests.

## Stet's parts

The page uses the starter's look, icons, tabs, dialog, toasts, sortable, data_table and zoomable. It
leaves these, which might have fitted:

- A trip's classes are checkboxes and not a **MultiSelect,** since checkboxes also show the classes
  that were left out, which is the mistake to catch.
- The slips to take back are plain lists in a box that scrolls. **data_table's groups** go by one
  column's text, so two classes with the same name would run together. Its **pagination** would
  break a class across pages, and hide names from the browser's Find.
- There are no **uploads,** since lists are pasted, and no **panes,** since no column gains from
  being resized.
