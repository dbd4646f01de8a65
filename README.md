# Cut and Stack Slips

A mail merge for school permission slips. It places the slips down through each printed pile, so
that cutting the pile and stacking the pieces leaves classroom bundles that are already in name
order, with a divider on each. It runs in the browser, keeps the lists there, and has no server.

It's written in Stet, whose pages are experimental.

    stet run --watch    # serves it at http://127.0.0.1:8080
    stet release        # writes the site to site/dist

## Using it

It opens with a sample school. Go through the tabs from left to right.

1. **Classes.** Paste each class's list, or a spreadsheet of the whole school. Drag the classes into
   order, and choose the name order. Write `#choir` after a name to put that child in a group.
2. **Trips.** Give each trip its details, its classes and the wording for both sides. A trip can be
   for everyone in those classes, for a group, or for all but a group.
3. **Paper and cutter.** Set the paper, the slip's size, how many sheets the cutter takes and whether
   each class has its own pile.
4. **Print.** Say how the printer flips and stacks paper, try a two-sheet test, and print. Use these
   buttons, since the browser's own Print command doesn't print the slips.
5. **Cut and stack.** Watch the cut, or step through it at the cutter.
6. **Reprint.** Pick spoiled sheets by number or by a child's name, and print just those.
7. **Top up.** After a print, print just the slips that are new, changed or lost, and see which ones
   to take back.

## A pile for each class

This checkbox is under Paper and cutter, and is saved with the settings there. It starts off, and is
off for every job and print from before it was added. Off, classes share sheets and piles. When it's on:

- **Each class that has slips gets its own pile,** in class order, and no sheet or pile has two
  classes. Its divider and slips take as few sheets as will hold them, and run down through the pile.
  The places left over, which are less than a sheet's worth, are blank and come last.
- **A class that's too thick for the cutter gets more than one pile.** The ticket says one, but
  SPEC.md says that no pile is thicker than the cutter's limit, and that comes first. Those piles
  follow one another, all but the last are as thick as the cutter takes, and they make one bundle.
- **Letters and numbers** of piles, sheets and slips run straight through the print.
- **The pile's class is named** in the lists of piles, on each sheet's label and in the instructions.
- **The instructions,** written and animated, finish one class's bundle, and have her recycle any blank
  pieces, before the next class's pile is picked up. There's no stack to split at the end.
- **A top-up follows today's setting.** Backs, instructions and reprints follow the setting that their
  sheets were printed with. Changing it makes no slip wrong.

Two classes that have the same name still get a pile each.

## Topping up

- **What's out** is the slips of the main print and of every top-up since, less those that were lost
  or taken back. Tests and reprints don't change it. Before there's a print, the tab says to print
  first. A copy from an earlier version can be topped up too, with its warning.
- **A slip is still right** if today's job has one for the same class and trip, with the same child's
  name, class name and merged wording on both sides. Order, paper, size, piles, color and the numbers
  at its foot don't count. Each stands for one slip, so namesakes are counted, and two spellings are two
  children.
- **To print** is each of today's slips that has no right one out. It's "changed" if it replaces a
  wrong one with the same class, trip and child's name, and otherwise "new". A right slip that she
  ticks as "lost" is printed again, and the new one takes its place. Ticks survive a reload, stay with
  their slips through edits, and go when their slips are printed or stop being right.
- **To take back** is each slip that's out and isn't right, as it was printed, by class. It stays
  listed until she says that she has taken it back, singly or all at once, with an Undo. Until then,
  an edit can make it right again. A long list scrolls in its own box, under its count and a link that
  skips it, so "Was a slip lost?" stays within reach.
- **A top-up** is a cut-and-stack run of just the slips to print, in today's order, with today's
  paper, cutter and printer settings. Each class in it has a divider that counts only those slips.
  Top-ups are numbered from 1, and so are their sheets. Each divider, sheet and foot names its top-up.
  The tab has a preview, the number of sheets and the Print tab's warnings. Wording that doesn't fit
  stops a top-up only if it's on the top-up's own slips.
- **The latest top-up** has its own backs, cutting instructions and reprints, which go by what was
  sent, even after an edit, a reload or an update. The main print's stay as they were.
- **She's asked whether it came out,** and can't start another until she answers. If it didn't, its
  slips aren't out, and its ticks and its number come back.
- **The Print tab** says how many slips a top-up would have, and points there. A new main print
  starts afresh, with no top-ups, ticks or slips to take back. Saying that it was canceled brings them
  back.

Where the ticket was silent:

- A top-up can't be sent while the page is asking whether the main print came out. If that print were
  then canceled, the top-up's slips would be forgotten, and those children would get two.
- Wording is its words, blanks, boxes and line breaks. Bold, headings, extra spaces and empty lines
  don't count. A class or a trip that's renamed is the same one, but one that's removed and made again
  isn't.
- A tick goes once she leaves the field or the tab in which she made its slip wrong. So it outlasts a
  name that's half typed, and a removal that's undone on the spot.
- If more copies of a slip are out than are due, a ticked one counts as right first, and then the
  newest. A slip whose wrong one has already been taken back is "new".
- A top-up's slips count as out from when it's sent. Printing the same job again is a new main print
  too, and she's asked about it if that drops any top-up, tick or slip that was taken back.
- Each slip to take back says which print it's from, since the child may have a newer one too.
- Every top-up is kept until the next main print has come out. One of a few slips takes about 3 KB of
  the browser's storage, and one of 1,800 about 130 KB.

## Its rules

The names in brackets are files in site/src. The proofs are about what's worked out, and stop where
the page begins to draw. They take it that the printer works as she described it, and they don't rule
out a crash. The known faults are under Limits.

**Following the instructions gives the chosen class and name order.**

- Proved: each of the instructions' moves can be made when it comes, no cut is left out, and they end
  with every slip and divider once and in order (`instructions`, `piles`). Blank pieces come only
  after the last slip, or after each class's last if it has its own piles (`piles`). The order is by
  class, with the divider first, then by child and then by trip (`cards`). Sorting a class loses
  nobody, and goes by the chosen name, with the marks after a name only breaking ties (`names`).
- Proved: sheets are numbered from 1, straight through the piles. Each pile is given the right sheet
  numbers, and each slip the right sheet and place (`run`). Pages are ordered so that the sheets come
  out with the first on top (`printer`). Cuts run along every slip's edges, and through none (`paper`).
- Only tested: that the written instructions and the animation give those moves and sheet numbers, the
  names of piles and stacks, and that the lines are drawn at those cuts. So are telling a first name
  from a last, finding a spreadsheet's surname in its full name, finding where a name's marks begin,
  and ignoring case and accents.
- Only tested: that adding or removing a note in brackets never moves a child. That's tried with
  generated notes anywhere in a name, in lists and in spreadsheets.

**Every child gets one slip for each trip that applies.**

- Proved: each child that was read has each such slip exactly once, and there's no other (`cards`).
  A trip applies just to its classes, and within them to everyone, a group or all but that group
  (`school`). Once a child has been read from a spreadsheet, they go once into their own class's list
  (`spreadsheet`). That list replaces the list of a class with the same name, or makes a new class if
  there's none, and other classes are left alone (`job`).
- Only tested: that no pasted child is missed or misread, in name, class or groups, and that two
  spellings of a class or a group match. These are tried on generated lists and spreadsheets, and so
  are the warnings about groups and doubtful lines (warnings.tests). Merging the wording is tested by
  examples. A line or a row gives at most one child, so check each class's count after pasting.
- Only tested: that under generated headings each name in a row is used, or she's told, or the lists
  are refused (views/classes.tests). So is that Ctrl+Z never gives a list, a wording or any other field
  text that it hasn't had, after each way that the page can change it (undo.tests).

**The matching back is behind each slip.**

- Proved: a pin through any point of a slip's front comes out in the place given to its back, for
  either flip and either way up. Fronts don't overlap, and stay inside the margins (`paper`). Each
  sheet gets its own back, in one pass or two, even if the backs' settings differ from the fronts'
  (`printer`).
- Only tested: that the right words are drawn in those places, and the right way up. So is whether a
  job has backs at all, that each Print button sends the right job, pass and settings and names the
  right paper, and that a second pass is given the record of its own fronts. That's tried with
  generated changes between the passes (passes.tests).
- Only tested: that a new print ends an unfinished reprint, and that one answer takes back one press of
  Print. A model follows generated presses, answers, double-clicks and reloads (answers.tests).

**A back or a reprint is for the children on the printed front, even after an update.**

- Proved: the copy of a job that's kept at printing gives just the children and the slips that it
  kept, in their order, however its lists would be read now (`run`). That doesn't hold for a copy from
  an early version, which didn't keep its children. That it keeps its own time's order is only tested.
- Only tested: that every copy is saved with its children and opens the same, that backs and reprints
  use the right copy, and that an early copy gets its warning. So is that each slip is still in the
  same place on the same sheet after an update, since a copy doesn't keep that (updates.tests).

**No pile is thicker than the cutter's limit.**

- Proved: no pile is over the limit that the job had when it was printed, with or without a pile for
  each class. A sheet has as many rows and columns as fit, without turning any slip. Where classes
  share piles, all but the last are just as thick as the limit, and less than one sheet's worth is
  left blank (`piles`, `run`, `paper`).
- Only tested: that the page shows those piles, and what it says if the limit is lowered afterward.

**With a pile for each class, no sheet or pile mixes two classes, and no class wastes a sheet.**

- Proved: a job or a copy is laid out by its own setting. With that on, each pile has just one class.
  A class runs on into another pile only from one that has no blank and is as thick as the limit. Each
  class leaves less than one sheet's worth blank (`piles`, `run`).
- Proved: each class ends as one bundle, with just its own slips and divider, which is put away before
  the next class's pile is picked up. Nothing is left over to split (`instructions`).
- Only tested: that a saved copy or a top-up still has each class's slips together, in class order.
  For those, the proofs of one bundle and of few blanks depend on it.
- Only tested: the class's name on labels, lists and instructions, the step that recycles the blanks
  and its count, the animation, and that the box is saved and is off for older jobs and prints. That
  nothing changes with it off rests on the earlier proofs and tests, which still hold.

**Printing a top-up and taking back what's listed leaves every child just the slips that are due.**

- Proved: given the slips that are out and those that are due, printing and taking back what's listed
  leaves the right number of each slip. One is printed only if there are too few of it or she ticked
  it, and is taken back only if there are too many. They're printed in today's order (`needs`).
- Proved: a top-up has just the children and trips that it was asked for, in that order, with its
  number and today's wording, paper and cutter. Each of its classes has one divider, ahead of that
  class's slips, and no other class has any (`snapshot`). The proofs above about the instructions, the
  backs and the cutter's limit cover it too.
- Proved: no top-up is recorded while the one before is unanswered. Canceling one removes just that
  one, brings back the ticks that were saved with it, and leaves what she has said of other slips
  (`ledger`).
- Only tested: working out which slips are out and which are due, what makes two slips the same, and
  saving the right ticks with a top-up. The proof only counts slips that are alike, such as namesakes',
  so it's also only tested that a tick on one of those gets it printed again. A model follows the paper
  through generated edits, losses, top-ups and cancellations (ledger.tests).
- Only tested, by examples: the class's name on a top-up's slips, "new", "changed" and "lost", the
  grouping by class, when a tick goes, the numbers and counts on the paper, starting afresh with a
  main print and going back, and all that the tab shows and sends.

Where the proofs stop, the tests have a model office (office.tests and desk.tests). It reads the
printout from Chromium, turns and stacks the paper as each kind of printer would, cuts on the printed
lines and does what each written instruction says. The bundles are compared with a list that was made
by hand, and a reprint with the sheet that it replaces.

Scripts in test/ print 1,800 slips to PDF, as a main print, as a top-up and with a pile for each
class, and one class on the other papers, and check the number and size of the pages. The page has
been tried in Chromium only, and never on a real printer, so print the test first.

## Where the brief was silent

- Adding one child moves nearly every slip. So pressing the main Print button keeps a copy of the
  job, and the second pass, the cutting instructions and reprints go by that copy. The last two can
  be switched to the changed job. The copy includes the paper and the cutter's limit, so a new limit
  applies from the next print. If it's less than a printed pile, the instructions say to make each
  cut a few sheets at a time. They keep her place until there are new sheets, or the page reloads.
- Every copy has the children as they were read and ordered, and the slips that each was given, so
  an update of the page can't change them. If an update reads the same lists differently, the page
  says so, and treats that as a change to the job. A copy of 900 children on two trips takes about
  100 KB of the browser's 5 MB, and there can be 23 copies.
- A copy from before the children were kept is read again by today's rules, and may not match its
  sheets. It does keep the order of its time, in which marks after a name counted as letters do.
  Wherever it gives backs, reprints or cutting instructions, she's told to compare the names.
- One printed job is kept at a time. Once she says that a new print came out, the one before can't
  be reprinted.
- A page can't tell if printing was canceled. So when a print replaces a different copy, the page
  asks whether it came out. While it's asking, every press of Print counts, even one that repeats the
  same print. "No" takes back just the latest press, a double-click is one answer, and she's then asked
  about the press before. She can go back through as many as ten different prints.
- If the job changes between two passes, the backs get their own button and their own advice, which
  go by the copy. If the printer's settings change, the backs still match their fronts, and the page
  says if the sheets will end up in reverse order.
- Backs are offered only for fronts that were sent. A test and a reprint each keep a copy of their
  latest fronts for that, even if those were canceled. While no reprint is unfinished, Reprint also
  offers backs alone, for printed sheets that missed theirs in a jam.
- A new main print ends any unfinished reprint, so she's asked whether it came out, even if it's the
  first. Saying that it was canceled brings that reprint back, and ends one of the canceled sheets.
- A sheet that's reprinted with her changes may hold other slips than the original, so she's told to
  cut out the ones that she needs.
- Wording shrinks from 12 to 6.5 points to fit. If it still doesn't, printing is refused. It's
  measured as Arial, with generous guesses for characters outside ASCII. Those for Latin, Greek and
  Cyrillic are tested against what Chromium draws.
- Two children may share a name. Each gets a slip, and the Print tab points it out.
- Names sort without regard to case or accents. The last name is the last word, or starts at a word
  such as "van" or "de". A comma, as in "García Ruiz, Inés", overrides that.
- In a spreadsheet, a last-name cell's words may be in the full name beside it, ignoring case, accents
  and any marks after a word. The full name's spelling is then kept, and it's parted like this:
  - If they end the name, they're the last name.
  - Otherwise, if they begin it, they're the last name, and the rest is the first name.
  - Otherwise, the last name runs from them to the end, and what's before them is the first name.

  A full name such as "García Ruiz, Inés" is taken as "Inés García Ruiz" for this. A list that was
  pasted before this rule stays as it is until it's pasted again.
- A pair of round brackets in a name, with all that's inside it, is a note. It's printed as it's
  typed, but plays no part in finding the last name or in the order. A name that has no letter
  outside its brackets is read as it stands, even if groups follow it, as in "(new boy) #choir".
  Brackets in a group are part of that group, and "(1)" before a name is its number. In pasted
  comma-separated rows, a cell that has a comma needs its quotes, even if the comma is in a note.
- A line or a row whose name has no letter isn't a child. A number or a mark before a name is left
  out. Numbers and marks after the last letter of a first or a last name are printed, but aren't taken
  for the last name, and only break ties, character by character: "Lee 10" is before "Lee 2".
  Groups are parted by `#`, commas or semicolons, and a spreadsheet may have several columns of them.
- While some trip is for a group, or for all but one, the Print tab lists each group that has a
  child and that no trip goes by, in case it's misspelt. The smallest comes first, and ties are in
  alphabetical order. Up to three children are named with their classes, and more are counted.
- She's asked to check a line when:
  - it's the list's first child, whose name is just a heading that the paste dialog knows for a column
    of names, such as "Name" or "Surname";
  - it begins with # and then a letter;
  - its name has a comma with two or more words on each side;
  - its name has three or more words, with a tab between two of them; or
  - a pair of brackets in it holds just a group that a trip goes by, with or without its #.

  Groups, brackets and a number or mark before the name don't count as its words. One after the name
  does. The line is still read as it stands. The Classes tab marks the child with each reason, and
  the Print tab names a class's first three and counts the rest. These rules can point at a good
  line, such as "de la Cruz, Mary Jo", and miss a bad one, such as "Ann Fox Bob Gee".
- Neither of those two warnings stops her printing, and both show even if there's nothing to print.
- A pasted row holds one child, so lists that are side by side have to be pasted one at a time. While
  two columns have the same choice of Full name, First name or Last name, the dialog names them and
  refuses the lists. Only the first Class column and the first Teacher column are read. If a row has
  both a first and a last name, they're used, and the dialog warns of a full name that says more.
- A pasted class replaces the list of the same name, with its groups. The dialog names any group
  that would be left empty, and there's an Undo.
- Ctrl+Z gives text that a field has had, or changes nothing. It goes back no further than the last
  time that a paste, a button or another tab changed the field. In a number, it undoes just the entry
  that she hasn't finished.
- A class that has no slips gets no divider. A small divider leaves out its trips, and then its
  teacher, if they don't fit.

## Limits

Names and lists:

- A pasted row holds one child, so two lists that are side by side can't be pasted together.
- A child with the same word under Name and under Surname or First name, such as Mohamed Mohamed, gets
  it only once.
- "JR" as a first name is taken for a suffix, even after a comma or in its own column.
- A name of several words with nothing else in its row, such as "Mary Jo" under First name, is parted
  into a first and a last name.
- A full name beside a first name that isn't in it gets both, so "Robert Young" and "Bob" make "Bob
  Robert Young", filed under R.
- Only Jr, JR, II, III and IV are known as suffixes, so "Tom Brown Jnr", "Al King jr" and "John Smith
  Sr." are filed by their last words.
- Two children on one line, with only spaces between them, get one slip and no warning.
- In comma-separated rows, ditto marks on two rows running are read as quotes, which loses the second
  child and makes an odd class.
- "The first row is headings" can stay ticked for a second paste in the same dialog, which then loses
  its first child.
- A paste that only adds classes has no Undo.
- A class gets the first teacher that its rows name, with no warning about any other.
- Undoing the removal of two classes, in the order that they were removed, can swap them.

Wording and paper:

- Arabic and Hebrew are laid out from left to right, so boxes and mixed sentences can be out of order.
- Two blanks with only spaces between them are printed as one.
- With no margin, a sheet's label can be off the paper, with no warning.

Printing:

- She isn't asked about a first print unless it ends a reprint, so its slips count as out even if it
  was canceled.
- A top-up's backs can't be printed once the next top-up is sent, and nothing warns her of that.
- A lost slip's tick doesn't come back if she makes the slip wrong, leaves the field, and then puts it
  right.
- A reprint that an earlier version left unfinished across a new print stays until she presses "These
  are finished" or prints afresh.

## Stet's parts

It uses the starter's look, icons, tabs, dialog, toasts, sortable, data_table and zoomable. It leaves
these, which might have fitted:

- **MultiSelect,** for a trip's classes. Checkboxes also show the classes that were left out, which
  is the mistake to catch.
- **data_table's groups,** for the slips to take back. They go by one column's text, so two classes
  with the same name would run together. Those slips are plain lists under each class's heading.
- **data_table's pagination,** for the same list. In a box that scrolls, a class isn't broken across
  pages, and the browser's Find reaches every name.
- **uploads,** since lists are pasted, and **panes,** since no column gains from being resized.
