# Reviews

Each is of the commit that it names. README.md's Limits has the findings that still stand.

## 2027-01-09, at b68944e

I read the code and drove the built site in Chromium. An independent model turned, cut and stacked
the printouts of 59 random jobs and 129 top-ups, on every paper, with both flips, in one pass and two,
and with a pile for each class on and off. Settings were changed and the page reloaded after each
print, and some top-ups were canceled. Every bundle, back, blank count and pile thickness was right.
I also tried odd names and spreadsheets, doing things twice, two tabs, an older copy, a lowered cutter
limit, bad numbers, full storage, 1,830 piles and 14,400 slips. The slowest thing was sending those
14,400, in 3 s. I had no real printer, and no other browser.

### Bugs, worst first

**1. After a new print, Reprint gives backs from the print before, with no warning.**

- Input: in the sample school, tick "I reload the paper to print the backs" and print. On Reprint,
  print sheet 2's front and then its back, and don't press "These are finished". Tick "A pile for each
  class", print again and answer "Yes, it printed". Say that this print's sheet 2 misses its back in a
  jam. On Reprint, pick sheet 2 and press the only button for backs, "Print 1 sheet again: backs".
- Right: the backs of Kai Evans, Rowan Jones, Xavier Okafor, Nico Rossi and Felix Taylor, who are on
  that sheet, or else a warning that the button is for an earlier print. SPEC.md puts the matching back
  behind each slip, and README.md says that the print before can no longer be reprinted.
- Got: the backs of Kai Evans, Bilal Rahman, Emeka Abbott, Luca Santos, Theo Baker and Tess Hart, from
  the old sheet 2. All that the page says is "Reload the new sheet 2", even after a reload. The right
  backs are offered only once she presses "These are finished". Adding a child in place of ticking the
  box does the same.

**2. A spreadsheet with two lists side by side loses the children on the right.**

- Input: with Oak on a trip, paste these rows, with tabs between the cells.

      Name       Class   Name      Class
      Ada Lee    Oak     Cy Dunn   Oak
      Ben Cole   Oak     Di Moss   Oak

- Right: four slips, since the dialog itself marks columns 1 and 3 as "Full name", and every child is
  to get a slip. Or else it should say that column 3 is left out.
- Got: "Oak: 2 children", and slips for Ada and Ben alone. Neither the dialog nor Print has a warning.
  If the right-hand list is another class, that class isn't in the dialog at all.

**3. A child whose first and last names are the same loses one of them.**

- Input: paste the headings Name, Surname and Class, with the rows Mohamed, Mohamed, Oak and Ada, Lee,
  Oak.
- Right: slips for "Mohamed Mohamed" and "Ada Lee", as the two columns are joined for everyone else.
- Got: "Dear family of Mohamed", with no warning. "Ali, Ali" goes the same way, also under the headings
  Name and First name.

**4. A first name can be misread, though its column or a comma says what it is.**

- Input: the line "Smith, JR", or the row JR, Smith under the headings First name and Last name.
- Right: "JR Smith", with "JR" for `{first name}`. README.md says that a comma settles the last name.
- Got: "Dear family of Smith JR, Smith JR is invited". Likewise, "Mary Jo" under First name, beside an
  empty Last name, is called "Mary" and filed under J.

### For the owner to decide

I saw each of these. They're deliberate or could be, but each can hurt.

- **A slip of the finger forgets that a slip was lost.** Tick Ben's slip as lost, change the trip's
  cost from 5 to 6, leave the field, and put it back to 5. Top up says "There's nothing to print", so
  Ben has no slip. Should the tick come back, or should she be told that it went?
- **Canceling a repeat also cancels the print that came out.** Print, add Flo, and print again,
  leaving the question unanswered. Press Print once more, cancel that, and answer "No, I canceled it".
  The page goes back to the first print, with no Undo. Its backs don't match the sheets with Flo on
  them, and Top up offers her a second slip. Should each press be asked about?
- **A canceled first print counts as out.** She isn't asked, and Top up has nothing to print. The
  ticket accepts this, but README.md doesn't spell it out.
- **Top-up 1's backs can't be printed once top-up 2 is sent.** Nothing warns her if she has said that
  its fronts came out and hasn't yet sent its backs.
- **Two children can become one.** "Ann Fox Bob Gee" on one line gets one slip and no warning, as
  README.md says. In comma-separated rows, a ditto mark for the class on two rows running, as in
  `Ben Cole,"` and then `Cy Dunn,"`, puts Ben in a class called "Cy Dunn," and drops Cy. That's valid
  CSV, and the odd class shows in the dialog.
- **Only some suffixes are known.** "John Smith Jr." has the last name "Smith Jr.", but "Tom Brown
  Jnr", "Al King jr" and "John Smith Sr." are filed by their suffixes.
- **With no margin, a sheet can have no label.** At a margin of 0 and "6 up", the label that names the
  pile and its class is drawn off the paper, with no warning.

## 2027-01-09, at fe7509e

A second look at the same code, so the findings above still stand. I drove the built site in Chromium
with mouse and key events, and tried double-clicks, Ctrl+Z, overlapping Undos, dragging, the search
boxes, 35 more spreadsheets, and names and wording in other scripts. These held:

- In the PDFs themselves, backs were within 0.2 mm of their fronts, on A4 and Letter, either way up
  and with either flip. Notices, toasts and a browser's least font size didn't affect the printout.
- The animation had the card that its caption names on top, through 173 steps with 1 to 70 slips to a
  sheet, and ended with one bundle for each class.
- About 14,000 random presses and edits gave no crash. With 7,200 slips, a key in the wording took 0.2 s.

I had no real printer, and no other browser.

### Bugs, worst first

**1. A double-click on "No, I canceled it" also throws away the print that came out.**

- Input: in the sample school, tick "I reload the paper to print the backs" and print the fronts. Add
  Flo Abbot to 3 Oak and print the fronts again, leaving the question unanswered. Add Gus Able, press
  Print and cancel it. Double-click "No, I canceled it", and press "Print all: backs".
- Right: the backs for the fronts that have Flo. She has read and answered one question, and README.md
  says that she can go back through the prints that she didn't answer for. A double-click on "Taken
  back" or "Remove this class" acts only once.
- Got: the page went back two prints, with no Undo. 66 of the 111 cards had the wrong back or none,
  with Kai Evans's behind Flo's slip, though the page said "The backs will match those fronts". Top up
  offered Flo a second slip.

**2. A Surname column is ignored when the full name has that surname but doesn't end with it.**

- Input: with Oak on a trip and the order by last name, paste these rows, with tabs between the cells.

      Name               Surname   Class
      Nguyen Thi Mai     Nguyen    Oak
      Wang Xiaoming      Wang      Oak
      Inés García Ruiz   García    Oak
      Di Moss            Moss      Oak
      Ben Wood           Wood      Oak

- Right: García, Moss, Nguyen, Wang, Wood. The dialog marks column 2 as "Last name", and SPEC.md
  promises exactly the chosen name order.
- Got: Nguyen, Moss, García, Wood, Wang, with no warning. `{first name}` gave "Wang is invited".
  A list written as "DUPONT Marie", beside DUPONT, comes out wholly in first-name order. "Inés García
  Ruiz" beside "GARCÍA RUIZ" is filed under R. Likewise, "Robert Young" beside the First name "Bob" is
  printed as "Bob Robert Young", and filed under R.

**3. Ctrl+Z after pasting a spreadsheet adds a discarded list to the new one.**

- Input: in the sample school, select all of 3 Oak's list and type "Cy Dunn" over it. Paste a
  spreadsheet of Di Moss and Ed Park, both in 3 Oak, and press "Use these lists". Press Ctrl+Z twice,
  without clicking in any field.
- Right: a list that the class has had, or no change.
- Got: 3 Oak has 18 children, who are Di, Ed and the 16 that she typed over. That's saved, and Print
  has no warning. The wording does the same: type "Dear " over all of it, press the `{child}` button
  and then Ctrl+Z twice, and it's "Dear {child}" with all the old wording after it.

### For the owner to decide

I saw each of these too.

- **Arabic and Hebrew are laid out from left to right.** A sentence with an English name in it has its
  parts in the wrong order. In "[ ] نعم [ ] لا", each box is after its word, as such a parent reads it.
  In English wording, "{child}, 12 March" puts a Hebrew name between "12" and "March". Should these
  scripts be supported, or warned about?
- **A second paste in the same dialog can lose its first child.** Paste two columns with headings and
  correct one column's choice. Empty the box, and paste Di Moss and Ed Park with no headings. "The
  first row is headings" stays ticked, so Di is left out.
- **A paste that only adds classes has no Undo.** Two columns of first and last names, with no
  headings, are taken as name and class. The dialog shows this, but accepting 900 such rows made 900
  classes, which she must remove one by one unless she clears her trips too.
- **A class's second teacher is dropped without a word.** With Ada under Mr Bell and Ben under Ms
  Iqbal, both in Oak, `{teacher}` is Mr Bell on Ben's slip.
- **Two Undos can change the class order.** Remove 3 Oak and then 3 Maple, and undo them in that same
  order. Maple now comes before Oak.
- **Two blanks with only spaces between them become one.** "________   ________" over "Signature
  Date" prints a single line, with both words at its left end.
