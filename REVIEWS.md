# Reviews

## 2027-01-09, at b68944e

I read the code and drove the built site in Chromium. An independent model turned, cut and stacked
the printouts of 59 random jobs and 129 top-ups, on every paper, with both flips, in one pass and two,
and with a pile for each class on and off. Settings were changed and the page reloaded after each
print, and some top-ups were canceled. Every bundle, back, blank count and pile thickness was right.
I also tried odd names and spreadsheets, doing things twice, two tabs, an older copy, a lowered cutter
limit, bad numbers, full storage, 1,830 piles and 14,400 slips. The slowest thing was sending those
14,400, in 3 s. I had no real printer, and no other browser.

### Bugs, worst first

**1. After a new print, Reprint gives backs from the print before, with no warning.**

- Input: in the sample school, tick "I reload the paper to print the backs" and print. On Reprint,
  print sheet 2's front and then its back, and don't press "These are finished". Tick "A pile for each
  class", print again and answer "Yes, it printed". Say that this print's sheet 2 misses its back in a
  jam. On Reprint, pick sheet 2 and press the only button for backs, "Print 1 sheet again: backs".
- Right: the backs of Kai Evans, Rowan Jones, Xavier Okafor, Nico Rossi and Felix Taylor, who are on
  that sheet, or else a warning that the button is for an earlier print. SPEC.md puts the matching back
  behind each slip, and README.md says that the print before can no longer be reprinted.
- Got: the backs of Kai Evans, Bilal Rahman, Emeka Abbott, Luca Santos, Theo Baker and Tess Hart, from
  the old sheet 2. All that the page says is "Reload the new sheet 2", even after a reload. The right
  backs are offered only once she presses "These are finished". Adding a child in place of ticking the
  box does the same.

**2. A spreadsheet with two lists side by side loses the children on the right.**

- Input: with Oak on a trip, paste these rows, with tabs between the cells.

      Name       Class   Name      Class
      Ada Lee    Oak     Cy Dunn   Oak
      Ben Cole   Oak     Di Moss   Oak

- Right: four slips, since the dialog itself marks columns 1 and 3 as "Full name", and every child is
  to get a slip. Or else it should say that column 3 is left out.
- Got: "Oak: 2 children", and slips for Ada and Ben alone. Neither the dialog nor Print has a warning.
  If the right-hand list is another class, that class isn't in the dialog at all.

**3. A child whose first and last names are the same loses one of them.**

- Input: paste the headings Name, Surname and Class, with the rows Mohamed, Mohamed, Oak and Ada, Lee,
  Oak.
- Right: slips for "Mohamed Mohamed" and "Ada Lee", as the two columns are joined for everyone else.
- Got: "Dear family of Mohamed", with no warning. "Ali, Ali" goes the same way, also under the headings
  Name and First name.

**4. A first name can be misread, though its column or a comma says what it is.**

- Input: the line "Smith, JR", or the row JR, Smith under the headings First name and Last name.
- Right: "JR Smith", with "JR" for `{first name}`. README.md says that a comma settles the last name.
- Got: "Dear family of Smith JR, Smith JR is invited". Likewise, "Mary Jo" under First name, beside an
  empty Last name, is called "Mary" and filed under J.

### For the owner to decide

I saw each of these. They're deliberate or could be, but each can hurt.

- **A slip of the finger forgets that a slip was lost.** Tick Ben's slip as lost, change the trip's
  cost from 5 to 6, leave the field, and put it back to 5. Top up says "There's nothing to print", so
  Ben has no slip. Should the tick come back, or should she be told that it went?
- **Canceling a repeat also cancels the print that came out.** Print, add Flo, and print again,
  leaving the question unanswered. Press Print once more, cancel that, and answer "No, I canceled it".
  The page goes back to the first print, with no Undo. Its backs don't match the sheets with Flo on
  them, and Top up offers her a second slip. Should each press be asked about?
- **A canceled first print counts as out.** She isn't asked, and Top up has nothing to print. The
  ticket accepts this, but README.md doesn't spell it out.
- **Top-up 1's backs can't be printed once top-up 2 is sent.** Nothing warns her if she has said that
  its fronts came out and hasn't yet sent its backs.
- **Two children can become one.** "Ann Fox Bob Gee" on one line gets one slip and no warning, as
  README.md says. In comma-separated rows, a ditto mark for the class on two rows running, as in
  `Ben Cole,"` and then `Cy Dunn,"`, puts Ben in a class called "Cy Dunn," and drops Cy. That's valid
  CSV, and the odd class shows in the dialog.
- **Only some suffixes are known.** "John Smith Jr." has the last name "Smith Jr.", but "Tom Brown
  Jnr", "Al King jr" and "John Smith Sr." are filed by their suffixes.
- **With no margin, a sheet can have no label.** At a margin of 0 and "6 up", the label that names the
  pile and its class is drawn off the paper, with no warning.
