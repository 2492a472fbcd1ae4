# Reviews

## 2027-01-07, at 1875dda (dropping a move)
**No bug found.** All of this was tried on the built program, in a terminal.

- **Answers.** On 150 random charts, with vacancies and several tops, moves of every kind and 747 drops were typed, of which 71 were refused. Each refusal and both exports matched a model written for this review, and the exports were the same after a restart.
- **Keys.** Random keys, clicks and window sizes, in 96 runs of 2,500 events, some with outdated drafts, gave no panic. The drop list ignores the page's keys, and at 80 by 24 it reaches all of 40 moves and the end of a 200-word title.
- **Charts.** A byte-order mark, CRLF, stray quotes, other encodings, control characters, nobody in any position, and odd budgets up to the largest. Each was read sensibly, or refused with a reason.
- **Files.** drafts.json cut short, empty, replaced in use or a link out of the folder; the chart or the folder deleted in use; an export's name linked to the chart; a second copy through a link; the terminal closed straight after a drop; odd draft names. No draft was lost, and the chart wasn't touched.
- **Size.** On 100,000 positions with 400 moves, a drop, an undo or an export takes at most 0.3 s. Starting takes 0.3 s, or 17 s if the chart is one chain, which no real one is.

### For the owner to decide
README.md or NOTES.md gives each of these as the rule, so none counts as a bug. Each was seen on example.csv.

1. **A drop can change whom a later team or position move affects, without a warning.** Swap Ruth Adler with Noor Haddad, move Customer Care Lead's team under Fleet Manager, and drop the swap: Noor now goes to Fleet, where you'd sent Ruth. Or move Sales Assistant's team under Sales Director, move the position Account Manager under Finance Director, and drop the first: Elin Berg now reports to Sofia Marino, though you were never asked about those left behind. A new hire in the chart file is carried along by a saved team move in the same way.
2. **A move there and back can't lose its first half.** Move Hana Kim to Analyst and back to Dispatcher, and drop move 1. It's refused, since "move 2 wouldn't move the same people". The ticket's "A move that's left with nothing to change stays too" could be read to allow it. This is part of the open question in NOTES.md.
3. **An export can be out of date, or be replaced, unannounced.** After the drop in item 1, the earlier file still tells Ruth that she's moving. And if you export Draft 2, add notes to the file, delete the draft and add a new one, that is called Draft 2 too, and its export replaces the file and the notes.
4. **`Open`, `N/A` and `—` are taken for people.** With those in the three vacant positions, the chart has 30 people and no vacancy, and the Night Shift Lead isn't flagged as one.
5. **A restart opens the first draft, and not the last one used.** Copy Draft 1, drop a move from the copy, quit and start again. Draft 1 opens, with that move in it, which could look as if the drop was lost.
6. **If drafts.json is deleted in use, it isn't written again until the next change or quitting.** Killing the program in between lost every draft.

### Also noticed
- At 80 columns, on a chart of eight levels with long names and two flags on one row, page 1 cuts the deepest titles to two or three letters. The details below have the whole title.
- In a window of 16 rows, the drop list hides the status line, so a refused drop seems to do nothing.

## 2027-01-07, at ea564ae (where the review above didn't look)
**No bug found.** All of this was tried on the built program, in a terminal.

- **Screens, after the chart is edited.** 120 random charts had five saved drafts each, and then up to three hires, departures, swapped names, deleted positions or new reporting lines, with the rows shuffled and random limits. All 600 drafts matched a model written for this review: which are outdated and at which move (93 were), page 4's counts, every flag on page 2, and page 5's lines with three bases in turn. No saved move was lost.
- **Stopping.** A kill with each of five dialogs open, SIGTERM, SIGINT, SIGQUIT or SIGHUP just after a move, Ctrl-C, `q` typed ahead, and Ctrl-Z followed by `fg`, `kill` or closing the terminal. Every move was saved.
- **Saving.** A limit on file size, a folder in drafts.json's place, and 60 quick copies and deletions. A failed save was shown, and then made again or printed at exit. None of its own saves was taken for an outside change. A drafts.json with an unknown, misspelt or repeated member, or written twice over, was refused.
- **Arguments.** A linked or piped chart, a linked folder, the chart's own folder, swapped arguments, no terminal, and limits of 0, -1 and too large. Each worked, or was refused with a reason.
- **Keys and text.** A paste outside an input, a click behind the delete dialog, wide and right-to-left letters, searching without accents, and a draft name too long for a file.
- **Size.** On 100,000 positions with everyone to be told, pages 3 and 5 scroll and export in 0.5 s. A search of 16 letters takes 1.6 s in all, and starting with 31 drafts takes under 1 s.

### For the owner to decide
README.md or NOTES.md gives or implies each of these, so none counts as a bug. All but the first were seen on example.csv.

1. **If the ids are row numbers, a saved team move falls on another team, without a warning.** With `2` as Sales Lead and `3` as Legal Lead, move Sales under Legal and quit. Insert Finance Lead as `2`, numbering the rest again. The draft isn't outdated, and its move now reads "Finance Lead and its team move under Sales Lead". The export tells the wrong person. README.md doesn't say that ids have to stay the same.
2. **Handing reports to a position inside the team also moves that position, and neither the question nor the move's words say so.** Move Margit Halvorsen to Payroll Officer, and choose "They follow". Payroll Officer and its budget leave Finance for the top of the chart, with the whole company beneath, and Chief Executive stands alone. Only NOTES.md gives this rule.
3. **A swap asks only about the reports of the person that you started from.** Start from Ruth Adler and swap her with Tom Brennan, and his nine reports go to her with no question. You get the four choices only if you start from Tom.
4. **An acting manager counts twice.** Put Tom Brennan in the vacant Night Shift Lead too. The chart has 28 people, Tom reports to Tom, and both his overload and the vacancy's flag go.
5. **An edit to the chart isn't noticed until the next start.** Replace Noor Haddad in the file while the program is open, and a later export still lists her, with no warning.

### Also noticed
- A kept `drafts-outside-N.json` was readable by everyone, though drafts.json had been made private (mode 600).
- A row of totals that has an id and a title is read as a vacancy, which doubles the budget. In a hand-typed file, ditto marks (`"`) as the titles of two rows in a row join them into one position, as CSV's rules say.
- Searching for `ann lee` selects Joanna Leeds, who is higher in the chart, before Ann Lee.
- In a window of 40 by 12, page 1 shows none of the chart's rows.
