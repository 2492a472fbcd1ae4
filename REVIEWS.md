# Reviews

## 2027-01-07, at 1875dda (dropping a move)
**No bug found.** All of this was tried on the built program, in a terminal.

- **Answers.** On 150 random charts, with vacancies and several tops, moves of every kind and 747 drops were typed, of which 71 were refused. Each refusal and both exports matched a model written for this review, and the exports were the same after a restart.
- **Keys.** Random keys, clicks and window sizes, in 96 runs of 2,500 events, some with outdated drafts, gave no panic. The drop list ignores the page's keys, and at 80 by 24 it reaches all of 40 moves and the end of a 200-word title.
- **Charts.** A byte-order mark, CRLF, stray quotes, other encodings, control characters, nobody in any position, and odd budgets up to the largest. Each was read sensibly, or refused with a reason.
- **Files.** drafts.json cut short, empty, replaced in use or a link out of the folder; the chart or the folder deleted in use; an export's name linked to the chart; a second copy through a link; the terminal closed straight after a drop; odd draft names. No draft was lost, and the chart wasn't touched.
- **Size.** On 100,000 positions with 400 moves, a drop, an undo or an export takes at most 0.3 s. Starting takes 0.3 s, or 17 s if the chart is one chain, which no real one is.

### For the owner to decide
README.md or NOTES.md gives each of these as the rule, so none counts as a bug. Each was seen on example.csv.

1. **A drop can change whom a later team or position move affects, without a warning.** Swap Ruth Adler with Noor Haddad, move Customer Care Lead's team under Fleet Manager, and drop the swap: Noor now goes to Fleet, where you'd sent Ruth. Or move Sales Assistant's team under Sales Director, move the position Account Manager under Finance Director, and drop the first: Elin Berg now reports to Sofia Marino, though you were never asked about those left behind. A new hire in the chart file is carried along by a saved team move in the same way.
2. **A move there and back can't lose its first half.** Move Hana Kim to Analyst and back to Dispatcher, and drop move 1. It's refused, since "move 2 wouldn't move the same people". The ticket's "A move that's left with nothing to change stays too" could be read to allow it. This is part of the open question in NOTES.md.
3. **An export can be out of date, or be replaced, unannounced.** After the drop in item 1, the earlier file still tells Ruth that she's moving. And if you export Draft 2, add notes to the file, delete the draft and add a new one, that is called Draft 2 too, and its export replaces the file and the notes.
4. **`Open`, `N/A` and `—` are taken for people.** With those in the three vacant positions, the chart has 30 people and no vacancy, and the Night Shift Lead isn't flagged as one.
5. **A restart opens the first draft, and not the last one used.** Copy Draft 1, drop a move from the copy, quit and start again. Draft 1 opens, with that move in it, which could look as if the drop was lost.
6. **If drafts.json is deleted in use, it isn't written again until the next change or quitting.** Killing the program in between lost every draft.

### Also noticed
- At 80 columns, on a chart of eight levels with long names and two flags on one row, page 1 cuts the deepest titles to two or three letters. The details below have the whole title.
- In a window of 16 rows, the drop list hides the status line, so a refused drop seems to do nothing.
