# Notes

## Open questions about the spec
None.

## Rules that must always hold
1. No move changes the head count or the total budget. Nobody is lost, and nobody holds two positions.
2. Staff under a vacancy report to the nearest filled position above it.
3. The conversation list has exactly the people whose position or actual manager differs from the starting chart, each once, under the manager who should tell them.
4. Nobody ends up reporting to themselves, directly or through others.
5. A move changes only what I asked for, and one that's refused changes nothing.
6. A position that moves up to take over reports is named as moving in that move's words.
7. Trying things is safe: my chart file is never changed, one draft never affects another, and my drafts are there when I come back.
8. On page 5, everyone whose actual manager differs between the base and the open draft is shown once as leaving the old manager and once as joining the new, where there is one. Nobody else is. Each manager's reports before, plus those who join, less those who leave, are their reports after.
9. A drop that a later move depends on is refused. After any other, the draft has all of its other moves, in their old order, and no more, and what I see is what I see when I quit and start again.
10. A saved move never falls on a position whose title and holder have both changed.
11. An outdated draft never keeps another closed, and loses no move unless I delete it.
12. A save never destroys drafts that were put there from outside.
13. An export never replaces different contents without my yes.

## Other rules
### The chart
- The file is UTF-8 text, separated by commas, semicolons, tabs or bars. Its first row that isn't empty has the headings. Extra columns, empty rows and spaces around a cell are ignored. A repeated id, an unknown `reports_to` or a loop is refused, with its line.
- A budget belongs to the position, filled or not. It's a number of at least 0, in whole cents, with no currency sign, thousands separator or decimal comma. A blank one is refused, and so is one like 260.000.
- There may be several positions at the top, and they may be vacant. Staff with no filled position above them report to nobody.
- Two rows with the same holder's name are two people, shown with the ids of their starting positions. In a move, a question or a manager's heading, a shared title has its id too, and a vacancy on page 5 always does. Case doesn't set two names or titles apart.
- Loads and chains count people, and not vacancies. A vacancy is flagged if anyone is beneath it, at any depth.

### Moves and drops
- A successor's own position is left vacant, or goes to whoever the move displaced.
- If reports are handed to a position inside the same team, that position first moves up beside its old leader's, and the choice "They follow" says so. That goes by the chart just before the move, so a drop or an edit to the file can change it.
- When a position or team move is made again, after a drop or a restart, it takes whoever is there now, without a warning. Reports that a moved position has gained go up a level, unless the move named a position for them.
- A later move depends on a dropped one if it would make a loop, or if it's a person's move that would find anyone else, even a namesake, or a vacancy filled or opened, at its start, its destination or its successor's position. The refusal names the first such move, leaves the list open, and keeps what could be redone.
- A drop leaves nothing to redo, and puts the cursor where that move started. A move that it leaves with nothing to change stays, and can be undone and redone.

### The pages
- Page 1's details take four rows, or more so long as the selected row and the status line stay in view. Every title gets room for 12 characters, going by the whole chart. To make it, flags are cut, down to `!…`, and then names.
- Page 3 begins with those who have no manager, for the director herself, and then goes from the top of the starting chart down.
- Page 5 lists anyone with a position beneath theirs in either chart whose reports, covered vacancies, Team or Team budget differ. A new position alone doesn't count, and a vacancy that's filled is lost. Each is briefed by their actual manager in the starting chart, whose order the managers and their lines take, whatever the base is.
- `b` takes each other draft that isn't outdated, and then the starting chart. The base isn't saved, and stays until that draft is opened. Selecting any draft on page 4 opens it, even in passing.
- Enter on page 2, 3 or 5 shows that line's person or vacancy on the chart. On page 5 and in the list of moves to drop, Right and Left scroll a line that's too long to fit.

### Outdated drafts
- A saved move fits if it makes no loop, and each position that you chose for it still has its id, and either the title or the holder that the chart file gave it when you first made the move. There case doesn't matter, and a vacancy is no holder. A person's move must also find exactly the same names or vacancies at its start, its destination and any successor's position, so one that took `TBD` for a person doesn't fit.
- That check can't notice an id that has passed to a position with the same title or a namesake, or a change to a position that the move doesn't name. A move that was saved without titles takes the chart's at its next save, unless its draft is outdated then. Opening and quitting saves nothing.
- At the start, the program says how many drafts are outdated, and opens the first that isn't. If they all are, it adds an empty one, which is saved like any other.
- An outdated draft can only be renamed, copied or deleted, and `[` and `]` skip it. Pages 1, 2, 3 and 5 just say why it's outdated. Page 4 counts all of its moves, and lists those that fit.

### Files
- A drafts.json that can't be read, has no drafts, or has two of one name stops the program at the start, and is left alone. After a restart, moves can still be undone, but what was undone before it can't be redone.
- Draft names must differ in more than case and punctuation, since they name the exported files.
- The program looks at drafts.json only at a save and on quitting, and then makes it, or the folder, again if it has gone. So of two outside changes between saves only the second is kept, and one at the instant between a save's or an export's last look and its write is lost. In a new folder, nothing is written until something changes.
- A kept file has the lowest free number, drafts.json's times and at most its permissions, and stays until you delete it. A new export or drafts.json gets the permissions of any new file. The latest kept file is named on the screen until you quit, and one that's kept on quitting is named on standard error.
- A save fails if drafts.json can't be read or kept, has become a link to the chart, or changes again during that save. The screen says so, and it's tried again. If it still fails at exit, the drafts are printed, and the exit code is 1.
- Only one copy of the program can have a folder open. Once the folder has been deleted under it, a second can, and each takes the other's saves for outside changes.
- An export asks even if its file only holds an earlier export, and a yes replaces what it holds by then. It's refused if the file can't be read. Later moves don't update it.
