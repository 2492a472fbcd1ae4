# Notes

## Open questions about the spec
None.

## Rules that must always hold
1. No move changes the head count: nobody is lost, and nobody holds two positions.
2. No move changes the total budget.
3. Staff under a vacancy report to the nearest filled position above it.
4. The conversation list has exactly the people whose position or actual manager differs from the starting chart, each once, under the manager who should tell them.
5. Nobody ends up reporting to themselves, directly or through others.
6. A move changes only what I asked for, and one that's refused changes nothing.
7. Trying things is safe: my chart file is never changed, one draft never affects another, and my drafts are there when I come back.
8. An outdated draft never keeps another closed, and loses no move unless I delete it.
9. A save never destroys drafts that were put there from outside.
10. On page 5, everyone whose actual manager differs between the base and the open draft is shown once as leaving the old manager and once as joining the new, where there is one. Nobody else is.
11. Each manager's reports before, plus those who join, less those who leave, are their reports after.
12. After a drop, the draft has all of its other moves, in their old order, and no more.
13. What I see after a drop is what I see when I quit and start again.
14. A drop that a later move depends on is refused.
15. A saved move never falls on a position whose title and holder have both changed.
16. An export never replaces different contents without my yes.
17. A position that moves up to take over reports is named as moving in that move's words.

## Other rules
- A conversation is held by the person's actual manager in the starting chart. People who have no manager there are listed first, for the director herself.
- A budget belongs to the position, filled or not, and doesn't follow a person who moves.
- A manager is overloaded with more than 8 actual reports, and a chain is long with more than 5 actual managers above a person. Both are options.
- A chart may have several positions at the top, and a top position may be vacant. Staff with no filled position above them report to nobody.
- Spaces around a word for a vacancy, such as TBD, are ignored. An old draft whose move took such a holder for a person is outdated.
- Two rows with the same holder's name are two people. They're shown with the ids of their starting positions. In a move or a question, a title that several positions share has its id too. Case doesn't set two names or titles apart.
- A budget is a number of at least 0, in whole cents, with no currency sign, thousands separator or decimal comma. A blank one is refused, and so is one like 260.000, whose dot may separate thousands.
- The chart is UTF-8 text, separated by commas, semicolons, tabs or bars. Its first row that isn't empty has the headings. Extra columns and empty rows are ignored. A repeated id, an unknown `reports_to` or a loop is refused, with its line.
- A manager's load counts people, including those under vacancies. A chain counts people, and not vacancies, and everyone past the limit is flagged. A vacancy is flagged if anyone is beneath it, at any depth.
- A successor's own position is left vacant. If the move displaced someone, they take that position instead.
- If reports are handed to a position inside the same team, that position first moves up beside its old leader's. The move's words and the choice "They follow" say so. That goes by the chart just before the move, so a drop or an edit to the chart file can change it.
- A new move that would change nothing is refused. One that a drop leaves with nothing to change stays, and can be undone and redone.
- A drop is refused if a later person's move would find anyone else, or a vacancy filled or opened, at its start, its destination or its successor's position. A namesake counts as someone else. So of a swap and the swap back, the second has to be dropped first. A drop is also refused if a later team move would make a loop.
- A refused drop names the first move in its way, leaves the list open, and keeps what could be redone.
- After a drop, a later position or team move takes whoever is there now, as a saved one does. The chart's cursor goes to where the dropped move started, as after an undo.
- Page 1's details take four rows, or as many as they need, so long as the selected row stays in view. The status line comes first, so with double-width letters a very long move can cut them until the next key.
- Page 1 keeps room for 12 characters of every title. To make it, flags are cut, down to `!…`, and then names. That goes by the whole chart, and not just the rows in view.
- The groups of conversations go from the top of the starting chart down, so a manager hears their own news before passing any on.
- On page 5, a manager is a person with any position beneath theirs in either chart, and is followed wherever they move. They're listed just if their reports, the vacancies that they cover, their Team or their Team budget differ. So a new position alone doesn't list them.
- A manager is briefed by their actual manager in the starting chart. Managers, and the lines of each kind, go in page 1's order for the starting chart, where a person counts at the position that they started in. Neither depends on the base.
- A vacancy is lost when it's filled, as well as when it moves away, and Enter on that line shows the position as it is now. A vacancy always has its id. A manager's title has one only if it's shared.
- The base goes back to the starting chart once it's opened, and otherwise changes only by `b`. Selecting a draft on page 4 opens it, even in passing. Opening an outdated draft keeps the base.
- Drafts are saved as their moves, in drafts.json, and those are made again on the chart at each start. If one no longer fits (an id is gone, a position has kept neither its title nor its holder, a person's move would fall on someone else, or there'd be a loop), its draft is outdated. Moves can still be undone after a restart, but what was undone before it can't be redone.
- Selecting an outdated draft on page 4 makes it the open one, so a key always acts on the draft that the top line names. Pages 1, 2, 3 and 5 then only say why it's outdated. Page 4 counts all of its moves, and lists those that fit.
- The empty draft that's added when all are outdated is saved like any other.
- A drafts.json that can't be read at the start, has no drafts, or has two of one name stops the program, and is left alone.
- A move names the position that it starts from, its destination, and any that you picked to take over the reports or to supply a successor. Their titles and holders are those of when you first made it, through any saves, redos, drops and copies.
- A saved person's move also checks who holds its starting position, its destination and any successor's position, by name, and there case does matter. A position that only takes over reports may have a new holder, if it keeps its title. A new hire with the same name in the same position passes for the old holder.
- A saved position or team move that fits takes whoever is there now, without a warning. Reports that a moved position has gained go up a level, unless the move named a position for them.
- If a save fails, the screen says so and it's tried again. If it still fails at exit, the drafts are printed, and the exit code is 1.
- The name of the latest kept file stays on the screen until the program is closed. Standard error names only a file that was kept on quitting.
- A kept file is a copy, with drafts.json's times and at most its permissions. An export, or a drafts.json that was deleted and is written again, gets the permissions of any new file.
- A save also fails if drafts.json can't be read, has become a link to the chart, or changes again during that save.
- If the whole folder has gone, a save makes it again. In a new folder, nothing is written until something changes.
- Only one copy of the program can have a folder open. That no longer holds once the folder has been deleted under it, and then each copy takes the other's saves for outside changes.
- Draft names must differ in more than case and punctuation, since they name the exported files. An export isn't updated by later moves.
- An export asks whenever its file differs, even if that's only an earlier export, from before a move or with another base. A yes replaces what the file holds by then. An export is refused if the file is the chart itself, or can't be read.
