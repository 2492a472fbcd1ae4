# Notes

## Open questions about the spec
- **Who should hold a conversation?** The spec doesn't say whether it's the old manager or the new one. It's the person's actual manager in the starting chart, since these talks come before the announcement. People who have no manager there are listed first, for the director herself.
- **Whose is a budget?** It belongs to the position, filled or not, and doesn't follow a person who moves.
- **How many is overloaded, and how long is long?** More than 8 actual reports, and more than 5 actual managers above a person. Both are options.

## Rules that must always hold
1. No move changes the head count: nobody is lost, and nobody holds two positions.
2. No move changes the total budget.
3. Staff under a vacancy report to the nearest filled position above it.
4. The conversation list has exactly the people whose position or actual manager differs from the starting chart, each once, under the manager who should tell them.
5. Nobody ends up reporting to themselves, directly or through others.
6. A move changes only what I asked for, and one that's refused changes nothing.
7. Trying things is safe: my chart file is never changed, one draft never affects another, and my drafts are there when I come back.
