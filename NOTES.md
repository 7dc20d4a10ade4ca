# Notes

## Rules that must always hold
1. After any edit or recovery, every topic's core number is the one that a full recalculation gives.
2. One link changes any number by at most one: up if it's added, and down if it's removed.
3. The search expands only through topics whose number equals the lower of the link's two ends.
4. A link is saved together with all of its promotions or demotions, or none of it is saved, whenever the program or the machine stops.
5. An edit that was reported as done is never lost.
6. Commands that run at the same time act as if one ran after the other.
7. A damaged page is reported, and never used for an answer. That includes one that's intact but out of date.
8. Each page has exactly one use: it's the header, holds checksums, is in one tree, or is on the free list.
9. A redo log is only used with the page file that it was written for.
10. Wherever a batch is cut, `apply` never makes an edit that wasn't a whole line of it.
11. Applying a cut batch and then the whole batch leaves the same links, numbers, hand links and memberships as the whole batch alone. That takes a whole batch with no bad line: one that's refused can't undo the lines that were applied before an unseen cut.
12. After any command or recovery, two topics are linked exactly when they have a hand link or share at least the threshold's number of members.
13. A join, a leave or a new threshold is saved with all its links and numbers, or not at all.
14. Each link that comes or goes has its own local search, whichever command caused it. So rules 2 and 3 hold of each link, though one join can move a number by more.
15. Only `add` makes a hand link, and only `remove` takes one away. Every link in a database from before memberships is a hand link.
16. A build from before memberships refuses a database that has members, or a threshold other than 1.
17. After a merge, FROM has no members, INTO has everyone that either had, and no other membership has changed.
18. A merge is saved with all its links and numbers, or not at all.
19. An edit that exits with 1, and doesn't say that it may have been saved, has saved nothing.

## Other rules
- A topic is a whole number from 0 to 2^63 - 1, like a database's id. The ids may be as sparse as you like.
- A member has the same range, and is unrelated to the topic of that number. So `join 7 7` is a good line.
- A topic without links has the core number 0, even if it has members, and `verify` doesn't count it.
- A join or a leave should take milliseconds for a member of ten topics, even if each has 100,000 members.
- Merging a topic of 100,000 members should take a few seconds at most, if each is in about ten topics and few links change.
- So should a merge or a threshold that links one topic to 100,000 separate pairs, whatever order the ids and hand links come in. Both choose the order of their own links, and README.md gives the graphs that are still slow.
- A merge leaves hand links where they are, and FROM can be joined again. Merging a topic with no members succeeds and changes nothing, and a topic can't be merged into itself.
- `merge` lists the links that went, then those that came, and then the topics whose number ends up different. A number that falls and comes back isn't listed.
- A link has no direction or weight. Two topics are linked once or not at all, and a topic can't be linked to itself.
- Each link in `apply` has its own search, even where that makes a load slow. Some loads take time that grows about as the square of their size, and README.md has the figures.
- Adding a hand link or a membership that's there, removing one that isn't, or setting the threshold that's set, succeeds and changes nothing. So an edit that failed or was interrupted can simply be run again.
- An edit that fails once it has tried to commit exits with 1, and says `the edit may have been saved`. One that's killed may also have been saved whole. `init` isn't an edit, and can simply be run again.
- A query may show an edit that was never reported as done, because it was killed or failed at its commit, and that a power cut then undoes. Running the edit again settles it.
- If an edit is committed but can't be copied into the page file, as on a full disk, it exits with 0 and a warning. Queries see it, and later edits fail until it can be copied.
- A writer waits for all other commands on its database, and a reader waits for a writer, with no time limit.
- A command stays with the folder that DB named when it got its turn, even if that's then moved, or DB is a link that's switched. So an edit that's running during a swap is saved in the old database.
- DB may be a symbolic link, but the files inside it may not.
- Lists are in increasing order of topic or member. `top` puts higher numbers first, and never lists a topic without links.
- `apply` reports a batch's first bad line. A last line with no newline is reported as cut short, whatever else is wrong with it.
- Once all its lines are well formed, a batch is refused if running it twice would leave other memberships than running it once. That depends on who is in the topics at the time. The line that's named is a merge that would move someone in just one of the two runs.
- A batch's lines may end with a carriage return and a newline. A byte-order mark at its start is skipped, and one with no newline after it counts as a cut line.
- Apart from merges, `apply` counts a topic once for each link that promotes, demotes or searches it. The links of one `join` or `leave` line are made or broken in increasing order.
- In `apply`'s totals, a `merge` line counts the links and numbers that the `merge` command would list. A topic whose number ends k higher is promoted k times, and one that ends k lower is demoted k times. `searched` counts the searches that were really run.
- In the third line of totals, a `merge` line counts as `leave M FROM` and then `join M INTO` for each member that FROM has by then. A batch with one always prints that line.
- `threshold DB N` counts only the links that came or went, so never a pair that has a hand link.
- The page file never shrinks. Pages that removals free are used again.
- A page is out of date, as after a lost write, if its checksum isn't the one in the record that the header leads to. So all that a command reads is from one commit.
- A page file that's longer than its header says is damaged, and every command reports that.
- The loss of all of a commit's writes needn't be noticed, since the file then looks just like an older backup.
- If the disk loses the header's write in a commit that didn't make the file longer, it's the commit's other pages that are reported. A command that reads none of them works from the commit before.
- A database from before those records (format 1) still works. Its first edit makes it format 2, which older builds refuse, and each page is recorded from its next write on. Until then, a query can answer from an out-of-date copy of that page.
- The first join, or the first change of threshold, makes a database format 3, which older builds refuse as damaged. It stays so even if everyone leaves and the threshold goes back to 1. Until then, they can still use it.
- `init` fails where DB/pages exists but can't be opened as a database, and leaves it alone.
- Damage is reported, and not repaired. A backup is a copy of the whole folder, made while no edit is running, and never of hard links.
- A copy into a folder that's been used can leave the old DB/redo beside the new DB/pages. Every command then reports damage, and changes neither file, until that log is removed. This can't be seen if an older build wrote the log, or if the page file's header is unreadable.
