# Notes

## Rules that must always hold
1. After any edit or recovery, every topic's core number is the one that a full recalculation gives.
2. Each link that comes or goes has its own local search, whichever command caused it. The search expands only through topics whose number equals the lower of the link's two ends. It changes any number by at most one: up if the link is added, and down if it's removed. So only a command that changes several links can move a number by more.
3. After any command or recovery, two topics are linked exactly when they have a hand link or share at least the threshold's number of members.
4. Only `add` makes a hand link, and only `remove` takes one away. Every link in a database from before memberships is a hand link.
5. After a merge, FROM has no members, INTO has everyone that either had, and no other membership has changed.
6. Every edit is saved together with all its links and numbers, or not at all, whenever the program or the machine stops. An edit is an `add`, a `remove`, a join, a leave, a merge, a new threshold or a whole batch.
7. An edit that was reported as done is never lost.
8. An edit that exits with 1, and doesn't say that it may have been saved, has saved nothing.
9. Commands that run at the same time act as if one ran after the other.
10. Wherever a batch is cut, `apply` never makes an edit that wasn't a whole line of it.
11. Applying a cut batch and then the whole batch leaves the same links, numbers, hand links and memberships as the whole batch alone. That takes a whole batch with no bad line: one that's refused can't undo the lines that were applied before an unseen cut.
12. A damaged page is reported, and never used for an answer. That includes one that's intact but out of date.
13. Each page has exactly one use: it's the header, holds checksums, is in one tree, or is on the free list.
14. A redo log is only used with the page file that it was written for.
15. A build from before memberships refuses a database that has members, or a threshold other than 1.

## Other rules

### Topics, members and links
- Topics and members are whole numbers from 0 to 2^63 - 1, and may be as sparse as you like. A member is unrelated to the topic of that number, so `join 7 7` is a good line.
- A link has no direction or weight, and two topics are linked once or not at all. A topic can't be linked to itself, or merged into itself.
- A topic without links has the core number 0, even if it has members. `top` never lists it, and `verify` doesn't count it.
- An edit that's made already succeeds and changes nothing. That's adding a hand link or a membership that's there, removing one that isn't, setting the threshold that's set, or merging a topic with no members.

### What's printed
- Lists are in increasing order of topic or member, except that `top` puts higher numbers first.
- `merge` lists the links that went, then those that came, and then the topics whose number ends up different. A number that falls and comes back isn't listed.
- `threshold DB N` counts only the links that came or went, so never a pair that has a hand link.
- Apart from merges, `apply` counts a topic once for each link that promotes, demotes or searches it. The links of one `join` or `leave` line are made or broken in increasing order.
- In `apply`'s totals, a `merge` line counts the links and numbers that the `merge` command would list. A topic whose number ends k higher is promoted k times, and one that ends k lower is demoted k times. `searched` counts the searches that were really run.
- In the third line of totals, a `merge` line counts as `leave M FROM` and then `join M INTO` for each member that FROM has by then. A batch with one always prints that line.

### Batches
- A batch's lines may end with a carriage return and a newline. A byte-order mark at its start is skipped, and one with no newline after it counts as a cut line.
- `apply` reports a batch's first bad line. A last line with no newline is reported as cut short, whatever else is wrong with it.
- A batch is only refused for a merge once all its lines are well formed. The line that's named is a merge that would move someone in just one of two runs.

### Speed and waiting
- A join or a leave should take milliseconds for a member of ten topics, even if each has 100,000 members.
- Merging a topic of 100,000 members should take a few seconds at most, if each is in about ten topics and few links change. So should a merge or a threshold that links one topic to 100,000 separate pairs, whatever order the ids and hand links come in.
- A writer waits for all other commands on its database, and a reader waits for a writer, with no time limit.

### Failures
- A query may show an edit that was never reported as done, because it was killed or failed at its commit, and that a power cut then undoes. Running the edit again settles it.
- If an edit is committed but can't be copied into the page file, as on a full disk, it exits with 0 and a warning. Queries see it, and later edits fail until it can be copied.
- `init` isn't an edit, and can simply be run again if it's interrupted. It fails where DB/pages exists but can't be opened as a database, and doesn't write over it.

### Files and damage
- A command stays with the folder that DB named when it got its turn, even if that's then moved, or DB is a link that's switched. So an edit that's running during a swap is saved in the old database.
- DB may be a symbolic link, but the files inside it may not.
- The page file never shrinks. Pages that removals free are used again.
- Damage is never repaired. A page file that's longer than its header says is damaged, and every command reports that.
- Two kinds of lost write can't be seen. If all of a commit's writes are lost, the file looks just like an older backup. If the header's write is lost, in a commit that didn't make the file longer, it's the commit's other pages that are reported, and a command that reads none of them works from the commit before.
- A database from before the record of checksums (format 1) gets format 2 with its first edit, and the builds that wrote format 1 refuse that. Each page is recorded from its next write on, and until then a query can answer from an out-of-date copy of it.
- Only the first join, or the first change of threshold, gives a database format 3, which builds from before memberships report as damaged.
- If an old DB/redo is left beside a DB/pages that was copied in, every command reports damage, and changes neither file, until that log is removed. This can't be seen if an older build wrote the log, or if the page file's header is unreadable.
