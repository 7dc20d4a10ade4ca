# knit

knit keeps a graph of linked topics on disk, with each topic's *core number*: the largest k for which
it belongs to a group where everyone has at least k links inside the group. Adding or removing a
link revises only nearby topics, and the link and its revisions commit together through a redo log.

It also keeps each topic's members. Two topics are linked if they share at least the database's
*threshold* of members, which is 1 at first, or if they have a *hand link*, which `add` makes.

## Using it

Build it with `stet build -o knit`. A database is a folder, and topics and members are whole numbers.

    $ ./knit init db
    created
    $ printf 'add 1 2\nadd 2 3\nadd 3 4\n' | ./knit apply db
    3 added, 0 removed, 0 unchanged
    4 promoted, 0 demoted, 4 searched
    $ ./knit add db 1 3
    linked 1 and 3
    1: 1 -> 2
    2: 1 -> 2
    3: 1 -> 2
    $ ./knit top db
    1 2
    2 2
    3 2
    $ ./knit remove db 3 4 --explain
    unlinked 3 and 4
    searched at 1: 4
    4: 1 -> 0
    $ ./knit verify db
    ok: 3 topics, 3 links, highest number 2, 4 pages
    $ ./knit join db 7 3
    member 7 joined 3
    $ ./knit join db 7 4
    member 7 joined 4
    linked 3 and 4
    4: 0 -> 1
    $ ./knit why db 3 4
    linked, 1 shared
    $ ./knit threshold db 2
    threshold 2: 0 linked, 1 unlinked
    $ ./knit merge db 4 5
    merged 4 into 5: 1 moved, 0 there already

| Command | What it does |
|-|-|
| `init DB` | Makes an empty database, unless there's one there |
| `add DB A B`, `remove DB A B` | Makes or takes away a hand link, and prints the numbers that changed. A pair that its members link stays linked. `--explain` also prints the topics that the search expanded through |
| `join DB MEMBER TOPIC`, `leave DB MEMBER TOPIC` | Edits one membership, and prints the links and numbers that changed |
| `merge DB FROM INTO` | Moves every member of FROM to INTO, and prints the links and numbers that changed. Hand links stay where they are |
| `threshold DB [N]` | Prints the threshold, or sets it to N (1 to 1000000) and makes and breaks links to match |
| `apply DB [FILE]` | Makes the edits in FILE or standard input, all or none. A line is `add A B`, `remove A B`, `join M T`, `leave M T`, `merge FROM INTO`, a `#` comment or blank |
| `core DB TOPIC...` | Prints each topic with its number |
| `neighbors DB TOPIC` | Prints the topics that it's linked to |
| `members DB TOPIC`, `topics DB MEMBER` | Prints a topic's members, or a member's topics |
| `why DB A B` | Prints whether two topics are linked, how many members they share, and whether they have a hand link |
| `top DB [--min K]` | Prints the topics with the highest number, or all those with at least K |
| `verify DB` | Checks that every page is intact, up to date and has one use, compares every number with a full recalculation, and checks the links against the memberships, hand links and threshold |

`--cache-pages N` sets how many 4 KB pages stay in memory (32,768 by default). The exit code is 1 if
a file can't be read or written, 2 for a bad request, 3 for a damaged database, and 4 if the command
was carried out but its output was lost. A closed pipe gives 141.

An edit or a batch that exits with 1 has saved nothing, unless its message ends with **`the edit may
have been saved`**. Then it was saved whole or not at all. Run it again at once, or look before you do,
since a merge that's run again later also moves whoever has joined FROM since.

Every line of a batch has to end with a newline, even the last. Otherwise the batch may have been cut
short, so `apply` exits with 2 and saves none of it. **A cut that falls just after a newline can't be
seen,** and the lines before it are applied. To be safe from that, write the batch to a file, and
apply it only once it's complete:

    $ write-edits > batch && ./knit apply db batch

After such a cut, sending the whole batch again leaves what it would have left alone. To keep that
true, **`apply` refuses a batch with a `merge` line if a second run would change any membership.** It
exits with 2, and names the merge. Whether that happens depends on who is in the topics. It can with:
- `merge 1 2` and then `join 7 1`, since a second run would move member 7 to 2.
- `leave 7 2` and then `merge 1 2`, if 7 is in 1, since a second run would take 7 out of 2.
- `merge 2 3` and then `merge 1 2`, since a second run would move 1's members on to 3.

Then send the lines before the merge, the merge, and the lines after it as three batches, each once
the one before has succeeded. A merge on its own is never refused for this.

A database from before memberships works as it is, and all its links are hand links. Once it has had a
member or another threshold, older builds refuse it.

### Backing up

Copy the whole folder to a new name while no edit is running, and check the copy. Where there's a
`flock` command, it can make edits wait until the copy is done:

    $ flock --shared db cp -R db/. backup
    $ ./knit verify backup

**Don't make a backup of hard links,** as `cp -al` does. knit edits its page file in place, so such a
backup changes with the database, and still passes `verify`. To restore, move the old folder away and
copy the backup to its name. Never copy into a folder that's been used, since it may have a redo log.

## How it works

The modules in src/, from the bottom up:

- **page, checksums, syncing, redo_log, pager:** checksummed pages in DB/pages, behind a cache. The
  header leads to a record of each page's checksum, which shows up a page that's out of date. A
  transaction writes its pages to a draft, commits by renaming that to DB/redo, and then replays it
  into DB/pages. After a crash, readers read through the log, and the next writer replays it. A log is
  refused beside any page file but its own.
- **btree, graph, order:** three B+trees hold the neighbor lists, the numbers, and an order in which
  the topics could be peeled off. The order lets most searches stop after a few topics.
- **promotion, demotion, engine:** the local searches, and the edits that start them.
- **roster:** four more trees, made when they're first needed, hold the memberships by topic and by
  member, the threshold, and a row for each pair of topics that share a member. That row has their
  count, and says whether they have a hand link. Any other pair's link is a hand link, so `verify`
  has nothing to check it against.
- **linking:** joins, leaves, hand links and thresholds, which call the engine for each link that
  comes or goes. A merge moves all its members first, and then updates each pair's count once. Its
  new links come before the old ones go, apart from those of a large merge whose searches are short.
- **rounds:** orders the links that a merge or a threshold makes. A topic that gains many gets a
  random sample of them first, so that it's seldom searched, whatever order the ids are in.
- **rerun:** plays a batch with merges twice in memory, to see whether it's safe to send again.
- **recalculation, verify:** the full recalculation, which edits never use.

Four more modules are only for the proofs, and cost nothing as it runs. **snapshot** and **sharing**
have the trees' rows as values, **mirror** follows an edit's reads and writes in those, and **cores**
defines a core number. The searches' lemmas are in src/proofs/.

On a graph of 200,000 topics and a million links, with a few very popular topics, the file is 66 MB.
One edit took 2 ms, `verify` 0.5 s, and loading all the links 16 s and 100 MB of memory. Links drawn
evenly at random are harder: searches grow long just before a new core forms, so loading 100,000
took 8 s, and a million 7 minutes. The worst case found is a topic that's linked to many separate
pairs, newest first, since each link then reads all its neighbors: 12,500 pairs took 9 s, and 25,000
took 36 s.

A join or a leave updates one count for each of the member's other topics, and never reads a topic's
members. With ten topics of 100,000 members each, one took 2 ms. A million memberships among 200,000
topics loaded in 6 s at a threshold of 2, and took 125 MB. Lowering that to 1 made 1.6 million links
in 16 s. A new threshold reads every pair's count.

Merging a topic of 100,000 members, who were each in ten topics, took 0.3 s among 1,000 topics and
0.7 s among 200,000. Moving 400 links that a ladder of 100,000 topics depends on took 0.2 s and 40 MB.
A merge or a threshold that links one topic to 100,000 separate pairs takes about a second, in any
order of ids and hand links.

**Some merges and thresholds are still slow,** and all other commands wait for them. These are known:
- Either one, if it makes very many links in an evenly random graph, where searches grow long as in a
  load. A merge that moved 150,000 of 750,000 such links took a minute.
- A threshold that links each neighbor of a popular topic to a separate pair, if the pairs were linked
  from the highest down. The popular topic gains no link itself, but is searched for each: 25,000 took
  75 s, and the time grows as the square.
- A threshold that joins hand-linked pairs into one chain, whose ids grow outward from its middle, if
  the pairs were linked from the highest down. Each link searches the whole chain: 5,000 took 20 s,
  and that also grows as the square.
- A threshold that makes or breaks all the links of a member of very many topics, as below.

A member of very many topics is costly. The counts grow as the square of their topics, whatever the
threshold: 5 MB with the links for 300 topics, and 290 MB without them for 3,000. Making or breaking
all of those links grows as the cube: 1.5 s for 300 topics, and about a minute for 1,000. So set the
threshold before you load the members.

The cache doesn't limit what one search, a batch's input, a command's output, a new threshold's list
of links or `verify` holds in memory, nor the record of checksums, which is at most 4 KB for each MB
of file. A merge also holds FROM's members, their other topics, and each link that it changes with
the topics that were searched for it. A batch holds the members of every topic that its merges name.

## What's proved, and what isn't

**Proved of each link that's added or removed,** whichever command caused it (`add_link` and
`remove_link` in src/engine.stet):
- Afterward, every topic has its right core number, and no other link has changed.
- A number moves by one at most: up if a link was added, and down if it was removed. The topics
  that the edit returns as changed are exactly those that moved.
- The search reads the neighbors only of topics whose number was the lower of the link's two ends,
  and of each at most once.

**Proved of each `add`, `remove`, join, leave and new threshold** (`edit_hand_link`,
`edit_membership` and `edit_threshold` in src/linking.stet):
- Afterward, two topics are linked exactly when they have a hand link, or at least the threshold's
  number of members are in both. Each pair's count of shared members is right, and so is every
  topic's number.
- It sets the one hand link, membership or threshold that it was given, and changes no other.
- Links change only through the two functions above, so each has its own search.

**Proved of each merge** (`edit_merge` in src/linking.stet):
- Afterward, FROM has no members, INTO has everyone that either had, and no other membership has
  changed. Nor has any hand link, or the threshold.
- The links, the pairs' counts and the numbers are right, and each link has its own search, as with
  a join.

Those proofs start from a database whose numbers, links and bookkeeping are correct. A new one is
like that, and so is one from before memberships that passes `verify`. Each edit keeps it so, and no
other code writes to the trees. For all of those edits, these things are only tested:
- That the trees give back what was written to them (src/graph.stet and src/roster.stet).
- That a command or a batch's line makes the edit that was asked for, such as a merge of FROM into
  INTO and not the other way round.
- That an edit finishes, and how long it takes. One that fails or is killed is saved whole or not at
  all.
- What's printed, including the links that an edit lists and a merge's two counts.

**Proved of the files:**
- `init` doesn't save over a page file that it finds. After that, the file is only changed by the
  replay of a log, which this run committed or found under the name of a committed one.
- A page that was made or lent for editing stays in the cache until it's written to the draft, and
  all such pages have been written before the commit starts. No two pages share a slot in the draft.
  Reading a page back, and writing the header and the record of checksums, are only tested.
- A commit syncs the log before it renames it, and then syncs the folder. A replay writes each of
  the log's pages where it belongs, and syncs the page file before it removes the log. That these
  steps are enough to survive a crash is only tested. So are reading a log that a crash left,
  checking that it's the page file's own, and the length that a replay first cuts the file to.
- If opening the database or committing fails, the failure is marked as "may have been saved" just
  when the log's rename was tried (`change` in src/pager.stet). The message and exit code that it
  gets are only tested, and so is that any other edit that exits with 1 has saved nothing.

**Proved of a batch** (`read_batch` in src/edits.stet), if its file doesn't change as it's read:
- Input that stops in the middle of a line is refused, and nothing is applied until all of the input
  has been accepted. A cut just after a newline isn't seen.
- Each edit that's read was parsed from a whole line of the input, newline included. That a good
  batch is accepted, and each of its lines is read rightly and applied once, in order, is only tested.

**Also proved:**
- `verify` accepts the list of pages in use only if it has each page exactly once. Making that list
  from the trees, the free list and the record of checksums is only tested.
- No line of a batch can crash the parser.

**Checked on every call,** before anything is committed or printed:
- Each page that's read has the right checksum and number, and is the version that the record of
  checksums names. Some lost writes still can't be seen, and NOTES.md lists them. Keeping the record
  is only tested.
- No step of a search moves a number by more than one, or demotes a topic from another level, even
  if a tree gives a wrong answer.
- In `verify`, the full recalculation checks its own answer. It's proved that an answer which passes
  has the right core numbers. Reading the graph for it, and comparing, are only tested.

**Only tested:**
- That the trees give back what was written, through a small cache and across commits. The tests
  compare them with plain maps.
- That edits finish, and what the commands print. After each of thousands of random edits, the tests
  compare with a slow model of the definition. Scripts run `verify` on graphs of up to 300,000 links,
  and on a million memberships.
- That an edit is all or nothing, and is kept once it's reported. That includes a join, a leave, a
  merge and a new threshold. A simulated machine is killed, loses power or has its disk fail at
  each file operation, and again during recovery.
- That an edit which exits with 1 and no warning has saved nothing. Each file call of each kind of
  edit fails in turn. Where there's strace, a script also fails each sync of the built program.
- That a merge doesn't search the same core over and over, and that merges and thresholds link a hub
  quickly, with ids and hand links in increasing, decreasing and random order.
- That a cut batch and then the whole one leave what the whole one would alone, unless the whole one
  is refused. Then any lines that were applied before the cut stay. The tests cut generated batches at
  every byte, and those with merges after every line.
- That a batch with merges is refused just when a second run would differ. The tests try every batch
  of up to four lines on one member and three topics.
- That a `merge` line's totals count the links and numbers that the `merge` command would list.
- That `members` and `topics` list the same memberships, and that a join reads few pages.
- That a database gets format 3 with its first member or new threshold, and not before. Older builds
  refuse any format above 2.
- That a command stays with one database if its folder is swapped for another.
- Commands that run at the same time, and the rest of what `verify` checks.
