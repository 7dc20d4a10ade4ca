# knit

A company's community site links discussion topics that share members, and wants to feature the
tightly knit ones. knit is a command that finds those topics, and keeps the answer current as
members come and go. It stores the site's memberships and links on disk, in a folder.

Two topics are linked if they share at least the database's *threshold* of members. You can also
link two yourself, with a *hand link*. A topic's *core number* says how tightly knit it is: it's the
largest k for which the topic belongs to a group where every topic has at least k links inside the
group. So three topics that are all linked to each other have the number 2, while a popular topic
whose neighbors have no other links only has 1. When a link comes or goes, knit revises only the
nearby topics.

## Finding the topics to feature

Build knit with `stet build -o knit`. Then make a database, and set its threshold, which is 1 at
first. Set it before you load the members, since changing it later can be slow.

    $ ./knit init db
    created
    $ ./knit threshold db 2
    threshold 2: 0 linked, 0 unlinked

Load the memberships as a *batch*, which is a file with one edit on each line. Members and topics
are whole numbers, such as the site's own ids, and `join 1 10` puts member 1 in topic 10. Here,
members 1 and 2 are in topics 10, 20 and 30, and members 3 and 4 are in topics 30 and 40.

    $ printf 'join %s\n' '1 10' '1 20' '1 30' '2 10' '2 20' '2 30' > batch
    $ printf 'join %s\n' '3 30' '3 40' '4 30' '4 40' >> batch
    $ ./knit apply db batch
    4 added, 0 removed, 0 unchanged
    7 promoted, 0 demoted, 7 searched
    10 joined, 0 left, 0 unchanged

Those lines count the links, the numbers that rose or fell, and the memberships. Now ask for the top
topics. Each is printed with its core number, and `--min` asks for all those that reach a number.

    $ ./knit top db
    10 2
    20 2
    30 2
    $ ./knit top db --min 1
    10 2
    20 2
    30 2
    40 1

To keep the answer current, tell knit of each join and leave as it happens, or send them in batches.
Each edit revises the numbers before it returns, so there's nothing to recalculate.

    $ ./knit join db 1 40
    member 1 joined 40
    $ ./knit join db 2 40
    member 2 joined 40
    linked 10 and 40
    linked 20 and 40
    10: 2 -> 3
    20: 2 -> 3
    30: 2 -> 3
    40: 1 -> 3
    $ ./knit leave db 2 10
    member 2 left 10
    unlinked 10 and 20
    unlinked 10 and 30
    unlinked 10 and 40
    10: 3 -> 0
    20: 3 -> 2
    30: 3 -> 2
    40: 3 -> 2
    $ ./knit top db
    20 2
    30 2
    40 2

## Commands

| Command | What it does |
|-|-|
| `init DB` | Makes an empty database, unless there's one there |
| `add DB A B`, `remove DB A B` | Makes or takes away a hand link, and prints the numbers that changed. A pair that its members link stays linked. `--explain` also prints the topics that the search expanded through |
| `join DB MEMBER TOPIC`, `leave DB MEMBER TOPIC` | Edits one membership, and prints the links and numbers that changed |
| `merge DB FROM INTO` | Moves every member of FROM to INTO, and prints the links and numbers that changed. Hand links stay where they are |
| `threshold DB [N]` | Prints the threshold, or sets it to N (1 to 1000000) and makes and breaks links to match |
| `apply DB [FILE]` | Makes the edits in FILE or standard input, all or none. A line is `add A B`, `remove A B`, `join M T`, `leave M T`, `merge FROM INTO`, a `#` comment or blank |
| `core DB TOPIC...` | Prints each topic with its number |
| `neighbors DB TOPIC` | Prints the topics that it's linked to |
| `members DB TOPIC`, `topics DB MEMBER` | Prints a topic's members, or a member's topics |
| `why DB A B` | Prints whether two topics are linked, how many members they share, and whether they have a hand link |
| `top DB [--min K]` | Prints the topics with the highest number, or all those with at least K |
| `verify DB` | Checks that every page is intact, up to date and has one use, compares every number with a full recalculation, and checks the links against the memberships, hand links and threshold |

`--cache-pages N` sets how many 4 KB pages stay in memory, which is 32,768 by default.

| Exit code | What it means |
|-|-|
| 0 | The command succeeded |
| 1 | A file can't be read or written |
| 2 | The request is bad |
| 3 | The database is damaged |
| 4 | The command was carried out, but its output was lost |
| 141 | The output's pipe was closed |

[NOTES.md](NOTES.md) has the finer rules, such as the range of ids and how a batch's totals are
counted.

## Keeping your data safe

### Failed edits

An edit or a batch that exits with 1 has saved nothing, unless its message ends with
**`the edit may have been saved`**. Then it was saved whole or not at all. Run it again at once, or
look before you do, since a merge that's run again later also moves whoever has joined FROM since.

### Cut batches

Every line of a batch has to end with a newline, even the last. Otherwise the batch may have been
cut short, so `apply` exits with 2 and saves none of it. **A cut that falls just after a newline
can't be seen,** and the lines before it are applied. To be safe from that, write the batch to a
file, and apply it only once it's complete:

    $ write-edits > batch && ./knit apply db batch

After such a cut, send the whole batch again. If it's accepted, it leaves what it would have left
without the cut.

### Refused merges

To keep it safe to send a batch again, **`apply` refuses a batch with a `merge` line if a second run
would change any membership.** It exits with 2, and names the merge. Whether that happens depends on
who is in the topics. It can happen with these lines:
- `merge 1 2` and then `join 7 1`, since a second run would move member 7 to 2.
- `leave 7 2` and then `merge 1 2`, if 7 is in 1, since a second run would take 7 out of 2.
- `merge 2 3` and then `merge 1 2`, since a second run would move 1's members on to 3.

Then send the lines before the merge, the merge, and the lines after it as three batches, each once
the one before has succeeded. A merge on its own is never refused for this.

### Backing up

Copy the whole folder to a new name while no edit is running, and check the copy. Where there's a
`flock` command, it can make edits wait until the copy is done:

    $ flock --shared db cp -R db/. backup
    $ ./knit verify backup

**Don't make a backup of hard links,** as `cp -al` does. knit edits its page file in place, so such
a backup changes with the database, and still passes `verify`. To restore, move the old folder away
and copy the backup to its name. Never copy into a folder that's been used, since it may have a redo
log.

### Older databases

A database from before memberships works as it is, and all its links are hand links. Once it has had
a member or another threshold, older builds refuse it.

## Speed and limits

On a graph of 200,000 topics and a million links, with a few very popular topics, the file is 66 MB.
One edit took 2 ms, and `verify` took 0.5 s. Loading all the links took 16 s and 100 MB of memory.

A join or a leave updates one count for each of the member's other topics, and never reads a topic's
members. With ten topics of 100,000 members each, one took 2 ms. A million memberships among 200,000
topics loaded in 6 s at a threshold of 2, and took 125 MB. Lowering that to 1 made 1.6 million links
in 16 s. A new threshold reads every pair's count.

Merging a topic of 100,000 members, who were each in ten topics, took 0.3 s among 1,000 topics and
0.7 s among 200,000. Moving 400 links that a ladder of 100,000 topics depends on took 0.2 s and 40
MB. A merge or a threshold that links one topic to 100,000 separate pairs takes about a second, in
any order of ids and hand links.

### What's still slow

**Some loads are slow,** since each link in a batch has its own search. With links drawn evenly at
random, searches grow long just before a new core forms, so loading 100,000 took 8 s, and a million
took 7 minutes. The worst case found is a topic that's linked to many separate pairs, newest first,
since each link then reads all its neighbors. There 12,500 pairs took 9 s and 25,000 took 36 s, so
the time grows as the square.

**Some merges and thresholds are still slow,** and all other commands wait for them. These are
known:
- A merge or a threshold that makes very many links in an evenly random graph, where searches grow
  long as in a load. A merge that moved 150,000 of 750,000 such links took a minute.
- A threshold that links each neighbor of a popular topic to a separate pair, if the pairs were
  linked from the highest down. The popular topic gains no link itself, but is searched for each:
  25,000 took 75 s, and the time grows as the square.
- A threshold that joins hand-linked pairs into one chain, whose ids grow outward from its middle,
  if the pairs were linked from the highest down. Each link searches the whole chain: 5,000 took 20
  s, and that also grows as the square.
- A threshold that makes or breaks all the links of a member of very many topics, as below.

**A member of very many topics is costly.** knit counts the shared members of each pair of their
topics, whatever the threshold. That took 5 MB with the links for 300 topics, and 290 MB without
them for 3,000. The time to make or break all of those links grows as the cube: it was 1.5 s for 300
topics, and about a minute for 1,000.

### Memory

The cache doesn't limit what one search, a batch's input, a command's output, a new threshold's list
of links or `verify` holds in memory, nor the record of checksums, which is at most 4 KB for each MB
of file. A merge also holds FROM's members, their other topics, and each link that it changes with
the topics that were searched for it. A batch holds the members of every topic that its merges name.

## What's proved

`stet prove` proves the statements in this section. Those about edits take it for granted that the
trees give back what was written to them, and are about edits that finish and succeed. They start
from a database whose numbers, links and bookkeeping are correct. A new one is like that, and so is
one from before memberships that passes `verify`. Each edit keeps it so, and no other code writes to
the trees.

**Of each link that's added or removed,** whichever command caused it (`add_link` and
`remove_link` in src/engine.stet):
- Afterward, every topic has its right core number, and no other link has changed.
- A number moves by one at most: up if a link was added, and down if it was removed. The topics
  that the edit returns as changed are exactly those that moved.
- The search reads the neighbors only of topics whose number was the lower of the link's two ends,
  and of each at most once.

**Of each `add`, `remove`, join, leave and new threshold** (`edit_hand_link`,
`edit_membership` and `edit_threshold` in src/linking.stet):
- Afterward, two topics are linked exactly when they have a hand link, or at least the threshold's
  number of members are in both. Each pair's count of shared members is right, and so is every
  topic's number.
- It sets the one hand link, membership or threshold that it was given, and changes no other.
- Links change only through the two functions above, so each has its own search.

**Of each merge** (`edit_merge` in src/merging.stet):
- Afterward, FROM has no members, INTO has everyone that either had, and no other membership has
  changed. Nor has any hand link, or the threshold.
- The links, the pairs' counts and the numbers are right, and each link has its own search, as with
  a join.

**Of the files:**
- `init` doesn't save over a page file that it finds. After that, the file is only changed by the
  replay of a log, which this run committed or found under the name of a committed one.
- A page that was made or lent for editing stays in the cache until it's written to the draft, and
  all such pages have been written before the commit starts. No two pages share a slot in the draft.
- A commit syncs the log before it renames it, and then syncs the folder. A replay writes each of
  the log's pages where it belongs, and syncs the page file before it removes the log.
- If opening the database or committing fails, the failure is marked as "may have been saved" just
  when the log's rename was tried (`change` in src/pager.stet).

**Of a batch** (`read_batch` in src/edits.stet), if its file doesn't change as it's read:
- Input that stops in the middle of a line is refused, and nothing is applied until all of the input
  has been accepted.
- Each edit that's read was parsed from a whole line of the input, newline included.
- No line can crash the parser.

**Of `verify`:**
- It accepts the list of pages in use only if that has each page exactly once.
- An answer of the full recalculation that passes its own check has the right core numbers.

## What's checked on every call

knit checks these as it runs, before anything is committed or printed:
- Each page that's read has the right checksum and number, and is the version that the record of
  checksums names. Some lost writes still can't be seen, and NOTES.md lists them.
- No step of a search moves a number by more than one, or demotes a topic from another level, even
  if a tree gives a wrong answer.
- In `verify`, the full recalculation checks its own answer.

## What's only tested

None of the statements in this section is proved.

**Of edits and queries:**
- The trees give back what was written to them, through a small cache and across commits
  (src/graph.stet and src/roster.stet). The tests compare them with plain maps.
- A command or a batch's line makes the edit that was asked for, such as a merge of FROM into INTO
  and not the other way round.
- Edits finish, and the commands print the right things, including the links that an edit lists and
  a merge's two counts. After each of thousands of random edits, the tests compare with a slow model
  of the definition. Scripts run `verify` on graphs of up to 300,000 links, and on a million
  memberships.
- `members` and `topics` list the same memberships.
- A join reads few pages, and a merge doesn't search the same core over and over. Merges and
  thresholds link a hub quickly, with ids and hand links in increasing, decreasing and random order.
- Commands that run at the same time act as if one ran after the other, and a command stays with one
  database if its folder is swapped for another.

**Of the files:**
- The steps of a commit are enough to survive a crash, so every kind of edit is all or nothing, and
  is kept once it's reported. A simulated machine is killed, loses power or has its disk fail at
  each file operation, and again during recovery.
- A page is read back rightly, and the header and the record of checksums are written and kept
  rightly.
- A log that a crash left is read rightly, and only used beside its own page file. A replay first
  cuts that file to the right length.
- A failure gets the right message and exit code, and an edit that exits with 1 and no warning has
  saved nothing. Each file call of each kind of edit fails in turn. Where there's strace, a script
  also fails each sync of the built program.
- A database gets format 3 with its first member or new threshold, and not before. Older builds
  refuse any format above 2.

**Of a batch:**
- A good batch is accepted, and each of its lines is read rightly and applied once, in order.
- A cut batch and then the whole one leave what the whole one would alone, unless the whole one is
  refused. Then any lines that were applied before the cut stay. The tests cut generated batches at
  every byte, and those with merges after every line.
- A batch with merges is refused just when a second run would differ. The tests try every batch of
  up to four lines on one member and three topics.
- A `merge` line's totals count the links and numbers that the `merge` command would list.

**Of `verify`:**
- It makes the right list of pages in use, from the trees, the free list and the record of
  checksums.
- It reads the graph rightly for the recalculation, compares the numbers, and makes all its other
  checks.

## How it works

These are the modules in src/, from the bottom up:

- **page, checksums, syncing, redo_log and pager** keep checksummed pages in DB/pages, behind a
  cache. The header leads to a record of each page's checksum, which shows up a page that's out of
  date. A transaction writes its pages to a draft, commits by renaming that to DB/redo, and then
  replays it into DB/pages. After a crash, readers read through the log, and the next writer replays
  it. A log is refused beside any page file but its own.
- **btree, graph and order** keep three B+trees, which hold the neighbor lists, the numbers, and an
  order in which the topics could be peeled off. The order lets most searches stop after a few
  topics.
- **promotion and demotion** are the local searches, and **engine** adds or removes one link and
  starts its search. **changes** describes what a link did to the numbers.
- **roster** has four more trees, which are made when they're first needed. They hold the
  memberships by topic and by member, the threshold, and a row for each pair of topics that share a
  member. That row has their count, and says whether they have a hand link. Any other pair's link is
  a hand link, so `verify` has nothing to check it against.
- **link_rule** states when two topics are linked, and has the steps that keep it so. From those,
  **linking** makes joins, leaves, hand links and thresholds.
- **merging** moves all of a topic's members first, and then updates each pair's count once. Its new
  links come before the old ones go, apart from those of a large merge whose searches are short.
- **rounds** orders the links that a merge or a threshold makes. A topic that gains many gets a
  random sample of them first, so that it's seldom searched, whatever order the ids are in.
- **edits** reads a batch, and **batches** applies it and counts its totals. Before that, **rerun**
  plays a batch with merges twice in memory, to see whether it's safe to send again.
- **recalculation and verify** check a whole database. Edits never use them.
- **commands** has each command and its output, and **main** has the command line and the exit
  codes.

Four more modules are only for the proofs, and cost nothing as knit runs. **snapshot** and
**sharing** have the trees' rows as values, **mirror** follows an edit's reads and writes in those,
and **cores** defines a core number. The searches' lemmas are in src/proofs/.

A module's tests are beside it, and the slow model is in src/model.tests. The tests in
src/scenarios/ run whole commands on a simulated machine, with a file for each subject, and the
scripts in test/ run the built program. To check a change, run `stet prove --thorough`, and then
`stet test --thorough --scripts`.
