# Reviews

## 2027-01-09, of abcf4b8

**No bug found.** Four known gaps could hurt a user, and are listed below for the owner.

### What was tried, all on the built program
- About 19,000 random edits, thresholds, merges and batches against a separate model, with the lowest
  and highest ids and caches from one page up. That covered all that `merge` prints, a batch's totals
  against its leaves and joins written out, which batches are refused, and cut batches sent again.
- A merge that was killed, or found the disk full, at each write, sync, rename and removal (148 runs).
  Each was saved whole or not at all, and could be run again. Real power cuts weren't tried.
- Each page of a database with a bit flipped, out of date, or cut off. `verify` reported them all, and
  no query gave a wrong answer.
- 180 joins, merges and verifies at once, some through a symbolic link, and `members` piped into
  `apply` on the same database.
- Numbers at and past their limits, odd spacing and bytes in a batch, and closed or full streams.
- Merges of 100,000 members in ten topics each: 1 to 3.5 s, in files of up to 1.3 GB.

### For the owner to decide, worst first
1. **An ordinary day's batch can be refused whole.** This is the open question in NOTES.md. With
   member 5 in topic 1, `merge 1 2` and then `join 7 1` exits with 2, though the ticket lets FROM be
   joined again. So does `leave 5 2` and then `merge 1 2`. One such member holds up all of the day's
   events until the site splits the batch. Is rule 11 worth that?
2. **A refused batch may be partly saved already.** If the first batch above is cut just after
   `merge 1 2`, it exits with 0 and moves member 5. The whole batch, sent again, is then refused,
   though every line is well formed. Member 5 stays moved, and member 7 never joins until the batch is
   split. NOTES.md allows this (rule 11). Should a batch have a closing line, so that every cut is
   seen? That would also settle the first question.
3. **A merge can take 14 minutes, and all other commands wait for it.** It can meet the worst case
   that README.md gives for loads, a topic that's linked to many separate pairs. In a new database:

       awk 'BEGIN { n = 100000
         for (m = 0; m < n; m++) print "add", 2*m+2, 2*m+3
         for (m = 0; m < n; m++) { print "join", n-m, 0; print "join", n-m, 2*m+2 }
       }' | knit apply db
       knit merge db 0 1

   The load took 0.8 s and the merge 830 s, with the right result. With `n = 25000` it took 35 s. The
   same leaves and joins as a batch, highest member first, took 0.4 s, and with random member ids the
   merge took 1.5 s. It isn't counted as a bug, since it takes just this order, and the ticket's "few
   seconds" is for merges that change few links, where this changes 200,000. Is the cost that's
   accepted for `apply` also acceptable for `merge`, where the user can't choose the order?
4. **A merge that exits with 1 may have been saved.** NOTES.md says so of every edit. It happened
   when the sync after the commit's rename failed. Running the merge again at once is harmless, but
   running it later also moves anyone who has joined FROM since. Should the message say that the edit
   may have been saved?

## 2027-01-09, of 836bdab

The code is the same as in the review above, so this one tried other things. **It found one bug, a
slow merge,** and no wrong answer or lost data. The four questions above are still open.

### Bug: a merge that changes few links can take minutes, and over a gigabyte
The input is a ring-shaped ladder of 100,000 topics with three links each. 400 of them get their third
link from a member of topic 1. Topic 1 has 100,000 members, none of them in more than ten topics.

    knit init db
    awk -v n=50000 -v d=250 'BEGIN {
      for (i = 0; i < n; i++) {
        a = 100 + 2*i; b = 100 + 2*((i+1) % n)
        print "add", a, b; print "add", a+1, b+1
        if (i % d) print "add", a, a+1; else { print "join", m++, a; print "join", m++, a+1 }
      }
      for (j = 0; j < 100000; j++) {
        print "join", j, 1
        if (j >= m) for (t = 3; t < 12; t++) print "join", j, t
      }
    }' | knit apply db
    knit merge db 1 2

- **The right answer** is a few seconds at most. The ticket and NOTES.md promise that for 100,000
  members "if each is in about ten topics and few links change". Here 409 of 150,245 links go, 409
  come, and only topics 1 and 2 end with another number. Seconds would do: a batch of all the joins
  and then all the leaves gives the same result in 0.8 s and 52 MB.
- **The program** gave the right result after 2 to 3 minutes, holding the lock, and used 1.6 GB for a
  file of 88 MB. README.md's account of what a merge holds in memory comes nowhere near that.
- With `n=250000` and `d=5000`, just 218 links change, and it took 219 s and 1.8 GB. With three random
  links for each of 100,000 topics, and random ids, it took 384 s. So unlike question 3 above, it
  needs neither many changed links nor a particular order.
- It's unlikely to be met often. These graphs were made for it, with a large core in which no topic
  has a link to spare. None of the more ordinary graphs below showed it.

### What else was tried, all on the built program
- Merges in chains, strips, grids, trees, and random and rich-get-richer graphs of 100,000 topics,
  with 400 links changing: 0.1 s at most. Merges of the most popular topics among 200,000 members, at
  thresholds of 1, 2 and 5, batches of up to 50,000 merges, and ids that differ only in their high
  bits: 2.4 s at most.
- Databases that were made by a real format 1 build, and then edited in turn by this build and two
  older ones. About 350 large batches, thresholds and merges filled and emptied the trees, and each
  result matched a separate model. Older builds refused just the formats that they should.
- 910 runs that were killed, or got an I/O error, at a file operation, including reads, opens and
  locks. They covered `init`, a batch that upgrades format 1, `threshold`, and an edit that starts
  with a recovery. Each was saved whole or not at all, and could be run again. Real power cuts weren't
  tried.
- A committed log with a bit flipped in each slot, or cut at each slot. All 516 were reported, and the
  page file was left alone.
- Four signals while reading a batch, waiting for the lock and editing. A limit on file size, with
  streams closed. Batches from a terminal, a FIFO, a half-read file, a socket that was reset and a
  non-blocking pipe, a comment of 1 GB, and odd paths and ways to write a number.

### For the owner to decide, worst first
1. **`threshold` can meet the slow case of question 3 too.** It makes 50,000 links in 140 s here, and
   in 0.3 s if the hand links were added in increasing or random order. README.md gives that cost only
   for loads. Is it acceptable for `threshold`, where the user can't choose the order? In a new database:

       knit threshold db 2
       awk 'BEGIN { n = 50000
         for (m = n-1; m >= 0; m--) print "add", 2*m+2, 2*m+3
         for (m = 0; m < n; m++) { print "join", m, 0; print "join", m, 2*m+2 }
       }' | knit apply db
       knit threshold db 1

2. **A backup that's made of hard links changes with the database.** After `knit add db 1 2`,
   `cp -al db backup` and `knit remove db 1 2`, the backup has lost the link too, and passes `verify`.
   That's so of any file that's edited in place, and NOTES.md asks for a copy. Should it warn of this?
