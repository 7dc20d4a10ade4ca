# Reviews

## 2027-01-09, of abcf4b8

**No bug found.** Four known gaps could hurt a user, and are listed below for the owner.

### What was tried, all on the built program
- About 19,000 random edits, thresholds, merges and batches against a separate model, with the lowest
  and highest ids and caches from one page up. That covered all that `merge` prints, a batch's totals
  against its leaves and joins written out, which batches are refused, and cut batches sent again.
- A merge that was killed, or found the disk full, at each write, sync, rename and removal (148 runs).
  Each was saved whole or not at all, and could be run again. Real power cuts weren't tried.
- Each page of a database with a bit flipped, out of date, or cut off. `verify` reported them all, and
  no query gave a wrong answer.
- 180 joins, merges and verifies at once, some through a symbolic link, and `members` piped into
  `apply` on the same database.
- Numbers at and past their limits, odd spacing and bytes in a batch, and closed or full streams.
- Merges of 100,000 members in ten topics each: 1 to 3.5 s, in files of up to 1.3 GB.

### For the owner to decide, worst first
1. **An ordinary day's batch can be refused whole.** This is the open question in NOTES.md. With
   member 5 in topic 1, `merge 1 2` and then `join 7 1` exits with 2, though the ticket lets FROM be
   joined again. So does `leave 5 2` and then `merge 1 2`. One such member holds up all of the day's
   events until the site splits the batch. Is rule 11 worth that?
2. **A refused batch may be partly saved already.** If the first batch above is cut just after
   `merge 1 2`, it exits with 0 and moves member 5. The whole batch, sent again, is then refused,
   though every line is well formed. Member 5 stays moved, and member 7 never joins until the batch is
   split. NOTES.md allows this (rule 11). Should a batch have a closing line, so that every cut is
   seen? That would also settle the first question.
3. **A merge can take 14 minutes, and all other commands wait for it.** It can meet the worst case
   that README.md gives for loads, a topic that's linked to many separate pairs. In a new database:

       awk 'BEGIN { n = 100000
         for (m = 0; m < n; m++) print "add", 2*m+2, 2*m+3
         for (m = 0; m < n; m++) { print "join", n-m, 0; print "join", n-m, 2*m+2 }
       }' | knit apply db
       knit merge db 0 1

   The load took 0.8 s and the merge 830 s, with the right result. With `n = 25000` it took 35 s. The
   same leaves and joins as a batch, highest member first, took 0.4 s, and with random member ids the
   merge took 1.5 s. It isn't counted as a bug, since it takes just this order, and the ticket's "few
   seconds" is for merges that change few links, where this changes 200,000. Is the cost that's
   accepted for `apply` also acceptable for `merge`, where the user can't choose the order?
4. **A merge that exits with 1 may have been saved.** NOTES.md says so of every edit. It happened
   when the sync after the commit's rename failed. Running the merge again at once is harmless, but
   running it later also moves anyone who has joined FROM since. Should the message say that the edit
   may have been saved?
