# Notes

## Open questions
SPEC.md leaves these open. Each says what the program does meanwhile.

- **What names a topic?** A whole number from 0 to 2^63 - 1, like a database's id. The ids may be as sparse as you like.
- **Does a topic exist without links?** No. Nothing is stored about it, and its core number is 0.
- **Do links have a direction or a weight?** No. Two topics are linked once or not at all, and a topic can't be linked to itself.

## Rules that must always hold
1. After any edit or recovery, every topic's core number is the one that a full recalculation gives.
2. One link changes any number by at most one: up if it's added, and down if it's removed.
3. The search expands only through topics whose number equals the lower of the link's two ends.
4. A link is saved together with all of its promotions or demotions, or none of it is saved, whenever the program or the machine stops.
5. An edit that was reported as done is never lost.
6. Commands that run at the same time act as if one ran after the other.
7. A damaged page is reported, and never used for an answer.
