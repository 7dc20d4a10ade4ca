#!/bin/sh
# Has thresholds and merges link one topic to many small groups. Users can't choose the order
# of that work, so it has to be quick whatever order the ids and the hand links are in.
set -eu
. "$(dirname "$0")/helpers.sh"

n=30000

# Each command that has to be quick takes about a second at most.
cpu_seconds=10

# Group g is a pair, a triangle, or a pair with a tail that's added later and in the opposite order.
# Its first topic shares a member with the hub.
groups() {
  awk -v n=$n -v shape="$1" -v links="$2" -v members="$3" -v hub="$4" '
    function arrange(list, order,  i, j, kept) {
      for (i = 0; i < n; i++) list[i] = order == "down" ? n - 1 - i : i
      if (order == "random") for (i = 1; i < n; i++) {
        j = int((i + 1) * rand()); kept = list[i]; list[i] = list[j]; list[j] = kept
      }
    }
    BEGIN {
      srand(1); arrange(group, links); arrange(member, members)
      for (i = 0; i < n; i++) {
        a = 10 + 4 * group[i]
        if (shape != "tail") print "add", a, a + 1
        if (shape != "pair") print "add", a + 1, a + 2
        if (shape == "triangle") print "add", a, a + 2
      }
      if (shape == "tail") for (i = n - 1; i >= 0; i--) {
        print "add", 10 + 4 * group[i], 11 + 4 * group[i]
      }
      for (g = 0; g < n; g++) { print "join", member[g], hub; print "join", member[g], 10 + 4 * g }
    }'
}

low=0 middle=$((13 + 2 * n)) high=$((10 + 4 * n))
for shape in pair triangle tail; do
  for links in up down random; do
    # Each order of the links has another order of the members, and another hub, for each shape.
    case $shape-$links in
      pair-up | triangle-down | tail-random) members=down hub=$high ;;
      pair-down | triangle-random | tail-up) members=up hub=$low ;;
      *) members=random hub=$middle ;;
    esac

    title="$shape, links $links, members $members, hub $hub"
    rm -rf db other
    "$PROGRAM" init db > out
    "$PROGRAM" threshold db 2 > out
    groups $shape $links $members $hub | "$PROGRAM" apply db > out

    # Topic 1 also shares a member with each group, so this merge makes links and breaks none.
    cp -R db other
    awk -v n=$n 'BEGIN {
      for (g = 0; g < n; g++) { print "join", n + g, 1; print "join", n + g, 10 + 4 * g }
    }' | "$PROGRAM" apply other > out
    quickly merge other $hub 1
    expect_start "$(grep -c '^linked' out) links" "$n links"

    quickly threshold db 1
    expect_start "$(cat out)" "threshold 1: $n linked, 0 unlinked"
    quickly merge db $hub 1
    expect_start "$(head -n 1 out)" "merged $hub into 1: $n moved"
    echo "merge 1 $hub" | quickly apply db
    expect_start "$(cat out)" "$n added, $n removed"
    quickly threshold db 2
    expect_start "$(cat out)" "threshold 2: 0 linked, $n unlinked"
    for db in db other; do expect_start "$("$PROGRAM" verify $db)" "ok:"; done
  done
done
