import system { FakeDisk }
import ./fixtures { with_graph }

with Fs, Disk, FileInfo, FileControl = FakeDisk.new()

test "a link is seen from both ends until it's deleted" {
  last = Int.max_value()
  with_graph((edit pager) => {
    put_link(edit pager, last, 0)
    put_link(edit pager, 0, 5)
    expect neighbors(edit pager, 0) == [5, last] and neighbors(edit pager, last) == [0]
    expect has_link(edit pager, 5, 0) and not has_link(edit pager, 5, last)
    delete_link(edit pager, 0, last)
    expect neighbors(edit pager, 0) == [5] and neighbors(edit pager, last).is_empty()
  })
}

test "a list of neighbors can span many pages" {
  with_graph((edit pager) => {
    for other in reverse 1..=1500 { put_link(edit pager, 0, other) }
    expect neighbors(edit pager, 0) == List.filled_by(1500, i => Topic(i + 1))
  })
}

test "a standing reads back, and a topic without one has the number 0" {
  saved = Standing { core: 2, label: 99, later: 1, support: 3 }
  with_graph((edit pager) => {
    for topic in [7, 8] { put_standing(edit pager, topic, saved) }
    delete_standing(edit pager, 8)
    expect standing(edit pager, 7) == saved and standing(edit pager, 8).core == 0

    var all = List<(Topic, Standing)>()
    each_standing(edit pager, (topic, found) => all.push((topic, found)))
    expect all == [(7, saved)]
  })
}
