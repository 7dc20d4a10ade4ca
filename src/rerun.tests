import system { FakeDisk }
import ./edits { Edit }
import ./fixtures { with_graph }
import ./linking
import ./merging { Merge }
import ./model { Site }

with Fs, Disk, FileInfo, FileControl = FakeDisk.new()

const topic_count = 3

// Every line that can change where member 7 is. Members don't affect each other.
fn all_steps() -> List<Edit> {
  var steps = List<Edit>()
  for topic in 0..topic_count {
    steps.push(:join(Membership { member: 7, topic }))
    steps.push(:leave(Membership { member: 7, topic }))
    for into in 0..topic_count {
      if into != topic { steps.push(:merge(Merge { from: topic, into })) }
    }
  }

  steps
}

fn after(take site: Site, batch: [Line]) -> Site {
  for line in batch {
    match line.step {
      :join(row) | :leave(row) => site.set_member(row.member, row.topic, line.step is :join(_))
      :merge(pair) => site.merge(pair.from, pair.into)
      :add(_) | :remove(_) => panic("these batches have no hand links")
    }
  }

  site
}

// Whether the merge on this line finds member 7 in its first topic.
fn moves_member(start: Site, batch: [Line], number: Int) -> Bool {
  :merge(pair) = batch[number - 1].step else panic("line {number} isn't a merge")
  after(start, batch[..number - 1]).members[pair.from].has(7)
}

// Tries this batch, and each one of up to four lines that starts with it.
fn check_from(edit pager: Pager, start: Site, edit batch: List<Line>) {
  once = after(start, batch)
  if after(once, batch) == once {
    check(edit pager, batch)
  } else {
    expect check(edit pager, batch) fails BadLine { number, problem: :not_repeatable }
      and moves_member(start, batch, number) != moves_member(once, batch, number)
  }

  if batch.size == 4 { return }
  for step in all_steps() {
    batch.push(Line { number: batch.size + 1, step })
    check_from(edit pager, start, edit batch)
    batch.pop()
  }
}

test "a short batch is refused just if a second run would differ, and a merge at fault is named" {
  var start = Site.new(topic_count), batch = List<Line>()
  joined_count = each(0..=topic_count)
  with_graph((edit pager) => {
    for topic in 0..joined_count {
      start.set_member(7, topic, true)
      _ = linking.set_membership(edit pager, Membership { member: 7, topic }, true)
    }

    check_from(edit pager, start, edit batch)
  })
}
