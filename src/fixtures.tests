// Helpers that several modules' tests share.
import io
import random
import ./engine { Link }
import ./graph { Revision }
import ./mirror { Mirror }
import ./pager { Database, Pager }

// Runs `work` in one transaction on a new, empty graph.
pub fn with_graph(work: fn(edit Pager)) {
  io.remove_tree("db")
  expect graph.create("db")
  pager.change(Database { folder: "db", cache_pages: 1000 }, work)
}

// These two edit a link directly, whatever the roster says.
pub fn add(edit pager: Pager, link: Link) -> Revision? {
  var mirror = Mirror.new()
  engine.add_link(edit pager, edit mirror, link)
}

pub fn remove(edit pager: Pager, link: Link) -> Revision? {
  var mirror = Mirror.new()
  engine.remove_link(edit pager, edit mirror, link)
}

// Returns two different numbers that are below `count`.
pub fn random_pair(edit rng: random.Rng, count: Int) -> (Int, Int) {
  a = rng.below(count)
  (a, (a + 1 + rng.below(count - 1)) % count)
}
