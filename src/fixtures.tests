// Helpers that several modules' tests share.
import io
import random
import ./engine { Link }
import ./graph { Revision }
import ./mirror { Mirror }
import ./pager { Database, Pager }
import ./roster

// Runs `work` in one transaction on a new, empty graph.
pub fn with_graph(work: fn(edit Pager)) {
  io.remove_tree("db")
  expect graph.create("db")
  pager.change(Database { folder: "db", cache_pages: 1000 }, work)
}

// These two edit a link directly, whatever the roster says.
pub fn add(edit pager: Pager, link: Link) -> Revision? {
  var mirror = Mirror.new()
  engine.add_link(edit pager, edit mirror, link)
}

pub fn remove(edit pager: Pager, link: Link) -> Revision? {
  var mirror = Mirror.new()
  engine.remove_link(edit pager, edit mirror, link)
}

// Returns two different numbers that are below `count`.
pub fn random_pair(edit rng: random.Rng, count: Int) -> (Int, Int) {
  a = rng.below(count)
  (a, (a + 1 + rng.below(count - 1)) % count)
}

// Grows and shrinks a new database's trees over several commits, through a small cache. For each
// commit, `write` is told what percent of its writes should be puts, and how many to make. Then
// `expect_rows` reads the trees back, and each page has to have exactly one use.
pub fn grow_and_shrink<Rows>(
  edit rows: Rows,
  write: fn(edit Pager, edit Rows, Int, Int),
  expect_rows: fn(edit Pager, Rows),
) {
  database = Database { folder: "db", cache_pages: 8 }
  expect graph.create("db")
  for (put_percent, writes) in [(90, 2500), (50, 500), (2, 5000), (70, 500)] {
    pager.change(database, (edit pages) => write(edit pages, edit rows, put_percent, writes))
    pager.read(database, (edit pages) => {
      expect_rows(edit pages, rows)
      used = graph.checked_pages(edit pages) + roster.checked_pages(edit pages) + pages.own_pages()
      expect used.sorted() == List.filled_by(pages.page_count, number => Int(number))
    })
  }
}
