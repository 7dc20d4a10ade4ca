// Helpers that several modules' tests share.
import io
import ./graph
import ./pager { Database, Pager }

// Runs `work` in one transaction on a new, empty graph.
pub fn with_graph(work: fn(edit Pager)) {
  io.remove_tree("db")
  expect graph.create("db")
  pager.change(Database { folder: "db", cache_pages: 1000 }, work)
}
