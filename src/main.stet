// knit keeps a graph of linked topics on disk, with each topic's core number.
import cli
import io
import system
import ./btree
import ./commands
import ./edits { BadLine, Problem, link, merge }
import ./engine
import ./graph { Topic }
import ./linking
import ./merging
import ./mirror
import ./page { Damaged }
import ./pager { CachePages, Database, NoDatabase }
import ./redo_log { MaybeSaved }
import ./roster { Member, Membership, Threshold }
import ./syncing

// Once it's made, the page file is only changed by the replay of a log, which has to be committed.
// And once a database is locked, none of its files is looked up by the database's path.
claim never uses files except [
  read_edits,
  pager.lock_folder,
  io.Folder.exists,
  io.Folder.open,
  io.File.size,
  io.File.read_exact,
  syncing.sync_folder,
  io.Folder.open_to_write,
  pager.create,
  redo_log.start_draft,
  redo_log.discard_draft,
  redo_log.Draft.put,
  redo_log.Draft.commit,
  redo_log.RedoLog.replay,
]

claim before redo_log.RedoLog.replay(_, _, _) {
  redo_log.Draft.commit returned _ or redo_log.open_committed returned some(_)
}

// Nothing is left open after its sync fails.
claim never uses io.File.sync except [syncing.sync_file]
claim never uses io.Folder.sync except [syncing.sync_folder]

// A batch is only applied once all of it has been read and accepted.
claim before commands.apply(_, batch) {
  any edits.read_batch(_) returned accepted { accepted == batch }
}

// Only the trees edit pages, apart from making the roster's blank roots. So the three pairs of
// lists that follow cover every write. Each pair closes another way around the proofs.
claim never uses pager.Pager.frame_to_edit except [
  btree.Tree.put,
  btree.Tree.remove,
  pager.Pager.make_roster_roots,
]

// Every write goes through the Mirror, or the proofs wouldn't see it.
claim never uses btree.Tree.put except [
  mirror.Mirror.put_link,
  mirror.Mirror.put_standing,
  mirror.Mirror.put_label,
  mirror.Mirror.put_membership,
  mirror.Mirror.put_pair,
  mirror.Mirror.put_threshold,
]

claim never uses btree.Tree.remove except [
  mirror.Mirror.delete_link,
  mirror.Mirror.delete_standing,
  mirror.Mirror.delete_label,
  mirror.Mirror.delete_membership,
  mirror.Mirror.delete_pair,
]

// Every write to the graph's trees is part of one of the engine's two edits, which are proved to
// keep the numbers right. The other functions in these lists only write to the roster's trees.
claim never uses btree.Tree.put except [
  engine.add_link,
  engine.remove_link,
  mirror.Mirror.put_membership,
  mirror.Mirror.put_pair,
  mirror.Mirror.put_threshold,
]

claim never uses btree.Tree.remove except [
  engine.add_link,
  engine.remove_link,
  mirror.Mirror.delete_membership,
  mirror.Mirror.delete_pair,
]

// Every write to any tree is part of one of the four edits that are proved to keep the links in
// step with the members, the hand links and the threshold.
claim never uses btree.Tree.put except [
  linking.edit_hand_link,
  linking.edit_membership,
  linking.edit_threshold,
  merging.edit_merge,
]

claim never uses btree.Tree.remove except [
  linking.edit_hand_link,
  linking.edit_membership,
  linking.edit_threshold,
  merging.edit_merge,
]

// A search reads neighbors only through the Mirror, which notes each topic that it expands.
claim never uses graph.neighbors except [mirror.Mirror.neighbors, commands.neighbors]

// Keeps a graph of linked topics in the folder DB, with each topic's core number.
data Options {
  cache_pages: CachePages = 32_768,  // keep at most N pages of 4 KB in memory
  command: Command,
}

type Command =
  | init(db: cli.File)  // make an empty database
  | add(db: cli.File, a: Topic, b: Topic, EditOptions)  // link two topics by hand
  | remove(db: cli.File, a: Topic, b: Topic, EditOptions)  // take away a hand link
  | join(db: cli.File, member: Member, topic: Topic)  // put a member in a topic
  | leave(db: cli.File, member: Member, topic: Topic)  // take a member out of a topic
  | merge(db: cli.File, from: Topic, into: Topic)  // move all of a topic's members to another
  | threshold(db: cli.File, n: Threshold?)  // print or set how many shared members link two topics
  | apply(db: cli.File, file: cli.File?)  // make all the edits in FILE or standard input, or none
  | core(db: cli.File, topics: Topics)  // print these topics' core numbers
  | neighbors(db: cli.File, topic: Topic)  // print a topic's neighbors
  | members(db: cli.File, topic: Topic)  // print a topic's members
  | topics(db: cli.File, member: Member)  // print a member's topics
  | why(db: cli.File, a: Topic, b: Topic)  // print whether two topics are linked, and why
  | top(db: cli.File, TopOptions)  // print the most tightly knit topics
  | verify(db: cli.File)  // check everything against a full recalculation

type Topics = List<Topic> where it.size > 0
type CoreNumber = Int where it >= 1

data EditOptions {
  explain: Bool,  // also print the topics that the search expanded through
}

data TopOptions {
  min: CoreNumber?,  // print every topic whose number is at least K
}

Options is cli.Cli { cache_pages as "--cache-pages N", command as "COMMAND" }
EditOptions is cli.Cli
TopOptions is cli.Cli { min as "--min K" }

const exit_failed = 1
const exit_bad_request = 2
const exit_damaged = 3
const exit_output_lost = 4
const exit_pipe_closed = 141  // as if by SIGPIPE, which is usual after `| head`

// All of the input is read before the database is locked, so it can be piped from another command
// on the same database.
fn read_edits(file: cli.File?) -> List<edits.Line> {
  edits.read_batch(io.reader_or_stdin(file?.path()))
}

fn Options.database(self, db: cli.File) -> Database {
  Database { folder: db.path(), cache_pages: @cache_pages }
}

fn run(options: Options) -> Text {
  match options.command {
    :init(db) => commands.init(db.path())
    :add(db, a, b, flags) => commands.add(options.database(db), link(a, b), flags.explain)
    :remove(db, a, b, flags) => commands.remove(options.database(db), link(a, b), flags.explain)
    :join(db, member, topic) => commands.join(options.database(db), Membership { member, topic })
    :leave(db, member, topic) => commands.leave(options.database(db), Membership { member, topic })
    :merge(db, from, into) => commands.merge(options.database(db), merge(from, into))
    :threshold(db, none) => commands.threshold(options.database(db))
    :threshold(db, some(wanted)) => commands.set_threshold(options.database(db), wanted)
    :apply(db, file) => commands.apply(options.database(db), read_edits(file))
    :core(db, topics) => commands.core(options.database(db), topics)
    :neighbors(db, topic) => commands.neighbors(options.database(db), topic)
    :members(db, topic) => commands.members(options.database(db), topic)
    :topics(db, member) => commands.topics(options.database(db), member)
    :why(db, a, b) => commands.why(options.database(db), link(a, b))
    :top(db, flags) => commands.top(options.database(db), flags.min)
    :verify(db) => commands.verify(options.database(db))
  }
}

fn report(exit_code: u8, message: Str) -> u8 {
  io.report(exit_code, "knit: {system.unquoted_line(message)}")
}

fn main() -> u8 {
  options = cli.read<Options>("knit") catch e { return cli.report(e) }
  output = run(options) catch e {
    return match e {
      io.Error(error) => report(exit_failed, "{error}")
      MaybeSaved(late) => report(exit_failed, "{late.cause}, and the edit may have been saved")
      Problem(problem) => report(exit_bad_request, problem.message)
      BadLine(line) => report(exit_bad_request, "line {line.number}: {line.problem.message}")
      NoDatabase(_) => report(exit_bad_request, "there's no database there; `knit init` makes one")
      Damaged(damage) => report(exit_damaged, "the database is damaged: {damage.what}")
    }
  }

  io.write_stdout(output) catch e {
    if e.reason is :closed { return exit_pipe_closed }
    return report(exit_output_lost, "the command was carried out, but its output was lost: {e}")
  }

  0
}
