// Finds the files of a tree that are to be migrated.
import file_trees
import io
import ./own_output

// Rewriting what's in these would damage the tree's history.
const version_control_names = [".git", ".hg", ".svn"]

fn is_version_control(name: Str) -> Bool { version_control_names.has(base_name(name)) }

fn base_name(name: Str) -> Str {
  (before, after) = name.cut_last('/')
  after else before
}

// `entries` has the files, and also links and other things that the operator should hear were
// skipped. `failures` has the folders that couldn't be read.
pub data Listing { entries: List<io.WalkEntry>, failures: List<io.Error> }

// The table is left out, since migrating it would turn each of its lines into a cycle. So are the
// run's own output, as far as a listing shows it, and temporary files that a killed run has left.
pub fn list(top: Path, table_path: Path) -> Listing {
  table_stat = io.stat(table_path) else fail io.error(table_path, :missing)
  streams = own_output.stream_stats()
  var failures = List<io.Error>()
  var entries = io.walk(
    top,
    enter: name => not is_version_control(name),
    on_failure: (_, failure) => failures.push(failure),
  )

  entries.retain(entry => {
    entry.stat.kind is not :folder
      and not table_stat.is_same_file(entry.stat)
      and not own_output.is_redirected_or_empty(streams, entry.stat)
      and not is_version_control(entry.name)
      and not file_trees.is_unfinished(base_name(entry.name))
  })

  Listing { entries, failures }
}

pub fn path_in(top: Path, name: Str) -> Path {
  claim top.inside(name) == result

  top.inside(name) else panic("the name comes from a walk of `top`")
}
