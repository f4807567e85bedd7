// Goes through jobs so that each comes after all that it waits for. The caller keeps the jobs that
// are free to come next, and chooses among them.
import graph { Graph }

pub type Walk { followers: Graph, waits_left: List<Int> }

// `waits` has a list for each job, of the positions of the jobs that it waits for.
pub fn Walk.new(waits: [List<Size>]) -> Walk {
  Walk {
    followers: Graph.of(waits, (edit edges, earlier) => edges.add_all(earlier)).reversed(),
    waits_left: waits.map(earlier => earlier.size),
  }
}

// The jobs that are free before any is done, in order of position.
pub fn Walk.first_jobs(self) -> List<Size> {
  List.filled_by(@waits_left.size, at => Size(at)).filter(at => @waits_left[at] == 0)
}

// Calls `on_free` for each job that was only still waiting for this one, in order of position.
pub fn Walk.mark_done(edit self, at: Size, on_free: fn(Size)) {
  for follower in @followers.successors(at) {
    @waits_left[follower] -= 1
    if @waits_left[follower] == 0 { on_free(follower) }
  }
}
