// Ties a walk to the depth by which the rules follow a branch.
part of branches

// How many arms the walk is inside, counting from the one that it skips. It's 0 if it skips none.
pub spec fn Walk.depth(self) -> Int {
  if @reach.is_skipped.find(true) is some(at) { @reach.is_skipped.size - at } else { 0 }
}

// Until it stops, a walk either reaches the next step or is skipping exactly one arm.
pub spec fn Walk.is_under_way(self) -> Bool {
  not @has_stopped
    and @reach.is_reached == (@depth() == 0)
    and every at, is_skipped in @reach.is_skipped {
      is_skipped == (at == @reach.is_skipped.size - @depth())
    }
}
