// Decides which entries belong to a request, and which identifiers to search for next.
import ./entries { Entry, Id }

type Standing =
  | inside  // the request, a call that's tagged with it, or a descendant of one of those
  | above   // only an ancestor of one. It may be shared, so its other children aren't followed.

pub type Trail {
  request: Id,
  standings: Map<Id, Standing>,
  due: Deque<Id>,
  kept: Set<Entry> = Set(),
  // The children that were seen under each ancestor, and didn't belong to the request at the time.
  passed_over: Map<Id, Set<Id>> = Map(),
}

pub fn Trail.new(request: Id) -> Trail {
  var trail = Trail { request, standings: Map(), due: Deque() }
  trail.follow(request, :inside)
  trail
}

// Takes up to `count` of the identifiers that are due to be searched for.
pub fn Trail.next_batch(edit self, count: Size) -> List<Id> {
  var batch = List<Id>()
  while batch.size < count { batch.push_unique(@due.pop_front() else break) }
  batch
}

// Makes every identifier due again, as any of them may have gained entries.
pub fn Trail.revisit_all(edit self) {
  @due.clear()
  for id, _ in @standings { @due.push_back(id) }
}

// A search may return anything that mentions an identifier, so this drops what doesn't belong. If a
// dropped entry turns out to belong after all, it's found again by the search that then falls due.
pub fn Trail.add(edit self, entry: Entry) {
  parent_standing = if entry.parent is some(parent) { @standings.get(parent) } else { none }
  if entry.request == @request or parent_standing == :inside { @follow(entry.id, :inside) }

  if @standings.has(entry.id) {
    @kept.add(entry)
    if entry.parent is some(parent) { @follow(parent, :above) }
  } else if entry.parent is some(parent) and parent_standing == :above {
    @passed_over.get_or_insert(parent, Set()).add(entry.id)
  }
}

fn Trail.follow(edit self, id: Id, standing: Standing) {
  if @standings.get(id) is some(had) and (had == :inside or had == standing) { return }
  @standings[id] = standing
  @due.push_back(id)
}

pub fn Trail.entries(self) -> List<Entry> { @kept.keys() }

// Each ancestor that has children which were left out, and how many.
pub fn Trail.left_out(self) -> List<(Id, Int)> {
  @passed_over
    .map((parent, children) => (parent, children.count(child => not @standings.has(child))))
    .filter(((_, count)) => count > 0)
}
