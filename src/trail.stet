// Decides which entries belong to a request, and which identifiers to search for next.
import ./entries { Entry, Id }

type Standing =
  | inside  // the request, a call that's tagged with it, or a descendant of one of those
  | above   // only an ancestor of one. It may be shared, so its other children aren't followed.

// `mine` has the request, the calls that are tagged with it and their descendants. `shown` has
// those and their ancestors. Either may have more.
spec fn are_closed(mine: [Id], shown: [Id], request: Id, entries: [Entry]) -> Bool {
  mine.has(request) and (every id in mine { shown.has(id) }) and every entry in entries {
    (if entry.request == request { mine.has(entry.id) })
      and if entry.parent is some(parent) {
        (if mine.has(parent) { mine.has(entry.id) })
          and if shown.has(entry.id) { shown.has(parent) }
      }
  }
}

// No entry can be left out of such a `shown`. So each is for one of the request's calls or an
// ancestor of one, and never for an ancestor's other child, or for calls that only vouch for each
// other.
pub spec fn all_belong(entries: [Entry], request: Id) -> Bool {
  every mine: List<Id> {
    every shown: List<Id> {
      if are_closed(mine, shown, request, entries) {
        every entry in entries { shown.has(entry.id) }
      }
    }
  }
}

pub type Trail {
  pub readonly request: Id,
  standings: Map<Id, Standing>,
  due: Deque<Id>,
  kept: Set<Entry> = Set(),
  // The children that were seen under each ancestor, and didn't belong to the request at the time.
  passed_over: Map<Id, Set<Id>> = Map(),
  // The parent and the call from each dropped entry that was tagged with another request.
  anothers: Set<(Id, Id)> = Set(),
}
  claim @standings.get(@request) == :inside
  claim every entry in @kept { @standings.has(entry.id) }

  // The entries that were kept bear out every standing.
  claim every mine: List<Id> {
    every shown: List<Id> {
      if are_closed(mine, shown, @request, @kept.keys()) {
        every id, standing in @standings {
          if standing == :inside { mine.has(id) } else { shown.has(id) }
        }
      }
    }
  }

pub fn Trail.new(request: Id) -> Trail {
  claim result.request == request

  var standings = Map<Id, Standing>(), due = Deque<Id>()
  follow(edit standings, edit due, request, :inside)
  Trail { request, standings, due }
}

pub spec fn Trail.is_followed_to_its_end(self) -> Bool { @due.size == 0 }

// An identifier counts once, though it may have fallen due twice.
pub fn Trail.due_count(self) -> Size {
  claim (result == 0) == @is_followed_to_its_end()

  Set.of(@due.map(id => id)).size
}

// Takes up to `count` of the identifiers that are due to be searched for.
pub fn Trail.next_batch(edit self, count: Size) -> List<Id> {
  claim if count > 0 and result.is_empty() { @is_followed_to_its_end() }
  claim every id in (old @due).items() { result.has(id) or @due.items().has(id) }

  var batch = List<Id>()
  while batch.size < count { batch.push_unique(@due.pop_front() else break) }
  batch
}

// Makes every identifier due again, as any of them may have gained entries.
pub fn Trail.revisit_all(edit self) {
  claim every id, _ in @standings { @due.items().has(id) }

  @due.clear()
  for id, _ in @standings { @due.push_back(id) }
}

// A search may return anything that mentions an identifier, so this drops what doesn't belong. If a
// dropped entry turns out to belong after all, it's found again by the search that then falls due.
pub fn Trail.add(edit self, entry: Entry) {
  // Nothing that's known to belong is dropped, and nothing is lost once it's kept.
  claim if entry.request == @request
      or (old @standings).has(entry.id)
      or (entry.parent is some(parent) and (old @standings).get(parent) == :inside) {
    @kept.has(entry)
  }

  claim every earlier in old @kept { @kept.has(earlier) }

  // An identifier that's new, or that has turned out to be inside, will be searched for.
  claim every id, standing in @standings {
    (old @standings).get(id) == standing or @due.items().has(id)
  }

  // Where another request's call ran is never forgotten, as that may turn out to be an ancestor.
  claim if entry.request is not none and entry.parent is some(parent) {
    @standings.has(entry.id) or @anothers.has((parent, entry.id))
  }

  claim every earlier in old @anothers { @anothers.has(earlier) }

  parent_standing = if entry.parent is some(parent) { @standings.get(parent) } else { none }
  if entry.request == @request or parent_standing == :inside {
    follow(edit @standings, edit @due, entry.id, :inside)
  }

  if @standings.has(entry.id) {
    @kept.add(entry)
    if entry.parent is some(parent) { follow(edit @standings, edit @due, parent, :above) }
  } else if entry.parent is some(parent) {
    if parent_standing == :above { @passed_over.get_or_insert(parent, Set()).add(entry.id) }
    if entry.request is not none { @anothers.add((parent, entry.id)) }
  }
}

fn follow(edit standings: Map<Id, Standing>, edit due: Deque<Id>, id: Id, standing: Standing) {
  if standings.get(id) is some(had) and (had == :inside or had == standing) { return }
  standings[id] = standing
  due.push_back(id)
}

pub fn Trail.entries(self) -> List<Entry> {
  claim all_belong(result, @request)

  @kept.keys()
}

// Each ancestor that has children which were left out, and how many.
pub fn Trail.left_out(self) -> List<(Id, Int)> {
  @passed_over
    .map((parent, children) => (parent, children.count(child => not @standings.has(child))))
    .filter(((_, count)) => count > 0)
}

// The ancestors that also ran a call of another request's, which was left out, and all above them.
pub fn Trail.shared_ancestors(self) -> Set<Id> {
  claim every (parent, child) in @anothers {
    if @standings.has(parent) and not @standings.has(child) { result.has(parent) }
  }

  claim every entry in @kept {
    if result.has(entry.id) and entry.parent is some(parent) { result.has(parent) }
  }

  var pending = @anothers.filter_map(((parent, child)) => {
    if @standings.has(parent) and not @standings.has(child) { parent } else { none }
  })

  if pending.is_empty() { return Set() }

  by_call = @kept.keys().group_by(entry => entry.id)
  var found = Set<Id>()
  while pending.pop() is some(id) {
    invariant every (parent, child) in @anothers {
      if @standings.has(parent) and not @standings.has(child) {
        found.has(parent) or pending.has(parent)
      }
    }

    invariant every entry in @kept {
      if found.has(entry.id) and entry.parent is some(parent) {
        found.has(parent) or pending.has(parent)
      }
    }

    if found.add(id) and by_call.get(id) is some(own) {
      pending += own.filter_map(entry => entry.parent)
    }
  }

  found
}
