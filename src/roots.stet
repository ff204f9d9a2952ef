// Chooses the line that stands for the request, which gives the headline, the chain and the clock.
import ./entries { Id }
import ./lines { Line }

spec fn is_named(line: Line, request: Id) -> Bool {
  line.row.id == request and line.row.attempt is none and line.row.subject is not :looping_parent
}

spec fn is_tagged(line: Line, request: Id) -> Bool {
  line.call is some(call) and call.requests.has(request)
}

spec fn is_first_tagged(lines: [Line], at: Int, request: Id) -> Bool {
  0 <= at < lines.size
    and is_tagged(lines[at], request)
    and every earlier in 0..at { not is_tagged(lines[earlier], request) }
}

// The request's own line stands for it. If it has none, the first line does, unless it's shared, or
// else the first call that's tagged with it. Going down from that line, a reader meets one of this
// request's calls before any of another request's, so the wait that's reported isn't another's.
pub spec fn stands_for(lines: [Line], root: Int, request: Id, shared_ancestors: Set<Id>) -> Bool {
  0 <= root < lines.size
    and if any line in lines { is_named(line, request) } {
      is_named(lines[root], request)
    } else if any line in lines { is_tagged(line, request) } {
      ((root == 0 and not shared_ancestors.has(lines[0].row.id))
          or is_first_tagged(lines, root, request))
        and every at in root..lines.size {
          if lines[at].call is some(call) and not call.requests.is_empty() {
            any mine in root..at + 1 { is_tagged(lines[mine], request) }
          }
        }
    } else {
      root == (lines.find_where(line => not shared_ancestors.has(line.row.id)) else 0)
    }
}

pub fn root_of(lines: [Line], request: Id, shared_ancestors: Set<Id>) -> Size {
  require lines.size > 0
  claim stands_for(lines, result, request, shared_ancestors)

  own = lines.find_where(line => {
    line.row.id == request and line.row.attempt is none and line.row.subject is not :looping_parent
  })

  if own is some(at) { return at }

  first = lines.find_where(line => line.call?.requests.has(request) == true) else {
    // The identifier is only the second of two parents that some call names.
    return lines.find_where(line => not shared_ancestors.has(line.row.id)) else 0
  }

  // The identifier only tags calls. The lines above those may be another request's.
  if shared_ancestors.has(lines[0].row.id) { return first }
  if lines[..first].any(line => line.call?.requests.is_empty() == false) { first } else { 0 }
}
