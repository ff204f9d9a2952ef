// Gives each call a line under its parent, and shows that those lines are true to the entries.
import ./calls { Call }
import ./entries { Attempt, Entry, Id }
import ./lines { Line, has_same_calls }
import ./placing { Begins }
import ./tree { Row }
import ./tries

// A try is under its call, and a call is under its recorded parent or one of that parent's tries.
spec fn is_under_its_parent(rows: [Row], row: Row, call: Call) -> Bool {
  at = row.parent else return not call.is_try() and call.parent is none
  at < rows.size
    and if not call.is_try() {
      call.parent == rows[at].id
    } else {
      rows[at].id == call.id and rows[at].attempt is none and rows[at].subject is :call(_)
    }
}

spec fn has_line(lines: [Line], id: Id, attempt: Attempt?) -> Bool {
  any line in lines {
    line.call is some(call) and call.id == id and call.attempt() == attempt
  }
}

// There's one line for each identifier in the entries, and for each try of a split call. A call is
// under its recorded parent, or under a gap for a parent that has no entries or that makes a loop.
pub spec fn shows_each_call(lines: [Line], entries: [Entry]) -> Bool {
  rows = lines.map(line => line.row)
  tree.is_nested(rows)
    and tree.cuts_only_loops(rows)
    and (every entry in entries {
      has_line(lines, entry.id, none)
        and if tries.is_split(entries, entry.id) { has_line(lines, entry.id, entry.attempt) }
    })
    and (every at, line in lines {
      every earlier in 0..at {
        line.call is none or lines[earlier].call?.key() != line.call?.key()
      }
    })
    and every line in lines {
      match line.call {
        some(call) => line.row.subject is :call(_)
          and line.row.key() == call.key()
          and tries.is_true_to(call, entries)
          and is_under_its_parent(rows, line.row, call)
        none => line.row.subject is :looping_parent
          or (line.row.subject is :missing_parent
            and every entry in entries { entry.id != line.row.id })
      }
    }
}

// The lines are the rows that `tree.nest` promises, each with its call.
pub spec fn is_nesting_of(lines: [Line], paired: [Call]) -> Bool {
  rows = lines.map(line => line.row)
  tree.is_nested(rows)
    and tree.cuts_only_loops(rows)
    and (every row in rows {
      match row.subject {
        :call(at) => at < paired.size
          and row.key() == paired[at].key()
          and is_under_its_parent(rows, row, paired[at])
        :missing_parent => every call in paired { call.id != row.id }
        :looping_parent => true
      }
    })
    and (every at in 0..paired.size { tree.times_shown(rows, at) == 1 })
    and every line in lines {
      line.call == if line.row.subject is :call(at) { paired.get(at) } else { none }
    }
}

pub fn nested_lines(paired: [Call], begins: Begins) -> List<Line> {
  claim if placing.has_whole_calls(paired) { is_nesting_of(result, paired) }
  claim every at, line in result {
    line.awaited.is_empty() and if line.row.parent is some(parent) { parent < at }
  }

  rows = tree.nest(placing.place(paired, begins))
  rows.map(row => Line { row, call: if row.subject is :call(at) { paired[at] } else { none } })
}

proof fn no_call_has_two_lines(lines: [Line], paired: [Call]) {
  require is_nesting_of(lines, paired), paired.all_distinct(call => call.key())
  claim every at, line in lines {
    every earlier in 0..at {
      line.call is none or lines[earlier].call?.key() != line.call?.key()
    }
  }

  tree.shown_once(lines.map(line => line.row), paired.size)
}

pub proof fn nesting_shows_each_call(lines: [Line], paired: [Call], entries: [Entry]) {
  require is_nesting_of(lines, paired), tries.are_paired(paired, entries)
  claim shows_each_call(lines, entries)

  no_call_has_two_lines(lines, paired)
}

pub proof fn every_call_has_a_line(nested: [Line], now: [Line], paired: [Call]) {
  require is_nesting_of(nested, paired), has_same_calls(nested, now)
  claim every call in paired { now.filter_map(line => line.call).has(call) }
}
