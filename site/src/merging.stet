// Merges many traces into one call tree. Calls share a node if they're to the same operation, and
// their callers share a node too.
import ./chains { waited_for, waited_for_in_step }
import ./services { Operation, Service }
import ./traces { Call, Step, slowest }

// `elapsed` is how long all of these calls took, and `waited` is how much of that was on a critical
// chain. `own` is the part of `waited` that was their own work.
pub type Node {
  pub readonly operation: Operation,
  pub readonly calls: Int = 0,
  pub readonly elapsed: Int = 0,
  pub readonly waited: Int = 0,
  pub readonly own: Int = 0,
  pub readonly children: List<Node> = [],
}
  claim @waited == @own + @children.sum(child => child.waited)
  claim 0 <= @own <= @waited
  // Only a root can be empty, so nothing is lost when an empty node gets no row.
  claim @calls > 0 or (@calls == 0 and @waited == 0 and @children.is_empty())
  claim every child in @children { child.calls > 0 }
  // The calls that a node makes to one operation are never split between two rows.
  claim every later in 0..@children.size {
    every earlier in 0..later { @children[earlier].operation != @children[later].operation }
  }

pub fn Node.new(operation: Operation) -> Node { Node { operation } }

// A tree's nodes, each before those that are below it.
pub spec fn Node.all_nodes(self) -> [Node] {
  [self] + @children.flat_map(child => child.all_nodes())
}

// How much of a tree's wait is one service's own work.
pub spec fn Node.waited_on(self, service: Service) -> Int {
  below = @children.sum(child => child.waited_on(service))
  if @operation.service == service { @own + below } else { below }
}

pub fn Node.add(edit self, call: Call, is_on_chain: Bool = true) {
  require call.operation == @operation
  claim @waited == old @waited + if is_on_chain { call.duration } else { 0 }
  claim @operation == old @operation and @calls == old @calls + 1
  claim every service: Service {
    @waited_on(service)
      == (old self).waited_on(service) + if is_on_chain { waited_for(call, service) } else { 0 }
  }

  @calls += 1
  @elapsed += call.duration
  for at, step in call.steps {
    invariant @waited
      == old @waited + if is_on_chain { call.steps[..at].sum(done => done.duration()) } else { 0 }
    invariant every service: Service {
      done =
        call.steps[..at].sum(taken => waited_for_in_step(taken, call.operation.service, service))
      @waited_on(service) == (old self).waited_on(service) + if is_on_chain { done } else { 0 }
    }

    @add_step(step, is_on_chain)
  }
}

fn Node.add_step(edit self, step: Step, is_on_chain: Bool) {
  proved require @calls > 0
  claim @waited == old @waited + if is_on_chain { step.duration() } else { 0 }
  claim @operation == old @operation and @calls == old @calls
  claim every service: Service {
    @waited_on(service)
      == (old self).waited_on(service)
        + if is_on_chain { waited_for_in_step(step, @operation.service, service) } else { 0 }
  }

  match step {
    :work(time) => if is_on_chain {
      @own += time
      @waited += time
    }
    :wait(calls) => {
      last = slowest(calls) else return
      for at, call in calls {
        invariant @waited
          == old @waited + if is_on_chain and at > last { calls[last].duration } else { 0 }
        invariant every service: Service {
          done = if is_on_chain and at > last { waited_for(calls[last], service) } else { 0 }
          @waited_on(service) == (old self).waited_on(service) + done
        }

        @add_child(call, is_on_chain and at == last)
      }
    }
    :send(call) => @add_child(call, false)
  }
}

fn Node.add_child(edit self, call: Call, is_on_chain: Bool) {
  proved require @calls > 0
  claim @waited == old @waited + if is_on_chain { call.duration } else { 0 }
  claim @operation == old @operation and @calls == old @calls
  claim every service: Service {
    @waited_on(service)
      == (old self).waited_on(service) + if is_on_chain { waited_for(call, service) } else { 0 }
  }

  at = @children.find_where(child => child.operation == call.operation) else @children.size
  if at == @children.size { @children.push(Node(call.operation)) }
  @children[at].add(call, is_on_chain)
  if is_on_chain { @waited += call.duration }
}

// One row of the tree as it's drawn. Its bar begins at `offset`, with its own work first and then
// its children's bars, so the rows' own work fills the root's bar and never overlaps.
pub data Branch {
  id: Text,
  parent: Text?,
  operation: Operation,
  calls: Int,
  elapsed: Int,
  offset: Int,
  waited: Int,
  own: Int,
}

// There's a row for each node, in the same order and with the same figures.
pub spec fn are_rows_of(rows: [Branch], nodes: [Node]) -> Bool {
  rows.size == nodes.size and every at, row in rows {
    node = nodes[at]
    row.operation == node.operation
      and row.calls == node.calls
      and row.elapsed == node.elapsed
      and row.waited == node.waited
      and row.own == node.own
  }
}

// How much of the rows' solid parts is one service's.
pub spec fn solid_time(rows: [Branch], service: Service) -> Int {
  rows.sum(row => if row.operation.service == service { row.own } else { 0 })
}

// Each solid part begins where the one above it ends, from `start` to `end`. It lies inside its
// row's pale bar, which doesn't go past the end either.
pub spec fn are_end_to_end(rows: [Branch], start: Int, end: Int) -> Bool {
  last = rows.last() else return start == end
  rows[0].offset == start
    and last.offset + last.own == end
    and (every at in 1..rows.size { rows[at].offset == rows[at - 1].offset + rows[at - 1].own })
    and (every row in rows {
      0 <= row.own <= row.waited and row.offset + row.waited <= end
    })
}

// Returns the rows from top to bottom, or none of them if nothing has been added.
pub fn Node.branches(self, parent: Str? = none, offset: Int = 0) -> List<Branch> {
  claim result.is_empty() == (@calls == 0)
  claim if @calls > 0 { are_rows_of(result, @all_nodes()) }

  // The solid parts make up the whole wait, with no gap and no overlap.
  claim result.sum(row => row.own) == @waited
  claim are_end_to_end(result, offset, offset + @waited)
  claim every service: Service { solid_time(result, service) == @waited_on(service) }

  if @calls == 0 { return [] }
  id = if parent is some(above) { "{above}/{@operation.name}" } else { "{@operation.name}" }
  var rows: List<Branch> = [
    Branch {
      id,
      parent,
      operation: @operation,
      calls: @calls,
      elapsed: @elapsed,
      offset,
      waited: @waited,
      own: @own,
    },
  ]

  var next = offset + @own
  for at, child in @children {
    invariant are_rows_of(rows, [self] + @children[..at].flat_map(done => done.all_nodes()))
    invariant next == offset + @own + @children[..at].sum(done => done.waited)

    // The solid parts so far run end to end, up to where this child's begin.
    invariant every i in 1..rows.size { rows[i].offset == rows[i - 1].offset + rows[i - 1].own }
    invariant rows[rows.size - 1].offset + rows[rows.size - 1].own == next
    invariant every row in rows {
      0 <= row.own <= row.waited and row.offset + row.waited <= offset + @waited
    }

    invariant every service: Service {
      below = @children[..at].sum(done => done.waited_on(service))
      solid_time(rows, service) == if @operation.service == service { @own + below } else { below }
    }

    rows.append(child.branches(id, next))
    next += child.waited
  }

  rows
}
