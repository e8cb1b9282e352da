// Merges many traces into one call tree. Calls share a node if they're to the same operation, and
// their callers share a node too.
import ./services { Operation }
import ./traces { Call, Step, slowest }

// `elapsed` is how long all of these calls took, and `waited` is how much of that was on a critical
// chain. `own` is the part of `waited` that was their own work.
pub type Node {
  pub readonly operation: Operation,
  pub readonly calls: Int = 0,
  pub readonly elapsed: Int = 0,
  pub readonly waited: Int = 0,
  pub readonly own: Int = 0,
  pub readonly children: List<Node> = [],
}
  claim @waited == @own + @children.sum(child => child.waited)

pub fn Node.new(operation: Operation) -> Node { Node { operation } }

pub fn Node.add(edit self, call: Call, is_on_chain: Bool = true) {
  require call.operation == @operation
  claim @waited == old @waited + if is_on_chain { call.duration } else { 0 }

  @calls += 1
  @elapsed += call.duration
  for at, step in call.steps {
    invariant @waited
      == old @waited + if is_on_chain { call.steps[..at].sum(done => done.duration()) } else { 0 }

    @add_step(step, is_on_chain)
  }
}

fn Node.add_step(edit self, step: Step, is_on_chain: Bool) {
  claim @waited == old @waited + if is_on_chain { step.duration() } else { 0 }

  match step {
    :work(time) => if is_on_chain {
      @own += time
      @waited += time
    }
    :wait(calls) => {
      last = slowest(calls) else return
      for at, call in calls {
        invariant @waited
          == old @waited + if is_on_chain and at > last { calls[last].duration } else { 0 }

        @add_child(call, is_on_chain and at == last)
      }
    }
    :send(call) => @add_child(call, false)
  }
}

fn Node.add_child(edit self, call: Call, is_on_chain: Bool) {
  claim @waited == old @waited + if is_on_chain { call.duration } else { 0 }

  at = @children.find_where(child => child.operation == call.operation) else @children.size
  if at == @children.size { @children.push(Node(call.operation)) }
  @children[at].add(call, is_on_chain)
  if is_on_chain { @waited += call.duration }
}

// One row of the tree as it's drawn. Its bar begins at `offset`, with its own work first and then
// its children's bars, so the rows' own work fills the root's bar and never overlaps.
pub data Branch {
  id: Text,
  parent: Text?,
  operation: Operation,
  calls: Int,
  elapsed: Int,
  offset: Int,
  waited: Int,
  own: Int,
}

// Returns the rows from top to bottom, or none of them if nothing has been added.
pub fn Node.branches(self, parent: Str? = none, offset: Int = 0) -> List<Branch> {
  if @calls == 0 { return [] }
  id = if parent is some(above) { "{above}/{@operation.name}" } else { "{@operation.name}" }
  var rows: List<Branch> = [
    Branch {
      id,
      parent,
      operation: @operation,
      calls: @calls,
      elapsed: @elapsed,
      offset,
      waited: @waited,
      own: @own,
    },
  ]

  var next = offset + @own
  for child in @children {
    rows.append(child.branches(id, next))
    next += child.waited
  }

  rows
}
