// A tree of calls in which every branch is open until someone folds it. The same call can be a leaf
// in one selection and a branch in the next, so this keeps what's folded, and not what's open.
import extra/tree_view
import extra/viewers/trees

pub data CallRow { id: Text, parent: Text?, label: Text }

// `folded` has the ids of the folded calls, even those that aren't branches just now. `call_row`
// draws the call that's at a position in `calls`.
pub view CallRows(calls: List<CallRow>, edit folded: List<Text>, label: Str, call_row: view(Size)) {
  live callers = calls.map(call => call.id).filter(id => calls.any(call => call.parent == id))
  live outline = trees.from_records(
    calls,
    call => trees.Item { id: call.id, label: call.label },
    call => call.parent,
  )
  live open = @callers.filter(id => not @folded.has(id))
  live tree = tree_view.tree(@outline, open: @open, on.open: fold_all_but(value))

  fn fold_all_but(opened: [Text]) {
    @folded.retain(id => not @callers.has(id))
    @folded.append(@callers.filter(id => not opened.has(id)))
  }

  <tree_view.Rows tree={@tree} label={label} class="call-rows">
    view row(shown) {
      <tree_view.TreeRow tree={@tree} row={shown}>
        if calls.find_where(call => call.id == shown.id) is some(at) { call_row(at) }
      </tree_view.TreeRow>
    }
  </tree_view.Rows>
}

// Goes around a tree's rows and any lines above them, so that they all have the same columns.
pub view CallTree(children: view(), ...div) {<div class="call-tree" ...>children()</div>}

// Lays out a name, a `track` of bars and two `figure`s, for a call or for a line above the calls.
pub view CallLine(children: view(), ...span) {<span class="call-line" ...>children()</span>}
