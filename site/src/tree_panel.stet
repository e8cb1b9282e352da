// The selected requests' traces, merged into one call tree.
import extra/tree_view
import extra/viewers/trees
import ./dashboard
import ./figures { ms, share }
import ./histograms { average }
import ./merging { Branch }
import ./requests { merged_tree }
import ./service_name { OperationName }

live branches = merged_tree(dashboard.selected).branches()

fn item_for(branch: Branch) -> trees.Item {
  trees.Item { id: branch.id, label: branch.operation.service.label, starts_open: true }
}

pub view TreePanel() {
  live outline = trees.from_records(@branches, item_for, branch => branch.parent)
  live tree = tree_view.tree(@outline)

  <section class="panel" aria-label="Merged call tree">
    <hgroup>
      <h2>"Where it waits"</h2>
      <p>
        "The selected traces, merged into one call tree. Each bar is the wait per request, and is solid for the call's own work. The solid parts make up the whole request."
      </p>
    </hgroup>
    <div>
      <div class="branch headings" aria-hidden="true">
        <span>"Call"</span>
        <span class="track"></span>
        <span class="figure">"Waited"</span>
        <span class="figure each">"Each call"</span>
      </div>
      <tree_view.Rows tree={@tree} label="Calls" class="calls">
        view row(row) {
          <tree_view.TreeRow tree={@tree} row={row}>
            if @branches.first_where(branch => branch.id == row.id) is some(branch) {
              <BranchRow branch={branch}/>
            }
          </tree_view.TreeRow>
        }
      </tree_view.Rows>
      if @branches.is_empty() { <p class="empty">"No requests are selected."</p> }
    </div>
  </section>
}

view BranchRow(branch: Branch) {
  live whole = dashboard.profile.duration
  live left = share(branch.offset, @whole)

  <span class="branch service-{branch.operation.service.name}" class.idle={branch.waited == 0}>
    <OperationName operation={branch.operation}/>
    <span class="track">
      <span
        class="bar pale"
        style.left="{@left}%"
        style.width="{share(branch.waited, @whole)}%"
      ></span>
      <span
        class="bar solid"
        style.left="{@left}%"
        style.width="{share(branch.own, @whole)}%"
      ></span>
    </span>
    <strong class="figure">{ms(dashboard.per_request(branch.waited))}</strong>
    <span class="figure each muted">{ms(average(branch.elapsed, branch.calls))}</span>
  </span>
}
