// The selected requests' traces, merged into one call tree.
import ./call_rows { CallLine, CallRow, CallRows, CallTree }
import ./dashboard
import ./figures { calls_per_request, ms, share }
import ./histograms { average }
import ./merging { Branch }
import ./requests { merged_branches }
import ./service_name { OperationName }

var folded = List<Text>()

live branches = merged_branches(dashboard.selected)

pub view TreePanel() {
  live calls = @branches.map(branch => CallRow {
    id: branch.id,
    parent: branch.parent,
    label: branch.operation.service.label,
  })

  <section class="panel" aria-label="Merged call tree">
    <hgroup>
      <h2>"Where it waits"</h2>
      <p>
        "The selected traces as recorded, merged into one call tree. Each bar is the wait per "
        "request, and is solid for the call's own work. The solid parts make up the whole request. "
        "A count such as ×2.0 is the calls per request."
      </p>
    </hgroup>
    <CallTree class="merged">
      <CallLine class="branch headings" aria-hidden="true">
        <span>"Call"</span>
        <span class="track"></span>
        <span class="figure">"Waited"</span>
        <span class="figure each">"Each call"</span>
      </CallLine>
      <CallRows calls={@calls} folded={edit @folded} label="Merged calls">
        view call_row(at) { <BranchRow branch={@branches[at]}/> }
      </CallRows>
      if @branches.is_empty() { <p class="empty">"No requests are selected."</p> }
    </CallTree>
  </section>
}

view BranchRow(branch: Branch) {
  live whole = dashboard.profile.duration
  live left = share(branch.offset, @whole)

  <CallLine class="branch service-{branch.operation.service.name}" class.idle={branch.waited == 0}>
    <span class="call">
      <OperationName operation={branch.operation}/>
      if calls_per_request(branch.calls, dashboard.selected.size) is some(count) {
        " " <span class="count">{count}</span>
      }
    </span>
    <span class="track">
      <span
        class="bar pale"
        style.left="{@left}%"
        style.width="{share(branch.waited, @whole)}%"
      ></span>
      <span
        class="bar solid"
        style.left="{@left}%"
        style.width="{share(branch.own, @whole)}%"
      ></span>
    </span>
    <strong class="figure">{ms(dashboard.per_request(branch.waited))}</strong>
    <span class="figure each muted">{ms(average(branch.elapsed, branch.calls))}</span>
  </CallLine>
}
