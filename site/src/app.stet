// A site plan that finds where new windows overlook the neighbors, and what would stop them.
import extra/panes { Pane, Panes }
import widgets/toasts
import widgets/tooltips
import ./state/document
import ./state/fixing
import ./state/focus
import ./views/fix_panel { FixPanel }
import ./views/inspector { Inspector }
import ./views/plan_view { PlanView }
import ./views/section_view { SectionView }
import ./views/side_panel { SidePanel }
import ./views/toolbar { ToolHelp }
import ./views/top_bar { TopBar }

const drawings = [
  Pane { label: "Plan", least: 220 },
  Pane { label: "Section", size: 250, least: 140, collapses: true },
]

view Page() {
  <div class="app {focus.season.name}">
    <TopBar/>
    <SidePanel/>
    <main class="drawings">
      <Panes panes={drawings} is_stacked={true}>
        view pane(index) {
          if index == 0 { <PlanView/> } else { <SectionView/> }
        }
      </Panes>
    </main>
    <aside class="details-panel" aria-label="Details">
      if focus.tool is some(tool) {
        <ToolHelp tool={tool}/>
      } else if focus.selected is some(id) and document.plan.parts.get(id) is some(part) {
        <Inspector key={id} id={id} part={part}/>
      } else if focus.finding is some(finding) and fixing.advice is some(advice) {
        <FixPanel finding={finding} advice={advice}/>
      }
    </aside>
    <toasts.ToastList/>
    <tooltips.Tooltips/>
  </div>
}
