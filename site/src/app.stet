// A site plan that finds where new windows overlook the neighbors, and what would stop them.
import extra/panes { Pane, Panes }
import widgets/dialog
import widgets/toasts
import widgets/tooltips
import ./state/commands
import ./state/focus
import ./views/details_panel { DetailsPanel }
import ./views/plan_view { PlanView }
import ./views/section_view { SectionView }
import ./views/side_panel { SidePanel }
import ./views/top_bar { TopBar }

const drawings = [
  Pane { label: "Plan", least: 220 },
  Pane { label: "Section", size: 250, least: 140, collapses: true },
]

view Page() {
  <div class="app {focus.season.name}" on.keydown={commands.press(event)}>
    <TopBar/>
    <SidePanel/>
    <main class="drawings">
      <Panes panes={drawings} is_stacked={true}>
        view pane(index) {
          if index == 0 { <PlanView/> } else { <SectionView/> }
        }
      </Panes>
    </main>
    <DetailsPanel/>
    <dialog.ConfirmDialog/>
    <toasts.ToastList/>
    <tooltips.Tooltips/>
  </div>
}
