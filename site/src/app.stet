// A site plan that finds where new windows overlook the neighbors, and what would stop them.
import ./state/focus
import ./views/plan_view { PlanView }
import ./views/top_bar { TopBar }

view Page() {
  <div class="app {focus.season.name}">
    <TopBar/>
    <main class="drawings"><PlanView/></main>
  </div>
}
