// A site plan that finds where new windows overlook the neighbors, and what would stop them.
import ./state/focus
import ./views/finding_list { FindingList }
import ./views/plan_view { PlanView }
import ./views/top_bar { TopBar }

view Page() {
  <div class="app {focus.season.name}">
    <TopBar/>
    <aside class="list-panel" aria-label="Views"><FindingList/></aside>
    <main class="drawings"><PlanView/></main>
  </div>
}
