// The panel on the left, with a tab for each list.
import widgets/tabs
import ../state/document
import ./finding_list { FindingList }
import ./fixes_made { FixesMade }
import ./part_tree { PartTree }
import ./settings_panel { SettingsPanel }
import ./warning_list { WarningList }

table Tab | label: Str {
  views   | "Views"
  parts   | "Parts"
  rules   | "Rules"
}

pub view SidePanel() {
  var tab = Tab.views

  <aside class="list-panel" aria-label="Views, parts and rules">
    <tabs.Tabs
      id="lists"
      class="lists"
      aria-label="Lists"
      items={Tab.all}
      selected={@tab}
      on.select={@tab = value}
    >
      view label(tab) {
        {tab.label}
        if tab == :views and not document.findings.is_empty() {
          <span class="badge danger" aria-hidden="true">{document.findings.size}</span>
        }
      }
    </tabs.Tabs>
    // The key makes each tab open at its top, where the warnings are.
    <tabs.Panel id="lists" class="list-body" key={@tab}>
      match @tab {
        :views => {
          <WarningList/>
          <FindingList/>
          <FixesMade/>
        }
        :parts => <PartTree/>
        :rules => {
          <WarningList/>
          <SettingsPanel/>
        }
      }
    </tabs.Panel>
  </aside>
}
