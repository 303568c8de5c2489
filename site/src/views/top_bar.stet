// The bar across the top of the page.
import icons { Icon }
import uploads
import widgets/menus
import ../rules/example { example }
import ../rules/obstacles { Season }
import ../rules/site_plan { Plan }
import ../state/commands
import ../state/document
import ../state/files
import ../state/focus
import ./report { Report }

pub view TopBar() {
  var shows_report = false

  <header class="top-bar">
    <hgroup>
      <h1><Icon name={icons.blinds}/>"Windows and Privacy Screens"</h1>
      <p>{document.plan.title}</p>
    </hgroup>
    <div class="segmented" role="group" aria-label="Season">
      <SeasonButton season={:summer}><Icon name={icons.sun}/>"Summer"</SeasonButton>
      <SeasonButton season={:winter}><Icon name={icons.snowflake}/>"Winter"</SeasonButton>
    </div>
    <div class="group">
      <button
        class="ghost icon"
        aria-label="Undo"
        data-tip="Undo"
        disabled={not document.can_undo}
        on.click={commands.run(:undo)}
      >
        <Icon name={icons.undo_2}/>
      </button>
      <button
        class="ghost icon"
        aria-label="Redo"
        data-tip="Redo"
        disabled={not document.can_redo}
        on.click={commands.run(:redo)}
      >
        <Icon name={icons.redo_2}/>
      </button>
    </div>
    <FileButtons/>
    <button class="report-button" on.click={@shows_report = true}>
      <Icon name={icons.file_text}/>"Report"
    </button>
    if @shows_report {
      <Report
        listing={document.listing}
        findings={document.findings}
        on.close={@shows_report = false}
      />
    }
  </header>
}

view FileButtons() {
  <div class="group">
    <menus.Menu class="ghost icon" aria-label="New site" data-tip="New site">
      view label() { <Icon name={icons.file_plus}/> }
      <menus.MenuItem on.click={files.start(Plan.empty())}>"Empty site"</menus.MenuItem>
      <menus.MenuItem on.click={files.start(example())}>"Example site"</menus.MenuItem>
    </menus.Menu>
    <uploads.FileButton
      class="ghost icon"
      aria-label="Open a plan"
      data-tip="Open a plan"
      accept=".json"
      multiple={false}
      on.files={for file in value { files.open(file) }}
    >
      <Icon name={icons.folder_open}/>
    </uploads.FileButton>
    <button
      class="ghost icon"
      aria-label="Download the plan"
      data-tip="Download the plan"
      on.click={files.download()}
    >
      <Icon name={icons.download}/>
    </button>
  </div>
}

view SeasonButton(season: Season, children: view()) {
  <button aria-pressed={focus.season == season} on.click={focus.show_season(season)}>
    children()
  </button>
}
