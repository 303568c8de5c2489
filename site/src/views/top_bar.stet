// The bar across the top of the page.
import icons { Icon }
import ../rules/obstacles { Season }
import ../state/commands
import ../state/document
import ../state/focus

pub view TopBar() {
  <header class="top-bar">
    <hgroup>
      <h1><Icon name={icons.blinds}/>"Windows and Privacy Screens"</h1>
      <p>{document.plan.title}</p>
    </hgroup>
    <div class="segmented" role="group" aria-label="Season">
      <SeasonButton season={:summer}><Icon name={icons.sun}/>"Summer"</SeasonButton>
      <SeasonButton season={:winter}><Icon name={icons.snowflake}/>"Winter"</SeasonButton>
    </div>
    <div class="history">
      <button
        class="ghost icon"
        aria-label="Undo"
        data-tip="Undo"
        disabled={not document.can_undo}
        on.click={commands.run(:undo)}
      >
        <Icon name={icons.undo_2}/>
      </button>
      <button
        class="ghost icon"
        aria-label="Redo"
        data-tip="Redo"
        disabled={not document.can_redo}
        on.click={commands.run(:redo)}
      >
        <Icon name={icons.redo_2}/>
      </button>
    </div>
  </header>
}

view SeasonButton(season: Season, children: view()) {
  <button aria-pressed={focus.season == season} on.click={focus.show_season(season)}>
    children()
  </button>
}
