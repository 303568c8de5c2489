// The overlooking pairs, the closest first.
import icons { Icon }
import ../rules/meters { meters }
import ../rules/obstacles { Season }
import ../rules/survey { Finding }
import ../state/document
import ../state/fixing
import ../state/focus

pub view FindingList() {
  live findings = document.findings
  live winter_only = @findings.count(it => it.percent_seen(:summer) == 0)

  if @findings.is_empty() {
    <div class="all-clear" role="status">
      <Icon name={icons.shield_check}/>
      <h2>"Nobody is overlooked"</h2>
      <p>
        "No new window or balcony sees a private room or patio within {meters(document.plan.settings.reach)}, in summer or winter."
        if not document.plan.settings.protects_new_homes {
          " Views between the new homes weren't checked."
        }
      </p>
    </div>
  } else {
    <div class="summary" role="status">
      <h2>{@findings.size.with_noun("overlooking view", "overlooking views")}</h2>
      <p>
        if @winter_only > 0 { "{@winter_only} only in winter. " } "The closest comes first."
      </p>
    </div>
    <ol class="findings">
      for i, finding in @findings key finding.pair {
        <FindingRow number={i + 1} finding={finding}/>
      }
    </ol>
    <div class="fix-all">
      <button class="primary" disabled={fixing.apply_all.running} on.click={fixing.apply_all()}>
        <Icon name={icons.wand_sparkles}/>
        if fixing.apply_all.running {
          "Fixing, with {fixing.left_to_fix} to go"
        } else {
          "Fix them all"
        }
      </button>
    </div>
  }
}

view FindingRow(number: Int, finding: Finding) {
  <li>
    <button
      class="plain finding"
      aria-current={focus.finding?.pair == finding.pair}
      on.click={show(finding)}
    >
      <span class="rank">{number}</span>
      <span class="places">
        <strong>{document.plan.full_name(finding.worst.viewer)}</strong>
        <span>{relation(finding)}</span>
      </span>
      <span class="distance">{meters(finding.worst.length)}</span>
      <span class="shares">
        <Share finding={finding} season={:summer}/>
        <Share finding={finding} season={:winter}/>
      </span>
    </button>
  </li>
}

// On a phone the drawings are above the list, and out of sight.
fn show(finding: Finding) {
  focus.choose(finding.pair)
  Window.scroll_into_view("plan")
}

fn relation(finding: Finding) -> Text {
  target = document.plan.full_name(finding.worst.target)
  if finding.is_mutual() { "faces {target}" } else { "overlooks {target}" }
}

// How much of the overlooked place can be seen in one season.
view Share(finding: Finding, season: Season) {
  live percent = finding.percent_seen(season)

  <span class="share" class.hidden={@percent == 0} class.other-season={season != focus.season}>
    <Icon name={if season == :summer { icons.sun } else { icons.snowflake }}/>
    <span class="sr-only">"In {season.name}: "</span>
    if @percent == 0 { "Behind leaves" } else { "{@percent}% seen" }
  </span>
}
