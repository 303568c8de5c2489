// A report to print and take to the neighbors, with the plan and a section through each view.
import fields
import icons { Icon }
import worker
import extra/data_table
import widgets/dialog
import ../rules/advice { Advice, advise }
import ../rules/camera { Camera }
import ../rules/listing { Listing }
import ../rules/meters { meters }
import ../rules/section { Section }
import ../rules/site_plan { Plan, Settings }
import ../rules/survey { Finding }
import ../rules/warnings { Warning, limit_warning, warnings }
import ./offer_words { setbacks, wording }
import ./plan_labels { PartLabel }
import ./plan_parts { PartDrawing, in_layers }
import ./plan_sights { SightBadge, SightDrawing, badge_point }
import ./report_table { ReportTable }
import ./screen_marks { ScreenMarks }
import ./screen_schedule { ScreenSchedule }
import ./section_drawing { SectionDrawing }
import ./stage { Stage }
import ./window_schedule { WindowSchedule }

pub view Report(listing: Listing, findings: List<Finding>, on.close) {
  live plan = listing.plan

  // The fixes for the first few views, and the plan that they're for. Another tab can change it.
  var advised = @plan
  var gathered: List<Advice> = []

  live ready: List<Advice> = if @advised == @plan { @gathered } else { [] }

  task gather_advice {
    restart on @plan

    (@advised, @gathered) = (@plan, [])
    for finding in findings {
      advice = await advise_aside(listing, finding)
      @gathered.push(advice)
    }
  }

  <dialog.Dialog class="report winter light" aria-label="Report" on.close={on.close()}>
    <header>
      <h2 tabindex="-1" autofocus>"{@plan.title}: who can see what"</h2>
      if @ready.size == findings.size {
        <button class="primary" on.click={Window.print()}>
          <Icon name={icons.printer}/>"Print"
        </button>
      }
      <button on.click={on.close()}>"Close"</button>
    </header>
    if @ready.size < findings.size {
      <p class="unfinished alert">
        "This report is unfinished. It has {@ready.size} of {findings.size.with_noun("view", "views")} so far."
      </p>
    }
    <p>
      "A view counts if it's no longer than {meters(@plan.settings.reach)}, from an eye {meters(@plan.settings.eye_height)} above the floor. "
      "{depth_words(@plan.settings)} "
      if limit_warning(@plan) is some(warning) {
        <strong>{warning.heading}</strong>
      } else {
        "No proposed screen is taller than {meters(@plan.settings.screen_limit)}."
      }
      " The escape sill height is {meters(@plan.settings.escape_sill)}."
      if @plan.settings.safety_margin > 0 {
        " The safety margin is {meters(@plan.settings.safety_margin)}."
      }
      " The drawings show winter, when the trees that lose their leaves hide nothing."
      if not @plan.settings.protects_new_homes { " Views between the new homes weren't checked." }
    </p>
    <PlanFigure plan={@plan} findings={findings}/>
    for i, warning in warnings(@plan) key i { <WarningBox warning={warning}/> }
    if findings.is_empty() {
      <p><strong>"Nobody is overlooked."</strong></p>
    } else {
      <Summary plan={@plan} findings={findings}/>
    }
    <WindowSchedule plan={@plan}/>
    <ScreenSchedule plan={@plan}/>
    for i, finding in findings key finding.pair {
      advice = @ready.get(i) else continue
      <Entry plan={@plan} number={i + 1} finding={finding} advice={advice}/>
    }
  </dialog.Dialog>
}

// A large site's fixes take many seconds, so they're worked out off the page's thread. If no worker
// can be loaded, as when the network has gone, the page at least gets a turn between two views.
fn advise_aside(listing: Listing, finding: Finding) -> Advice {
  (await worker.run(() => advise(listing, finding))) else advise(listing, finding)
}

fn depth_words(settings: Settings) -> Text {
  (depth, front) = (meters(settings.room_depth), meters(settings.stand_back))
  if settings.room_depth > settings.stand_back {
    "Private rooms are checked to a depth of {depth}."
  } else {
    "The room depth is {depth}, so private rooms are checked only at {front} from the glass."
  }
}

view PlanFigure(plan: Plan, findings: [Finding]) {
  live camera = Camera.fitting(plan)

  <div class="plan-figure" role="img" aria-label="Site plan">
    <Stage camera={@camera}>
      for id in in_layers(plan) {
        <PartDrawing plan={plan} shape={plan.parts[id].shape} season={:winter}/>
      }
      for finding in findings key finding.pair {
        <SightDrawing finding={finding} season={:winter} is_current={true}/>
      }
      view labels() {
        for id, part in plan.parts key id { <PartLabel camera={@camera} part={part}/> }
        <ScreenMarks plan={plan} camera={@camera} badges={findings.map(badge_point)}/>
        for i, finding in findings key finding.pair {
          <SightBadge camera={@camera} number={i + 1} finding={finding} is_current={true}/>
        }
      }
    </Stage>
  </div>
}

// It stands over the summary, which may say that nobody is overlooked.
view WarningBox(warning: Warning) {
  <section class="plan-warning alert warning">
    <h3>{warning.heading}</h3>
    <ul>
      for part in warning.parts { <li>{part.label}</li> }
    </ul>
  </section>
}

data Row { number: Int, from: Text, into: Text, length: Int, summer: Int, winter: Int }
Row is fields.Fields

fn id_of(row: Row) -> Text { "{row.number}" }

const columns = [
  data_table.column("number", "No.", width: 64),
  data_table.column("from", "From", width: 220, cell_class: "wrap"),
  data_table.column("into", "Into", width: 220, cell_class: "wrap"),
  data_table.column("length", "Closest", width: 100),
  data_table.column("summer", "Summer", width: 100),
  data_table.column("winter", "Winter", width: 100),
]

fn row_for(plan: Plan, number: Int, finding: Finding) -> Row {
  Row {
    number,
    from: plan.full_name(finding.worst.viewer),
    into: plan.full_name(finding.worst.target),
    length: finding.worst.length,
    summer: finding.percent_seen(:summer),
    winter: finding.percent_seen(:winter),
  }
}

view Summary(plan: Plan, findings: [Finding]) {
  live rows = List.filled_by(findings.size, i => row_for(plan, i + 1, findings[i]))

  // The report has to open at once, and drawing the rows of 116 views made that a fifth slower. A
  // search of the page still finds each view, by its entry further down.
  <ReportTable
    label="Overlooking views"
    rows={@rows}
    id_of={id_of}
    columns={columns}
    cell={Cell}
    draws_all_rows={false}
  />
}

view Cell(row: Row, field: Text) {
  match field {
    "number" => "{row.number}"
    "from" => "{row.from}"
    "into" => "{row.into}"
    "length" => "{meters(row.length)}"
    "summer" => "{row.summer}% seen"
    else => "{row.winter}% seen"
  }
}

view Entry(plan: Plan, number: Int, finding: Finding, advice: Advice) {
  <section class="entry">
    <h3>
      "{number}. {plan.full_name(finding.worst.viewer)} → {plan.full_name(finding.worst.target)}"
    </h3>
    if Section.along(plan, finding.worst, :winter) is some(section) {
      <div class="section-figure">
        <SectionDrawing plan={plan} section={section} season={:winter}/>
      </div>
    }
    <ul>
      for offer in advice.offers key offer.remedy() {
        words = wording(plan, offer)
        <li>
          <strong>"{words.title}: {words.figure}."</strong>" {words.detail}"
          for i, caution in words.cautions key i { " {caution}" }
        </li>
      }
      for setback in setbacks(plan, finding, advice) { <li class="muted">{setback}</li> }
    </ul>
  </section>
}
