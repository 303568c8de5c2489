// The fields of the selected part.
import icons { Icon }
import ../rules/measures { Anchor, Measure, footprint, length, peg, set_length }
import ../rules/meters { meters }
import ../rules/parts { Id, Part, Peg, Shape, extent }
import ../rules/warnings { escape_faults }
import ../state/document
import ../state/editing
import ../state/focus
import ./choices { Choices }
import ./fields { LengthField, NameField }
import ./part_tree { kind_of }

pub view Inspector(id: Id, part: Part) {
  <div class="inspector">
    <header>
      <hgroup><h2>{document.plan.full_name(id)}</h2><p>{kind_of(part.shape)}</p></hgroup>
      <button
        class="ghost icon"
        aria-label="Done"
        data-tip="Back to the fixes"
        on.click={focus.deselect()}
      >
        <Icon name={icons.x}/>
      </button>
    </header>
    <OwnViews id={id}/>
    <NameField label="Name" name={part.name} on.set={editing.rename(id, value)}/>
    <Choices shape={part.shape} on.set={editing.change(id, it => it = copy value)}/>
    <div class="numbers">
      <Measures id={id} shape={part.shape}/>
      <Position id={id} shape={part.shape}/>
    </div>
    if part.shape.screen_height() > document.plan.settings.screen_limit {
      <p class="alert warning">
        "This screen is over the {meters(document.plan.settings.screen_limit)} limit."
      </p>
    }
    if escape_faults(document.plan, part.shape) is some(faults) {
      <p class="alert warning">"This is an escape window, but {faults}."</p>
    }
    <div class="row">
      if part.shape is :house(_) {
        <button on.click={editing.repeat(id)}><Icon name={icons.copy_plus}/>"Repeat"</button>
      }
      <button on.click={editing.remove(id)}><Icon name={icons.trash_2}/>"Delete"</button>
    </div>
  </div>
}

// A button for each finding that the part is in, which leads to its fixes.
view OwnViews(id: Id) {
  for i, finding in document.findings key finding.pair {
    if not finding.pair.has(id) { continue }
    worst = finding.worst
    <button class="plain own-view" on.click={focus.choose(finding.pair)}>
      if worst.viewer == id {
        "{i + 1}. Overlooks {document.plan.full_name(worst.target)}"
      } else {
        "{i + 1}. Overlooked by {document.plan.full_name(worst.viewer)}"
      }
      <Icon name={icons.chevron_right}/>
    </button>
  }
}

view Measures(id: Id, shape: Shape) {
  fn set(measure: Measure, entered: Int) {
    editing.change(id, it => set_length(edit it, measure, entered))
  }

  for measure in Measure.all {
    found = length(shape, measure) else continue
    <LengthField
      label={measure.label}
      length={found}
      least={measure.least}
      most={measure.most_for(shape)}
      on.set={set(measure, value)}
    />
  }
}

view Position(id: Id, shape: Shape) {
  fn set(anchor: Anchor, entered: Peg) {
    editing.change(id, it => if edit peg(edit it, anchor) is some(found) { found = entered })
  }

  fn turn(degrees: Int) {
    editing.change(id, it => if edit footprint(edit it) is some(area) {
      area.angle = degrees.floor_mod(360)
    })
  }

  for anchor in Anchor.all {
    at = peg(shape, anchor) else continue
    <LengthField
      label="{anchor.label}, east"
      length={at.x}
      least={-extent}
      most={extent}
      on.set={set(anchor, Peg { ..at, x: value })}
    />
    <LengthField
      label="{anchor.label}, north"
      length={-at.y}
      least={-extent}
      most={extent}
      on.set={set(anchor, Peg { ..at, y: -value })}
    />
  }
  if footprint(shape) is some(area) {
    <label>
      "Turned clockwise"
      <span class="input">
        <input
          type="number"
          aria-label="Turned clockwise"
          value={Int(area.angle)}
          on.change={turn(value)}
        />
        <span>"°"</span>
      </span>
    </label>
  }
}
