// The height limits for screens and escape sills, and what counts as overlooking.
import ../rules/site_plan { Plan, Rule, Settings }
import ../state/document
import ./fields { LengthField, NameField, Switch }

fn set(settings: Settings) { document.commit(Plan { ..document.committed, settings }) }

pub view SettingsPanel() {
  live settings = document.plan.settings

  <div class="settings stack">
    <NameField
      label="Site name"
      name={document.plan.title}
      on.set={document.commit(Plan { ..document.committed, title: value })}
    />
    <RuleField
      label="Screen height limit"
      rule={:screen_limit}
      length={@settings.screen_limit}
      hint="A fix is offered only if its screen is no taller than this, above the ground or its balcony's deck. Screens that are already on the plan aren't lowered."
      on.set={set(Settings { ..@settings, screen_limit: value })}
    />
    <RuleField
      label="Escape sill height"
      rule={:escape_sill}
      length={@settings.escape_sill}
      hint="No fix raises an escape window's sill above this, and Fix them all picks no higher sill for any window."
      on.set={set(Settings { ..@settings, escape_sill: value })}
    />
    <RuleField
      label="Safety margin"
      rule={:safety_margin}
      length={@settings.safety_margin}
      hint="It's added to the height of each fix, as far as the window and the limits allow. What's already on the plan isn't raised."
      on.set={set(Settings { ..@settings, safety_margin: value })}
    />
    <RuleField
      label="Privacy distance"
      rule={:reach}
      length={@settings.reach}
      hint="A view that's longer than this, from eye to person, doesn't count."
      on.set={set(Settings { ..@settings, reach: value })}
    />
    <RuleField
      label="Eye height"
      rule={:eye_height}
      length={@settings.eye_height}
      hint="People look out standing. They can be seen standing or seated."
      on.set={set(Settings { ..@settings, eye_height: value })}
    />
    <RuleField
      label="Distance from the glass"
      rule={:stand_back}
      length={@settings.stand_back}
      hint="Someone who stands closer to a window sees more, and needs a higher sill."
      on.set={set(Settings { ..@settings, stand_back: value })}
    />
    <RuleField
      label="Room depth"
      rule={:room_depth}
      length={@settings.room_depth}
      hint="People in a private room can be seen as far as this from its window."
      on.set={set(Settings { ..@settings, room_depth: value })}
    />
    <Switch
      label="Protect the new homes from each other"
      is_on={@settings.protects_new_homes}
      on.set={set(Settings { ..@settings, protects_new_homes: value })}
    />
  </div>
}

view RuleField(label: Str, rule: Rule, length: Int, hint: Str, on.set: Int) {
  <LengthField
    label={label}
    length={length}
    least={rule.least}
    most={rule.most}
    hint={hint}
    on.set={on.set(value)}
  />
}
