// The height limits for screens and escape sills, and what counts as overlooking.
import ../rules/site_plan { Plan, Settings }
import ../state/document
import ./fields { LengthField, NameField, Switch }

fn set(settings: Settings) { document.commit(Plan { ..document.committed, settings }) }

pub view SettingsPanel() {
  live settings = document.plan.settings

  <div class="settings stack">
    <NameField
      label="Site name"
      name={document.plan.title}
      on.set={document.commit(Plan { ..document.committed, title: value })}
    />
    <LengthField
      label="Screen height limit"
      length={@settings.screen_limit}
      least={50}
      most={600}
      hint="A fix is offered only if its screen is no taller than this, above the ground or its balcony's deck. Screens that are already on the plan aren't lowered."
      on.set={set(Settings { ..@settings, screen_limit: value })}
    />
    <LengthField
      label="Escape sill height"
      length={@settings.escape_sill}
      least={50}
      most={150}
      hint="No fix raises an escape window's sill above this, and Fix them all picks no higher sill for any window."
      on.set={set(Settings { ..@settings, escape_sill: value })}
    />
    <LengthField
      label="Safety margin"
      length={@settings.safety_margin}
      least={0}
      most={30}
      hint="It's added to the height of each fix, as far as the window and the limits allow. What's already on the plan isn't raised."
      on.set={set(Settings { ..@settings, safety_margin: value })}
    />
    <LengthField
      label="Privacy distance"
      length={@settings.reach}
      least={300}
      most={3000}
      hint="A view that's longer than this, from eye to person, doesn't count."
      on.set={set(Settings { ..@settings, reach: value })}
    />
    <LengthField
      label="Eye height"
      length={@settings.eye_height}
      least={120}
      most={200}
      hint="People look out standing. They can be seen standing or seated."
      on.set={set(Settings { ..@settings, eye_height: value })}
    />
    <LengthField
      label="Distance from the glass"
      length={@settings.stand_back}
      least={10}
      most={150}
      hint="Someone who stands closer to a window sees more, and needs a higher sill."
      on.set={set(Settings { ..@settings, stand_back: value })}
    />
    <LengthField
      label="Room depth"
      length={@settings.room_depth}
      least={10}
      most={600}
      hint="People in a private room can be seen as far as this from its window."
      on.set={set(Settings { ..@settings, room_depth: value })}
    />
    <Switch
      label="Protect the new homes from each other"
      is_on={@settings.protects_new_homes}
      on.set={set(Settings { ..@settings, protects_new_homes: value })}
    />
  </div>
}
