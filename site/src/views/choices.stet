// A part's fields that aren't numbers.
import ../rules/geometry { compass }
import ../rules/parts
import ../rules/parts { Balcony, House, Id, Mount, Patio, Shape, Tree, Wall }
import ../state/document
import ./fields { Switch }

pub view Choices(shape: Shape, on.set: Shape) {
  match shape {
    :house(house) => <Switch
      label="A new home, whose views are checked"
      is_on={house.is_new}
      on.set={on.set(:house(House { ..house, is_new: value }))}
    />
    :window(window) => {
      <Switch
        label="A private room"
        is_on={window.is_private}
        on.set={on.set(:window(parts.Window { ..window, is_private: value }))}
      />
      <Switch
        label="Escape window"
        is_on={window.is_escape}
        on.set={on.set(:window(parts.Window { ..window, is_escape: value }))}
      />
      <WallField
        mount={window.mount}
        on.set={on.set(:window(parts.Window { ..window, mount: value }))}
      />
    }
    :balcony(balcony) => {
      <Switch
        label="A private balcony"
        is_on={balcony.is_private}
        on.set={on.set(:balcony(Balcony { ..balcony, is_private: value }))}
      />
      <WallField
        mount={balcony.mount}
        on.set={on.set(:balcony(Balcony { ..balcony, mount: value }))}
      />
    }
    :patio(patio) => <HomeField
      home={patio.home}
      on.set={on.set(:patio(Patio { ..patio, home: value }))}
    />
    :tree(tree) => <Switch
      label="Keeps its leaves in winter"
      is_on={tree.foliage == :evergreen}
      on.set={on.set(:tree(Tree { ..tree, foliage: if value { :evergreen } else { :deciduous } }))}
    />
    :fence(_) => {}
  }
}

view WallField(mount: Mount, on.set: Mount) {
  house = document.plan.house(mount.house) else return

  <label>
    "Wall"
    <select value={mount.wall} on.change={on.set(Mount { ..mount, wall: value })}>
      for wall in Wall.all {
        <option value={wall.name}>"Facing {compass(house.wall_frame(wall).out())}"</option>
      }
    </select>
  </label>
}

view HomeField(home: Id?, on.set: Id?) {
  <label>
    "Belongs to"
    <select value={home} on.change={on.set(value)}>
      <option value="">"No house on this plan"</option>
      for id, part in document.plan.parts key id {
        if part.shape is :house(_) { <option value={id}>{part.name}</option> }
      }
    </select>
  </label>
}
