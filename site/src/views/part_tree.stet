// Every part by name, with what belongs to a house under it.
import extra/tree_view { Item }
import ../rules/parts { Id, Shape }
import ../rules/site_plan { Plan }
import ../state/document
import ../state/focus

pub fn kind_of(shape: Shape) -> Str {
  match shape {
    :house(house) => if house.is_new { "New home" } else { "Neighbor's house" }
    :window(_) => "Window"
    :balcony(_) => "Balcony"
    :patio(_) => "Private outdoor area"
    :fence(fence) => if fence.is_screen { "Screen" } else { "Fence" }
    :tree(tree) => if tree.foliage == :evergreen { "Evergreen tree" } else { "Deciduous tree" }
  }
}

fn items_under(plan: Plan, home: Id?) -> List<Item> {
  plan.parts.keys().filter(id => plan.home_of(id) == home).map(id => Item {
    id: "{id}",
    label: plan.name_of(id),
    detail: kind_of(plan.parts[id].shape),
    children: if plan.house(id) is none { [] } else { items_under(plan, id) },
  })
}

pub view PartTree() {
  live items = items_under(document.plan, none)
  live selected = focus.selected.map(id => "{id}")

  if @items.is_empty() {
    <p class="empty">"There's nothing on the site yet."</p>
  } else {
    <tree_view.Tree
      class="part-tree"
      items={@items}
      label="Parts"
      selected={@selected}
      selects_branches={true}
      on.select={if value.to_int() is some(id) { focus.select(id) }}
    />
  }
}
