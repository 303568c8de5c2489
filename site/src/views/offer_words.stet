// Puts an offer into words, as a builder would need it.
import ../rules/advice { Advice, Offer, RuledOut }
import ../rules/geometry { compass }
import ../rules/heights { Piece, rises }
import ../rules/meters { meters }
import ../rules/parts { Fence, Id, Screens, Side }
import ../rules/site_plan { Plan }
import ../rules/sitings { Siting }
import ../rules/survey { Finding }
import ../rules/window_proposals { is_new_window }
import ../rules/worsening { Figures, Worsened }

// `figure` is the one measurement that matters most.
pub data Wording { title: Text, figure: Text, detail: Text, cautions: List<Text> }

pub fn wording(plan: Plan, offer: Offer) -> Wording {
  var words = match offer.fix.change {
    :raise_sill(id, sill) => Wording {
      title: "Raise the sill",
      figure: meters(sill),
      detail: "That's {meters(offer.size)} higher than now, from the floor of {plan.full_name(id)}.",
      cautions: if sill > plan.settings.escape_sill {
        ["It may be too high for a fire escape."]
      } else {
        []
      },
    }
    :shift(id, along) => Wording {
      title: "Shift the window",
      figure: meters(offer.size),
      detail: "{plan.full_name(id)} moves {direction(plan, id, along)} along its wall, at the same height.",
      cautions: offer.fix.worsens.map(view => warning_of(plan, view)),
    }
    :obscure(id, height) => glass_wording(plan, id, height)
    :screen_balcony(id, screens) => screen_wording(plan, offer, :on_balcony(id), sides(screens))
    :build_screens(siting, panels) => screen_wording(plan, offer, siting, lengths(panels))
  }

  if margin_words(offer) is some(margin) { words.detail += " That includes {margin}." }
  words
}

// A limit may have stopped just one of a screen's panels or sides, and then they're told apart.
fn margin_words(offer: Offer) -> Text? {
  margins = margins_in(offer)
  included = margins.filter(((_, margin)) => margin > 0)
  (_, first) = try included.first()
  if margins.all(((_, margin)) => margin == first) { return "a {meters(first)} margin" }
  included.map(((piece, margin)) => "a {meters(margin)} margin on {piece}").join(" and ")
}

// Each thing that an offer raises, and how much of its height is margin.
fn margins_in(offer: Offer) -> List<(Text, Int)> {
  margins = rises(offer.bare.change, offer.fix.change)
  List.filled_by(margins.size, i => (name_of(margins[i].0, i + 1), margins[i].1))
}

fn name_of(piece: Piece, number: Int) -> Text {
  match piece {
    :sill(_) => "the sill"
    :glass(_) => "the glass"
    :side(_, side) => "the {side.name}"
    :panel(..) => "panel {number}"
  }
}

fn glass_wording(plan: Plan, id: Id, height: Int) -> Wording {
  some(:window(window)) = plan.shape(id) else panic("only a window has glass")
  left = if height < window.head {
    "{meters(window.head - height)} of clear glass"
  } else {
    "No clear glass"
  }

  Wording {
    title: "Obscure the glass",
    figure: meters(height),
    detail: "That's from the floor of {plan.full_name(id)}. {left} is left.",
    cautions: if window.is_escape { ["It screens only while it's shut."] } else { [] },
  }
}

fn warning_of(plan: Plan, view: Worsened) -> Text {
  "The view from {plan.full_name(view.viewer)} into {plan.full_name(view.target)} gets worse. "
    + "In winter it goes from {in_words(view.before)} to {in_words(view.after)}."
}

fn in_words(figures: Figures) -> Text { "{meters(figures.length)} and {figures.percent}% seen" }

fn screen_wording(plan: Plan, offer: Offer, siting: Siting, extent: Str) -> Wording {
  area = (F64(offer.size) / 10_000.0).to_fixed(1)
  owners = offer.neighbors(plan).map(home => home.map(id => plan.name_of(id)) else "The owner")
  Wording {
    title: "Screen {whereabouts(plan, siting)}",
    figure: meters(offer.fix.change.screen_height()),
    detail: "{extent}. It adds {area} m².",

    // The plan has no lot lines, so a fence or the ground outside a window could be anyone's.
    cautions: if not owners.is_empty() {
      owners.map(owner => "{owner} would have to agree.")
    } else if siting is :on_fence | :outside_window(_) {
      ["Check whose land this is on."]
    } else {
      []
    },
  }
}

fn whereabouts(plan: Plan, siting: Siting) -> Text {
  match siting {
    :on_fence => "along the fence"
    :on_balcony(id) => "on {plan.full_name(id)}"
    :beside_patio(id) => "beside {plan.full_name(id)}"
    :outside_window(id) => "outside {plan.full_name(id)}"
  }
}

fn sides(screens: Screens) -> Text {
  raised = Side.all.filter(side => screens.on(side) > 0)
  "Above the deck: "
    + raised.map(side => "{meters(screens.on(side))} on the {side.name}").join(", ")
}

fn lengths(panels: [Fence]) -> Text {
  panels.map(it => "{meters(it.height)} high and {meters(it.length())} long").join(", then ")
}

fn direction(plan: Plan, id: Id, along: Int) -> Str {
  mount = plan.shape(id)?.mount() else panic("a shift is of a window")
  house = plan.house(mount.house) else panic("a window has a house")
  compass(house.wall_frame(mount.wall).along * F64(along - mount.along))
}

// Says why a kind of fix that someone would expect is missing.
pub fn setbacks(plan: Plan, finding: Finding, advice: Advice) -> List<Text> {
  var reasons = advice.ruled_out.map(it => escape_reason(plan, advice, it))
  remedies =
    advice.offers.map(offer => offer.remedy()) + advice.ruled_out.map(it => it.change.remedy())
  if is_new_window(plan, finding.pair.first) or is_new_window(plan, finding.pair.second) {
    if not remedies.has(:shift) {
      reasons.push("No shift to a usable place closes it without opening another view.")
    }

    if not remedies.has(:sill) { reasons.push("No sill that leaves enough glass closes it.") }
  }

  if advice.height_needed is some(height) {
    limit = meters(plan.settings.screen_limit)
    subject = if remedies.any(it => it is :screen(_)) { "Any other screen" } else { "A screen" }
    reasons.push(
      "{subject} would have to be {meters(height)} high, which is over the {limit} limit."
    )
  }

  reasons
}

fn escape_reason(plan: Plan, advice: Advice, ruled_out: RuledOut) -> Text {
  RuledOut { change, size, window } = ruled_out
  (name, limit) = (plan.full_name(window), meters(plan.settings.escape_sill))
  siting: Siting = match change {
    :raise_sill(_, sill) => return "The sill of {name} would have to be {meters(sill)}, which is over the {limit} escape sill height."
    :shift(_, along) => return "If {name} moved {meters(size)} {direction(plan, window, along)}, its way out would be blocked."
    :obscure(..) => panic("glass spoils no escape window")
    :screen_balcony(id, _) => :on_balcony(id)
    :build_screens(on_ground, _) => on_ground
  }

  article = if advice.offers.any(it => it.remedy() == change.remedy()) { "Another" } else { "A" }
  "{article} screen {whereabouts(plan, siting)} would block the way out of {name}."
}
