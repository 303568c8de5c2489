// Finds the listed views that a change leaves open, and makes worse.
import ./parts { Id }
import ./survey { Finding }

// A view is worse if it comes this many centimeters closer, or shows this many more points.
const much_closer = 50
const much_more_seen = 10

// The length of a worst view, and the percentage that's seen in winter.
pub data Figures { length: Int, percent: Int }

// The two places are as the list had them before the change.
pub data Worsened { viewer: Id, target: Id, before: Figures, after: Figures }

spec fn is_worse(was: Finding, now: Finding) -> Bool {
  now.pair == was.pair
    and (now.worst.length <= was.worst.length - 50
      or now.percent_seen(:winter) >= was.percent_seen(:winter) + 10)
}

spec fn describes(view: Worsened, was: Finding, now: Finding) -> Bool {
  (view.viewer, view.target) == (was.worst.viewer, was.worst.target)
    and (view.before.length, view.before.percent) == (was.worst.length, was.percent_seen(:winter))
    and (view.after.length, view.after.percent) == (now.worst.length, now.percent_seen(:winter))
}

// Whether `named` has each view that's worse, with its true figures, and no other.
pub spec fn names_worse_views(named: [Worsened], before: [Finding], after: [Finding]) -> Bool {
  (every was in before {
    every now in after {
      if is_worse(was, now) {
        any view in named { describes(view, was, now) }
      }
    }
  })
    and every view in named {
      any was in before {
        any now in after { is_worse(was, now) and describes(view, was, now) }
      }
    }
}

pub fn worse_views(before: [Finding], after: [Finding]) -> List<Worsened> {
  claim names_worse_views(result, before, after)

  before.flat_map(was => after.filter_map(now => worsened(was, now)))
}

fn worsened(was: Finding, now: Finding) -> Worsened? {
  if now.pair != was.pair { return none }
  (before, after) = (figures_of(was), figures_of(now))
  if before.length - after.length < much_closer
      and after.percent - before.percent < much_more_seen {
    return none
  }

  Worsened { viewer: was.worst.viewer, target: was.worst.target, before, after }
}

fn figures_of(finding: Finding) -> Figures {
  Figures { length: finding.worst.length, percent: finding.percent_seen(:winter) }
}
