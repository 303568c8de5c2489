// What the designer is looking at. None of this is saved.
import ../rules/obstacles { Season }
import ../rules/survey { Finding, Pair }
import ./document

pub var season = Season.winter
var chosen_pair: Pair? = none

// The finding whose section and fixes are shown. It's the closest, until another is chosen.
pub live finding: Finding? =
  document.findings.first_where(it => it.pair == @chosen_pair) else document.findings.first()

pub fn show_season(chosen: Season) { @season = chosen }

pub fn choose(pair: Pair) { @chosen_pair = pair }
