// What the designer is looking at. None of this is saved.
import ../rules/obstacles { Season }

pub var season = Season.winter

pub fn show_season(chosen: Season) { @season = chosen }
