// Generated steps, for the tests that follow a patient half a tablet at a time.

pub type Small = Int where 1 <= it <= 6
pub type Medium = Int where 1 <= it <= 20

// A dose of `halves` is taken three times a day, or else once in `every_days`.
pub data SmallStep { halves: Small, is_thrice_daily: Bool, every_days: Small, dosing_days: Small }

fn SmallStep.interval(self) -> Int {
  if @is_thrice_daily { 1 } else { @every_days }
}

// This is a whole number of intervals, since a step that ends between doses is referred.
pub fn SmallStep.days(self) -> Int { @dosing_days * @interval() }

// The directions, with no length.
pub fn SmallStep.text(self) -> Text {
  often: Text = if @is_thrice_daily { "tid" } else { "q{@every_days}d" }
  "{@halves / 2}.{@halves % 2 * 5} tabs {often}"
}

// A plain model, in halves of a tablet, of what the step says to take on its nth day.
pub fn SmallStep.halves_on(self, nth: Int) -> Int {
  if (nth - 1) % @interval() != 0 { 0 } else if @is_thrice_daily { @halves * 3 } else { @halves }
}
