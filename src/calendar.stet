// Days, weeks and seasons. Day 0 is the first Monday of the first spring.
import ./folk { Good }

pub const week_days = 7
pub const season_days = 4 * week_days

pub table Weekday | title: Str {
  monday          | "Mon"
  tuesday         | "Tue"
  wednesday       | "Wed"
  thursday        | "Thu"
  friday          | "Fri"
  saturday        | "Sat"
  sunday          | "Sun"
}

// Households get through one good faster in each season.
pub table Season | title: Str | favorite: Good {
  spring         | "Spring"   | :eggs
  summer         | "Summer"   | :ale
  autumn         | "Autumn"   | :baskets
  winter         | "Winter"   | :wood
}

pub fn weekday(day: Size) -> Weekday { Weekday.all[day % week_days] }

pub fn season(day: Size) -> Season { Season.all[day / season_days % Season.all.size] }

// Counts from 1, as does `day_of_season`.
pub fn year(day: Size) -> Size { day / (season_days * Season.all.size) + 1 }

pub fn day_of_season(day: Size) -> Size { day % season_days + 1 }

pub fn short_date(day: Size) -> Text { "{season(day).title[..3]} {day_of_season(day)}" }

expect short_date(30) == "Sum 3"
expect (weekday(0), season(0), day_of_season(0), year(0)) == (:monday, :spring, 1, 1)
expect (weekday(111), season(111), day_of_season(111), year(111)) == (:sunday, :winter, 28, 1)
expect (season(112), day_of_season(112), year(112)) == (:spring, 1, 2)
