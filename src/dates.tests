// The dates that tests use. Every scene begins on Monday, March 1, 2027.
import time

pub fn february(day: Int) -> time.Date { time.Date.of(2027, 2, day) else never }
pub fn march(day: Int) -> time.Date { time.Date.of(2027, 3, day) else never }
pub fn april(day: Int) -> time.Date { time.Date.of(2027, 4, day) else never }
