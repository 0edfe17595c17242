// Dates and times as the school's own clocks show them.
import time

// A year outside this century is a slip of the keyboard.
pub type SchoolDate = time.Date where 2000 <= it.year <= 2099
