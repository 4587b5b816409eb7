// What the scenes share. Each begins on Monday 2027-03-01, just after 09:00 UTC.
import time
import ../share/details { Details }

pub fn monday(hour: Int, minute: Int) -> Moment {
  (time.parse("2027-03-01T00:00:00Z") else never) + 1h * hour + 1m * minute
}

pub fn merger() -> Details {
  Details {
    name: "One directory",
    first_department: "North",
    second_department: "South",
    starts_at: monday(9, 0),
    reopens_at: monday(13, 0),
  }
}
