// What a changeover is called, who is merging, and when it happens.

// A form shows the message that follows each `where`.
pub type Name = Text
  where not it.is_blank() and it.char_count() <= 80, "Enter a name of up to 80 characters."

// One of the two departments that are merging.
pub type Side = first | second

pub data Details {
  name: Name,
  first_department: Name,
  second_department: Name,
  starts_at: Moment,
  reopens_at: Moment,
} where starts_at < reopens_at, "The reopening has to come after the start."

pub fn Details.department(self, side: Side) -> Str {
  match side {
    :first => @first_department
    :second => @second_department
  }
}
