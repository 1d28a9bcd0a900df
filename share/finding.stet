// What a digger says about a hole.
import ./details { Note }

pub table Outcome | label: Str {
  finds           | "Finds"
  empty           | "Empty"
  undiggable      | "Can't dig"
}

pub type FindCount = Int where 1 <= it <= 9_999, "Enter a count from 1 to 9,999, or leave it blank."
pub type Depth = Int where 0 <= it <= 999, "Enter a depth of up to 999 cm, or leave it blank."

// Only the outcome is needed, since a bag may not be counted until it's back in the lab.
pub data Finding {
  outcome: Outcome,
  count: FindCount? = none,
  depth_cm: Depth? = none,
  note: Note = "",
} where outcome == :finds or count is none, "Only a hole with finds can have a count."

// Such as "2 finds, dug to 45 cm".
pub fn Finding.summary(self) -> Text {
  what = @count.map(count => count.with_noun("find", "finds")) else Text(@outcome.label)
  if @depth_cm is some(depth) { "{what}, dug to {depth} cm" } else { what }
}
