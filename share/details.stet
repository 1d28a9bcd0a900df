// What a director writes about a project. A form shows the message that follows each `where`.

pub type ProjectName = Text
  where not it.is_blank() and it.char_count() <= 80, "Enter a name of up to 80 characters."

pub type Note = Text where it.char_count() <= 500, "Keep this to 500 characters."

// The briefing is for the crew, and says such things as where the datum stake is.
pub data Details { name: ProjectName, briefing: Note = "" }
