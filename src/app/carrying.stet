// Carrying a section to a line, and ending that.
part of app

// Asks for a line, or ends the carry if the section has one.
pub fn App.toggle_carry(edit self) {
  at = @selected_heading() else return @say(heading.Refusal.not_a_section.message)
  if @headings()[at].depth != 1 { return @say(heading.Refusal.not_a_section.message) }
  line = carry.line_of(@headings(), at) else return @open_dialog(:carry(at))
  @carry(at, none, @carry_ended(at, line))
}

pub fn App.finish_carry(edit self, section: Size, line: Size) {
  @close_dialog()
  @carry(section, line, "Carried {@name_of(section)} to {@name_of(line)}.")
}

fn App.carry(edit self, section: Size, line: Size?, notice: Str) {
  if not @try_edit((edit outline) => outline.carry(section, line)) { return }
  @select(:heading(section))
  @say(notice)
}

fn App.carry_ended(self, section: Size, line: Size) -> Text {
  "{@name_of(section)} is no longer carried to {@name_of(line)}."
}

// A sentence for each carry that would end if this heading were removed.
fn App.carries_ended_with(self, at: Size) -> List<Text> {
  var sentences = List<Text>()
  for section in 0..@headings().size {
    line = carry.line_of(@headings(), section) else continue
    if section == at or line == at { sentences.push(@carry_ended(section, line)) }
  }

  sentences
}
