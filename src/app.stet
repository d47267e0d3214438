// The state of the interface, and what the director can do to it.
import ./editor { Editor }
import ./show { Show }

pub table Page | title: Str {
  rehearse     | "Rehearse"
  streets      | "Streets"
  sheet        | "Cue sheet"
}

pub data App {
  editor: Editor,
  page: Page = :rehearse,
  // The selected row of the page's list.
  row: Size = 0,
  // Why the last key did nothing, or what else it did. The next key clears it.
  notice: Text = "",
}

pub fn App.new(take show: Show) -> App { App { editor: Editor(show) } }

pub fn App.show(self) -> read Show { @editor.run.show }

pub fn App.turn_page(edit self, by: Int) {
  @page = Page.all[(Int(@page) + by).floor_mod(Page.all.size)]
  @row = 0
}

pub fn App.undo(edit self) {
  @notice = if @editor.undo() { "Undone." } else { "There's nothing to undo." }
}

pub fn App.walk(edit self) {
  if @editor.forward() { return }
  @notice = if @show().streets.is_empty() {
    "Add a street first, on the Streets page."
  } else {
    "That's the end of the route."
  }
}

pub fn App.change_pose(edit self, pose: Size) {
  if pose >= @show().poses.size {
    @notice = "There's no pose {pose + 1}."
  } else if pose == @editor.state().pose {
    @notice = "The puppet is already in that pose."
  } else {
    @editor.insert(:change(pose))
  }
}

// Hands over to whichever other team has the most left.
pub fn App.change_carriers(edit self) {
  if @editor.state().relief(@show()) is some(team) {
    @editor.insert(:hand_over(team))
  } else {
    @notice = "There's no other team to hand over to."
  }
}

pub fn App.next_flag(edit self) {
  if not @editor.next_flag() { @notice = "No step is flagged." }
}
