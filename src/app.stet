// The state of the interface, and what the director can do to it.
import ./editor { Editor }
import ./forms { Form, Item, Kind }
import ./plan_notice
import ./planner
import ./show { Show, has_same_walk }

const no_streets = "Add a street first, on the Map page."

pub table Page | title: Str {
  rehearse     | "Rehearse"
  map          | "Map"
  puppet       | "Puppet"
  crew         | "Crew"
  settings     | "Settings"
  sheet        | "Cue sheet"
}

pub data App {
  editor: Editor,
  page: Page = :rehearse,
  // The selected row of the page's list.
  row: Size = 0,
  form: Form? = none,
  // Why the last key did nothing, or what else it did. The next key clears it.
  notice: Text = "",
  save_error: Text? = none,
}

pub fn App.new(take show: Show) -> App {
  claim result.editor.run.show == old show

  App { editor: Editor(show) }
}

pub fn App.show(self) -> read Show { @editor.run.show }

pub fn App.turn_page(edit self, by: Int) {
  @page = Page.all[(Int(@page) + by).floor_mod(Page.all.size)]
  @row = 0
}

pub fn App.undo(edit self) {
  @notice = if @editor.undo() { "Undone." } else { "There's nothing to undo." }
}

pub fn App.walk(edit self) {
  if @editor.forward() { return }
  @notice = if @show().streets.is_empty() { no_streets } else { "That's the end of the route." }
}

pub fn App.change_pose(edit self, pose: Size) {
  if pose >= @show().poses.size {
    @notice = "There's no pose {pose + 1}."
  } else if pose == @editor.state().pose {
    @notice = "The puppet is already in that pose."
  } else {
    @editor.insert(:change(pose))
  }
}

// Hands over to whichever other team has the most left.
pub fn App.change_carriers(edit self) {
  if @editor.state().relief(@show()) is some(team) {
    @editor.insert(:hand_over(team))
  } else {
    @notice = "There's no other team to hand over to."
  }
}

// Plays the first scene that's due here and has no cue here, whether before the cursor or after it.
pub fn App.play_scene(edit self) {
  (run, state) = (@editor.run, @editor.state())
  if run.unplayed.first_where(each => state.is_at(each.position, run.show)) is some(due) {
    @editor.insert(:play(due.scene.id))
  } else if run.scenes.first_where(each => state.is_at(each.position, run.show)) is some(cued) {
    @notice = "{cued.scene.name} already has a cue here. Erase that cue to play it again."
  } else {
    @notice = "No scene is due here."
  }
}

// The cursor stays where it is, so that the director can step through what was planned.
pub fn App.plan_rest(edit self) {
  if @show().streets.is_empty() { return @notice.add(no_streets) }
  revision = @editor.revision
  plan = planner.plan(@editor.run, @editor.cursor)
  @editor.replace_rest(plan.steps)
  @notice = if plan.ending is :stopped_by(in_the_way) {
    plan_notice.text(@editor.run, in_the_way)
  } else if @editor.revision == revision {
    "The walk already follows the plan, so nothing changed."
  } else {
    "Planned to the end. Space steps through it, and u takes it back."
  }
}

pub fn App.next_flag(edit self) {
  if not @editor.next_flag() { @notice = "No step is flagged." }
}

// The rows of the page's list.
pub fn App.items(self) -> List<Item> {
  match @page {
    :map => forms.map_items(@show())
    :puppet => List.filled_by(@show().poses.size, index => Item.pose(index))
    :crew => List.filled_by(@show().teams.size, index => Item.team(index))
    :settings => [:settings]
    :rehearse | :sheet => []
  }
}

fn App.selected(self) -> Item? { @items().get(@row) }

fn App.select(edit self, item: Item) {
  if @items().find(item) is some(row) { @row = row }
}

pub fn App.selected_street(self) -> Size? {
  match try @selected() {
    :street(street) | :obstacle(street, _) | :scene(street, _) => street
    :pose(_) | :team(_) | :settings => none
  }
}

pub fn App.add(edit self, kind: Kind) {
  @form = Form.adding(kind, @show(), @selected_street())
  if @form is none { @notice = "Add a street first." }
}

pub fn App.move_street(edit self, by: Int) {
  street = @selected_street() else return
  if not (0 <= street + by < @show().streets.size) { return }
  var streets = copy @show().streets
  streets.swap(street, street + by)
  @editor.replace_show(Show { ..@show(), streets })
  @select(:street(street + by))
}

pub fn App.start_with_selected(edit self) {
  match @selected() {
    some(:pose(first_pose)) => @editor.replace_show(Show { ..@show(), first_pose })
    some(:team(first_team)) => @editor.replace_show(Show { ..@show(), first_team })
    else => {}
  }
}

pub fn App.edit_selected(edit self) {
  if @selected() is some(item) { @form = Form.editing(item, @show()) }
}

pub fn App.delete_selected(edit self) {
  spec before = old @editor.run.show

  // A scene that goes takes its own cues, and no other steps.
  claim if (old self).page is :map {
    before.is_remapped_to(@editor.run.show)
  } else {
    has_same_walk(before, @editor.run.show)
  }

  claim @editor.follows(old @editor)

  // The sheet's BEGIN and END go by the usual pose, so no other may take its place.
  claim @editor.run.show.poses[0] == (old @editor.run.show).poses[0]

  prove before.steps.filter(step => step.fits(before.streets)) == before.steps
  item = @selected() else return
  title = item.kind(@show()).title
  changed = forms.delete(@show(), item) catch needed {
    @notice = match needed {
      :as_usual_pose => "That's the usual pose, so edit it instead."
      :by_scene => "A scene uses that pose."
      :by_walk => "The walk uses that {title}."
    }

    return
  }

  @editor.replace_show(changed)
  @notice = "Deleted that {title}. Press u to bring it back."
}

// Saves the form and closes it, or else returns the field that has to be corrected.
pub fn App.submit_form(edit self) -> Size? {
  claim @editor.run.show.steps == (old @editor.run.show).steps
  claim @editor.follows(old @editor)

  edit form = @form else return none
  applied = form.apply(@editor.run.show) catch invalid {
    form.error = invalid.message
    return invalid.field
  }

  @form = none
  @editor.replace_show(applied.show)
  @select(applied.item)
  none
}
