// A show that's being worked on, with the director's place in the walk and her undo history.
import ./cues { Cue }
import ./rehearsal { Flag, Rehearsal, State }
import ./rules { stay_in_place }
import ./show { Show, Step, has_same_setup }

type Snapshot { show: Show, cursor: Size }

// A change that comes many times over while a key is held.
type Streak = adding_paces | erasing_paces

// The large parts are frozen because the event loop copies the app's state at every key.
pub type Editor {
  pub readonly run: Frozen<Rehearsal>,
  pub readonly cues: Frozen<List<Cue>>,
  // How many of the steps have been taken to get to what's on the screen.
  pub readonly cursor: Size,
  // This goes up whenever the show changes, so that it's cheap to see if it needs saving.
  pub readonly revision: Int = 0,
  past: List<Frozen<Snapshot>> = [],
  streak: Streak? = none,
}
  claim @cursor <= @run.show.steps.size
  claim @cues.value == cues.list(@run)
  claim every method { @follows(old self) }

// Saving goes by the revision, so the show mustn't change without it, and it mustn't go back.
pub spec fn Editor.follows(self, earlier: Editor) -> Bool {
  @revision > earlier.revision or (@revision == earlier.revision and @run.show == earlier.run.show)
}

pub fn Editor.new(take show: Show) -> Editor {
  claim result.run.show == old show

  run = Rehearsal(show)
  Editor { cues: Frozen.of(cues.list(run)), cursor: run.show.steps.size, run: Frozen.of(run) }
}

pub fn Editor.state(self) -> State { @run.states[@cursor] }

// What's wrong with the last step taken.
pub fn Editor.flags(self) -> List<Flag> {
  if @cursor == 0 { [] } else { @run.flags[@cursor - 1] }
}

pub fn Editor.is_at_end(self) -> Bool { @cursor == @run.show.steps.size }

// The index of the cue that the last step taken belongs to.
pub fn Editor.current_cue(self) -> Size? { @cues.find_last_where(cue => cue.first < @cursor) }

fn Editor.load(edit self, take show: Show, cursor: Size) {
  run = Rehearsal(show)
  @cursor = min(cursor, run.show.steps.size)
  @cues = Frozen.of(cues.list(run))
  @run = Frozen.of(run)
  @revision += 1
}

// A streak is undone in one go, so holding a key doesn't store a copy of the show each time.
fn Editor.change(edit self, take show: Show, cursor: Size, streak: Streak? = none) {
  if show == @run.show { return }
  if streak is none or streak != @streak {
    @past.push(Frozen.of(Snapshot { show: @run.show, cursor: @cursor }))
  }

  @streak = streak
  @load(show, cursor)
}

// The director keeps her place in the walk, even if a scene behind her has gone with its cues.
pub fn Editor.replace_show(edit self, take show: Show) {
  claim @run.show == old show

  cursor = @run.show.steps[..@cursor].count(step => step.fits(show.streets))
  @change(show, cursor)
}

// Returns false if there's nothing to undo.
pub fn Editor.undo(edit self) -> Bool {
  snapshot = @past.pop() else return false
  @streak = none
  @load(snapshot.show, snapshot.cursor)
  true
}

// Replays the next step, or takes a new pace if there's none. Returns false at the route's end.
pub fn Editor.forward(edit self) -> Bool {
  if not @is_at_end() {
    @cursor += 1
  } else if @state().position < @run.length {
    @insert(:pace)
  } else {
    return false
  }

  true
}

pub fn Editor.back(edit self) {
  if @cursor > 0 { @cursor -= 1 }
}

pub fn Editor.go_to(edit self, cursor: Size) {
  require cursor <= @run.show.steps.size

  @cursor = cursor
}

pub fn Editor.next_cue(edit self) {
  if @cues.first_where(cue => cue.end > @cursor) is some(cue) { @go_to(cue.end) }
}

pub fn Editor.previous_cue(edit self) {
  if @current_cue() is some(index) { @go_to(@cues[index].first) }
}

// Goes to just after the next flagged step, starting again from the top if there's none ahead.
pub fn Editor.next_flag(edit self) -> Bool {
  ahead = @run.flags[@cursor..].find_where(flags => not flags.is_empty()).map(at => @cursor + at)
  index = (ahead else @run.flags.find_where(flags => not flags.is_empty())) else return false
  @go_to(index + 1)
  true
}

// A pace can only go at the end, since anywhere else it would move every later cue.
pub fn Editor.insert(edit self, step: Step) {
  proved require step is not :pace or @is_at_end()
  spec before = old @run.show
  spec at = old @cursor
  claim @run.show.steps == before.steps[..at] + [step] + before.steps[at..] and @cursor == at + 1
  claim has_same_setup(@run.show, before)
  claim at == before.steps.size or stay_in_place(before, at, @run.show, @cursor)

  var steps = copy @run.show.steps
  steps.insert(@cursor, step)
  streak: Streak? = if step is :pace { :adding_paces } else { none }

  // allow(slow-guard): the whole walk is about to be rehearsed again, which costs far more.
  @change(Show { ..@run.show, steps }, @cursor + 1, streak)
}

// Takes back the last step. A pace in the middle of the walk is only stepped back over, since
// removing it would move every later cue.
pub fn Editor.erase(edit self) {
  spec before = old @run.show
  spec at = old @cursor
  spec is_kept = at == 0 or (at < before.steps.size and before.steps[at - 1] is :pace)
  claim @run.show.steps == if is_kept { before.steps } else { before.steps.without(at - 1) }
  claim has_same_setup(@run.show, before) and @cursor == max(at - 1, 0)
  claim at == before.steps.size
    or stay_in_place(before, at, @run.show, if is_kept { at } else { at - 1 })

  if @cursor == 0 { return }
  var steps = copy @run.show.steps
  is_pace = steps.remove(@cursor - 1) is :pace
  if is_pace and not @is_at_end() { return @back() }
  streak: Streak? = if is_pace { :erasing_paces } else { none }
  @change(Show { ..@run.show, steps }, @cursor - 1, streak)
  prove if not is_pace { stay_in_place(before, at, @run.show, at - 1) } by {
    rules.only_paces_move_steps(@run.show, before, at - 1)
  }
}

// Replaces all the steps after the cursor.
pub fn Editor.replace_rest(edit self, rest: [Step]) {
  claim @run.show.steps == (old @run.show).steps[..old @cursor] + rest
  claim has_same_setup(@run.show, old @run.show)

  // allow(slow-guard): the whole walk is about to be rehearsed again, which costs far more.
  @replace_show(Show { ..@run.show, steps: @run.show.steps[..@cursor] + rest })
}
