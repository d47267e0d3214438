// What's near the puppet at each pace number, for the planner and the advice to try steps out on.
// Nothing hits an unmeasured obstacle here, since no pose is known to clear it. The rehearsal flags
// it whatever the director does.
import ./clearance { Hazard, Shape, Sweep }
import ./rehearsal { Rehearsal }
import ./units { Extent, Meters }

pub type Course {
  pub readonly run: read Rehearsal,
  // That of the strongest team.
  pub readonly stamina: Int,
  // These are few, and are asked about at every pace, so they're kept apart.
  stretches: List<Hazard>,
}
  claim @stretches == @run.hazards.filter(hazard => hazard.limit is :no_stopping)

pub fn Course.new(run: Rehearsal) -> Course {
  stamina = run.show.teams.map(team => Int(team.stamina)).max() else panic("a show has a team")
  Course { run, stamina, stretches: run.hazards.filter(hazard => hazard.limit is :no_stopping) }
}

pub fn Course.position(self, pace: Int) -> Meters { @run.show.settings.pace * pace }

fn Course.margin(self) -> Extent { @run.show.settings.margin }

fn Course.sweep(self, shape: Shape, from: Int, to: Int) -> Sweep {
  Sweep { shape, from: @position(from), to: @position(to) }
}

// Whether the shape hits nothing, all the way from one pace number to another.
pub fn Course.fits(self, shape: Shape, from: Int, to: Int) -> Bool {
  (swept, margin) = (@sweep(shape, from, to), @margin())
  not @run.hazards.any(hazard => swept.hits(hazard, margin))
}

pub fn Course.first_hit(self, shape: Shape, from: Int, to: Int) -> Hazard? {
  (swept, margin) = (@sweep(shape, from, to), @margin())
  @run.hazards.filter(hazard => swept.hits(hazard, margin)).min_by(hazard => hazard.start)
}

// A stretch that keeps the shape from stopping at this pace, if there's one.
pub fn Course.stretch_at(self, shape: Shape, pace: Int) -> Hazard? {
  (stop, margin) = (@sweep(shape, pace, pace), @margin())
  @stretches.first_where(stretch => stop.passes(stretch, margin))
}

pub fn Course.may_stop(self, shape: Shape, pace: Int) -> Bool { @stretch_at(shape, pace) is none }

// Whether there's room to change pose or play a scene here, and no stretch forbids it.
pub fn Course.can_stand(self, shape: Shape, pace: Int) -> Bool {
  @may_stop(shape, pace) and @fits(shape, pace, pace)
}

pub fn Course.is_under_unmeasured(self, shape: Shape, pace: Int) -> Bool {
  (stop, margin) = (@sweep(shape, pace, pace), @margin())
  @run.hazards.any(hazard => hazard.limit is :unmeasured and stop.passes(hazard, margin))
}

// The first pace number at which the shape's front is within the margin of the hazard.
pub fn Course.first_pace_at(self, shape: Shape, hazard: Hazard) -> Int {
  (hazard.start - @margin() - shape.ahead).units.floor_div(@run.show.settings.pace.units) + 1
}
