// The railway, with the things that only the viewer sees, moved on by the viewer's time.
import shading { mix }
import ./art/sky { Sky }
import ./cutaway/bustle { Bustle }
import ./diary { Diary }
import ./map/towns
import ./rules/plan { Plan }
import ./rules/railway { Railway }
import ./rules/route { Express }

pub const ticks_per_second = 60.0

// The world opens at half past ten, when the clerks are already at work.
const opening_ticks = 900

// `fraction` is how far the world is toward its next tick, so that slow motion looks smooth. `lit`
// follows each town's share of its mail, a little behind, so that windows come on one by one.
pub type World {
  pub readonly railway: Railway,
  pub readonly seconds: F64 = 0.0,
  pub readonly fraction: F64 = 0.0,
  pub readonly lit: List<F32>,
  pub readonly bustle: Bustle,
  pub readonly diary: Diary? = none,
}

pub fn World.new(seed: Int, plan: Plan) -> World {
  var railway = Railway(seed)
  railway.adopt(plan)
  for _ in 0..opening_ticks { railway.tick() }
  World { lit: towns.shares(railway), bustle: Bustle(:highlander, railway), railway }
}

pub fn World.adopt(edit self, plan: Plan) { @railway.adopt(plan) }

pub fn World.set_order(edit self, express: Express, is_given: Bool) {
  @railway.set_order(express, is_given)
}

// Chooses the train that the cutaway shows.
pub fn World.watch(edit self, express: Express) {
  if express != @bustle.express { @bustle = Bustle(express, @railway) }
}

// Follows the letter that `luck` picks, or stops following if it's none.
pub fn World.follow(edit self, luck: Size?) {
  @diary = if luck is some(pick) { Diary.begin(@railway, @bustle.express, pick) } else { none }
}

pub fn World.advance(edit self, seconds: F64) {
  @seconds += seconds
  @fraction += seconds * ticks_per_second
  while @fraction >= 1.0 {
    @fraction -= 1.0
    @tick()
  }
}

fn World.tick(edit self) {
  @railway.tick()
  @bustle.tick(@railway)
  if edit @diary is some(kept) { kept.keep(@railway) }
  for town, share in towns.shares(@railway) { @lit[town] = mix(@lit[town], share, 0.02) }
}

// The sky's clock starts again every two hours, before an F32 is too coarse for smooth motion.
pub fn World.sky(self) -> Sky { Sky.at(@railway.time, F32(@seconds.floor_mod(7200.0))) }
