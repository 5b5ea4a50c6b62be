// The plan that the person is working on. It's saved, and the railway adopts it on the next frame.
import storage
import extra/undo
import widgets/toasts
import ../rules/country { Town }
import ../rules/network { Network }
import ../rules/plan { Change, Plan, Refusal }
import ../rules/route { Express }
import ../rules/train { Clerks }

live saved = storage.slot("plan", Plan(), on.outside_change: forget_steps())
pub live current = @saved.value

// The standings that the page shows go by this, so they don't wait for the railway to catch up.
pub live network = @current.network()

var history = undo.History<Plan>.new()
pub live can_undo = @history.can_undo()
pub live can_redo = @history.can_redo()

// The train that the cutaway shows, and whose route is being worked on.
pub var chosen = Express.highlander

// While a route is being drawn, `start` is the town where the stroke began, and `end` the one that
// it has reached. `before` is the plan as it was, so that the whole stroke is one step to undo.
data Stroke { start: Town, end: Town, before: Plan }

var stroke: Stroke? = none
pub live drawing_from = @stroke?.end

// Another tab has changed the plan, and undoing a step of ours would erase its work.
fn forget_steps() {
  @stroke = none
  @history.clear()
}

// The plan as it would be after this change.
fn changed(express: Express, wanted: Change) -> Plan {
  var plan = copy @current
  plan.change(express, wanted)
  plan
}

// Ends any stroke, and saves a revised plan as one step to undo. Returns false if it's refused.
fn take_step(revise: fn(edit Plan) fails Refusal) -> Bool {
  end_stroke()
  var plan = copy @current
  _ = revise(edit plan) catch refusal {
    show_refusal(refusal)
    return false
  }

  if plan != @current { @history.record(@current) }
  @saved.set(plan)
  true
}

fn show_refusal(refusal: Refusal) { toasts.show(refusal.reason, kind: :warning) }

// The network that sending the chosen train to this town would make, if it would have a new stop.
pub fn network_with_stop(town: Town) -> Network? {
  // A change ends the stroke first.
  after_stroke().network_with_stop(@chosen, town)
}

pub fn choose(express: Express) {
  end_stroke()
  @chosen = express
}

pub fn change(express: Express, wanted: Change) {
  is_made = take_step((edit plan) => plan.change(express, wanted))
  if is_made and wanted is :add(town) | :lay(_, town) { warn_if_bare(express, town) }
}

pub fn staff(clerks: Clerks) { _ = take_step((edit plan) => plan.staff(@chosen, clerks)) }

pub fn start_over() { _ = take_step((edit plan) => plan = Plan()) }

pub fn undo_change() {
  end_stroke()
  var plan = copy @current
  if @history.undo(edit plan) { @saved.set(plan) }
}

pub fn redo_change() {
  end_stroke()
  var plan = copy @current
  if @history.redo(edit plan) { @saved.set(plan) }
}

pub fn begin_stroke(town: Town) {
  express = @current.express_to_draw(town, @chosen) else {
    toasts.show(
      "Every train has a route. Draw on from the end of one, or send a train to the shed."
    )
    return
  }

  choose(express)
  @stroke = Stroke { start: town, end: town, before: @current }
}

pub fn draw_to(town: Town) {
  end = @stroke?.end else return
  if town == end { return }
  _ = @saved.set(changed(@chosen, :lay(end, town))) catch refusal {
    // Sweeping over a town that the route already has is no mistake.
    if refusal != :already_there {
      show_refusal(refusal)
      end_stroke()
    }

    return
  }

  if edit @stroke is some(drawn) { drawn.end = town }
  warn_if_bare(@chosen, town)
}

// The plan as it would be if any stroke ended now. A route that has been rubbed out as far as its
// first town is gone altogether, but a spare train that has been given no route is as it was.
fn after_stroke() -> Plan {
  drawn = @stroke else return @current
  if @current.route(@chosen).is_running() { return @current }
  if not drawn.before.route(@chosen).ends_at(drawn.start) { return drawn.before }
  changed(@chosen, :clear) catch _ { panic("a route can always be rubbed out") }
}

pub fn end_stroke() {
  plan = after_stroke()
  finished = @stroke.take() else return
  if plan != @current { @saved.set(plan) }
  if finished.before != plan { @history.record(finished.before) }
}

fn warn_if_bare(express: Express, town: Town) {
  route = @current.route(express)
  if (@current.spare_hooks() == 0 and not route.has_hook(town))
      or (@current.spare_nets() == 0 and not route.has_net(town)) {
    toasts.show(
      "There wasn't enough apparatus for {town.title}. Take some down elsewhere.",
      kind: :warning,
    )
  }
}
