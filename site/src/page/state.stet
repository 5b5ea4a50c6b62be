// What the page knows, and the loop that runs the world and draws it.
import browser
import graphics
import shading { Vec2, vec2 }
import extra/gestures { Motion }
import ../cutaway/cutaway
import ../diary { Diary }
import ../map/lens { Lens }
import ../map/map { MapPainter }
import ../map/marks { Pointing }
import ../rules/census { Backlog }
import ../rules/country { Town }
import ../rules/route { Express }
import ../world { World }
import ./device
import ./planning
import ./report { Report }

pub table Pace | label: Str     | rate: F64 {
  paused       | "Pause"        | 0.0
  slow         | "Slow motion"  | 0.2
  usual        | "Play"         | 1.0
  fast         | "Fast forward" | 4.0
}

// A sheet covers the page, and the world waits while one is open.
pub type Sheet = ledger | help

// Figures that changed on every frame would be a blur.
const report_interval_ms = 120.0

pub var lens = Lens {}

// Where the pointer is on the map, in miles.
pub var pointer: Vec2? = none

pub var pace = Pace.usual
pub var sheet: Sheet? = none
pub var report = Report {}
pub var diary: Diary? = none
var reported_at = 0.0

// The town whose card is open, and the addresses that the card lists.
pub var inspected: Town? = none

pub live backlogs: List<Backlog> = if @inspected is some(town) {
  @report.census.backlogs(town, planning.network)
} else {
  []
}

// What the person has asked of the world since the last frame. `follow` has the luck that picks a
// letter, or none to stop following.
type Request = order(Express, is_given: Bool) | follow(Size?)

var requests = List<Request>()

pub var cutaway_size = vec2(1, 1)
var map_canvas: HTMLCanvasElement? = none
var cutaway_canvas: HTMLCanvasElement? = none

pub fn show_map_on(canvas: HTMLCanvasElement) { @map_canvas = canvas }

pub fn show_cutaway_on(canvas: HTMLCanvasElement) { @cutaway_canvas = canvas }

pub fn move_lens(motion: Motion) { @lens.follow(motion) }

pub fn point_at(place: Vec2?) { @pointer = place }

pub fn inspect(town: Town?) { @inspected = town }

pub fn follow_a_letter() { @requests.push(:follow(Random.below(1_000_000_000))) }

pub fn stop_following() { @requests.push(:follow(none)) }

// The railway keeps the orders. The report is changed ahead of it, so that a press shows at once.
pub fn switch_order(express: Express) {
  is_given = not @report.trains[Int(express)].has_order
  @report.trains[Int(express)].has_order = is_given
  @requests.push(:order(express, is_given))
}

pub fn set_pace(wanted: Pace) { @pace = wanted }

pub fn open(wanted: Sheet) { @sheet = wanted }

pub fn close() { @sheet = none }

// The world belongs to this task, and outlives any one GPU.
task play {
  var world = World(1, planning.current), painter: MapPainter? = none
  @report = Report.of(world.railway)
  var last_frame = await Window.next_frame()
  loop {
    now = await Window.next_frame()

    // A hidden tab gets no frames, so the gap is limited.
    seconds = min(now - last_frame, 250.0) / 1000.0
    last_frame = now
    if device.has_gpu != true { continue }

    steer(edit world)
    if @sheet is none { world.advance(seconds * @pace.rate) }
    update_report(world, now)
    device.renew(edit painter)
    if edit painter is some(map) { draw(world, edit map) }
  }
}

// Hands the world all that the person has done since the last frame.
fn steer(edit world: World) {
  world.adopt(planning.current)
  world.watch(planning.chosen)
  for request in @requests {
    match request {
      :order(express, is_given) => world.set_order(express, is_given)
      :follow(luck) => world.follow(luck)
    }
  }

  @requests.clear()
}

// An order that has ended is reported at once, so the button never names a net that's gone.
fn update_report(world: World, now: F64) {
  has_order_ended =
    @report.trains.any(shown => shown.has_order != world.railway.train(shown.express).has_order)

  if has_order_ended or now - @reported_at >= report_interval_ms {
    (@report, @diary, @reported_at) = (Report.of(world.railway), world.diary, now)
  }
}

fn draw(world: World, edit map: MapPainter) {
  if @map_canvas is some(canvas) {
    @lens.screen = fit(canvas)
    map.draw(canvas, world, @lens, Pointing {
      pointer: @pointer,
      drawing_from: planning.drawing_from,
      inspected: @inspected,
      backlogs: @backlogs,
    })
  }

  if @cutaway_canvas is some(canvas) {
    @cutaway_size = fit(canvas)
    cutaway.draw(canvas, @cutaway_size, world)
  }
}

// Gives a canvas the right number of pixels, and returns its size on the page.
fn fit(canvas: HTMLCanvasElement) -> Vec2 {
  graphics.resize_to_display(canvas, most_pixels: 3_000_000)
  vec2(F32(max(canvas.client_width, 1)), F32(max(canvas.client_height, 1)))
}
