// What the page knows, and the loop that runs the world and draws it.
import browser
import gpu
import graphics
import shading { Vec2, vec2 }
import extra/gestures { Motion }
import ../cutaway/cutaway
import ../diary { Diary }
import ../map/lens { Lens }
import ../map/map { MapPainter }
import ../map/marks { Pointing }
import ../rules/census { Backlog }
import ../rules/country { Town }
import ../rules/route { Express, express_count }
import ../world { World }
import ./planning
import ./report { Report }

pub table Pace | label: Str     | rate: F64 {
  paused       | "Pause"        | 0.0
  slow         | "Slow motion"  | 0.2
  usual        | "Play"         | 1.0
  fast         | "Fast forward" | 4.0
}

// A sheet covers the page, and the world waits while one is open.
pub type Sheet = ledger | help

// Figures that changed on every frame would be a blur.
const report_interval_ms = 120.0

// It's none until the browser has answered.
pub var has_gpu: Bool? = none

// A hidden tab gets no frames, so a GPU can go and come back between two of them. This shows it.
var gpus_lost = 0

pub var lens = Lens {}

// Where the pointer is on the map, in miles.
pub var pointer: Vec2? = none

pub var pace = Pace.usual
pub var sheet: Sheet? = none
pub var report = Report {}
pub var diary: Diary? = none

// The town whose card is open, and the addresses that the card lists.
pub var inspected: Town? = none

pub live backlogs: List<Backlog> = if @inspected is some(town) {
  @report.census.backlogs(town, planning.network)
} else {
  []
}

// This picks the letter to follow, and is none if no letter should be.
var luck: Size? = none

// Whether each train has an order to unload. Each frame hands these to the railway, and takes back
// those that still stand, so a press shows at once and a spent order is never given again.
var orders = List.filled(express_count, false)

pub var cutaway_size = vec2(1, 1)
var map_canvas: HTMLCanvasElement? = none
var cutaway_canvas: HTMLCanvasElement? = none

pub fn show_map_on(canvas: HTMLCanvasElement) { @map_canvas = canvas }

pub fn show_cutaway_on(canvas: HTMLCanvasElement) { @cutaway_canvas = canvas }

pub fn move_lens(motion: Motion) { @lens.follow(motion) }

pub fn point_at(place: Vec2?) { @pointer = place }

pub fn inspect(town: Town?) { @inspected = town }

pub fn follow_a_letter() { @luck = Random.below(1_000_000_000) }

pub fn stop_following() { @luck = none }

pub fn has_order(express: Express) -> Bool { @orders[Int(express)] }

pub fn switch_order(express: Express) { @orders[Int(express)] = not has_order(express) }

pub fn set_pace(wanted: Pace) { @pace = wanted }

pub fn open(wanted: Sheet) { @sheet = wanted }

pub fn close() { @sheet = none }

// A browser may take its GPU away, as after a long sleep, and then have none for a while.
task find_gpu {
  loop {
    @has_gpu = await gpu.start()
    if @has_gpu == true {
      await gpu.lost()
      @has_gpu = none
      @gpus_lost += 1
    }

    await sleep(2s)
  }
}

// The world belongs to this task, and outlives any one GPU.
task play {
  var world = World(1, planning.current)
  var painter: MapPainter? = none, losses_seen = 0, followed: Size? = none
  @report = Report.of(world.railway)
  var last_frame = await Window.next_frame(), last_report = 0.0
  loop {
    now = await Window.next_frame()

    // A hidden tab gets no frames, so the gap is limited.
    seconds = min(now - last_frame, 250.0) / 1000.0
    last_frame = now
    if replace(edit losses_seen, @gpus_lost) != @gpus_lost { painter = none }
    if @has_gpu != true { continue }

    world.adopt(planning.current)
    world.set_orders(@orders)
    world.watch(planning.chosen)
    if replace(edit followed, @luck) != @luck { world.follow(@luck) }
    if @sheet is none { world.advance(seconds * @pace.rate) }

    // When an order ends, the figures change with it, so the button never names a net that's gone.
    if now - last_report >= report_interval_ms or world.orders() != @orders {
      (@report, @diary, last_report) = (Report.of(world.railway), world.diary, now)
      @orders = world.orders()
    }

    if painter is none { painter = MapPainter() }
    if edit painter is some(map) { draw(world, edit map) }
  }
}

fn draw(world: World, edit map: MapPainter) {
  if @map_canvas is some(canvas) {
    @lens.screen = fit(canvas)
    map.draw(canvas, world, @lens, Pointing {
      pointer: @pointer,
      drawing_from: planning.drawing_from,
      inspected: @inspected,
      backlogs: @backlogs,
    })
  }

  if @cutaway_canvas is some(canvas) {
    @cutaway_size = fit(canvas)
    cutaway.draw(canvas, @cutaway_size, world)
  }
}

// Gives a canvas the right number of pixels, and returns its size on the page.
fn fit(canvas: HTMLCanvasElement) -> Vec2 {
  graphics.resize_to_display(canvas, most_pixels: 3_000_000)
  vec2(F32(max(canvas.client_width, 1)), F32(max(canvas.client_height, 1)))
}
