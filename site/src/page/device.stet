// Finds a GPU, and finds another if the browser takes that away.
import gpu
import ../map/map { MapPainter }

// It's none until the browser has answered.
pub var has_gpu: Bool? = none

// No painter has yet been made for this GPU. `has_gpu` can't show that, since a hidden tab gets no
// frames, and a GPU can go and come back between two of them.
var is_new = false

// A browser may take its GPU away, as after a long sleep, and then have none for a while.
task find_gpu {
  loop {
    @has_gpu = await gpu.start()
    if @has_gpu == true {
      @is_new = true
      await gpu.lost()
      @has_gpu = none
    }

    await sleep(2s)
  }
}

// A painter's buffers go with the GPU that they were made on, so each GPU gets a new painter.
pub fn renew(edit painter: MapPainter?) {
  if @is_new {
    painter = MapPainter()
    @is_new = false
  }
}
