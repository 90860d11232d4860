// What the scales last read.
import gpu
import ../scales { Reading, Weight }
import ../world { World }

pub var reading: Reading? = none

pub fn keep_up_with(world: World) {
  if not read_scales.running { read_scales(world.weigh()) }
}

// The pause keeps the figures slow enough to read.
action read_scales(take rows: gpu.Buffer<Weight>) {
  skip if running

  @reading = scales.reading(await rows.read())
  await sleep(400ms)
}

pub fn stop_reading() { read_scales.stop() }
