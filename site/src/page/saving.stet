// Saves the print that's in view. It's drawn on a hidden canvas in the next frame.
import browser
import ../world { World }
import ./session

var sheet: HTMLCanvasElement? = none
var is_wanted = false

pub fn draw_prints_on(canvas: HTMLCanvasElement) { @sheet = canvas }

pub fn save_print() { @is_wanted = session.has_gpu == true }

pub fn cancel() { @is_wanted = false }

pub fn draw_if_wanted(world: World) {
  if replace(edit @is_wanted, false) and @sheet is some(sheet) {
    world.draw_print(sheet)
    download(sheet)
  }
}

// Drawing is only sent to the GPU once the frame is over.
action download(canvas: HTMLCanvasElement) {
  overlap if running

  _ = await Window.next_frame()
  picture = await canvas.blob("image/png") else return
  Files.download(File([picture], "etching.png"))
}
