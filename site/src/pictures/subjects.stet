// The etcher takes each subject in turn, and never draws one the same way twice.
import ./lighthouse
import ./picture { Picture }
import ./shell
import ./windmill

pub fn draw(seed: Int) -> Picture {
  match seed.floor_mod(3) {
    0 => windmill.draw(seed)
    1 => lighthouse.draw(seed)
    else => shell.draw(seed)
  }
}
