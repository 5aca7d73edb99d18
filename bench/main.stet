// Times large tables, in the shapes that make the most work, and checks what they end up holding.
// With the argument `frame`, it only fills the full frame, for test/full_frame.sh.
import ./with_bans
import ./without_bans

fn main() {
  if Env.args() is [only] and only.text() == "frame" {
    with_bans.fill_a_frame()
  } else {
    without_bans.time_all()
    with_bans.time_all()
  }
}
