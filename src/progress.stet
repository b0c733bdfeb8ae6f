// Output about work that's still under way.
import io

// The work has to go on even if nobody is reading. The command's last line reports the failure.
pub fn print(text: Str) {
  io.write_stdout(text) catch _ {}
}
