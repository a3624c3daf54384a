// Terminals send Alt and a key as Esc and that key. term_ui reads them all as Alt but for Alt-Esc,
// which it takes for two Escs. So this stands between it and the terminal, and drops that one.
import screen_io { ScreenIo }
import tasks

const alt_escape = "\x1b\x1b"

// As long as term_ui waits for a key after an Esc.
const alt_limit = 50ms

pub data WithoutAltEscape {}

pub WithoutAltEscape is ScreenIo {
  forward size, palette, is_full_screen, hold, release, draw, write, wait_for_resize, suspend

  fn read(self, max_bytes: Size) -> ScreenIo.read {
    answer = ScreenIo.read(max_bytes)
    :bytes(typed) = answer else return answer
    earlier = typed.strip_suffix(alt_escape) else return answer

    // Alt and an arrow may begin in the same way, with the rest still to come.
    match tasks.limit_waits(alt_limit, () => ScreenIo.read(max_bytes)) {
      :bytes(rest) => :bytes(typed + rest)
      else => :bytes(earlier)
    }
  }
}
