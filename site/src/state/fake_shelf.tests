// A shelf that every tab in a test shares. Each write takes a second, so that something else can
// happen meanwhile. The tabs don't hear of each other's writes to it.
import sim
import tasks
import ./shelf { Entry, Shelf }

const write_ms = 1_000

pub shared type FakeShelf { pub texts: Map<Text, Text> = Map() }

pub FakeShelf is Shelf {
  fn list(self) -> Shelf.list { :listed(@texts.map((id, text) => Entry { id, text })) }

  fn add(edit self, id: Str, text: Str) -> Shelf.add {
    Sim.delay(write_ms)
    if @texts.has(id) { return :refused }
    @texts[id] = text
    :done
  }

  fn erase(edit self, id: Str) -> Shelf.erase {
    Sim.delay(write_ms)
    _ = @texts.swap_remove(id)
    :done
  }
}

// Takes the second step this long after the first has begun.
pub fn overlap(first: fn(), gap: Duration, second: fn()) {
  _ = tasks.map([true, false], is_first => {
    if is_first { return first() }
    _ = tasks.sleep(gap)
    second()
  })
}
