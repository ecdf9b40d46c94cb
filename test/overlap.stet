// Two uploads of the largest file overlap. The server is stopped while it's finding out that the
// second one's packet adds nothing, so the partial may keep that. A third upload then resumes.
import random
import tasks
import /src/decoder { Report }
import /src/fountain { Source }
import ./built { Sender, with_server }

fn main() {
  var rng = random.new(1)
  source = Source.new(rng.bytes(16 << 20))
  with_server("500MB", (_, port) => {
    (first, second) = (Sender.new("a", source, port), Sender.new("a", source, port))
    if first.counts() != [16_384] or second.counts() != [16_384] { panic("they didn't begin") }
    first.send_first(16_457)
    if first.counts().last() != 1 { panic("the first upload doesn't lack just one") }
    second.send(:packet(source.packet(16_459)))
    _ = tasks.sleep(300ms)
  })

  with_server("500MB", (_, port) => {
    third = Sender.new("a", source, port)
    third.check_counts_settle_at(1)
    third.send(:packet(source.packet(16_457)))
    if third.ending() is not some(:stored(Report { extra: 0, .. })) { panic("it wasn't stored") }
  })
}
