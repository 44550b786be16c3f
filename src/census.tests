import ./roles { Roster }
import ./scripted { Life, life }
import ./shortcut

fn scenes_of(lives: [Life]) -> List<Scene> {
  Roster.learn([shortcut.recorded(lives)]).cast(shortcut.recorded(lives)).scenes
}

test "a timeline covers the whole recording, even for what's never seen" {
  lines = timelines(scenes_of([life(2, "api"), life(3, "job", 1s, 2s)]), [:role(7)])
  expect lines[:role(0)] == [Span { count: 1, first: 0s, last: 6s }]
  expect lines[:role(7)] == [Span { count: 0, first: 0s, last: 6s }]
  expect lines[:role(1)].map(span => (span.count, span.first, span.last))
    == [(0, 0s, 900ms), (1, 1s, 1900ms), (0, 2s, 6s)]
}

test "a pipe connects its writer to its reader, and nobody to itself" {
  lives = [life(2, "api", writes: [1, 2], reads: [2]), life(3, "ledger", reads: [1, 3])]
  link = Link { from: 0, to: 1 }
  expect counts(scenes_of(lives)[0]).keys() == [
    Feature.role(0),
    :role(1),
    :link(link, :connections),
    :link(link, :writers),
    :link(link, :readers),
  ]
}

type Kind = api | ledger
type Pipe = Int where 0 <= it <= 2
data Holder { kind: Kind, writes: Set<Pipe>, reads: Set<Pipe> }

test "the counts agree with listing every writer and reader of every pipe" (holders: List<Holder>) {
  var lives = List<Life>()
  for at, holder in holders {
    writes = holder.writes.map(pipe => Int(pipe))
    lives.push(
      life(at + 2, holder.kind.name, writes: writes, reads: holder.reads.map(pipe => Int(pipe)))
    )
  }

  scene = scenes_of(lives)[0]
  var expected = Map<Feature, Set<(Int, Int, Int)>>()
  for a, writer in holders {
    expected.get_or_insert(:role(scene.actors[a].role), Set()).add((a, 0, 0))
    for b, reader in holders {
      link = Link { from: scene.actors[a].role, to: scene.actors[b].role }
      for pipe in writer.writes {
        if a == b or not reader.reads.has(pipe) { continue }
        expected.get_or_insert(:link(link, :connections), Set()).add((a, b, pipe))
        expected.get_or_insert(:link(link, :writers), Set()).add((a, 0, 0))
        expected.get_or_insert(:link(link, :readers), Set()).add((b, 0, 0))
      }
    }
  }

  expect counts(scene) == Map.of_pairs(expected.map((feature, items) => (feature, Int(items.size))))
}
