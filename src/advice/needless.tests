import ../map_file
import ../padding_check
import ../room { Margin }
import ../samples { misfits_in }
import ./margins { Margins }

// Each task needs x padded, and only a placement of the whole map shows that y needn't be.
test "if there's no time to drop every needless line, fewer tasks are padded" {
  tasks = List.filled_by(12, i => "task t{i}\nx 1M 1000 rw- in p\ny 2M 768 rw- in p\n").join("")
  map = map_file.parse("pool p 0 1M\n{tasks}")
  (allowed, helped) = each((1_000_000, 12), (30_000, 6), (2000, 0))
  misfits = misfits_in(map, 10_000_000)
  var draft = Draft { margins: Margins(), fits: List.filled(12, true) }, effort = Effort()
  for range in map.pooled_ranges() {
    draft.margins.add(range, Margin { above: 1024 - range.size() })
  }

  drop_in_time(Survey(map, misfits, allowed), edit draft, edit effort)
  advice = padding_check.accept(map, draft.margins.changes(map), misfits, allowed)
  expect (advice.changes.size, advice.unhelped.size) == (helped, 12 - helped)
  expect effort.was_cut_short == (helped < 12)
}
