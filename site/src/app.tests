import test_tabs { open_tab, wait }
import ./looking { Easel }
import ./play/round { Round }
import ./rules/sketches { sketch_of }

with test_tabs

test "the first screen shows a maze that's being planted" {
  tab = open_tab("/")
  wait(100ms)
  var shown = Round(:hollow, 2, is_demonstration: true)
  shown.advance(36.0)
  easel = Easel(tab, :hollow)
  for row in 0..5 { expect easel.row(row) == sketch_of(shown.game, row) }
}
