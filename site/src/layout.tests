// The room that the page gives the lung and the buttons, in windows of every size.
import test_tabs { css }
import ./atlas
import ./player { visit_by_phone }

with test_tabs

test "in a small window, all of Mouse 1 shows, and it can be finished by tapping its borders" {
  set_time_limit(120s)
  (screen, least) = each(((412, 400), 25.0), ((320, 256), 16.0))
  player = visit_by_phone(screen)
  expect player.sees_lung() and player.cell_width() >= least
  player.draw_answer(atlas.boards(:mouse)[0])
  expect player.tab.is_visible("It breathes.")
}

test "with touch, all of Start over can be reached without scrolling sideways" {
  player = visit_by_phone(each((844, 390), (320, 568), (412, 400), (320, 256)))
  (panel, button) = (player.tab.bounding_box(css("aside")), player.tab.bounding_box("Start over"))
  expect panel.x <= button.x and button.x + button.width <= panel.x + panel.width
  expect not player.tab.overflows_horizontally(css("html, aside"))
}
