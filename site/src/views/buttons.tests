import test_tabs { css, wait }
import ../helpers/layouts { covers_on, fits, gap_between, in_each_window }
import ../helpers/pages { call_nana_in_the_garden, open_page, type_keys }
import ../rules/chambers { Chamber }
import ../stage { Stage }

with test_tabs

test "the byway's button and Dive again are big enough to tap, and clear of all else, in every window" {
  set_time_limit(5m)
  tab = open_page()
  call_nana_in_the_garden(tab)
  type_keys(tab, "1 space 3 space")
  wait(4s)
  tab.click("Help")
  in_each_window(tab, after: 200ms, (width, height) => {
    for target in [css(".byway-button"), css(".dive-again")] {
      button = tab.bounding_box(target)
      expect fits(button, width, height) and min(button.width, button.height) >= 44.0
      expect not tab.overflows_horizontally(target)
      covers = covers_on(tab, width, height).filter(cover => cover.overlaps(button))
      expect (width, height, covers) == (width, height, [button])
      expect Chamber.all.all(chamber => gap_between(button, chamber, Stage(width, height)) > 26.0)
    }
  })
}
