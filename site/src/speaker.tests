import test_tabs { wait }
import ./page_helpers { counts, jam_the_slot, open_store }

// This is the one page test that has the real speaker, so it fails if the browser refuses any call.
// site/test/audio.mjs checks what comes out.
test "the browser's audio takes every drop, and can be cut off" with test_tabs {
  tab = open_store()
  jam_the_slot(tab)
  tab.click("Previous tape")
  tab.click("Try again")
  tab.click("Post it")
  wait(3s)
  expect counts(tab) == ["19", "01"]
}
