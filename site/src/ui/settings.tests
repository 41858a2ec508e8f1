import test_tabs { open_tab, wait }
import ../helpers/player { open_field }

with test_tabs

test "both switches are remembered" {
  tab = open_tab("/")
  expect tab.is_checked("Sound") and not tab.is_checked("Slow tractor")
  tab.click("Sound")
  tab.click("Slow tractor")
  tab.reload()
  expect not tab.is_checked("Sound") and tab.is_checked("Slow tractor")
}

test "a slow tractor takes 20 seconds over a first row that otherwise takes 12" {
  tab = open_field(:patch)
  tab.click("Pause")
  tab.click("Slow tractor")
  tab.click("Resume")

  // The tractor stands for a second after a resume.
  wait(1s + 19s)
  expect tab.is_visible("Row 3 of 9")
  wait(2s)
  expect tab.is_visible("Row 4 of 9")
}
