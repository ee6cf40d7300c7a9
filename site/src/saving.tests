import test_tabs { BrowserTab, open_tab }
import ./link
import ./page_steps { enter }
import ./trip { Trip, example, in_km }

with test_tabs

type Side = left | right
type Step = change | reload | follow_link | close_and_reopen
type Steps = List<(Side, Step)> where it.size <= 5

fn length_in(tab: BrowserTab) -> Int { tab.value("Trip length").to_int() else panic("no length") }

// Each trip here is told from the others by its length.
test "whatever two tabs do, each keeps its trip, and a change offers back any that it displaces" (
  steps: Steps,
  takes_offers: Bool,
) {
  var tabs = [open_tab("/"), open_tab("/")]
  enter(tabs[0], "Trip length", "50")
  var shown = [50, 500], remembered = 50

  for i, (side, step) in steps {
    (at, fresh) = (Int(side), 10 + i)
    match step {
      :change => {
        enter(tabs[at], "Trip length", "{fresh}")
        (is_displaced, displaced) = (remembered != shown[at], remembered)
        shown[at] = fresh
        expect tabs[at].is_visible("Bring it back") == is_displaced
        if is_displaced and takes_offers {
          tabs[at].click("Bring it back")
          shown[at] = displaced
        } else if is_displaced {
          tabs[at].click("Dismiss")
        }

        remembered = shown[at]
      }
      :reload => tabs[at].reload()
      :follow_link => {
        tabs[at].visit("/?{link.write(Trip { ..example, distance: in_km(fresh) })}")
        shown[at] = fresh
      }
      :close_and_reopen => {
        tabs[at].close()
        tabs[at] = open_tab("/")
        shown[at] = remembered
      }
    }

    expect length_in(tabs[at]) == shown[at]
  }

  expect length_in(open_tab("/")) == remembered
}
