// Saving when the run is killed, the power is cut or the disk fails.
import server/scenarios { check_all_or_nothing }
import ./harness { make_links_to_new, with_tool }

test "whatever fails, the saved list is the old one or the new one" with scenarios {
  with_tool(() => check_all_or_nothing("show notes --out old --force", reads: ["old"]))
}

test "whatever fails, a new list is saved whole or not at all" with scenarios {
  out = each("new", "to_new")
  with_tool(() => {
    make_links_to_new()
    check_all_or_nothing("show notes --out {out}", reads: ["new"])
  })
}
