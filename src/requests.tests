// Asking for a higher total, in the observatory of observatory.tests.
import server/scenarios
import ./main { play }
import ./observatory { Observatory, refusal, reserving, set_up }
import ./proposals { set_total }

with scenarios

test "an astronomer can't stop other reservations by saving a higher total" {
  play(() => {
    Observatory { ann, bo, crab, vela, .. } = set_up()
    set_total(ann, crab, 4_380)
    expect refusal(bo, reserving(vela, 22, 23)) == ""
  })
}
