// Asking for a higher total, in the observatory of observatory.tests.
import calls { ExportCall }
import server/scenarios { TestClient }
import ./main { play }
import ./observatory { Observatory, refusal, reserving, set_up }
import ./proposals { set_total }
import ./reviews { choices_for }

with scenarios

// An answer to the request that the person can see now.
pub fn answering(person: TestClient, id: Str, is_granted: Bool, note: Str = "") -> ExportCall<()> {
  Server.requests.answer(Seen.of(choices_for(person, id).version), is_granted, note: note)
}

pub fn raise_total(owner: TestClient, scheduler: TestClient, id: Str, total: Int) {
  set_total(owner, id, total)
  scheduler.send(answering(scheduler, id, true))
}

test "an astronomer can't stop other reservations by saving a higher total" {
  play(() => {
    Observatory { ann, bo, crab, vela, .. } = set_up()
    set_total(ann, crab, 4_380)
    expect refusal(bo, reserving(vela, 22, 23)) == ""
  })
}
