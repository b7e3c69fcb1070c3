import calls { ExportCall }
import tasks
import server/scenarios { Reply, TestClient }

// Sends two calls at once, and returns their replies in the same order. The test is run again for
// each way in which they may overlap.
pub fn race<A: Owned, B: Owned>(
  one: TestClient,
  call: ExportCall<A>,
  rival: TestClient,
  rivals_call: ExportCall<B>,
) -> List<Reply> {
  simulate(only: [], () => tasks.map_index(2, i => {
    if i == 0 { one.post_call(call) } else { rival.post_call(rivals_call) }
  }))
}
