// The firm's other systems, which send whatever a test last told them to.
import server/scenarios { FakeResponse, PeerRequest, Peers }

// `sends` has each system's figures for January, as JSON's members. One that isn't there answers
// 404.
pub shared type Systems {
  pub sends: Map<Text, Text> = Map(),
  pub delay_ms: Map<Text, Int> = Map(),
  pub calls: Int = 0,
}

pub Systems is Peers {
  fn respond(edit self, request: PeerRequest) -> FakeResponse {
    @calls += 1
    members = @sends.get(request.peer) else return FakeResponse { status: 404 }
    expect request.route == ["GET", "2027-01.json"]
    FakeResponse { body: reply_body(members), delay_ms: @delay_ms.get(request.peer) else 0 }
  }
}

with Peers = Systems {}

// Has a system send figures that are given as words, such as "gas=900".
pub fn send(system: Str, words: Str) {
  Peers.sends[system] = words.words().map(word => `"` + word.replace("=", `": `)).join(", ")
}

pub fn reply_body(members: Str) -> Text { `{"month": "2027-01", "figures": {` + members + `}}` }
