// The tests in end_to_end/ run the real main on a simulated machine, with a file for each topic.
// The stand-ins check the spec's rules at every change, in every one of them.
import server/scenarios { peer_address }
import ./stand_ins { servers }

// It's here because only this file can name `main`.
pub fn with_tool(story: fn()) {
  for peer in servers + ["origin"] { _ = peer_address(peer) }
  scenarios.run(main, autostart: false, settings: ["PUBLISH_TOKEN=placeholder"], story)
}
