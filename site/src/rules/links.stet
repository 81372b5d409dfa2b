// A link to a tray is the page's address, with an ending such as "#tray=usual-7".
import ./plan { Lineup }
import ./tray { Tray }

// `address` is the page's whole address, of which any query and ending are left out.
pub fn link_to(tray: Tray, address: Str) -> Text {
  "{address.cut('#').0.cut('?').0}#tray={tray.lineup.name}-{tray.seed}"
}

// A link carries nothing of the answers, or of the id that the notebook gave the tray.
pub proof fn only_suspects_and_seed_are_sent(one: Tray, other: Tray, address: Str) {
  require one.lineup == other.lineup, one.seed == other.seed
  claim link_to(one, address) == link_to(other, address)
}

expect link_to(Tray(4294967295, lineup: :unusual), "https://a.test:81/b/c.html?d=1#e?f")
  == "https://a.test:81/b/c.html#tray=unusual-4294967295"

expect link_to(Tray(0, replay_id: 9), "https://a.test/#b?c") == "https://a.test/#tray=usual-0"
