// A link to a tray is the page's address, with an ending such as "#tray=usual-7".
import ./plan { Lineup }
import ./tray { Tray }

// `address` is the page's whole address, of which any query and ending are left out.
pub fn link_to(tray: Tray, address: Str) -> Text {
  "{address.cut('#').0.cut('?').0}#tray={tray.lineup.name}-{tray.seed}"
}

pub type Ending = tray(seed: u32, lineup: Lineup) | not_a_tray | other

pub fn ending_of(address: Str) -> Ending {
  name = address.cut('#').1?.strip_prefix("tray=") else return :other
  tray_named(name) else :not_a_tray
}

fn tray_named(name: Str) -> Ending? {
  (word, digits) = name.cut('-')
  seed = try u32.of(try (try digits).parse_digits(10))
  :tray(seed, try Lineup.from_name(word))
}

pub proof fn a_link_names_its_tray(tray: Tray, address: Str) {
  claim ending_of(link_to(tray, address)) == :tray(tray.seed, tray.lineup)
}

// A link carries nothing of the answers, or of the id that the notebook gave the tray.
pub proof fn only_suspects_and_seed_are_sent(one: Tray, other: Tray, address: Str) {
  require one.lineup == other.lineup, one.seed == other.seed
  claim link_to(one, address) == link_to(other, address)
}
