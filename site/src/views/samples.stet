// The pebbles that show what a suspect looks like, on a tray's cards and on the notebook's.
import ../rules/looks { Look }
import ../rules/rounds { Suspect }
import ./pictures { Thumbnail }

const sample_look = Look { shape: :smooth, color: :green, light: :noon }
pub const sample_step = 11

pub view PlainPebble(suspect: Suspect) {
  <Thumbnail look={suspect.take_off(sample_look)} step={sample_step}/>
}

pub view SuspectPebble(suspect: Suspect) {
  <Thumbnail look={suspect.put_on(sample_look)} step={sample_step}/>
}
