// A build from before reversals stored a no with the spellings of corrections that had been taken
// back. A paper is never altered, so that's put right each time that it's read.
import ./backgrounds { Background }
import ./consent { No, Slip }
import ./everything
import ./spelling { Spellings }

// The no as this build would have recorded it.
pub fn repaired(take no: No, background: Background, slips: [Slip]) -> No {
  if no.other_spellings is none { return no }
  spellings = spellings_overlooked(no, background) else return no
  others = if no.parts is some(named) {
    spellings.others(named.value, none)
  } else {
    counted = background.graph.counted(no.made_on)
    everything.other_spellings(spellings, slips, slip => everything.could_name(no, counted, slip))
  }

  No { ..no, other_spellings: spelling.as_stored(others) }
}

// If a reversal came before the no, this is how papers should have been read when it was recorded.
fn spellings_overlooked(no: No, background: Background) -> Spellings? {
  corrections = background.corrections
  if not corrections.links.any(link => link.is_reversal()) { return none }
  in_force = corrections.in_force_on_any(background.graph, no.made_on, link => {
    link.correction.recorded_at < no.recorded_at
  })

  if not in_force.any(at => corrections.links[at].is_reversal()) { return none }
  corrections.spellings(in_force)
}
