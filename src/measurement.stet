// What the laboratory found.
import ./round { Solubility }

pub type Measurement = measured(Solubility) | failed

// The measurement of each compound in a batch, by id.
pub type Results = Map<Text, Measurement>
