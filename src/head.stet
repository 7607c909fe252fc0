// Describes the print head.
import ./geometry { NozzleCount, Pitch, one_dot }

pub data Head { nozzles: NozzleCount, pitch: Pitch = one_dot }
