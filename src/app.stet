// The state of the interface. This module knows nothing about the terminal.
import ./district { District }

pub data App { district: District }
