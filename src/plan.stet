// All that the planner enters.
import ./demand { Patterns }
import ./district { District }

pub data Plan { district: District, patterns: Patterns }
