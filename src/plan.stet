// All that the planner enters.
import ./demand { Patterns }
import ./district { District }
import ./study { Study }

pub data Plan { district: District, patterns: Patterns }

pub fn Plan.study(self) -> Study { Study.of(@district, @patterns) }
