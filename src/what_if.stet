// What a plan would need with one lot switched from parking to housing, or back.
import ./district { District }
import ./plan { Plan }
import ./study { ShortGroup }

pub data WhatIf {
  district: District,
  worst_shortage: Int,
  missing_walks: Int,
  short_groups: List<ShortGroup>,
}

pub fn WhatIf.of(plan: Plan, lot: Size) -> WhatIf {
  proved require plan.is_sound() and lot < plan.housing.size

  // It has just what the planner would be told after making the switch.
  claim plan.switched(lot).study() returns study
    and result.district == study.district
    and result.worst_shortage == study.worst_shortage()
    and result.missing_walks == study.missing_walks()
    and result.short_groups == study.short_groups()

  study = plan.switched(lot).study() catch flaw {
    panic("switching a lot can't add a flaw, but {flaw}")
  }

  WhatIf {
    district: study.district,
    worst_shortage: study.worst_shortage(),
    missing_walks: study.missing_walks(),
    short_groups: study.short_groups(),
  }
}
