// Shows that what's true of each cohort's lives is true of the assessment that joins them.

part of assessment

proof fn joining_counts_each_reading_once(
  found: Assessment,
  cohorts: [Cohort],
  outlooks: [Outlook],
  measurements: [Measurement],
  room: Celsius,
) {
  require shape.share_out_the_readings(cohorts, measurements, found.attribute, room)
  require 0 < outlooks.size == cohorts.size
  require every at, outlook in outlooks { outlook.takes_one_shape_of(cohorts[at]) }
  require identical(found.finding, outlooks[0].finding)
  require identical(found.lives, outlooks.flat_map(outlook => outlook.lives))
  claim found.counts_each_reading_once(measurements, room)

  if cohorts is [all] and all.split_by is none {
    prove identical(found.lives, outlooks[0].lives)
  } else {
    prove every at, outlook in outlooks {
      outlook.lives is [life]
        and life.group.batch == cohorts[at].batch()
        and life.scale.attribute == found.attribute
        and life.group.fit.room == room
        and shape.keeps_values(life.scale, measurements)
        and shape.holds_its_own(life.group, measurements, life.scale)
    }

    lone_lives_line_up(outlooks)
  }
}

proof fn lone_lives_line_up(outlooks: [Outlook]) {
  require every outlook in outlooks { outlook.lives.size == 1 }
  claim outlooks.flat_map(outlook => outlook.lives).size == outlooks.size
  claim every at, life in outlooks.flat_map(outlook => outlook.lives) {
    identical(life, outlooks[at].lives[0])
  }

  if outlooks.size > 0 { lone_lives_line_up(outlooks[..outlooks.size - 1]) }
}

proof fn joining_keeps_the_bounds(found: Assessment, cohorts: [Cohort], outlooks: [Outlook]) {
  require outlooks.size == cohorts.size
  require every at, outlook in outlooks {
    outlook.takes_one_shape_of(cohorts[at]) and outlook.is_cautious_for(cohorts[at], found.limit)
  }

  require identical(found.open_fits, shape.fits_in(cohorts))
  require identical(found.lives, outlooks.flat_map(outlook => outlook.lives))
  claim found.has_checked_lives()
  claim found.reports_only_open_fits()
  claim every open in found.open_fits {
    any life in found.lives {
      lasts_at_least(life.cautious, open.group.fit, open.scale, found.limit)
    }
  }

  prove every at, outlook in outlooks {
    every life in outlook.lives {
      any open in found.open_fits {
        identical(open.scale, life.scale) and identical(open.group, life.group)
      }
    }
  } by {
    lives_are_of_open_fits(outlook, cohorts[at])
  }

  prove every at, cohort in cohorts {
    every open in shape.fits_of(cohort) {
      any life in found.lives {
        lasts_at_least(life.cautious, open.group.fit, open.scale, found.limit)
      }
    }
  } by {
    open_fits_outlast_a_life(outlooks[at], cohort, found.limit)
  }
}

proof fn lives_are_of_open_fits(outlook: Outlook, cohort: Cohort) {
  require outlook.takes_one_shape_of(cohort)
  claim every life in outlook.lives {
    any open in shape.fits_of(cohort) {
      identical(open.scale, life.scale) and identical(open.group, life.group)
    }
  }
}

proof fn open_fits_outlast_a_life(outlook: Outlook, cohort: Cohort, limit: Limit) {
  require outlook.is_cautious_for(cohort, limit)
  claim any life in outlook.lives { every_fit_lasts(shape.fits_of(cohort), limit, life.cautious) }
}
