// The slow models place a day's lights for themselves, and not by the moves that they check.
pub fn with_lights(day: Day, lights: Span) -> Day { Day { ..day, lights } }
pub fn with_slide(day: Day, slide: Slide) -> Day { Day { ..day, slide } }
