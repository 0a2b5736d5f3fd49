// The proof that the room doesn't give a fate away.
part of room

// Two rooms that differ only in what the operator isn't meant to know are drawn alike, down to the
// colors. Their jobs, whether running, waiting or logged, may have any instructions and any fates.
pub proof fn hides_every_fate(frame: Frame, app: App, other: App) {
  require nights_look_alike(app.night, other.night)
  require app.screen == other.screen, app.selected == other.selected
  require app.speed == other.speed, app.is_paused == other.is_paused

  claim identical(drawn(frame, app), drawn(frame, other))

  cabinets_hide_fates(app.night, other.night, app.selected)
  copy_hides_fate(app.night, other.night)
  log_hides_fate(app.night, other.night)
}

fn drawn(take frame: Frame, app: App) -> Frame {
  draw(edit frame, app)
  frame
}

// These four list all that the operator may know. Adding to them weakens the proof.
spec fn nights_look_alike(night: Night, other: Night) -> Bool {
  night.minute == other.minute
    and night.score == other.score
    and night.queue.map(job => job.kind) == other.queue.map(job => job.kind)
    and entries_look_alike(night.log.last(), other.log.last())
    and every place: Place {
      cabinets_look_alike(night.cabinets[place], other.cabinets[place])
    }
}

spec fn cabinets_look_alike(first: Cabinet?, second: Cabinet?) -> Bool {
  cabinet = first else return second is none
  other = second else return false
  runs_look_alike(cabinet.run, other.run)
    and cabinet.frozen == other.frozen
    and (cabinet.copy_history.matched_at is none) == (other.copy_history.matched_at is none)
    and cabinet.is_dimmed == other.is_dimmed
    and cabinet.minutes_unloading == other.minutes_unloading
}

spec fn entries_look_alike(first: Entry?, second: Entry?) -> Bool {
  entry = first else return second is none
  other = second else return false
  runs_look_alike(entry.run, other.run)
    and entry.minute == other.minute
    and entry.place == other.place
    and entry.ending == other.ending
}

spec fn runs_look_alike(run: Run, other: Run) -> Bool {
  run.job.kind == other.job.kind
    and run.job.program.goal == other.job.program.goal
    and run.age == other.age
    and run.lamps == other.lamps
}

proof fn cabinets_hide_fates(night: Night, other: Night, selected: Place) {
  require nights_look_alike(night, other)

  claim identical(cabinet_panels(night, selected), cabinet_panels(other, selected))

  prove every place: Place {
    identical(
      cabinet_panel(night.cabinets[place], place, place == selected),
      cabinet_panel(other.cabinets[place], place, place == selected),
    )
  } by {
    cabinet_hides_fate(night.cabinets[place], other.cabinets[place], place, place == selected)
  }
}

proof fn cabinet_hides_fate(first: Cabinet?, second: Cabinet?, place: Place, is_selected: Bool) {
  require cabinets_look_alike(first, second)

  claim identical(
    cabinet_panel(first, place, is_selected),
    cabinet_panel(second, place, is_selected),
  )
}

proof fn copy_hides_fate(night: Night, other: Night) {
  require nights_look_alike(night, other)

  claim identical(copy_panel(night), copy_panel(other))
}

proof fn log_hides_fate(night: Night, other: Night) {
  require nights_look_alike(night, other)

  claim last_log_line(night) == last_log_line(other)
}
