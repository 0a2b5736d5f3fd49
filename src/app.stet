// The state of the interface. This module knows nothing about how it's drawn.
import ./dealer
import ./job { Job }
import ./night { Night, Place, cabinet_count }
import ./replay { Replay }
import ./report { Report }
import ./report_list { ReportList }
import ./speed { Speed }

pub type NightNumber = Int where it >= 1

// A night that's picked at random has a number that's short enough to remember.
pub fn random_night() -> NightNumber { 1 + Random.below(99_999) }

// The night only passes in the room.
pub type Screen = briefing | room | confirming_quit | morning(Morning)

// What's on show after dawn, and the report that lies behind it.
pub type Morning {
  pub readonly report: Report,
  pub list: ReportList,
  pub screen: MorningScreen = :report,
}

pub type MorningScreen = report | confirming_exit(Exit) | replay(Replay)

fn Morning.new(take report: Report) -> Morning { Morning { list: ReportList.new(report), report } }

// The ways to leave the morning report, which can't be opened again.
pub table Exit  | label: Str {
  quit          | "quit"
  another_night | "another night"
}

pub data App {
  number: NightNumber,
  dealt: List<Job>,
  night: Night,
  screen: Screen = :briefing,
  selected: Place = 0,
  speed: Speed = :steady,
  is_paused: Bool = false,
}

pub fn App.new(number: NightNumber) -> App {
  dealt = dealer.deal(number)
  App { number, night: Night.new(dealt), dealt }
}

pub fn App.pass_minute(edit self) {
  claim @night.minute == old @night.minute + 1

  // The report is of the night as it ended, and no fate is shown before then.
  claim if @night.is_over() {
    @screen is :morning(morning)
      and morning.report == Report.new(@night, @dealt)
      and morning.list == ReportList.new(morning.report)
  } else {
    @screen == old @screen
  }

  @night.advance()
  if @night.is_over() { @screen = :morning(Morning.new(Report.new(@night, @dealt))) }
}

// Going off one end of the room comes back at the other.
pub fn App.move_selection(edit self, places: Int) {
  @selected = (@selected + places).floor_mod(cabinet_count)
}
