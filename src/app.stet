// The state of the interface. This module knows nothing about how it's drawn.
import ./dealer
import ./night { Night, Place, cabinet_count }

pub type NightNumber = Int where it >= 1

// `minute` is how long a minute of the night takes.
pub table Speed | minute: Duration {
  slow          | 1s
  steady        | 500ms
  fast          | 125ms
}

pub data App {
  number: NightNumber,
  night: Night,
  selected: Place = 0,
  speed: Speed = :steady,
  is_paused: Bool = false,
}

pub fn App.new(number: NightNumber) -> App { App { number, night: Night.new(dealer.deal(number)) } }

// Going off one end of the room comes back at the other.
pub fn App.move_selection(edit self, places: Int) {
  @selected = (@selected + places).floor_mod(cabinet_count)
}

pub fn App.speed_up(edit self) {
  @speed = if @speed is :slow { :steady } else { :fast }
}

pub fn App.slow_down(edit self) {
  @speed = if @speed is :fast { :steady } else { :slow }
}
