// How fast time passes, in the room or in a replay.

// `minute` is how long a minute of the night takes.
pub table Speed | minute: Duration {
  slow          | 1s
  steady        | 500ms
  fast          | 125ms
}

pub fn Speed.faster(self) -> Speed {
  if self is :slow { :steady } else { :fast }
}

pub fn Speed.slower(self) -> Speed {
  if self is :fast { :steady } else { :slow }
}
