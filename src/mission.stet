// The mission's settings, as they're saved.
import ./station { Label }
import ./team { Phone }

pub type Minutes = Int where 5 <= it <= 1_440, "Choose from 5 to 1,440 minutes."

// `phone` is the number that teams call to reach a coordinator.
pub data Mission {
  name: Label = "Observation mission",
  phone: Phone = "",
  silence_minutes: Minutes = 90,
}

pub fn Mission.silence_limit(self) -> Duration { 1m * @silence_minutes }
