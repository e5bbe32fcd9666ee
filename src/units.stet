// Measurements as the player reads them.
import ./seasons { Length }
import ./spots { Step }

pub fn meters(length: Length) -> Text { "{hundredths(length / 10)} m" }

pub fn altitude(step: Step) -> Text { "{(3000 + 10 * step).with_commas()} m" }

pub fn hundredths(count: Size) -> Text { "{count / 100}.{(count % 100).zero_pad(2)}" }

expect meters(2049) == "2.04 m" and meters(80) == "0.08 m"
